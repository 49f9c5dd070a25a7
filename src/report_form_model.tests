// A watcher fills in reports in a drawn order, with pauses and errands. The form has to hold what
// they mean, since a wrong time or post can have a flock counted twice.
import random
import test_tabs { BrowserTab }
import server/scenarios { wait }
import ../share/plan { marsh_plan }
import ./helpers/marsh { Marsh, report_all, saved_details, second_count, seen, start_marsh }
import ./helpers/screens {
  Way, correct_post, delete_sighting, discard, form_path, leave_and_return, species_field,
}
import ./main { play }

with scenarios

// A run takes seconds.
type Seed = u32 where it < 24

type Step =
  | pause
  | choose_post
  | type_species
  | type_number
  | type_time
  | set_to_now
  | erase
  | send
  | correct_latest
  | delete_latest
  | use_other_count
  | glance_away
  | stay_away
  | take_up_kept
  | discard_kept

const ways: List<Way> = [:by_results, :by_reload]

data Meant {
  species: Text = "",
  birds: Text = "",
  post_id: Int? = none,
  began_at: Text? = none,  // Or when its time was last set to now.
  typed_time: Text? = none,
}

fn Meant.is_begun(self) -> Bool { @began_at is not none }
fn Meant.time(self, now: Str) -> Text { @typed_time else @began_at else now }

// A scene starts at 09:00.
fn clock_after(minutes: Int) -> Text { "09:{minutes.zero_pad(2)}" }

fn expect_form(tab: BrowserTab, meant: Meant, now: Str) {
  expect tab.value(species_field) == meant.species and tab.value("How many") == meant.birds
  expect tab.value("Post").to_int() == meant.post_id
  expect tab.value("Time").first_bytes(5) == meant.time(now)
}

fn latest_summary(marsh: Marsh) -> Text? { saved_details(marsh).first()?.summary() }

test "a report has the watcher's post, and the time that they typed or began it" (seed: Seed)
    with test_tabs {
  set_time_limit(5m)
  play(() => {
    marsh = start_marsh()
    var rng = random.new(seed), meant = Meant {}, minutes = 0, names = 0
    var own_post: Int? = none, kept: Meant? = none

    // The watcher may have reported from another device.
    for earlier in 0..rng.below(4) {
      post_id = marsh_plan().posts[rng.below(3)].id
      report_all(marsh, marsh.bo, [seen(1, "Wren {earlier}", post_id, "07:00")])
      (own_post, meant.post_id) = (post_id, post_id)
    }

    var tab = marsh.bo.open_tab(form_path(marsh))
    other_tab = marsh.bo.open_tab(form_path(second_count(marsh)))
    for _ in 0..50 {
      post = copy marsh_plan().posts[rng.below(3)]
      match Step.all[rng.below(Step.all.size)] {
        :pause => {
          wait(1m)
          minutes += 1
        }
        :choose_post => {
          tab.type("Post", post.name)

          // A browser doesn't tell the page if they pick the one that it's already showing.
          if meant.post_id != post.id { (own_post, meant.post_id) = (post.id, post.id) }
        }
        :type_species => {
          names += 1  // No two sightings have the same buttons.
          meant.species = "Bird {names}"
          meant.began_at = meant.began_at else clock_after(minutes)
          tab.type(species_field, meant.species)
        }
        :type_number => {
          meant.birds = "{rng.below(9) + 1}"
          meant.began_at = meant.began_at else clock_after(minutes)
          tab.type("How many", meant.birds)
        }
        :type_time => {
          // They may type the very time that the clock has.
          time = if rng.below(3) == 0 { clock_after(minutes) } else { "08:0{rng.below(9)}" }
          tab.type("Time", "07:00")
          tab.type("Time", time)
          meant.typed_time = time
        }
        :set_to_now => {
          now = clock_after(minutes)
          if meant.time(now) == now { continue }
          tab.click("Set the time to now, {now}")
          meant.typed_time = none
          if meant.is_begun() { meant.began_at = now }
        }
        :erase => {
          tab.type(species_field, "")
          tab.press("escape")
          tab.type("How many", "")
          meant = Meant { post_id: meant.post_id, typed_time: meant.typed_time }
        }
        :send => {
          (some(birds), some(post_id)) = (meant.birds.to_int(), meant.post_id) else continue
          if meant.species.is_empty() { continue }
          tab.click("Report")
          expect saved_details(marsh)[0]
            == seen(birds, meant.species, post_id, meant.time(clock_after(minutes)))
          meant = Meant { post_id: own_post }
        }

        // These are no part of the next report.
        :correct_latest => correct_post(tab, latest_summary(marsh) else continue, post.name)
        :delete_latest => delete_sighting(tab, latest_summary(marsh) else continue)
        :use_other_count => {
          other_tab.type("Post", post.name)
          other_tab.type("Time", "07:3{rng.below(9)}")
        }

        // A report that's begun is kept, and may wait to be taken up. Only one waits at a time
        // here.
        :glance_away => {
          if kept is not none { continue }
          tab = leave_and_return(marsh.bo, tab, 0, ways[rng.below(2)])
          if meant.is_begun() and tab.is_visible("Continue here") { tab.click("Continue here") }
        }
        :stay_away => {
          if kept is not none and meant.is_begun() { continue }
          tab = leave_and_return(marsh.bo, tab, 1, ways[rng.below(2)])
          minutes += 1
          if meant.is_begun() { kept = replace(edit meant, Meant { post_id: own_post }) }
        }
        :take_up_kept => {
          if meant.is_begun() or meant.typed_time is not none { continue }
          meant = kept.take() else continue
          tab.click("Continue here")
        }
        :discard_kept => {
          if meant.is_begun() or kept.take() is none { continue }
          discard(tab)
        }
      }

      expect_form(tab, meant, clock_after(minutes))
      expect tab.is_visible("Continue here") == (kept is not none)
    }
  })
}
