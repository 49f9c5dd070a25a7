// A watcher fills in reports in a drawn order, with pauses. The form has to hold what they mean,
// since a wrong time or post can have a flock counted twice.
import random
import test_tabs { BrowserTab, css }
import server/scenarios { wait }
import ../share/plan { marsh_plan }
import ./main { play }
import ./sightings { saved_details, seen }
import ./watchers { start_marsh }

with scenarios

// A run takes seconds.
type Seed = u32 where it < 24

type Step = pause | choose_post | type_species | type_number | type_time | erase | send

data Meant {
  species: Text = "",
  birds: Text = "",
  post_id: Int? = none,
  began_at: Text? = none,
  typed_time: Text? = none,
}

fn Meant.time(self, now: Str) -> Text { @typed_time else @began_at else now }

const species_field = css("#new-species")

// A scene starts at 09:00.
fn clock_after(minutes: Int) -> Text { "09:{minutes.zero_pad(2)}" }

fn expect_form(tab: BrowserTab, meant: Meant, now: Str) {
  expect tab.value(species_field) == meant.species and tab.value("How many") == meant.birds
  expect tab.value("Post").to_int() == meant.post_id
  expect tab.value("Time").first_bytes(5) == meant.time(now)
}

test "a report has the watcher's post, and the time that they typed or began it" (seed: Seed)
    with test_tabs {
  set_time_limit(5m)
  play(() => {
    marsh = start_marsh()
    tab = marsh.bo.open_tab("/counts/{marsh.id}/sightings")
    var rng = random.new(seed), meant = Meant {}, minutes = 0
    for _ in 0..24 {
      match Step.all[rng.below(Step.all.size)] {
        :pause => {
          wait(1m)
          minutes += 1
        }
        :choose_post => {
          post = copy marsh_plan().posts[rng.below(3)]
          tab.type("Post", post.name)
          meant.post_id = post.id
        }
        :type_species => {
          meant.species = "Bird {rng.below(9)}"
          meant.began_at = meant.began_at else clock_after(minutes)
          tab.type(species_field, meant.species)
        }
        :type_number => {
          meant.birds = "{rng.below(9) + 1}"
          meant.began_at = meant.began_at else clock_after(minutes)
          tab.type("How many", meant.birds)
        }
        :type_time => {
          time = "08:0{rng.below(9)}"
          tab.type("Time", time)
          meant.typed_time = time
        }
        :erase => {
          tab.type(species_field, "")
          tab.press("escape")
          tab.type("How many", "")
          meant = Meant { post_id: meant.post_id, typed_time: meant.typed_time }
        }
        :send => {
          (some(birds), some(post_id)) = (meant.birds.to_int(), meant.post_id) else continue
          if meant.species.is_empty() { continue }
          tab.click("Report")
          expect saved_details(marsh)[0]
            == seen(birds, meant.species, post_id, meant.time(clock_after(minutes)))
          meant = Meant { post_id }
        }
      }

      expect_form(tab, meant, clock_after(minutes))
    }
  })
}
