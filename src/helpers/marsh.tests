// What the scenes share for setting up a count and calling the server. A helper whose name ends in
// "ing", such as `closing`, only makes the call, so that a test can choose who sends it and when.
import calls { Edit, Seen }
import time
import server/scenarios { TestClient }
import ../../share/meanings { Meanings }
import ../../share/plan { Plan, at, dam, hide, marsh_plan, reeds }
import ../../share/pooling { Entry, Results }
import ../../share/ruling { NameRuling }
import ../../share/sighting { Details }
import ../account { joined }
import ../counts
import ../results
import ../rulings
import ../sightings { Listed }
import ../watchers

// ## Counts

// Ann leads a count, and Bo has joined it.
pub data Marsh { id: Text, ann: TestClient, bo: TestClient }

pub fn start_marsh() -> Marsh {
  ann = joined("ann")
  marsh = Marsh { id: ann.send(Server.counts.start(marsh_plan())), ann, bo: joined("bo") }
  marsh.let_in(marsh.bo)
  marsh
}

pub fn current_code(leader: TestClient, count_id: Str) -> Text {
  leader.send(Server.watchers.team(count_id)).link_code else panic("the leader has the link")
}

pub fn Marsh.code(self) -> Text { current_code(@ann, @id) }
pub fn Marsh.let_in(self, person: TestClient) { person.send(Server.watchers.join(@id, @code())) }

// Has Bo join another of Ann's counts.
pub fn Marsh.also_on(self, id: Text) -> Marsh {
  other = Marsh { ..self, id }
  other.let_in(@bo)
  other
}

pub fn Marsh.id_of(self, name: Str) -> Text {
  members = @ann.send(Server.watchers.team(@id)).members
  members.first_where(member => member.name == name)?.id else panic("they aren't on the count")
}

// Another of Ann's counts, with the same posts, which Bo has joined too.
pub fn second_count(first: Marsh) -> Marsh {
  first.also_on(first.ann.send(Server.counts.start(Plan { ..marsh_plan(), title: "Second" })))
}

pub fn april_plan() -> Plan {
  Plan { ..marsh_plan(), date: time.Date { year: 2027, month: 4, day: 5 } }
}

// Ann repeats it on 5 April, and Bo joins.
pub fn repeat_of(earlier: Marsh) -> Marsh {
  earlier.also_on(earlier.ann.send(Server.counts.repeat(earlier.id, april_plan())))
}

pub fn saved_plan(marsh: Marsh) -> Plan { marsh.ann.send(Server.counts.one(marsh.id)).plan }

pub fn saving(marsh: Marsh, plan: Plan) -> calls.ExportCall<Plan> {
  Server.counts.change_plan(marsh.id, Edit.of(saved_plan(marsh), plan))
}

pub fn removing_dam(marsh: Marsh) -> calls.ExportCall<Plan> {
  plan = saved_plan(marsh)
  saving(marsh, Plan { ..plan, posts: plan.posts.filter(post => post.id != dam) })
}

// Closes it with the totals as they are now.
pub fn closing(marsh: Marsh) -> calls.ExportCall<()> {
  Server.counts.close(marsh.id, Seen.of(results_of(marsh).totals))
}

// ## Sightings

pub fn seen(birds: Int, species: Str, post_id: Int, time: Str) -> Details {
  Details { species, post_id, time: at(time), birds }
}

pub fn report_all(marsh: Marsh, watcher: TestClient, sightings: [Details]) {
  for details in sightings { _ = watcher.send(Server.sightings.report(marsh.id, details)) }
}

pub fn saved_details(marsh: Marsh) -> List<Details> {
  marsh.ann.send(Server.sightings.list(marsh.id)).map(listed => copy listed.details)
}

// The first to be reported is number 0.
pub fn listed(marsh: Marsh, number: Int) -> Listed {
  marsh.ann.send(Server.sightings.list(marsh.id)).reversed()[number]
}

pub fn correct(marsh: Marsh, number: Int, birds: Int) {
  shown = listed(marsh, number)
  var details = copy shown.details
  details.birds = birds
  _ = marsh.bo.send(Server.sightings.change(marsh.id, shown.id, Edit.of(shown.details, details)))
}

pub fn deleting(marsh: Marsh, number: Int) -> calls.ExportCall<()> {
  shown = listed(marsh, number)
  Server.sightings.delete(marsh.id, shown.id, Seen.of(shown.details))
}

// ## Rulings

pub fn counting(marsh: Marsh, name: Str, species: Str) -> calls.ExportCall<Text> {
  Server.rulings.rule_on_name(marsh.id, NameRuling { name, verdict: :counts_as(species) })
}

pub fn marking(marsh: Marsh, name: Str) -> calls.ExportCall<Text> {
  Server.rulings.rule_on_name(marsh.id, NameRuling { name, verdict: :unidentified })
}

pub fn setting_aside(marsh: Marsh, number: Int, reason: Str) -> calls.ExportCall<()> {
  shown = listed(marsh, number)
  Server.rulings.set_aside(marsh.id, shown.id, Seen.of(shown.standing), reason)
}

pub fn putting_back(marsh: Marsh, number: Int) -> calls.ExportCall<()> {
  shown = listed(marsh, number)
  Server.rulings.put_back(marsh.id, shown.id, Seen.of(shown.standing))
}

// ## Results

pub fn results_of(marsh: Marsh) -> Results { marsh.ann.send(Server.results.of_count(marsh.id)) }

// Each row's name, number, raw total, best window and other names.
pub fn rows_of(marsh: Marsh) -> List<Text> {
  results_of(marsh).species.map(one => {
    others = one.other_names.join("; ")
    "{one.name} {one.best.birds}/{one.raw_total} {one.best.label()} ({others})"
  })
}

pub fn birds_and_species(marsh: Marsh) -> (Int, Int) {
  totals = results_of(marsh).totals
  (totals.at_least, totals.species)
}

// The results that a version in which every spelling is a new name would give.
pub fn pooled_by_spelling(reported: [Details], plan: Plan = marsh_plan()) -> Results {
  entries = reported.map(details => Entry {
    name_id: details.species,
    name: details.species,
    report: details.report(),
  })

  pooling.pool(plan, entries, Meanings {})
}

// ## Mornings that several files use

pub fn teal_marsh() -> Marsh {
  marsh = start_marsh()
  report_all(marsh, marsh.bo, [
    seen(40, "Teal", hide, "08:00"),
    seen(40, "Common Teal", reeds, "08:20"),
    seen(40, "Eurasian Teal", dam, "08:40"),
  ])
  marsh
}

pub fn gull_marsh() -> Marsh {
  marsh = start_marsh()
  report_all(marsh, marsh.bo, [
    seen(25, "Herring Gull", hide, "08:00"),
    seen(60, "gull sp.", reeds, "08:30"),
    seen(70, "gulls", dam, "09:00"),
  ])
  marsh
}

pub fn slip_marsh() -> Marsh {
  marsh = start_marsh()
  report_all(marsh, marsh.bo, [seen(400, "Teal", hide, "08:00"), seen(35, "Teal", reeds, "08:03")])
  marsh
}

// That's 42 Teal, 25 Wigeon and 1 Smew.
pub fn march_marsh() -> Marsh {
  march = start_marsh()
  report_all(march, march.bo, [
    seen(30, "Teal", hide, "08:00"),
    seen(12, "Teal", reeds, "08:04"),
    seen(40, "Teal", dam, "08:30"),
    seen(25, "Wigeon", dam, "09:00"),
    seen(1, "Smew", hide, "07:30"),
  ])
  march
}

pub fn report_april(april: Marsh) {
  report_all(april, april.bo, [
    seen(50, "teal", hide, "08:00"),
    seen(25, "Wigeon", reeds, "08:10"),
    seen(3, "Garganey", dam, "09:00"),
  ])
}
