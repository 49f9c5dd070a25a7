// The post that a watcher reports from in each count, which their device keeps until they sign out.
import json { Json }
import storage
import ../../src/sightings { Listed }

// Each map is by the count's id. A post is none if the field is blank.
data ChosenPost {
  own: Map<Text, Int?> = Map(),

  // A kept report may be from another post. If it's erased to be typed again, its draft goes, so
  // its post is held here until it's sent.
  held: Map<Text, Int?> = Map(),
}

ChosenPost is Json {
  is_saved = true
  version = 2

  fn upgrade(take old: ChosenPostV1) -> ChosenPost {
    var upgraded = ChosenPost {}
    if old.post_id is some(id) { upgraded.own[old.count_id] = some(id) }
    upgraded
  }
}

// Earlier releases kept a post for just one count.
data ChosenPostV1 { count_id: Text = "", latest_id: Text? = none, post_id: Int? = none }

ChosenPostV1 is Json

live chosen = storage.slot("chosen-post", ChosenPost {})

// `all` has the count's sightings, with the last to be reported first.
fn latest(all: [Listed]) -> Int? { all.first_where(listed => listed.is_mine)?.details.post_id }

pub fn for_next_report(count_id: Str, all: [Listed]) -> Int? {
  @chosen.value.held.get(count_id) else @chosen.value.own.get(count_id) else latest(all)
}

pub fn choose(count_id: Text, id: Int?) {
  @chosen.change(it => it.own[count_id] = id)
  release(count_id)
}

// Until they choose, it's their latest report's. This stops it from changing along with that.
pub fn settle(count_id: Text, all: [Listed]) {
  if not @chosen.value.own.has(count_id) and latest(all) is some(id) { choose(count_id, id) }
}

pub fn hold(count_id: Text, id: Int?) {
  if id == (@chosen.value.own.get(count_id) else none) { return release(count_id) }
  @chosen.change(it => it.held[count_id] = id)
}

pub fn release(count_id: Text) { @chosen.change(it => _ = it.held.swap_remove(count_id)) }
