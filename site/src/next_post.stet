// Which post a watcher's next report is from. It's the one that they last chose in that count,
// which their device keeps until they sign out. Until they choose, it's the one that their latest
// report had when it was first needed. A kept report that they take up has its own, until it's
// sent.
import json { Json }
import storage
import ../../src/sightings { Listed }

// Each map is by the count's id. A post is none if the field is blank.
data PostsByCount {
  own: Map<Text, Int?> = Map(),
  held: Map<Text, Int?> = Map(),  // See `hold_for_erased_report`.
}

PostsByCount is Json {
  is_saved = true
  version = 2

  fn upgrade(take old: ChosenPostV1) -> PostsByCount {
    var upgraded = PostsByCount {}
    if old.post_id is some(id) { upgraded.own[old.count_id] = some(id) }
    upgraded
  }
}

// Earlier releases kept a post for just one count.
data ChosenPostV1 { count_id: Text = "", latest_id: Text? = none, post_id: Int? = none }

ChosenPostV1 is Json

// The slot keeps its first name, since that's where devices have it.
live posts = storage.slot("chosen-post", PostsByCount {})

// `all` has the count's sightings, with the last to be reported first.
pub fn in_count(count_id: Str, all: [Listed]) -> Int? {
  @posts.value.held.get(count_id) else @posts.value.own.get(count_id) else latest_reported(all)
}

pub fn choose(count_id: Text, id: Int?) {
  @posts.change(it => it.own[count_id] = id)
  return_to_own(count_id)
}

// ## Before they've chosen

fn latest_reported(all: [Listed]) -> Int? {
  all.first_where(listed => listed.is_mine)?.details.post_id
}

// Saves the latest report's post as if it had been chosen. Otherwise correcting or deleting that
// report would move the watcher.
pub fn pin_starting_post(count_id: Text, all: [Listed]) {
  if not @posts.value.own.has(count_id) and latest_reported(all) is some(id) {
    choose(count_id, id)
  }
}

// This draws nothing. It watches the list, since their first report may come from another device.
pub view PinWhileShown(count_id: Text, all: List<Listed>) {
  task pin {
    restart on all

    pin_starting_post(count_id, all)
  }
}

// ## A kept report's post

// A kept report may be from another post than the watcher's own. If it's erased to be typed again,
// its draft goes, so its post is held here instead.
pub fn hold_for_erased_report(count_id: Text, id: Int?) {
  if id == (@posts.value.own.get(count_id) else none) { return return_to_own(count_id) }
  @posts.change(it => it.held[count_id] = id)
}

pub fn return_to_own(count_id: Text) { @posts.change(it => _ = it.held.swap_remove(count_id)) }
