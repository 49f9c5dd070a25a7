// Watchers know a post by its name. If that passed from one post to another, their sightings would
// seem to move, and one place's reports could be added together. So within a count, a name belongs
// to the post that last had it.
import calls
import server/private_rows
import ../share/names
import ../share/plan { Plan }
import ./state { Sighting, State }

pub fn check_none_passes(
  db: State,
  count_id: Str,
  sightings: [(Text, Sighting)],
  old_plan: Plan,
  new_plan: Plan,
) {
  proved require every id: Int {
    has_sightings(db, count_id, id) == any found in sightings { found.1.details.post_id == id }
  }

  claim succeeds == passes_no_name(db, count_id, old_plan, new_plan)

  used_ids = Set.of(sightings.map(((_, saved)) => saved.details.post_id))
  for post in new_plan.posts {
    owners = owners_of(db, count_id, old_plan, names.key(post.name))
    if not owners.has(post.id) and owners.any(id => used_ids.has(id) or used_ids.has(post.id)) {
      fail calls.invalid("Giving the name {post.name} to another post would misplace sightings.")
    }
  }
}

// A name only has two owners if an earlier release saved look-alike posts.
fn owners_of(db: State, count_id: Str, plan: Plan, key: Str) -> List<Int> {
  claim every id: Int { result.has(id) == is_owner(db, count_id, plan, key, id) }

  if plan.has_post_named(key) {
    plan.posts.filter(post => names.key(post.name) == key).map(post => post.id)
  } else {
    db.former_names.all_with_key(it => it.name, (count_id, key)).values()
  }
}

// Notes who had each name that leaves the plan.
pub fn remember(edit db: State, count_id: Str, old_plan: Plan, new_plan: Plan) {
  claim leaves_other_counts(old db, db, count_id)
  claim keeps_owners(old db, db, count_id, old_plan, new_plan)

  for done, post in old_plan.posts {
    invariant leaves_other_counts(old db, db, count_id)
    invariant every key: Text, id: Int {
      if not is_in_use(new_plan, key) {
        gave_up(db, count_id, key, id)
          == if any i in 0..done { names.key(old_plan.posts[i].name) == key } {
            is_named(old_plan, key, id)
          } else {
            gave_up(old db, count_id, key, id)
          }
      }
    }

    post_key = names.key(post.name)
    if not new_plan.has_post_named(post_key) { give_up(edit db, count_id, old_plan, post_key) }
  }
}

fn give_up(edit db: State, count_id: Str, plan: Plan, key: Str) {
  claim leaves_other_counts(old db, db, count_id)
  claim every id: Int { gave_up(db, count_id, key, id) == is_named(plan, key, id) }
  claim every name: Text {
    names.key(name) == key
      or db.former_names.row((count_id, name)) == (old db).former_names.row((count_id, name))
  }

  for earlier in db.former_names.all_with_key(it => it.name, (count_id, key)).keys() {
    db.former_names.remove(earlier)
  }

  prove every name: Text {
    names.key(name) != key or db.former_names.row((count_id, name)) is none
  }

  prove plan.posts.all_distinct(post => post.name)
  for post in plan.posts {
    if names.key(post.name) == key { db.former_names.put((count_id, post.name), post.id) }
  }
}

pub fn forget_count(edit db: State, count_id: Str) {
  claim leaves_other_counts(old db, db, count_id)

  for key in db.former_names.all().under(count_id).keys() { db.former_names.remove(key) }
}

// ## What it means
// None of this runs. A `key` is a name, as `names.key` gives it.

pub spec fn passes_no_name(db: State, count_id: Str, old_plan: Plan, new_plan: Plan) -> Bool {
  every post in new_plan.posts {
    may_have(db, count_id, old_plan, names.key(post.name), post.id)
  }
}

// So through any series of changes, a name's owners are the posts that last had it.
pub spec fn keeps_owners(
  before: State,
  after: State,
  count_id: Str,
  old_plan: Plan,
  new_plan: Plan,
) -> Bool {
  every key: Text, id: Int {
    if not is_in_use(new_plan, key) {
      is_owner(after, count_id, new_plan, key, id) == is_owner(before, count_id, old_plan, key, id)
    }
  }
}

spec fn may_have(db: State, count_id: Str, plan: Plan, key: Str, post_id: Int) -> Bool {
  is_owner(db, count_id, plan, key, post_id) or every owner: Int {
    if is_owner(db, count_id, plan, key, owner) {
      not has_sightings(db, count_id, owner) and not has_sightings(db, count_id, post_id)
    }
  }
}

spec fn has_sightings(db: State, count_id: Str, post_id: Int) -> Bool {
  any row: (Text, Text) {
    row.0 == count_id
      and db.sightings.row(row) is some(stored)
      and stored.read(private_rows.read_as(row.0)) is some(saved)
      and saved.details.post_id == post_id
  }
}

spec fn is_owner(db: State, count_id: Str, plan: Plan, key: Str, post_id: Int) -> Bool {
  if is_in_use(plan, key) {
    is_named(plan, key, post_id)
  } else {
    gave_up(db, count_id, key, post_id)
  }
}

spec fn is_in_use(plan: Plan, key: Str) -> Bool {
  any post in plan.posts { names.key(post.name) == key }
}

spec fn is_named(plan: Plan, key: Str, post_id: Int) -> Bool {
  any post in plan.posts { post.id == post_id and names.key(post.name) == key }
}

spec fn gave_up(db: State, count_id: Str, key: Str, post_id: Int) -> Bool {
  any row: (Text, Text) {
    row.0 == count_id and names.key(row.1) == key and db.former_names.row(row) == post_id
  }
}

pub spec fn leaves_other_counts(before: State, after: State, count_id: Str) -> Bool {
  every key: (Text, Text) {
    key.0 == count_id or after.former_names.row(key) == before.former_names.row(key)
  }
}
