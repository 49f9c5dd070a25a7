// Watchers know a post by its name. If that passed from one post to another, their sightings would
// seem to move, and one place's reports could be added together. So within a count, a name belongs
// to the post that last had it.
import calls
import ../share/names
import ../share/plan { Plan }
import ./state { Sighting, State }

pub fn check_none_passes(
  db: State,
  count_id: Str,
  sightings: [(Text, Sighting)],
  old_plan: Plan,
  new_plan: Plan,
) {
  used_ids = Set.of(sightings.map(((_, saved)) => saved.details.post_id))
  for post in new_plan.posts {
    owners = owners_of(db, count_id, old_plan, names.key(post.name))
    if not owners.has(post.id) and owners.any(id => used_ids.has(id) or used_ids.has(post.id)) {
      fail calls.invalid("Giving the name {post.name} to another post would misplace sightings.")
    }
  }
}

// A name only has two owners if an earlier release saved look-alike posts.
fn owners_of(db: State, count_id: Str, plan: Plan, key: Str) -> List<Int> {
  if plan.has_name(key) {
    plan.posts.filter(post => names.key(post.name) == key).map(post => post.id)
  } else {
    db.former_names.all_with_key(it => it.name, (count_id, key)).values()
  }
}

// Notes the owner of each name that leaves the plan, in place of any earlier one.
pub fn remember(edit db: State, count_id: Str, old_plan: Plan, new_plan: Plan) {
  given_up = old_plan.posts.filter(post => not new_plan.has_name(names.key(post.name)))
  for post in given_up {
    earlier = db.former_names.all_with_key(it => it.name, (count_id, names.key(post.name))).keys()
    for row_key in earlier { db.former_names.remove(row_key) }
  }

  for post in given_up { db.former_names.put((count_id, post.name), post.id) }
}
