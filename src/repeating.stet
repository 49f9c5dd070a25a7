// The proof that repeating a count changes none of either count's own numbers. Nothing calls this
// code.
import server/backend { Tx, User }
import ../share/plan { Plan }
import ./counts
import ./results
import ./state { Count, State }

// `other_id` is the count that's repeated, or any other that was already there.
pub fn repeating_leaves_other_counts(
  leader: User,
  watcher: User,
  edit db: State,
  edit tx: Tx,
  id: Text,
  plan: Plan,
  other_id: Text,
) -> ProofOnly<Bool> {
  claim if succeeds { result }

  before = results.of_count(watcher, db, other_id)
  _ = counts.repeat(leader, edit db, edit tx, id, plan)
  after = results.of_count(watcher, db, other_id)
  proof_only(identical(after, before))
}

// Open or closed, a repeat has the results that it would have had if it had been started afresh.
pub fn a_repeat_counts_as_if_afresh(watcher: User, edit db: State, id: Text) -> ProofOnly<Bool> {
  claim if succeeds { result }

  as_repeat = results.of_count(watcher, db, id)
  count = db.counts.get(id) else return proof_only(true)
  db.counts.put(id, Count { ..count, repeats: none })
  as_afresh = results.of_count(watcher, db, id)
  proof_only(identical(as_afresh, as_repeat))
}
