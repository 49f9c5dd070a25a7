// Who may do what. Queries and mutations get their rows from these functions, and don't test the
// user themselves.
import server/backend { User }
import ./state { Count, State }

pub fn own_counts(db: State, user: User) -> List<(Text, Count)> {
  db.counts.all().to_list().filter(((_, count)) => count.leader_id == user.id)
}
