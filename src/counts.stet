// Starting a count, and listing the ones that someone is on.
import server/backend { Tx, User }
import ../share/plan { Plan }
import ./access
import ./state { Count, State }

pub data Overview { key id: Text, plan: Plan }

// The latest date comes first.
export query mine(user: User, db: State) -> List<Overview> {
  overviews = access.own_counts(db, user).map(((id, count)) => Overview { id, plan: count.plan })
  overviews.sorted_by(overview => overview.plan.date).reversed()
}

export mutation start(user: User, edit db: State, edit tx: Tx, plan: Plan) -> Text {
  id = tx.new_id()
  db.counts.insert(id, Count { leader_id: user.id, plan })
  id
}
