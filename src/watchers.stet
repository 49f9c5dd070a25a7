// Who is on a count, and the link by which they join.
import calls
import time
import server/backend { Tx, User }
import server/private_rows { Private }
import ./access
import ./account
import ./state { State, Watcher }

pub data Member { key id: Text, name: Text, is_leader: Bool, may_remove: Bool }

// Only the leader gets `link_code`.
pub data Team { members: List<Member>, link_code: Text? }

pub data Invitation {
  title: Text,
  date: time.Date,
  hours: Text,
  leader_name: Text,
  has_joined: Bool,
}

// The members are in the order that they joined.
export query team(user: User, db: State, id: Text) -> Team {
  viewer = access.viewer(db, user, id)
  rows = db.watchers.all().under(id).to_list().sorted_by(((_, watcher)) => watcher.joined_at)
  members = rows.map((((_, user_id), _)) => Member {
    id: user_id,
    name: account.name_of(db, user_id),
    is_leader: user_id == viewer.count.leader_id,
    may_remove: viewer.is_leader() and user_id != viewer.count.leader_id,
  })

  Team { members, link_code: access.link_code(db, viewer) }
}

export query invitation(user: User, db: State, id: Text, code: Text) -> Invitation {
  count = access.linked_count(db, id, code)
  Invitation {
    title: count.plan.title,
    date: count.plan.date,
    hours: count.plan.hours(),
    leader_name: account.name_of(db, count.leader_id),
    has_joined: db.watchers.has((id, user.id)),
  }
}

export mutation join(user: User, edit db: State, edit tx: Tx, id: Text, code: Text) {
  // The current link always works, even for a closed count, and no other does.
  claim succeeds == ((old db).counts.has(id) and (old db).link_codes.row(id) == Private(id, code))
  claim if succeeds { db.watchers.has((id, user.id)) }

  _ = access.linked_count(db, id, code)
  if db.watchers.has((id, user.id)) { return }
  db.watchers.insert((id, user.id), Watcher { joined_at: tx.now, link_code: Private(id, code) })
}

export mutation replace_link(user: User, edit db: State, edit tx: Tx, id: Text) {
  _ = access.leader(db, user, id)
  make_link(edit db, edit tx, id)
}

export mutation remove(user: User, edit db: State, edit tx: Tx, id: Text, watcher_id: Text) {
  claim if succeeds { not db.watchers.has((id, watcher_id)) }

  viewer = access.leader(db, user, id)
  if watcher_id == viewer.count.leader_id { fail calls.invalid("A count can't lose its leader.") }
  if not db.watchers.has((id, watcher_id)) { return }
  db.watchers.remove((id, watcher_id))

  // They still have the old link, and could join again by it.
  make_link(edit db, edit tx, id)
}

pub fn make_link(edit db: State, edit tx: Tx, count_id: Str) {
  db.link_codes.put(count_id, Private(count_id, tx.new_id()))
}
