// The proofs that a stranger learns nothing by asking about a count, and that only its leader can
// learn its link. Nothing calls this code. Add each new export of a count to it.
import calls { Edit, Seen }
import server/backend { Tx, User }
import server/private_rows { Private }
import ../share/plan { Plan }
import ../share/pooling { Results, Totals }
import ../share/ruling { NameRuling, Reason, Standing }
import ../share/sighting { Details }
import ./counts { Overview }
import ./last_time { Compared }
import ./results
import ./rulings { ListedRuling }
import ./sightings { Listed }
import ./state { State }
import ./watchers { Invitation, Team }

// What can be asked about one count, without its link.
pub type Query = overview | results | compared | sightings | rulings | team

pub type Mutation =
  | repeat(Plan)
  | change_plan(Edit<Plan>)
  | close(Seen<Totals>)
  | delete_count
  | report(Details)
  | change_sighting(Text, Edit<Details>)
  | delete_sighting(Text, Seen<Details>)
  | rule_on_name(NameRuling)
  | undo_ruling(Text)
  | set_aside(Text, Seen<Standing>, Reason)
  | put_back(Text, Seen<Standing>)
  | replace_link
  | remove_watcher(Text)

type Reply =
  | overview(Overview)
  | results(Results)
  | compared(Compared)
  | sightings(List<Listed>)
  | rulings(List<ListedRuling>)
  | team(Team)

type Saved = plan(Plan) | id(Text) | details(Details) | done
type Outcome<T, E> = replied(T) | refused(E)

fn outcome<T, E>(call: fn() -> T fails E) -> Outcome<T, E> {
  :replied(call() catch refusal { return :refused(refusal) })
}

fn ask(user: User, db: State, id: Text, asked: Query) -> Reply {
  match asked {
    :overview => :overview(counts.one(user, db, id))
    :results => :results(results.of_count(user, db, id))
    :compared => :compared(last_time.beside_results(user, db, id))
    :sightings => :sightings(sightings.list(user, db, id))
    :rulings => :rulings(rulings.on_names(user, db, id))
    :team => :team(watchers.team(user, db, id))
  }
}

fn send(user: User, edit db: State, edit tx: Tx, id: Text, sent: Mutation) -> Saved {
  match sent {
    :repeat(plan) => return :id(counts.repeat(user, edit db, edit tx, id, plan))
    :change_plan(change) => return :plan(counts.change_plan(user, edit db, id, change))
    :close(seen) => counts.close(user, edit db, id, seen)
    :delete_count => counts.delete(user, edit db, id)
    :report(details) => return :id(sightings.report(user, edit db, edit tx, id, details))
    :change_sighting(sighting_id, change) =>
      return :details(sightings.change(user, edit db, id, sighting_id, change))
    :delete_sighting(sighting_id, seen) => sightings.delete(user, edit db, id, sighting_id, seen)
    :rule_on_name(ruling) => return :id(rulings.rule_on_name(user, edit db, edit tx, id, ruling))
    :undo_ruling(ruling_id) => rulings.undo(user, edit db, id, ruling_id)
    :set_aside(sighting_id, seen, reason) =>
      rulings.set_aside(user, edit db, id, sighting_id, seen, reason)
    :put_back(sighting_id, seen) => rulings.put_back(user, edit db, id, sighting_id, seen)
    :replace_link => watchers.replace_link(user, edit db, edit tx, id)
    :remove_watcher(watcher_id) => watchers.remove(user, edit db, edit tx, id, watcher_id)
  }

  :done
}

// ## Strangers
// They're told just what a server with no counts at all would tell them.

pub fn strangers_query_tells_nothing(
  user: User,
  db: State,
  id: Text,
  asked: Query,
) -> ProofOnly<Bool> fails nothing {
  claim result

  if db.watchers.has((id, user.id)) { return proof_only(true) }
  told = outcome(() => ask(user, db, id, asked))
  told_if_empty = outcome(() => ask(user, State {}, id, asked))
  proof_only(identical(told, told_if_empty))
}

pub fn strangers_mutation_tells_nothing(
  user: User,
  edit db: State,
  edit tx: Tx,
  id: Text,
  sent: Mutation,
) -> ProofOnly<Bool> fails nothing {
  claim result

  if db.watchers.has((id, user.id)) { return proof_only(true) }
  var empty = State {}
  told = outcome(() => send(user, edit db, edit tx, id, sent))

  // allow(lost-edit): only the reply matters
  told_if_empty = outcome(() => send(user, edit empty, edit tx, id, sent))
  proof_only(identical(told, told_if_empty))
}

pub fn wrong_link_tells_nothing(
  user: User,
  edit db: State,
  edit tx: Tx,
  id: Text,
  code: Text,
) -> ProofOnly<Bool> fails nothing {
  claim result

  if db.link_codes.get(id) == Private(id, code) { return proof_only(true) }
  var empty = State {}
  shown = outcome(() => watchers.invitation(user, db, id, code))
  shown_if_empty = outcome(() => watchers.invitation(user, empty, id, code))
  told = outcome(() => watchers.join(user, edit db, edit tx, id, code))

  // allow(lost-edit): only the reply matters
  told_if_empty = outcome(() => watchers.join(user, edit empty, edit tx, id, code))
  proof_only(identical(shown, shown_if_empty) and identical(told, told_if_empty))
}

// ## The link

// Changing a count's link makes no difference to what anyone but its leader is told of any count.
pub fn query_tells_nothing_of_link(
  user: User,
  edit db: State,
  asked_id: Text,
  asked: Query,
  id: Text,
  other_code: Text,
) -> ProofOnly<Bool> fails nothing {
  claim result

  if db.counts.get(id) is some(count) and count.leader_id == user.id { return proof_only(true) }
  before = outcome(() => ask(user, db, asked_id, asked))
  db.link_codes.put(id, Private(id, other_code))
  after = outcome(() => ask(user, db, asked_id, asked))
  proof_only(identical(before, after))
}

pub fn mutation_tells_nothing_of_link(
  user: User,
  edit db: State,
  edit tx: Tx,
  edit other_db: State,
  edit other_tx: Tx,
  asked_id: Text,
  sent: Mutation,
  id: Text,
  other_code: Text,
) -> ProofOnly<Bool> fails nothing {
  proved require identical(db, other_db) and identical(tx, other_tx)
  claim result

  if db.counts.get(id) is some(count) and count.leader_id == user.id { return proof_only(true) }
  other_db.link_codes.put(id, Private(id, other_code))
  prove db.sightings.count_under(asked_id) == other_db.sightings.count_under(asked_id)
  told = outcome(() => send(user, edit db, edit tx, asked_id, sent))
  told_otherwise = outcome(() => send(user, edit other_db, edit other_tx, asked_id, sent))

  // The search is too long unless it takes a few mutations at a time.
  spec is_same = identical(told, told_otherwise)
  prove if sent is :repeat(_) { is_same }
  prove if sent is :change_plan(_) { is_same }
  prove if sent is :close(_) { is_same }
  prove if sent is :delete_count { is_same }
  prove if sent is :report(_) { is_same }
  prove if sent is :change_sighting(_, _) | :delete_sighting(_, _) { is_same }
  prove if sent is :rule_on_name(_) | :undo_ruling(_) { is_same }
  prove if sent is :set_aside(_, _, _) | :put_back(_, _) { is_same }
  prove if sent is :replace_link | :remove_watcher(_) { is_same }
  proof_only(is_same)
}
