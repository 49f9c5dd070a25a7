// What the server saves. Rows are held in memory, and each change is synced to a log on disk before
// the reply is sent.
part state_rules

import system
import server/members
import server/private_rows { Private, Reader }
import server/saved_state
import server/store
import ../share/names
import ../share/plan { Plan }
import ../share/pooling { SpeciesResult, Totals }
import ../share/ruling { NameRuling, Reason }
import ../share/sighting { Details, is_strictly_valid_species }
import ./roles { Role }

// A form shows the message that follows each `where`.
pub type UserName = Text
  where not it.is_blank() and it.char_count() <= 100, "Enter a name of up to 100 characters."

// `repeats` is the id of the count that it was started from, which may since have been deleted.
pub data Count { leader_id: Text, plan: Plan, is_closed: Bool = false, repeats: Text? = none }

pub data Sighting { watcher_id: Text, details: Details, corrections: Int = 0 }

pub data SavedRuling { ruling: NameRuling }

// `corrections` is how many the sighting had had when it was set aside.
pub data SetAside { reason: Reason, corrections: Int }

pub data FinalTotals { totals: Totals }
pub data FinalSpecies { species: SpeciesResult }

// `link_code` is the one that they joined with, which a leader doesn't need. It's saved because the
// rules can't see a request.
pub data Watcher { joined_at: Moment, link_code: Private<Text>? = none }
pub data WatcherIndexes { user: store.Index<Text> }

pub WatcherIndexes is store.Indexes<(Text, Text), Watcher> {
  fn add_keys(edit self, key: (Text, Text), _watcher: Watcher) { @user.add(key.1) }
}

// The index is rebuilt at each start, so it follows a release that compares names differently.
pub data FormerNameIndexes { name: store.Index<(Text, Text)> }

pub FormerNameIndexes is store.Indexes<(Text, Text), Int> {
  fn add_keys(edit self, key: (Text, Text), _post_id: Int) {
    claim every found: (Text, Text) {
      @name.has(found) == ((old self).name.has(found) or found == (key.0, names.key(key.1)))
    }

    @name.add((key.0, names.key(key.1)))
  }
}

// Each private row is owned by its count.
pub type State {
  // By user id. Show these to others, and not email addresses.
  pub names: store.Table<Text, UserName> = store.Table(),
  pub counts: store.Table<Text, Count> = store.Table(),  // by id

  // The id of the post that last gave up each name, by count id and name.
  pub former_names: store.Table<(Text, Text), Int, store.InMemory, FormerNameIndexes> =
    store.Table(),

  // By count id and user id. A count's leader is one of its watchers.
  pub watchers: store.Table<(Text, Text), Watcher, store.InMemory, WatcherIndexes> = store.Table(),

  // The secret part of each count's link, by count id.
  pub link_codes: store.Table<Text, Private<Text>> = store.Table(),

  // By count id and sighting id.
  pub sightings: store.Table<(Text, Text), Private<Sighting>> = store.Table(),

  // By count id and ruling id.
  pub name_rulings: store.Table<(Text, Text), Private<SavedRuling>> = store.Table(),

  // By count id and sighting id.
  pub set_aside: store.Table<(Text, Text), Private<SetAside>> = store.Table(),

  // What each closed count was closed with, by count id. A later version may count differently.
  pub final_totals: store.Table<Text, Private<FinalTotals>> = store.Table(),

  // The rest of those results, by count id and place in the order. They may not fit in one row.
  pub final_species: store.Table<(Text, Int), Private<FinalSpecies>> = store.Table(),
}

pub State is store.Tables

pub const database = saved_state.Database<State>.new()

// Users sign in with an email address that they've shown is theirs. Their session is in a cookie.
pub const store_options: saved_state.Options = saved_state.Options {
  members: members.Options {
    token_transport: :cookie,
    names: :confirmed_emails,
    // So that an admin who leaves can be removed by another. Any admin can then demote or disable
    // the rest, so say that in your README.
    top_role: Role.admin.rank(),
  },
  max_change_bytes: system.no_limit,  // Closing saves all of a count's results, however many.
}

pub State is saved_state.Stored {
  keeps_members = true
  keeps_jobs = true
  staff_role = Role.staff.rank()  // The lowest rank for an export that takes `Staff`.

  // This runs after every change, whichever mutation, job or sign-up made it. If a rule is broken,
  // nothing is saved. The rules themselves are in state_rules.stet.
  fn rules(before: State, after: State, edit tx: saved_state.Tx) {
    // A new table won't compile until it's listed here. Give it its rules then.
    State {
      names: _,
      counts: _,
      former_names: _,
      watchers: _,
      link_codes: _,
      sightings: _,
      name_rulings: _,
      set_aside: _,
      final_totals: _,
      final_species: _,
    } = after

    // Without a line like this, the prover would ask this function to keep the rules below, and not
    // each mutation.
    proved require true

    count_rules(before, after, edit tx)
    watcher_rules(before, after, edit tx)
    link_rules(before, after, edit tx)
    sighting_rules(before, after, edit tx)
    ruling_rules(before, after, edit tx)
    closed_count_rules(before, after, edit tx)
    name_rules(before, after, edit tx)
  }
}
