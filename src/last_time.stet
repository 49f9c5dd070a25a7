// Sets a count's results beside those of the count that it repeats.
import time
import server/backend { User }
import ../share/names
import ../share/pooling { Results, SpeciesResult }
import ./access
import ./results
import ./state { State }

pub data EarlierRow { key id: Text, name: Text, at_least: Int, is_unidentified: Bool }

pub data LastTime {
  title: Text,
  date: time.Date,
  at_least: Int,
  numbers: List<Int?>,  // One for each of this time's rows, or none if last time had no such row.
  not_counted: List<EarlierRow>,
}

// These are sent together, so that a screen never has one moment's rows and another's matches.
pub data Compared { own: Results, last_time: LastTime? }

export query beside_results(user: User, db: State, id: Text) -> Compared {
  own = results.of_count(user, db, id)
  earlier_id = access.repeated_id(db, access.viewer(db, user, id))
    else return Compared { own, last_time: none }
  last_time = compare(own.species, results.of_count(user, db, earlier_id))
  Compared { own, last_time }
}

// This goes by the rows' names and not their ids, which another version may have made.
fn compare(rows: [SpeciesResult], earlier: Results) -> LastTime {
  keys = rows.map(row => names.key(row.name))
  counted = Set.of(keys)
  var numbers = Map<Text, Int>(), not_counted = List<EarlierRow>()
  for row in earlier.species {
    name_key = names.key(row.name)
    if not counted.has(name_key) {
      not_counted.push(earlier_row(row))
    } else if not numbers.has(name_key) {
      numbers[name_key] = row.best.birds
    }
  }

  LastTime {
    title: earlier.plan.title,
    date: earlier.plan.date,
    at_least: earlier.totals.at_least,
    numbers: keys.map(name_key => numbers.get(name_key)),
    not_counted,
  }
}

fn earlier_row(row: SpeciesResult) -> EarlierRow {
  EarlierRow {
    id: row.id,
    name: row.name,
    at_least: row.best.birds,
    is_unidentified: row.is_unidentified,
  }
}
