// Sets a count's results beside those of the count that it repeats.
import time
import server/backend { User }
import ../share/names
import ../share/pooling { Results, SpeciesResult }
import ./access
import ./results
import ./state { State }

pub data EarlierRow { key id: Text, name: Text, at_least: Int, is_unidentified: Bool }

pub data LastTime {
  title: Text,
  date: time.Date,
  at_least: Int,
  numbers: List<Int?>,  // One for each of this time's rows, or none if last time had no such row.
  not_counted: List<EarlierRow>,
}

// These are sent together, so that a screen never has one moment's rows and another's matches.
pub data Compared { own: Results, last_time: LastTime? }

export query beside_results(user: User, db: State, id: Text) -> Compared {
  claim succeeds == (db.counts.has(id) and db.watchers.has((id, user.id)))

  // A count's own results are the same whatever it repeats.
  claim if succeeds { identical(result.own, results.of_count(user, db, id)) }

  // Last time is the count that was repeated, for just those who are on it.
  claim if succeeds and db.counts.row(id) is some(count) {
    if count.repeats is some(repeated)
        and db.counts.has(repeated)
        and db.watchers.has((repeated, user.id)) {
      result.last_time is some(shown)
        and is_taken_from(shown, result.own.species, results.of_count(user, db, repeated))
    } else {
      result.last_time is none
    }
  }

  own = results.of_count(user, db, id)
  earlier_id = access.repeated_id(db, access.viewer(db, user, id))
    else return Compared { own, last_time: none }
  last_time = compare(own.species, results.of_count(user, db, earlier_id))
  Compared { own, last_time }
}

spec fn have_one_name(one: SpeciesResult, other: SpeciesResult) -> Bool {
  names.key(one.name) == names.key(other.name)
}

// Each number is one that the earlier results have, and is given for the name that has it there.
spec fn is_taken_from(shown: LastTime, rows: [SpeciesResult], earlier: Results) -> Bool {
  unmatched = earlier.species.filter(was => not rows.any(row => have_one_name(row, was)))
  shown.title == earlier.plan.title
    and shown.date == earlier.plan.date
    and shown.at_least == earlier.totals.at_least
    and shown.numbers.size == rows.size
    and (every i in 0..rows.size {
      if shown.numbers[i] is some(birds) {
        any was in earlier.species { have_one_name(rows[i], was) and was.best.birds == birds }
      } else {
        every was in earlier.species { not have_one_name(rows[i], was) }
      }
    })
    and shown.not_counted.size == unmatched.size
    and every i in 0..unmatched.size {
      shown.not_counted[i].name == unmatched[i].name
        and shown.not_counted[i].at_least == unmatched[i].best.birds
        and shown.not_counted[i].is_unidentified == unmatched[i].is_unidentified
    }
}

// This goes by the rows' names and not their ids, which another version may have made.
fn compare(rows: [SpeciesResult], earlier: Results) -> LastTime {
  claim is_taken_from(result, rows, earlier)

  keys = rows.map(row => names.key(row.name))
  (counted, numbers) = (Set.of(keys), numbers_by_name(earlier.species))
  unmatched = earlier.species.filter(was => not counted.has(names.key(was.name)))
  prove every was in earlier.species {
    counted.has(names.key(was.name)) == rows.any(row => have_one_name(row, was))
  }

  prove identical(
    unmatched,
    earlier.species.filter(was => not rows.any(row => have_one_name(row, was))),
  )
  LastTime {
    title: earlier.plan.title,
    date: earlier.plan.date,
    at_least: earlier.totals.at_least,
    numbers: keys.map(name_key => numbers.get(name_key)),
    not_counted: unmatched.map(earlier_row),
  }
}

// Another version may have saved two rows that now have one name. The first one's number is given.
fn numbers_by_name(rows: [SpeciesResult]) -> Map<Text, Int> {
  claim every row in rows { result.has(names.key(row.name)) }
  claim every name_key, birds in result {
    any row in rows { names.key(row.name) == name_key and row.best.birds == birds }
  }

  var numbers = Map<Text, Int>()
  for row in rows {
    _ = numbers.get_or_insert(names.key(row.name), row.best.birds)
  }

  numbers
}

fn earlier_row(row: SpeciesResult) -> EarlierRow {
  EarlierRow {
    id: row.id,
    name: row.name,
    at_least: row.best.birds,
    is_unidentified: row.is_unidentified,
  }
}
