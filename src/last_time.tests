import calls
import tasks
import server/scenarios { TestClient }
import ../share/plan { hide, marsh_plan }
import ./account { joined }
import ./counts
import ./helpers/marsh {
  Marsh, april_plan, closing, counting, march_marsh, pooled_by_spelling, repeat_of, report_april,
  results_of, seen,
}
import ./main { play }
import ./sightings
import ./watchers

fn last_time_for(person: TestClient, marsh: Marsh) -> LastTime? {
  person.send(Server.last_time.beside_results(marsh.id)).last_time
}

fn not_counted(last_time: LastTime) -> List<Text> {
  last_time.not_counted.map(row => "{row.name} {row.at_least}")
}

test "a repeat gets last time's numbers, and neither count's own numbers change" with scenarios {
  play(() => {
    march = march_marsh()
    if each(false, true) { march.ann.send(closing(march)) }
    before = results_of(march)
    april = repeat_of(march)
    afresh = march.also_on(march.ann.send(Server.counts.start(april_plan())))
    for marsh in [copy april, copy afresh] { report_april(marsh) }

    expect april.bo.send(Server.last_time.beside_results(april.id)) == Compared {
      own: results_of(afresh),
      last_time: LastTime {
        title: "Mill Marsh",
        date: marsh_plan().date,
        at_least: 68,
        numbers: [42, 25, none],
        not_counted: [EarlierRow { id: "smew", name: "Smew", at_least: 1, is_unidentified: false }],
      },
    }

    expect march.bo.send(Server.last_time.beside_results(march.id))
      == Compared { own: before, last_time: none }
    expect last_time_for(afresh.bo, afresh) is none
  })
}

test "last time's numbers are only for those who are on the earlier count too" with scenarios {
  play(() => {
    (march, cy) = (march_marsh(), joined("cy"))
    april = repeat_of(march)
    expect cy.send(Server.last_time.beside_results(april.id)) fails e and e.kind is :not_found
    april.let_in(cy)
    expect last_time_for(cy, april) is none

    march.ann.send(closing(march))
    march.let_in(cy)
    expect last_time_for(cy, april)?.at_least == 68
    march.ann.send(Server.watchers.remove(march.id, march.id_of("bo")))
    expect last_time_for(april.bo, april) is none
  })
}

test "a name that a row was only also reported as doesn't match, in either count" with scenarios {
  play(() => {
    march = march_marsh()
    april = repeat_of(march)
    report_april(april)
    _ = march.ann.send(counting(march, "Teal", "Eurasian Teal"))
    _ = april.ann.send(counting(april, "Wigeon", "Eurasian Wigeon"))
    expect last_time_for(april.bo, april) is some(last_time)
      and last_time.numbers == [none, none, none]
      and not_counted(last_time) == ["Eurasian Teal 42", "Wigeon 25", "Smew 1"]
  })
}

test "a report in the earlier count never stops the repeat from closing at the same time"
    with scenarios {
  play(() => {
    march = march_marsh()
    april = repeat_of(march)
    report_april(april)
    (before, close_april) = (results_of(april), closing(april))
    replies = simulate(only: [], () => tasks.map_index(2, i => match i {
      0 => april.ann.post_call(close_april)
      else => march.bo.post_call(Server.sightings.report(march.id, seen(2, "Wren", hide, "07:10")))
    }))

    expect replies.all(reply => reply.status() == 200) and results_of(april) == before
    expect last_time_for(april.bo, april)?.at_least == 70
  })
}

test "rows that another version saved are matched by today's rules, and are never added together" {
  earlier = pooled_by_spelling([
    seen(4, "Teal", hide, "08:00"),
    seen(9, "Teal.", hide, "08:00"),
    seen(2, "Smew", hide, "08:00"),
    seen(1, "SMEW", hide, "08:00"),
  ])
  own = pooled_by_spelling([seen(5, "teal", hide, "08:00"), seen(3, "TEAL", hide, "08:00")])
  last_time = compare(own.species, earlier)
  expect last_time.numbers == [9, 9] and not_counted(last_time) == ["Smew 2", "SMEW 1"]
}
