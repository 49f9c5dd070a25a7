// Three people make a drawn run of calls on a count and its repeat. Each reply, and all that each
// of them can then see, is compared with a plain model, which is written from SPEC.md and NOTES.md
// and calls none of the app's code.
import calls { Edit, Seen }
import random
import time
import server/scenarios { Reply, TestClient }
import ../share/plan { Plan, Post, marsh_plan }
import ../share/pooling { Totals }
import ../share/ruling { NameRuling, Standing }
import ../share/sighting { Details }
import ./counts
import ./helpers/marsh { correct, current_code }
import ./last_time
import ./main { play }
import ./people { invited }
import ./post_names { passed_names }
import ./results
import ./rulings { ListedRuling }
import ./sightings
import ./watchers

with scenarios

type Person = ann | bo | cy

// Each spelling, and the species that it means.
const spellings: List<(Text, Text)> = [
  ("Teal", "teal"), ("TEAL", "teal"), ("Ross's Goose", "goose"), ("ross´s-goose", "goose"),
  ("Wren", "wren"), ("wren?", "wren"), ("Duck sp.", "duck"), ("teal?", "teal"), ("Wren??", "wren"),
]

data Row { id: Text, watcher: Person, details: Details, standing: Standing = Standing {} }

type Action =
  | report(Details)
  | correct(Row, Details)
  | withdraw(Row)
  | rule(NameRuling)
  | undo(ruling_id: Text)
  | set_aside(Row, reason: Text)
  | put_back(Row)
  | change_plan(Plan)
  | join(code: Text)
  | remove(Person)
  | replace_link
  | close
  | delete

table Answer | status: Int {
  done       | 200
  invalid    | 400
  forbidden  | 403
  not_found  | 404
}

// ## The model

data Model {
  id: Text,
  leader: Person,
  plan: Plan,
  watchers: List<Person>,  // A deleted count has none.
  codes: List<Text>,       // The last is the current one.
  repeats: Text? = none,
  earlier_plans: List<Plan> = [],
  rows: List<Row> = [],
  rulings: List<ListedRuling> = [],
  is_closed: Bool = false,
}

fn is_in_plan(details: Details, plan: Plan) -> Bool {
  plan.posts.any(post => post.id == details.post_id) and plan.starts <= details.time <= plan.ends
}

fn valid_if(is_valid: Bool) -> Answer {
  if is_valid { :done } else { :invalid }
}

fn Model.answer(self, person: Person, action: Action) -> Answer {
  match action {
    :join(code) if not @watchers.is_empty() and @codes.last() == code => :done
    :join(_) => :not_found
    _ if not @watchers.has(person) => :not_found
    :correct(row, _) | :withdraw(row) if not @rows.has(row) => :not_found
    :correct(row, _) | :withdraw(row) if row.watcher != person => :forbidden
    :change_plan(_) | :remove(_) | :replace_link | :close | :delete if person != @leader =>
      :forbidden
    :rule(_) | :undo(_) | :set_aside(_, _) | :put_back(_) if person != @leader => :forbidden
    :remove(other) => valid_if(other != @leader)
    :replace_link | :close => :done
    _ if @is_closed => :forbidden
    :report(details) | :correct(_, details) => valid_if(is_in_plan(details, @plan))
    :withdraw(_) => :done
    :rule(made) => valid_if(@allows(made))
    :undo(id) => if @rulings.any(one => one.id == id) { :done } else { :not_found }
    :set_aside(row, _) | :put_back(row) if not @rows.has(row) => :not_found
    :set_aside(row, _) => valid_if(row.standing.reason is none)
    :put_back(_) => :done
    :change_plan(plan) => valid_if(
      @rows.all(row => is_in_plan(row.details, plan))
        and passed_names(@earlier_plans + [@plan], plan, @rows.map(row => row.details.post_id))
          .is_empty()
    )
    :delete => valid_if(@rows.is_empty())
  }
}

fn Model.ruling_on(self, species: Str) -> NameRuling? {
  @rulings.map(one => copy one.ruling).first_where(one => meaning(one.name) == species)
}

fn Model.end_of_chain(self, species: Str) -> Text {
  if @ruling_on(species)?.verdict is some(:counts_as(next)) {
    @end_of_chain(meaning(next))
  } else {
    species
  }
}

fn Model.allows(self, made: NameRuling) -> Bool {
  if @ruling_on(meaning(made.name)) is not none { return false }
  :counts_as(other) = made.verdict else return true
  @end_of_chain(meaning(other)) != meaning(made.name)
}

// The model can't foresee a new id or a link's code, so it's given those.
fn Model.apply(edit self, person: Person, action: Action, new_id: Str, new_code: Str) {
  match action {
    :report(details) => @rows.push(Row { id: new_id, watcher: person, details })
    :correct(row, details) => for edit saved in @rows {
      if saved.id == row.id and saved.details != details {
        saved.details = details
        saved.standing.corrections += 1
        saved.standing.has_changed = saved.standing.reason is not none
      }
    }
    :rule(made) => @rulings.push(ListedRuling { id: new_id, ruling: made })
    :undo(id) => @rulings.retain(one => one.id != id)
    :set_aside(row, reason) => for edit saved in @rows {
      if saved.id == row.id { saved.standing.reason = reason }
    }
    :put_back(row) => for edit saved in @rows {
      if saved.id == row.id {
        saved.standing = Standing { corrections: row.standing.corrections }
      }
    }
    :withdraw(row) => @rows.retain(saved => saved.id != row.id)
    :change_plan(plan) => @earlier_plans.push(replace(edit @plan, plan))
    :join(_) => if not @watchers.has(person) { @watchers.push(person) }
    :remove(other) => if @watchers.has(other) {
      @watchers.retain(watcher => watcher != other)
      @codes.push(new_code)
    }
    :replace_link => @codes.push(new_code)
    :close => @is_closed = true
    :delete => @watchers.clear()
  }
}

data Line {
  name: Text,
  at_least: Int,
  start: Int,
  raw_total: Int,
  sightings: Int,
  other_names: List<Text>,
  is_unidentified: Bool,
}

fn meaning(name: Str) -> Text {
  spellings.first_where(spelling => spelling.0 == name)?.1 else panic("that isn't a spelling")
}

fn Model.counted(self) -> List<Details> {
  @rows.filter(row => row.standing.reason is none).map(row => copy row.details)
}

// The species' own name comes first, and then the others that it was reported as.
fn Model.names_of(self, species: Str, seen: [Details]) -> List<Text> {
  reported = seen.map(one => Text(one.species))
  typed = @rulings.filter_map(one => if one.ruling.verdict is :counts_as(name) {
    some(Text(name))
  } else {
    none
  })

  possible = (reported + typed).filter(name => meaning(name) == species)
  var found: List<Text> = [possible.first_where(name => not name.has('?')) else possible[0]]
  for name in reported {
    if not found.any(earlier => meaning(earlier) == meaning(name)) { found.push(name) }
  }

  found
}

fn Model.lines(self) -> List<Line> {
  var lines = List<Line>()
  for species in ["duck", "goose", "teal", "wren"] {
    seen = @counted().filter(one => @end_of_chain(meaning(one.species)) == species)
    if seen.is_empty() { continue }
    names = @names_of(species, seen)
    var line = Line {
      name: names[0],
      at_least: 0,
      start: 0,
      raw_total: seen.sum(one => one.birds),
      sightings: seen.size,
      other_names: names[1..],
      is_unidentified: @ruling_on(species)?.verdict is some(:unidentified),
    }

    // Every drawn time is within the hour from 07:00.
    for start in Int(@plan.starts.minute)..=Int(@plan.ends.minute) {
      inside = seen.filter(one => 0 <= Int(one.time.minute) - start < @plan.travel_minutes)
      birds = @plan.posts.sum(
        post => inside.filter(one => one.post_id == post.id).map(one => Int(one.birds)).max() else 0
      )
      if birds > line.at_least {
        line.at_least = birds
        line.start = 7 * 60 + start
      }
    }

    lines.push(line)
  }

  lines.sorted_by(line => (line.is_unidentified, -line.at_least))
}

fn Model.totals(self) -> Totals {
  identified = @lines().filter(line => not line.is_unidentified)
  Totals {
    at_least: identified.sum(line => line.at_least),
    raw_total: @counted().sum(one => one.birds),
    species: identified.size,
    sightings: @counted().size,
    unidentified: @lines().count(line => line.is_unidentified),
    set_aside: @rows.count(row => row.standing.reason is not none),
    changed_since: @rows.count(row => row.standing.has_changed),
    doubtful: @counted().count(one => one.species.has('?')),
  }
}

// ## Drawing a run

fn past_seven(minutes: Int) -> time.TimeOfDay {
  time.TimeOfDay { hour: 7, minute: minutes, second: 0, ms: 0 }
}

// Some of these are at a post or a time that the plan doesn't have.
fn draw_details(edit rng: random.Rng) -> Details {
  Details {
    species: spellings[rng.below(spellings.size)].0,
    post_id: rng.below(4),
    time: past_seven(rng.below(16)),
    birds: rng.below(4) + 1,
  }
}

fn draw_plan(edit rng: random.Rng) -> Plan {
  (left_out, name) = (rng.below(8), ["Hide", "Gate"][rng.below(2)])
  var numbers = [0, 1, 2, 3]
  if rng.below(2) == 0 { numbers.swap(0, 1) }
  Plan {
    ..marsh_plan(),
    starts: past_seven(rng.below(3)),
    ends: past_seven(13 + rng.below(3)),
    travel_minutes: rng.below(8) + 1,
    posts: [0, 1, 2, 3]
      .filter(id => id != left_out)
      .map(id => Post { id, name: "{name} {numbers[id]}" }),
  }
}

fn draw_action(edit rng: random.Rng, model: Model, may_close: Bool) -> Action {
  (details, person) = (draw_details(edit rng), Person.all[rng.below(3)])
  rows = model.rows + [Row { id: "no such sighting", watcher: person, details }]
  row = rows[rng.below(rows.size)]
  match rng.below(if may_close { 25 } else { 22 }) {
    0..=6 => :report(details)
    7..=9 => :correct(row, details)
    10..=11 => :withdraw(row)
    12..=14 => :change_plan(draw_plan(edit rng))
    15..=17 => :join(model.codes[model.codes.size - 1])
    18 => :join(model.codes[rng.below(model.codes.size)])
    19 => :remove(person)
    20 => :replace_link
    21 => :delete
    else => :close
  }
}

fn draw_ruling(edit rng: random.Rng, model: Model) -> Action {
  (one, other) = (draw_details(edit rng), draw_details(edit rng))
  rows = model.rows + [Row { id: "no such sighting", watcher: :ann, details: one }]
  ids = model.rulings.map(made => copy made.id) + [Text("no such ruling")]
  match rng.below(10) {
    0..=3 => :rule(NameRuling { name: one.species, verdict: :counts_as(other.species) })
    4 => :rule(NameRuling { name: one.species, verdict: :unidentified })
    5..=6 => :undo(ids[rng.below(ids.size)])
    7..=8 => :set_aside(rows[rng.below(rows.size)], "Reason {rng.below(9)}")
    else => :put_back(rows[rng.below(rows.size)])
  }
}

// ## The server

data Account { client: TestClient, id: Text }

fn send(client: TestClient, model: Model, action: Action, accounts: [Account]) -> Reply {
  id = model.id
  match action {
    :report(details) => client.post_call(Server.sightings.report(id, details))
    :correct(row, details) =>
      client.post_call(Server.sightings.change(id, row.id, Edit.of(row.details, details)))
    :withdraw(row) => client.post_call(Server.sightings.delete(id, row.id, Seen.of(row.details)))
    :rule(made) => client.post_call(Server.rulings.rule_on_name(id, made))
    :undo(ruling_id) => client.post_call(Server.rulings.undo(id, ruling_id))
    :set_aside(row, reason) =>
      client.post_call(Server.rulings.set_aside(id, row.id, Seen.of(row.standing), reason))
    :put_back(row) => client.post_call(Server.rulings.put_back(id, row.id, Seen.of(row.standing)))
    :change_plan(plan) => client.post_call(Server.counts.change_plan(id, Edit.of(model.plan, plan)))
    :join(code) => client.post_call(Server.watchers.join(id, code))
    :remove(other) => client.post_call(Server.watchers.remove(id, accounts[Int(other)].id))
    :replace_link => client.post_call(Server.watchers.replace_link(id))
    :close => client.post_call(Server.counts.close(id, Seen.of(model.totals())))
    :delete => client.post_call(Server.counts.delete(id))
  }
}

fn expect_same_view(client: TestClient, person: Person, model: Model) {
  id = model.id
  replies = [
    client.post_call(Server.counts.one(id)),
    client.post_call(Server.results.of_count(id)),
    client.post_call(Server.last_time.beside_results(id)),
    client.post_call(Server.sightings.list(id)),
    client.post_call(Server.rulings.on_names(id)),
    client.post_call(Server.watchers.team(id)),
  ]

  mine = client.send(Server.counts.mine()).filter(count => count.id == id)
  if not model.watchers.has(person) {
    expect mine.is_empty() and replies.all(reply => reply.status() == 404)
    return
  }

  is_leader = person == model.leader
  overview = client.send(Server.counts.one(id))
  expect mine == [overview] and overview.is_leader == is_leader
  expect overview.plan == model.plan and overview.is_closed == model.is_closed
  expect overview.may_rule == (is_leader and not model.is_closed)
  expect client.send(Server.rulings.on_names(id)) == model.rulings

  pooled = client.send(Server.results.of_count(id))
  expect pooled.totals == model.totals() and overview.totals == model.totals()
  lines = pooled.species.map(one => Line {
    name: one.name,
    at_least: one.best.birds,
    start: one.best.start,
    raw_total: one.raw_total,
    sightings: one.reports.size,
    other_names: one.other_names,
    is_unidentified: one.is_unidentified,
  })

  expect lines == model.lines()

  listed = client.send(Server.sightings.list(id)).reversed()
  expect listed.size == model.rows.size
  for i, row in model.rows {
    expect listed[i].id == row.id and listed[i].details == row.details
    expect listed[i].standing == row.standing
    expect listed[i].watcher_name == row.watcher.name
      and listed[i].is_mine == (row.watcher == person)
    expect listed[i].may_edit == (row.watcher == person and not model.is_closed)
    expect model.plan.posts.has(Post { id: row.details.post_id, name: listed[i].post_name })
  }

  team = client.send(Server.watchers.team(id))
  expect team.members.map(member => Text(member.name))
    == model.watchers.map(watcher => Text(watcher.name))
  expect if is_leader {
    team.link_code == model.codes.last()
  } else {
    not replies.any(reply => model.codes.any(code => reply.contains(code)))
  }
}

fn expect_same_last_time(client: TestClient, person: Person, model: Model, all: [Model]) {
  if not model.watchers.has(person) { return }
  compared = client.send(Server.last_time.beside_results(model.id))
  expect compared.own == client.send(Server.results.of_count(model.id))
  earlier = all.first_where(
    other => other.id == model.repeats and other.watchers.has(person)
  ) else {
    expect compared.last_time is none
    return
  }

  shown = compared.last_time else panic("they're on both counts")
  expect shown.title == earlier.plan.title and shown.date == earlier.plan.date
  expect shown.at_least == earlier.totals().at_least
  (now, then) = (model.lines(), earlier.lines())
  expect shown.numbers
    == now.map(line => then.first_where(was => meaning(was.name) == meaning(line.name))?.at_least)
  expect shown.not_counted.map(row => (Text(row.name), row.at_least, row.is_unidentified))
    == then
      .filter(was => not now.any(line => meaning(line.name) == meaning(was.name)))
      .map(was => (Text(was.name), was.at_least, was.is_unidentified))
}

// Ann starts a count, and Bo joins it and repeats it with a plan of his own.
fn start_counts(edit rng: random.Rng, ann: TestClient, bo: TestClient) -> List<Model> {
  (plan, next_plan) = (draw_plan(edit rng), Plan { ..draw_plan(edit rng), title: "Again" })
  id = ann.send(Server.counts.start(plan))
  bo.send(Server.watchers.join(id, current_code(ann, id)))
  next_id = bo.send(Server.counts.repeat(id, next_plan))
  [
    Model { id, leader: :ann, plan, watchers: [:ann, :bo], codes: [current_code(ann, id)] },
    Model {
      id: next_id,
      leader: :bo,
      plan: next_plan,
      watchers: [:bo],
      codes: [current_code(bo, next_id)],
      repeats: id,
    },
  ]
}

const steps = 120

test "the server agrees with a plain model, whatever people do" (seed: u32) {
  set_time_limit(5m)
  play(() => {
    var rng = random.new(seed)
    accounts =
      Person.all.map(person => invited(person.name)).map(((client, id)) => Account { client, id })
    var models = start_counts(edit rng, accounts[0].client, accounts[1].client)

    for step in 0..steps {
      // The first count is the busier, and neither is closed until late in the run.
      // A third of the steps are rulings, most of them by the leader.
      (anyone, which, is_ruling) = (Person.all[rng.below(3)], rng.below(4) / 3, step % 3 == 2)
      edit model = models[which]
      person = if is_ruling and rng.below(4) > 0 { model.leader } else { anyone }
      action = if is_ruling {
        draw_ruling(edit rng, model)
      } else {
        draw_action(edit rng, model, may_close: step > steps * 2 / 3)
      }

      answer = model.answer(person, action)
      reply = send(accounts[Int(person)].client, model, action, accounts)
      expect reply.status() == answer.status
      if answer is :done {
        code = if action is :delete {
          ""
        } else {
          current_code(accounts[Int(model.leader)].client, model.id)
        }

        model.apply(person, action, reply.body.replace("\"", ""), code)
        expect Set.of(model.codes).size == model.codes.size
      }

      if rng.below(30) == 0 {
        scenarios.kill()
        scenarios.start([])
      }

      for viewer in Person.all {
        for each_model in models {
          expect_same_view(accounts[Int(viewer)].client, viewer, each_model)
          expect_same_last_time(accounts[Int(viewer)].client, viewer, each_model, models)
        }
      }
    }
  })
}
