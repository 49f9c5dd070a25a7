import server/scenarios { TestClient, anonymous }
import ../share/plan { marsh_plan }
import ./account { joined, signed_in }
import ./counts
import ./main { play }

with scenarios

// Ann leads a count, and Bo has joined it.
pub data Marsh { id: Text, ann: TestClient, bo: TestClient }

pub fn start_marsh() -> Marsh {
  ann = joined("ann")
  marsh = Marsh { id: ann.send(Server.counts.start(marsh_plan())), ann, bo: joined("bo") }
  marsh.bo.send(Server.watchers.join(marsh.id, marsh.code()))
  marsh
}

pub fn Marsh.code(self) -> Text {
  @ann.send(Server.watchers.team(@id)).link_code else panic("the leader has the link")
}

pub fn Marsh.id_of(self, name: Str) -> Text {
  members = @ann.send(Server.watchers.team(@id)).members
  members.first_where(member => member.name == name)?.id else panic("they aren't on the count")
}

test "a count is hidden from anyone who hasn't joined it, even an admin" {
  play(() => {
    marsh = start_marsh()
    for stranger in [joined("mal"), signed_in("admin")] {
      expect stranger.send(Server.watchers.join(marsh.id, marsh.id)) fails e
        and e.kind is :not_found
      expect stranger.send(Server.watchers.invitation(marsh.id, "")) fails e
        and e.kind is :not_found
      expect stranger.send(Server.counts.one(marsh.id)) fails e and e.kind is :not_found
      expect stranger.send(Server.watchers.team(marsh.id)) fails e and e.kind is :not_found
      expect stranger.send(Server.counts.mine()).is_empty()
    }

    expect anonymous().send(Server.watchers.join(marsh.id, marsh.code())) fails e
      and e.kind is :signed_out
  })
}

test "a watcher can't do what's only for the leader" {
  play(() => {
    marsh = start_marsh()
    Marsh { id, bo, .. } = marsh
    expect bo.send(Server.watchers.team(id)).link_code is none
    expect bo.send(Server.watchers.replace_link(id)) fails e and e.kind is :forbidden
    expect bo.send(Server.watchers.remove(id, marsh.id_of("ann"))) fails e and e.kind is :forbidden
    change = calls.Edit.of(marsh_plan(), marsh_plan())
    expect bo.send(Server.counts.change_plan(id, change)) fails e and e.kind is :forbidden
  })
}

test "a watcher who is removed loses the count, and can't come back by the old link" {
  play(() => {
    marsh = start_marsh()
    Marsh { id, ann, bo } = marsh
    old_code = marsh.code()
    ann.send(Server.watchers.remove(id, marsh.id_of("bo")))
    expect bo.send(Server.counts.one(id)) fails e and e.kind is :not_found
    expect bo.send(Server.watchers.join(id, old_code)) fails e and e.kind is :not_found
    expect ann.send(Server.watchers.remove(id, marsh.id_of("ann"))) fails e
      and e.message == "A count can't lose its leader."
  })
}

test "joining twice puts someone on the count once" {
  play(() => {
    marsh = start_marsh()
    marsh.bo.send(Server.watchers.join(marsh.id, marsh.code()))
    members = marsh.bo.send(Server.watchers.team(marsh.id)).members
    expect members.map(member => Text(member.name)) == ["ann", "bo"]
  })
}
