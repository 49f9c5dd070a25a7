import test_tabs { css, open_tab }
import server/scenarios { anonymous, becomes_true }
import ../share/plan { marsh_plan }
import ./account { join_by_form, joined, signed_in }
import ./counts
import ./helpers/marsh { Marsh, start_marsh }
import ./helpers/screens { form_path }
import ./main { play }

with scenarios

test "a count is hidden from anyone who hasn't joined it, even an admin" {
  play(() => {
    marsh = start_marsh()
    for stranger in [joined("mal"), signed_in("admin")] {
      expect stranger.send(Server.watchers.join(marsh.id, marsh.id)) fails e
        and e.kind is :not_found
      expect stranger.send(Server.watchers.invitation(marsh.id, "")) fails e
        and e.kind is :not_found
      expect stranger.send(Server.counts.one(marsh.id)) fails e and e.kind is :not_found
      expect stranger.send(Server.watchers.team(marsh.id)) fails e and e.kind is :not_found
      expect stranger.send(Server.counts.mine()).is_empty()
    }

    expect anonymous().send(Server.watchers.join(marsh.id, marsh.code())) fails e
      and e.kind is :signed_out
  })
}

test "a watcher can't do what's only for the leader" {
  play(() => {
    marsh = start_marsh()
    Marsh { id, bo, .. } = marsh
    expect bo.send(Server.watchers.team(id)).link_code is none
    expect bo.send(Server.watchers.replace_link(id)) fails e and e.kind is :forbidden
    expect bo.send(Server.watchers.remove(id, marsh.id_of("ann"))) fails e and e.kind is :forbidden
    change = calls.Edit.of(marsh_plan(), marsh_plan())
    expect bo.send(Server.counts.change_plan(id, change)) fails e and e.kind is :forbidden
  })
}

test "a watcher who is removed loses the count, and can't come back by the old link" {
  play(() => {
    marsh = start_marsh()
    Marsh { id, ann, bo } = marsh
    old_code = marsh.code()
    ann.send(Server.watchers.remove(id, marsh.id_of("bo")))
    expect bo.send(Server.counts.one(id)) fails e and e.kind is :not_found
    expect bo.send(Server.watchers.join(id, old_code)) fails e and e.kind is :not_found
    expect ann.send(Server.watchers.remove(id, marsh.id_of("ann"))) fails e
      and e.message == "A count can't lose its leader."
  })
}

test "joining twice puts someone on the count once" {
  play(() => {
    marsh = start_marsh()
    marsh.let_in(marsh.bo)
    members = marsh.bo.send(Server.watchers.team(marsh.id)).members
    expect members.map(member => Text(member.name)) == ["ann", "bo"]
  })
}

// ## Through the page

test "a newcomer follows the leader's link, makes an account, joins, and is removed"
    with test_tabs {
  play(() => {
    marsh = start_marsh()
    ann = marsh.ann.open_tab("/counts/{marsh.id}/watchers")
    ann.click("Copy the link")
    path = "/join/{marsh.id}/{marsh.code()}"
    expect ann.copied() is some(link) and link.starts_with("http") and link.ends_with(path)

    cy = open_tab(path, browser: "phone")
    expect cy.has_text(css("main"), "You've been invited to a count.")
    join_by_form(cy, "cy")
    expect cy.is_visible("Mar 1, 2027, 07:00–10:00, led by ann")
    cy.click("Join the count")
    cy.click("Watchers")
    expect cy.is_visible("3 watchers")
    expect cy.texts(css(".member, .list .badge")) == ["ann", "Leader", "bo", "cy"]
    expect not cy.is_visible("Copy the link") and not cy.is_visible("Remove bo")

    expect becomes_true(15s, () => ann.is_visible("Remove cy"))
    ann.click("Remove cy")
    ann.click(css("dialog .danger"))
    expect becomes_true(
      15s,
      () => cy.is_visible("You aren't on that count, or it has been deleted."),
    )
  })
}

test "a link that has been replaced says so" with test_tabs {
  play(() => {
    marsh = start_marsh()
    cy = joined("cy").open_tab("/join/{marsh.id}/{marsh.code()}")
    ann = marsh.ann.open_tab("/counts/{marsh.id}/watchers")
    ann.click("Replace the link")
    ann.click("Replace")
    cy.reload()
    expect cy.is_visible("That link doesn't work. Ask the count's leader for a new one.")
  })
}

test "a watcher who follows the link again is taken to the count, but isn't shown the link"
    with test_tabs {
  play(() => {
    marsh = start_marsh()
    tab = marsh.bo.open_tab("/join/{marsh.id}/{marsh.code()}")
    expect not tab.is_visible("Join the count")
    tab.click("Open the count")
    expect tab.address() == form_path(marsh)
    tab.click("Watchers")
    expect tab.is_visible("2 watchers") and tab.is_visible("Ask the leader for the count's link.")
  })
}
