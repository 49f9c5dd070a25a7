// Who is on a count, and the leader's link for inviting more.
import avatar { Avatar }
import browser
import icons { Icon }
import widgets/dialog
import widgets/toasts
import ../../src/watchers { Member }
import ./count_layout { CountLayout }

view WatchersScreen(id: Text) at "/counts/{id}/watchers" in CountLayout {
  live team = await Server.watchers.team(id)

  <div class="with-aside">
    <div class="stack">
      <h2>{@team.members.size.with_noun("watcher", "watchers")}</h2>
      <ul class="list">
        for member in @team.members { <MemberRow count_id={id} member={member}/> }
      </ul>
    </div>
    <aside class="card stack">
      <h2>"Invite watchers"</h2>
      if @team.link_code is some(code) {
        <Link count_id={id} code={code}/>
      } else {
        <p class="muted">"Ask the leader for the count's link."</p>
      }
    </aside>
  </div>
}

view MemberRow(count_id: Text, member: Member) {
  action remove() {
    skip if running

    detail = "Their sightings will stay. The count gets a new link, so that they can't come back by the old one."
    if await dialog.confirm(
      "Remove {member.name}?",
      detail,
      accept: "Remove",
      is_destructive: true,
    ) {
      await Server.watchers.remove(count_id, member.id)
    }
  }

  <li>
    <Avatar name={member.name}/>
    <div class="member">{member.name}</div>
    if member.is_leader { <span class="badge primary">"Leader"</span> }
    if member.may_remove {
      <button class="ghost" aria-label="Remove {member.name}" on.click={remove()}>"Remove"</button>
    }
  </li>
}

view Link(count_id: Text, code: Text) {
  var origin = ""
  live link = "{@origin}/join/{count_id}/{code}"

  task find_origin { @origin = window.origin }

  action copy_link() {
    skip if running

    if await Clipboard.write(@link) {
      toasts.show("The link has been copied.", kind: :success)
    } else {
      toasts.show("This browser wouldn't copy it. Select the link instead.", kind: :warning)
    }
  }

  action replace_link() {
    skip if running

    detail = "The old one will stop working. Everyone who has joined stays on the count."
    if await dialog.confirm("Replace the link?", detail, accept: "Replace") {
      await Server.watchers.replace_link(count_id)
    }
  }

  <p class="muted">"Anyone with this link can join the count, and see all of its sightings."</p>
  <input aria-label="Link to join" value={@link} readonly/>
  <div class="row">
    <button class="primary" on.click={copy_link()}><Icon name={icons.link}/>"Copy the link"</button>
    <button class="ghost" on.click={replace_link()}>"Replace the link"</button>
  </div>
}
