// Where a count's link leads.
import icons { Icon }
import locale
import router
import ../../src/watchers
import ./layout { FormPage }

view JoinScreen(id: Text, code: Text) at "/join/{id}/{code}" in FormPage {
  live invitation = await Server.watchers.invitation(id, code)

  <title>"Join {@invitation.title}"</title>
  <div class="card empty">
    <Icon name={icons.binoculars}/>
    <h1>{@invitation.title}</h1>
    <p>"{locale.date(@invitation.date)}, {@invitation.hours}, led by {@invitation.leader_name}"</p>
    <button
      class="primary"
      on.click={
        await Server.watchers.join(id, code)
        router.replace("/counts/{id}/sightings")
      }
    >
      if @invitation.has_joined { "Open the count" } else { "Join the count" }
    </button>
  </div>
}
