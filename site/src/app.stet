// The page. Each screen is a view with an address. To add one, write it in a file of its own and
// import that file here.
import calls { CallError }
import site
import ../../src/counts
import ./layout { Layout }
import ./account_screen
import ./home_screen
import ./join_screen
import ./new_count_screen
import ./people_screen
import ./plan_screen
import ./reset_screens
import ./results_screen
import ./rulings_screen
import ./sightings_screen
import ./unsaved_plan
import ./watchers_screen
import ./welcome { Welcome }

// An unsent sighting can give away a rare bird, so it isn't left for the device's next user.
const config = site.Config { erase_unsent_at_sign_out: true }

// Closing can't be undone, so no screen asks for it while this device holds a change to the plan.
claim before Server.counts.close(id, _) { not unsaved_plan.exists(id) }

// This takes a screen's place if there's no such address, or if a query that the screen awaits is
// refused.
view ErrorPage(error: CallError) at else in Layout {
  // If a session has just ended, the layout is already offering a sign-in.
  if error.kind is :signed_out and not Server.session_ended {
    <Welcome/>
  } else {
    <main class="flow narrow">
      <h1>{error.message}</h1>
      <a href="/">"Go to your counts"</a>
    </main>
  }
}
