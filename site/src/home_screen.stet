// The counts that someone is on.
import icons { Icon }
import locale
import ../../src/counts { Overview }
import ./layout { Shell }

view Home() at "/" in Shell {
  live my_counts = await Server.counts.mine()

  <main class="flow">
    <header>
      <h1>"Your counts"</h1>
      <a class="button primary" href="/new"><Icon name={icons.plus}/>"Start a count"</a>
    </header>
    if @my_counts.is_empty() {
      <div class="empty">
        <Icon name={icons.binoculars}/>
        <h2>"You aren't on a count yet"</h2>
        <p>
          "To join one, open the link from its leader. Or start your own, and invite the others."
        </p>
      </div>
    }
    <ul class="count-cards">
      for count in @my_counts { <CountCard count={count}/> }
    </ul>
  </main>
}

view CountCard(count: Overview) {
  <li class="card count-card">
    <h3><a href="/counts/{count.id}">{count.plan.title}</a></h3>
    <p class="muted">"{locale.date(count.plan.date)} · {count.plan.hours()}"</p>
    <p class="totals">
      if count.totals.reported() == 0 {
        <span class="muted">"No sightings"</span>
      } else {
        <strong>"At least {count.totals.at_least.with_noun("bird", "birds")}"</strong>
        <span class="muted">
          "{count.totals.species} species, from {count.totals.sightings.with_noun("sighting", "sightings")}"
        </span>
        if count.totals.set_aside > 0 {
          <span class="muted">"{count.totals.set_aside.with_commas()} set aside"</span>
        }
      }
    </p>
    <p class="row">
      <span class="status" class.success={not count.is_closed}>
        if count.is_closed { "Closed" } else { "Open" }
      </span>
      <small class="muted end">
        "Led by {if count.is_leader { "you" } else { count.leader_name }}"
      </small>
    </p>
  </li>
}
