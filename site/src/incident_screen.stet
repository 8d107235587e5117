// One incident, as the public sees it.
import viewport
import ../../share/incident { Incident }
import ../../src/account
import ../../src/status
import ./badges { ImpactBadge }
import ./follow_form { FollowForm }
import ./layout { Shell }
import ./promise { ClosedStub, PromiseClock }
import ./scorecard { Scorecard }
import ./timeline { Timeline }
import ./times { Time }

// In pixels. This is where style.css goes down to one column, so it covers a phone on its side too.
const narrow_width = 896

view IncidentScreen(id: Text) at "/incidents/{id}" in Shell {
  live incident = await Server.status.incident(id)
  live me = await Server.account.me()
  live is_open = @incident.closed_at() is none

  // On a phone, the score and the follow form would push the latest post off the first screen.
  live leads_with_latest = @is_open and viewport.width < narrow_width
  live rest = @incident.posts[..@incident.posts.size - (if @leads_with_latest { 1 } else { 0 })]

  <title>{@incident.title}</title>
  <meta name="description" content={@incident.latest().text}/>
  <IncidentHeading incident={@incident}>
    if @me is not none { <a href="/desk/incidents/{id}">"Open it on the desk"</a> }
  </IncidentHeading>
  if @leads_with_latest {
    <div class="stack">
      <h2>"Latest update"</h2><Timeline posts={@incident.posts[@rest.size..]}/>
    </div>
  }
  <Scorecard incident={@incident}/>
  if @is_open { <FollowForm incident_id={id}/> }
  if not @rest.is_empty() {
    <section>
      <header>
        <h2>
          if @leads_with_latest { "Earlier updates" } else { "Updates" }
        </h2>
        <small class="muted">"A late minute counts as soon as it has begun."</small>
      </header>
      <Timeline posts={@rest}/>
    </section>
  }
}

pub view IncidentHeading(incident: Incident, children: view()) {
  <div class="ticket">
    <div class="stack">
      <h1>{incident.title}</h1>
      <div class="row">
        <ImpactBadge impact={incident.impact()}/>
        <span class="muted">"Opened " <Time at={incident.opened_at()}/></span>
      </div>
      children()
    </div>
    if incident.next_due() is some(due) {
      <PromiseClock made_at={incident.latest().at} due={due} seen_late_at={incident.seen_late_at}/>
    } else {
      <ClosedStub at={incident.latest().at} minutes_open={incident.minutes_open()}/>
    }
  </div>
}
