// One incident, as the public sees it.
import ../../share/incident { Incident }
import ../../src/account
import ../../src/status
import ./badges { ImpactBadge }
import ./follow_form { FollowForm }
import ./layout { Shell }
import ./promise { ClosedStub, PromiseClock }
import ./scorecard { Scorecard }
import ./timeline { Timeline }
import ./times { Time }

view IncidentScreen(id: Text) at "/incidents/{id}" in Shell {
  live incident = await Server.status.incident(id)
  live me = await Server.account.me()

  <title>{@incident.title}</title>
  <meta name="description" content={@incident.latest().text}/>
  <IncidentHeading incident={@incident}>
    if @me is not none { <a href="/desk/incidents/{id}">"Open it on the desk"</a> }
  </IncidentHeading>
  <Scorecard incident={@incident}/>
  if @incident.closed_at() is none { <FollowForm incident_id={id}/> }
  <section>
    <header>
      <h2>"Updates"</h2><small class="muted">"A late minute counts as soon as it has begun."</small>
    </header>
    <Timeline posts={@incident.posts}/>
  </section>
}

pub view IncidentHeading(incident: Incident, children: view()) {
  <div class="ticket">
    <div class="stack">
      <h1>{incident.title}</h1>
      <div class="row">
        <ImpactBadge impact={incident.impact()}/>
        <span class="muted">"Opened " <Time at={incident.opened_at()}/></span>
      </div>
      children()
    </div>
    if incident.next_due() is some(due) {
      <PromiseClock made_at={incident.latest().at} due={due} seen_late_at={incident.seen_late_at}/>
    } else {
      <ClosedStub at={incident.latest().at} minutes_open={incident.minutes_open()}/>
    }
  </div>
}
