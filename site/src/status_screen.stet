// The public status page: the latest word on each open incident, and whether the next is late.
import icons { Icon }
import locale
import ../../share/promises { recent_days, waited_until }
import ../../src/record { ClosedIncident }
import ../../src/status { OpenIncident }
import ./badges { ImpactBadge }
import ./clock
import ./follow_form { FollowForm }
import ./layout { Shell }
import ./promise { PromiseClock }
import ./times { Time, span_text }
import ./track_record { TrackRecord }

view StatusScreen() at "/" in Shell {
  live incidents = await Server.status.open_incidents()
  live recent = await Server.record.recent()
  live last_closed = await Server.record.last_closed()

  <Headline incidents={@incidents}/>
  for listed in @incidents { <IncidentCard listed={listed}/> }
  <FollowForm/>
  <section>
    <h2>"How we've kept our word in the last {recent_days} days"</h2>
    <TrackRecord recent={@recent}/>
  </section>
  if not @last_closed.is_empty() {
    <section>
      <header><h2>"Recently closed"</h2><a href="/record">"The whole record"</a></header>
      <ul class="list last-closed">
        for closed in @last_closed { <ClosedRow closed={closed}/> }
      </ul>
    </section>
  }
}

view Headline(incidents: [OpenIncident]) {
  live late_count = incidents.count(it => waited_until(clock.now, it.seen_late_at) > it.due)

  <div
    class="headline"
    class.calm={incidents.is_empty()}
    class.late={@late_count > 0}
    role="status"
  >
    <span class="emblem">
      <Icon name={if incidents.is_empty() { icons.check } else { icons.activity }}/>
    </span>
    <hgroup>
      if incidents.is_empty() {
        <h1>"No open incidents"</h1>
        <p>"If something breaks, we'll say so here, and say when you'll hear from us next."</p>
      } else {
        <h1>"We're working on {incidents.size.with_noun("incident", "incidents")}"</h1>
        <p>
          match @late_count {
            0 => "No update is overdue. This page keeps itself current."
            1 => "We're late with an update that we promised you."
            else => "We're late with {@late_count} updates that we promised you."
          }
        </p>
      }
    </hgroup>
  </div>
}

view IncidentCard(listed: OpenIncident) {
  live post = listed.latest

  <article class="ticket">
    <div class="stack">
      <div class="row">
        <h2><a href="/incidents/{listed.id}">{listed.title}</a></h2>
        <ImpactBadge impact={@post.impact}/>
      </div>
      <p class="post-text">{@post.text}</p>
      <div class="row">
        <small class="muted">"{@post.stage.label} · posted " <Time at={@post.at}/></small>
        <a class="end" href="/incidents/{listed.id}" aria-label="All updates on {listed.title}">
          "All updates"
        </a>
      </div>
    </div>
    <PromiseClock made_at={@post.at} due={listed.due} seen_late_at={listed.seen_late_at}/>
  </article>
}

view ClosedRow(closed: ClosedIncident) {
  <li>
    <div>
      <a href="/incidents/{closed.id}">{closed.title}</a>
      <small>
        "{locale.moment_date(closed.closed_at)} · {closed.impact.label}"
        " · lasted {span_text(closed.minutes_open)}"
      </small>
    </div>
    <span class="badge {if closed.minutes_late > 0 { "danger" } else { "success" }}">
      "{closed.kept} of {closed.promise_count} kept · {closed.minutes_late} min late"
    </span>
  </li>
}
