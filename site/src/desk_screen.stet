// The team's list of what they owe, with the most urgent first.
import icons { Icon }
import widgets/tabs
import ../../share/promises { waited_until }
import ../../src/desk { QueuedIncident }
import ../../src/status { OpenIncident }
import ./badges { ImpactBadge }
import ./clock
import ./layout { Shell }
import ./no_news_dialog { NoNewsDialog }
import ./ownership { Owner }
import ./promise { PromiseClock, countdown }
import ./times { Time }

table Scope | label: Str | when_empty: Str {
  everyone  | "All open" | "Nothing is open, so nobody is waiting to hear from you."
  mine      | "Mine"     | "You don't own any open incident."
}

view DeskScreen(edit scope: Scope = :everyone) at "/desk" in Shell {
  live queue = await Server.desk.queue()
  live shown = within(@queue, @scope)

  // This isn't in the incident's row, which goes if it's closed while the dialog is open.
  var no_news_on: OpenIncident? = none

  // The countdown is in the title, so that it can be seen from another tab.
  if @shown.first() is some(first) {
    now = waited_until(clock.now, first.open.seen_late_at)
    <title>"{countdown(first.open.due, now)} · Desk"</title>
  } else {
    <title>"Desk"</title>
  }
  <header>
    <hgroup><h1>"Desk"</h1><p>"The promise that falls due soonest is at the top."</p></hgroup>
    <a class="button primary" href="/desk/new"><Icon name={icons.plus}/>"Open an incident"</a>
  </header>
  <tabs.Tabs
    id="scopes"
    aria-label="Whose incidents"
    items={Scope.all}
    selected={@scope}
    on.select={@scope = value}
  >
    view label(choice) { "{choice.label} ({within(@queue, choice).size})" }
  </tabs.Tabs>
  <tabs.Panel id="scopes" class="stack">
    if @shown.is_empty() { <p class="empty">{@scope.when_empty}</p> }
    for queued in @shown key queued.open.id {
      <QueueRow queued={queued} on.no_news={@no_news_on = queued.open}/>
    }
  </tabs.Panel>
  if @no_news_on is some(open) {
    <NoNewsDialog id={open.id} title={open.title} on.close={@no_news_on = none}/>
  }
}

fn within(queue: [QueuedIncident], scope: Scope) -> List<QueuedIncident> {
  queue.filter(queued => scope == :everyone or queued.ownership.is_mine)
}

view QueueRow(queued: QueuedIncident, on.no_news) {
  live open = queued.open

  <article class="ticket">
    <div class="stack">
      <div class="row">
        <h2><a href="/desk/incidents/{@open.id}">{@open.title}</a></h2>
        <ImpactBadge impact={@open.latest.impact}/>
        if queued.unread_count > 0 {
          <span class="badge primary">"{queued.unread_count} unread"</span>
        }
      </div>
      <p class="excerpt muted">
        <Time at={@open.latest.at}/> " · {@open.latest.stage.label}: {@open.latest.text}"
      </p>
      <div class="row">
        <Owner id={@open.id} title={@open.title} ownership={queued.ownership}/>
        <div class="row end">
          <button class="small" aria-label="No news yet on {@open.title}" on.click={on.no_news()}>
            "No news yet"
          </button>
          <a
            class="button small"
            href="/desk/incidents/{@open.id}"
            aria-label="Post on {@open.title}"
          >
            "Post an update"
          </a>
        </div>
      </div>
    </div>
    <PromiseClock made_at={@open.latest.at} due={@open.due} seen_late_at={@open.seen_late_at}/>
  </article>
}
