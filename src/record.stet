// The public record of promises.
import fields
import text_search
import extra/data_table { Query, ServerPage }
import extra/text_order
import server/backend { Now }
import ../share/incident { Impact, Incident }
import ../share/promises { Tally, minutes_beyond, minutes_late, recent_days, tally }
import ./access
import ./state { State }

// A promise that has been kept or missed.
pub data Outcome { incident_id: Text, title: Text, due: Moment, minutes_late: Int }

pub data Recent { tally: Tally, incident_count: Int, latest_outcomes: List<Outcome> }

const outcomes_shown = 60

// Open incidents count too, so that leaving a bad one open doesn't flatter the figures.
export query recent(db: State, now: Now) -> Recent by anyone {
  summarize(access.closed_since(db, now - 24h * recent_days) + access.open_incidents(db), now)
}

fn summarize(incidents: [(Text, Incident)], now: Moment) -> Recent {
  outcomes =
    incidents.flat_map(((id, incident)) => outcomes_of(id, incident, now)).sorted_by(it => it.due)
  Recent {
    tally: promises.total(incidents.map(((_, incident)) => tally(incident, now))),
    incident_count: incidents.size,
    latest_outcomes: outcomes[max(0, outcomes.size - outcomes_shown)..],
  }
}

fn outcomes_of(incident_id: Str, incident: Incident, now: Moment) -> List<Outcome> {
  title = incident.title
  var outcomes = incident.posts.filter_map(post => {
    some(Outcome { incident_id, title, due: try post.was_due, minutes_late: minutes_late(post) })
  })

  if incident.next_due() is some(due) and now > due {
    outcomes.push(Outcome { incident_id, title, due, minutes_late: minutes_beyond(due, now) })
  }

  outcomes
}

pub data ClosedIncident {
  key id: Text,
  title: Text,
  impact: Impact,
  closed_at: Moment,
  minutes_open: Int,
  kept: Int,
  promise_count: Int,
  minutes_late: Int,
}

pub ClosedIncident is fields.Fields

fn ClosedIncident.new(id: Str, incident: Incident) -> ClosedIncident {
  closed_at = incident.latest().at
  record = tally(incident, closed_at)
  ClosedIncident {
    id,
    title: incident.title,
    impact: incident.impact(),
    closed_at,
    minutes_open: incident.minutes_open(),
    kept: record.kept,
    promise_count: record.promise_count(),
    minutes_late: record.minutes_late,
  }
}

export query last_closed(db: State) -> List<ClosedIncident> by anyone {
  access.last_closed(db, 4).map(((id, incident)) => ClosedIncident(id, incident))
}

// One page of every incident that has ever been closed.
export query closed(db: State, query: Query) -> ServerPage<ClosedIncident> by anyone {
  page_of(access.closed_since(db, Moment.epoch()), query)
}

fn page_of(incidents: [(Text, Incident)], query: Query) -> ServerPage<ClosedIncident> {
  (words, impacts) = (query.search_words(), query.filter_values("impact"))
  var rows = incidents.map(((id, incident)) => ClosedIncident(id, incident))
  rows.retain(row => words.all(word => text_search.contains(row.title, word)))
  rows.retain(row => impacts.is_empty() or impacts.has(row.impact.name))

  order = query.order("-closed_at")
  match order.field {
    "title" => text_order.sort_by(edit rows, row => row.title)
    "impact" => rows.sort_by(row => Int(row.impact))
    "minutes_open" => rows.sort_by(row => row.minutes_open)
    "minutes_late" => rows.sort_by(row => row.minutes_late)

    // This goes by the share that was kept. A closed incident has always made a promise.
    "kept" => rows.sort_by(row => row.kept * 10_000 / row.promise_count)
    else => rows.sort_by(row => row.closed_at)
  }

  if order.is_descending { rows.reverse() }
  query.page_of(rows)
}
