// The public record of promises.
import calls
import fields
import text_search
import extra/data_table { Query, ServerPage }
import extra/text_order
import server/backend { Now }
import ../share/incident { Impact, Incident }
import ../share/promises { Tally, minutes_late, minutes_overdue, recent_days, tally }
import ./access
import ./lemmas
import ./state { State }

// A promise that has been kept or missed.
pub data Outcome { incident_id: Text, title: Text, due: Moment, minutes_late: Int }

pub data Recent { tally: Tally, incident_count: Int, latest_outcomes: List<Outcome> }

const outcomes_shown = 60

// Open incidents count too, so that leaving a bad one open doesn't flatter the figures.
export query recent(db: State, now: Now) -> Recent by anyone {
  spec counted = db.incidents.entries().filter(row => is_recent(row.1, now))
  claim succeeds and result.incident_count == counted.size
  claim succeeds and result.tally.kept == counted.sum(row => tally(row.1, now).kept)
  claim succeeds and result.tally.missed == counted.sum(row => tally(row.1, now).missed)
  claim succeeds and result.tally.minutes_late == counted.sum(row => tally(row.1, now).minutes_late)

  since = now - 24h * recent_days
  incidents = access.closed_since(db, since) + access.open_incidents(db)

  // Between them, the two lists have just the counted incidents, and order doesn't change a sum.
  proof lemmas.splits_in_two(
    db.incidents.entries(),
    row => is_recent(row.1, now),
    row => access.is_closed_since(row.1, since),
    row => row.1.next_due() is not none,
  )
  prove is_permutation(incidents, counted)
  proof permutation_sum(incidents, counted, row => tally(row.1, now).kept)
  proof permutation_sum(incidents, counted, row => tally(row.1, now).missed)
  proof permutation_sum(incidents, counted, row => tally(row.1, now).minutes_late)
  summarize(incidents, now)
}

fn summarize(incidents: [(Text, Incident)], now: Moment) -> Recent {
  claim result.incident_count == incidents.size
  claim result.tally.kept == incidents.sum(row => tally(row.1, now).kept)
  claim result.tally.missed == incidents.sum(row => tally(row.1, now).missed)
  claim result.tally.minutes_late == incidents.sum(row => tally(row.1, now).minutes_late)

  outcomes =
    incidents.flat_map(((id, incident)) => outcomes_of(id, incident, now)).sorted_by(it => it.due)
  Recent {
    tally: promises.total(incidents.map(((_, incident)) => tally(incident, now))),
    incident_count: incidents.size,
    latest_outcomes: outcomes[max(0, outcomes.size - outcomes_shown)..],
  }
}

fn outcomes_of(incident_id: Str, incident: Incident, now: Moment) -> List<Outcome> {
  title = incident.title
  var outcomes = incident.posts.filter_map(post => {
    some(Outcome { incident_id, title, due: try post.was_due, minutes_late: minutes_late(post) })
  })

  overdue = minutes_overdue(incident, now)
  if incident.next_due() is some(due) and overdue > 0 {
    outcomes.push(Outcome { incident_id, title, due, minutes_late: overdue })
  }

  outcomes
}

pub data ClosedIncident {
  key id: Text,
  title: Text,
  impact: Impact,
  closed_at: Moment,
  minutes_open: Int,
  kept: Int,
  promise_count: Int,
  minutes_late: Int,
}

pub ClosedIncident is fields.Fields

fn ClosedIncident.new(id: Str, incident: Incident) -> ClosedIncident {
  claim result.id == id and describes(result, incident)

  closed_at = incident.latest().at
  record = tally(incident, closed_at)
  ClosedIncident {
    id,
    title: incident.title,
    impact: incident.impact(),
    closed_at,
    minutes_open: incident.minutes_open(),
    kept: record.kept,
    promise_count: record.promise_count(),
    minutes_late: record.minutes_late,
  }
}

export query last_closed(db: State) -> List<ClosedIncident> by anyone {
  claim succeeds and every row in result { is_as_saved(db, row) }

  // A closed incident is only left out for four that closed no earlier.
  claim succeeds and every id: Text {
    if db.incidents.row(id)?.closed_at() is some(closed_at)
        and not (any row in result { row.id == id }) {
      result.size == 4 and every row in result { row.closed_at >= closed_at }
    }
  }

  access.last_closed(db, 4).map(((id, incident)) => ClosedIncident(id, incident))
}

// data_table takes quadratic time to read a search, a filter or a sort, and anyone can send one.
// This is over twice the size of the longest title.
const max_query_part_bytes = 1_000

// One page of every incident that has ever been closed.
export query closed(db: State, query: Query) -> ServerPage<ClosedIncident> by anyone {
  claim succeeds == (max(query.search.size, max(query.filter.size, query.sort.size)) <= 1_000)
  claim if succeeds {
    every row in result.rows { is_as_saved(db, row) }
  }

  // With no search or filter, it counts them all.
  claim if succeeds
      and query.search_words().is_empty()
      and query.filter_values("impact").is_empty() {
    result.total
      == db.incidents.entries().count(row => access.is_closed_since(row.1, Moment.epoch()))
  }

  if [query.search.size, query.filter.size, query.sort.size].any(it => it > max_query_part_bytes) {
    fail calls.invalid("That search is too long.")
  }

  page_of(access.closed_since(db, Moment.epoch()), query)
}

fn page_of(incidents: [(Text, Incident)], query: Query) -> ServerPage<ClosedIncident> {
  claim every row in result.rows {
    any (id, incident) in incidents { row.id == id and describes(row, incident) }
  }

  claim if query.search_words().is_empty() and query.filter_values("impact").is_empty() {
    result.total == incidents.size
  }

  var rows = incidents.map(((id, incident)) => ClosedIncident(id, incident))
  keep_matches(edit rows, query.search_words(), query.filter_values("impact"))
  sort(edit rows, query.order("-closed_at"))
  query.page_of(rows)
}

fn keep_matches(edit rows: List<ClosedIncident>, words: [Text], impacts: [Text]) {
  claim every row in rows { (old rows).has(row) }
  claim if words.is_empty() and impacts.is_empty() { rows == old rows }

  rows.retain(row => words.all(word => text_search.contains(row.title, word)))
  rows.retain(row => impacts.is_empty() or impacts.has(row.impact.name))
}

fn sort(edit rows: List<ClosedIncident>, order: data_table.Sort) {
  claim is_permutation(rows, old rows)

  match order.field {
    "title" => rows.sort_by(row => text_order.sort_key(row.title))
    "impact" => rows.sort_by(row => Int(row.impact))
    "minutes_open" => rows.sort_by(row => row.minutes_open)
    "minutes_late" => rows.sort_by(row => row.minutes_late)

    // This goes by the share that was kept. A closed incident has always made a promise.
    "kept" => rows.sort_by(row => row.kept * 10_000 / row.promise_count)
    else => rows.sort_by(row => row.closed_at)
  }

  if order.is_descending { rows.reverse() }
}

// ## What the claims mean
// These rest on `tally` and `minutes_open`, whose own claims say what their figures are.

// It's open, or was closed in the last 90 days.
spec fn is_recent(incident: Incident, now: Moment) -> Bool {
  last = incident.posts[incident.posts.size - 1]
  last.stage != :resolved or now.micros() - last.at.micros() <= 90 * 24 * 60 * 60_000_000
}

// The row is for a saved incident that's closed, and each figure is the one that its posts give.
spec fn is_as_saved(db: State, row: ClosedIncident) -> Bool {
  db.incidents.row(row.id) is some(saved)
    and saved.closed_at() is not none
    and describes(row, saved)
}

spec fn describes(row: ClosedIncident, incident: Incident) -> Bool {
  opaque
  last = incident.posts[incident.posts.size - 1]
  score = tally(incident, last.at)
  row.title == incident.title
    and row.closed_at == last.at
    and row.minutes_open == incident.minutes_open()
    and row.kept == score.kept
    and row.promise_count == score.kept + score.missed
    and row.minutes_late == score.minutes_late
    and row.impact == incident.impact()
}
