// The public record: every closed incident, with how its promises were kept.
import locale
import extra/data_table { DataTable, FilterOption, Query, column }
import ../../share/incident { Impact }
import ../../share/promises { recent_days }
import ../../src/record { ClosedIncident }
import ./badges { ImpactBadge }
import ./layout { Shell }
import ./times { span_text }
import ./track_record { TrackRecord }

view RecordScreen(
  edit search: Text = "",
  edit filter: Text = "",
  edit sort: Text = "",
  edit page: Int = 1,
  edit page_size: Int = 25,
) at "/record" in Shell {
  live recent = await Server.record.recent()

  // An awaited call may only use the view's parameters, so it can't be given @query.
  live found = await Server.record.closed(query_of(@search, @filter, @sort, @page, @page_size))
  live query = query_of(@search, @filter, @sort, @page, @page_size)

  live table = data_table.table(
    @found.rows,
    row => row.id,
    columns(),
    @query,
    default_sort: "-closed_at",
    server_total: @found.total,
    is_loading: @found.query != @query,
    on.query: (@search, @filter, @sort, @page, @page_size) = value.parts(),
  )

  <title>"Our record"</title>
  <hgroup>
    <h1>"Our record"</h1>
    <p>
      "A promise is kept if our next post comes by the time that we gave. After that, every minute that has begun counts against us, and no later post can take it back."
    </p>
  </hgroup>
  <section><h2>"The last {recent_days} days"</h2><TrackRecord recent={@recent}/></section>
  <section>
    <h2>"Every closed incident"</h2>
    <DataTable
      table={@table}
      label="Closed incidents"
      empty="No incident has been closed yet."
      cell={Cell}
    />
  </section>
}

fn query_of(search: Text, filter: Text, sort: Text, page: Int, page_size: Int) -> Query {
  Query { search, filter, sort, page, page_size }
}

fn columns() -> List<data_table.Column> {
  impacts = Impact.all.map(impact => FilterOption { value: impact.name, label: impact.label })
  [
    column("title", "Incident", cell_class: "wrap"),
    column("impact", "Impact", options: impacts),
    column("closed_at", "Closed"),
    column("minutes_open", "Lasted", numeric: true),
    column("kept", "Promises kept", numeric: true),
    column("minutes_late", "Minutes late", numeric: true),
  ]
}

view Cell(row: ClosedIncident, field: Text) {
  match field {
    "title" => <a class="row-link" href="/incidents/{row.id}">{row.title}</a>
    "impact" => <ImpactBadge impact={row.impact}/>
    "closed_at" => "{locale.moment_date(row.closed_at)}"
    "minutes_open" => "{span_text(row.minutes_open)}"
    "kept" => "{row.kept} of {row.promise_count}"
    else => <span class.missed={row.minutes_late > 0}>{row.minutes_late.with_commas()}</span>
  }
}
