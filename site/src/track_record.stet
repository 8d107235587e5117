// How well the service has kept its word lately.
import locale
import ../../share/promises { recent_days }
import ../../src/record { Outcome, Recent }
import ./scorecard { Figures }

pub view TrackRecord(recent: Recent) {
  if recent.tally.percent_kept() is some(percent) {
    <div class="card stack track-record">
      <Figures record={recent.tally}>
        <div><dt>"On time"</dt><dd>"{percent}%"</dd></div>
        <div><dt>"Incidents"</dt><dd>{recent.incident_count.with_commas()}</dd></div>
      </Figures>
      <div class="outcomes">
        for i, outcome in recent.latest_outcomes key i { <OutcomeMark outcome={outcome}/> }
      </div>
      <small class="muted">
        "Each mark is a promise, with the latest at the end. The tall ones were missed."
      </small>
    </div>
  } else {
    <p class="empty">"No promise has fallen due in the last {recent_days} days."</p>
  }
}

// The Tab key skips these, since there are dozens and the record links to the same pages.
view OutcomeMark(outcome: Outcome) {
  live verdict: Text = if outcome.minutes_late > 0 {
    "{outcome.minutes_late} min late"
  } else {
    "Kept"
  }

  live label = "{@verdict}: {outcome.title}, {locale.moment_date(outcome.due, :month_and_day)}"

  <a
    href="/incidents/{outcome.incident_id}"
    class.late={outcome.minutes_late > 0}
    tabindex="-1"
    aria-label={@label}
    data-tip={@label}
  ></a>
}
