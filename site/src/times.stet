// How times are written.
import locale
import ./clock

// A time in the reader's zone, with its date unless that's today.
pub view Time(at: Moment) {
  live is_today = locale.local_date(at) == locale.local_date(clock.now)

  <time datetime="{at}" title={locale.date_time(at, time_style: :medium)}>
    if not @is_today { "{locale.moment_date(at, :month_and_day)}, " }
    {locale.moment_time(at)}
  </time>
}

pub fn span_text(minutes: Int) -> Text {
  (hours, rest) = (minutes / 60, minutes % 60)
  if hours == 0 { "{rest} min" } else if rest == 0 { "{hours} h" } else { "{hours} h {rest} min" }
}

expect span_text(59) == "59 min" and span_text(120) == "2 h" and span_text(61) == "1 h 1 min"
