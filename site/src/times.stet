// How times are written.
import locale
import messages { DateStyle, TimeStyle }
import ./clock

live today = locale.local_date(clock.now)

// A time in the reader's zone, with its date unless that's today.
pub view Time(at: Moment, time_style: TimeStyle = :short) {
  live day = locale.local_date(at)
  live date_style: DateStyle = if @day?.year == @today?.year { :month_and_day } else { :medium }

  <time datetime="{at}" title={locale.date_time(at, time_style: :medium)}>
    if @day != @today {
      <span class="day">"{locale.moment_date(at, @date_style)}, "</span>
    }
    {locale.moment_time(at, time_style)}
  </time>
}

pub fn span_text(minutes: Int) -> Text {
  (hours, rest) = (minutes / 60, minutes % 60)
  if hours == 0 { "{rest} min" } else if rest == 0 { "{hours} h" } else { "{hours} h {rest} min" }
}

expect span_text(59) == "59 min" and span_text(120) == "2 h" and span_text(61) == "1 h 1 min"
