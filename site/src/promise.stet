// The outstanding promise, counting down.
import icons { Icon }
import ../../share/promises { minutes_beyond, waited_until, warning_time }
import ./clock
import ./times { Time, span_text }

pub type Standing = on_time | due_soon | late

pub fn standing(due: Moment, now: Moment) -> Standing {
  if now > due { :late } else if due - now <= warning_time { :due_soon } else { :on_time }
}

pub fn countdown(due: Moment, now: Moment) -> Text {
  if now > due { return "{span_text(minutes_beyond(due, now))} late" }
  if due - now < 1m { return "Due in {(due - now).seconds()} s" }
  "Due in {span_text(minutes_beyond(now, due))}"
}

pub view PromiseClock(made_at: Moment, due: Moment, seen_late_at: Moment?) {
  live now = waited_until(clock.now, seen_late_at)
  live state = standing(due, @now)
  live percent_used = ((@now - made_at) * 100 / max(due - made_at, 1ms)).clamp(0, 100)

  <div class="promise" data-standing={@state.name}>
    <p class="caption">
      if @state == :late { "Update was due by" } else { "Next update by" }
    </p>
    <p class="due"><Time at={due}/></p>
    <div class="fuse" aria-hidden="true"><div style.width="{@percent_used}%"></div></div>
    <p class="countdown" role="timer">
      if @state == :late { <Icon name={icons.triangle_alert}/> }
      {countdown(due, @now)}
    </p>
  </div>
}

// Takes the clock's place once there's nothing left to wait for.
pub view ClosedStub(at: Moment, minutes_open: Int) {
  <div class="promise closed">
    <p class="caption">"Resolved"</p>
    <p class="due"><Time at={at}/></p>
    <p class="countdown"><Icon name={icons.check}/>"After {span_text(minutes_open)}"</p>
  </div>
}

test "a promise is late only once its time has passed" {
  due = Moment.epoch() + 9h
  expect standing(due, due - 301s) == :on_time and countdown(due, due - 301s) == "Due in 6 min"
  expect standing(due, due - 5m) == :due_soon and countdown(due, due - 45s) == "Due in 45 s"
  expect standing(due, due) == :due_soon and countdown(due, due) == "Due in 0 s"
  expect standing(due, due + 1ms) == :late and countdown(due, due + 1ms) == "1 min late"
}
