// How promises are scored. The server uses this for the record, and the page for a promise that
// runs late while someone watches.
import ./incident { Incident, Post }

// A promise is "due soon" for this long before its time.
pub const warning_time = 5m

// The headline figures cover this many days.
pub const recent_days = 90

pub data Tally { kept: Int = 0, missed: Int = 0, minutes_late: Int = 0 }

pub fn Tally.promise_count(self) -> Int { @kept + @missed }

// This is rounded down, so that it's only 100 if nothing was missed.
pub fn Tally.percent_kept(self) -> Int? {
  claim (result is none) == (@kept + @missed <= 0)
  claim if result is some(percent) and @kept >= 0 {
    percent * (@kept + @missed) <= 100 * @kept < (percent + 1) * (@kept + @missed)
  }

  claim if @missed > 0 { result != 100 }

  if @promise_count() > 0 { @kept * 100 / @promise_count() } else { none }
}

pub fn total(tallies: [Tally]) -> Tally {
  Tally {
    kept: tallies.sum(it => it.kept),
    missed: tallies.sum(it => it.missed),
    minutes_late: tallies.sum(it => it.minutes_late),
  }
}

// How long customers have waited beyond `due` by the time `at`. A started minute counts in full, so
// a missed promise is never shown as 0 minutes late.
pub fn minutes_beyond(due: Moment?, at: Moment) -> Int {
  claim (result > 0) == (due is some(promised) and at > promised)
  claim if due is some(promised) and at > promised {
    (result - 1) * 60_000_000 < at.micros() - promised.micros() <= result * 60_000_000
  } else {
    result == 0
  }

  deadline = due else return 0
  max(0, at.micros() - deadline.micros()).ceil_div((1m).micros())
}

// The time to judge a promise by. A clock can be set back, but the wait that was recorded stands.
pub fn waited_until(by_clock: Moment, seen_late_at: Moment?) -> Moment {
  max(by_clock, seen_late_at else by_clock)
}

// Where the gap before this post ends.
pub fn gap_end(answer: Post) -> Moment { waited_until(answer.at, answer.seen_late_at) }

// How far the gap after the latest post has run.
pub fn open_gap_end(incident: Incident, now: Moment) -> Moment {
  waited_until(now, incident.seen_late_at)
}

pub fn minutes_late(post: Post) -> Int { minutes_beyond(post.was_due, gap_end(post)) }

// How late the outstanding promise is.
pub fn minutes_overdue(incident: Incident, now: Moment) -> Int {
  minutes_beyond(incident.next_due(), open_gap_end(incident, now))
}

// How many of those minutes are on the record, where no clock can lower them.
pub fn minutes_recorded(incident: Incident) -> Int {
  minutes_beyond(incident.next_due(), incident.seen_late_at else return 0)
}

// When the first late minute that isn't on the record yet has begun. A closed incident has none.
pub fn next_late_minute(incident: Incident) -> Moment? {
  due = try incident.next_due()
  due + 1m * minutes_recorded(incident) + 1ms
}

fn kept_promise(post: Post) -> Bool { post.was_due is not none and minutes_late(post) == 0 }
fn missed_promise(post: Post) -> Bool { minutes_late(post) > 0 }

// An overdue promise counts at once, since otherwise staying silent would keep the record clean.
pub fn tally(incident: Incident, now: Moment) -> Tally {
  // Each post makes a promise that the next one answers, and these figures add up how those went.
  spec positions = range_list(0, incident.posts.size)
  claim if incident.is_unbroken() {
    result.kept == positions.count(i => was_kept(incident, i, now))
      and result.missed == positions.count(i => minutes_waited(incident, i, now) > 0)
      and result.minutes_late == positions.sum(i => minutes_waited(incident, i, now))
  }

  proof answers_add_up(incident, incident.posts.size - 1, now)
  overdue = minutes_overdue(incident, now)
  Tally {
    kept: incident.posts.count(kept_promise),
    missed: incident.posts.count(missed_promise) + (if overdue > 0 { 1 } else { 0 }),
    minutes_late: incident.posts.sum(minutes_late) + overdue,
  }
}

// The score with nothing added by the clock, since a promise isn't late at the time that it's made.
pub fn on_record(incident: Incident) -> Tally { tally(incident, incident.latest().at) }

// These say how the promise in post `i` went, from NOTES.md and README.md. They go by when the
// next post really came, and share neither `was_due` nor a helper with `tally`.
spec fn was_kept(incident: Incident, i: Int, now: Moment) -> Bool {
  incident.posts.get(i)?.next_due is not none
    and i + 1 < incident.posts.size
    and minutes_waited(incident, i, now) == 0
}

// The greater of the minutes that were recorded, and those that the clock gives.
spec fn minutes_waited(incident: Incident, i: Int, now: Moment) -> Int {
  due = incident.posts.get(i)?.next_due else return 0
  (end, recorded) = if incident.posts.get(i + 1) is some(answer) {
    (answer.at, answer.seen_late_at)
  } else {
    (now, incident.seen_late_at)
  }

  max(minutes_begun(due, recorded else due), minutes_begun(due, end))
}

spec fn minutes_begun(due: Moment, end: Moment) -> Int {
  if end > due { (end.micros() - due.micros() + 59_999_999) / 60_000_000 } else { 0 }
}

// The first `count` promises are answered by the posts up to that position.
proof fn answers_add_up(incident: Incident, count: Int, now: Moment) {
  require 0 <= count < incident.posts.size

  spec answers = incident.posts[..count + 1]
  spec positions = range_list(0, count)
  claim if incident.is_unbroken() {
    answers.count(kept_promise) == positions.count(i => was_kept(incident, i, now))
      and answers.count(missed_promise)
        == positions.count(i => minutes_waited(incident, i, now) > 0)
      and answers.sum(minutes_late) == positions.sum(i => minutes_waited(incident, i, now))
  }

  if count > 0 { answers_add_up(incident, count - 1, now) }
}

// Nobody can improve their record by waiting.
pub proof fn waiting_erases_nothing(incident: Incident, earlier: Moment, later: Moment) {
  require earlier <= later
  claim tally(incident, later).minutes_late >= tally(incident, earlier).minutes_late
  claim tally(incident, later).missed >= tally(incident, earlier).missed
  claim tally(incident, later).kept == tally(incident, earlier).kept
}

pub proof fn no_clock_lowers_the_record(incident: Incident, now: Moment) {
  claim tally(incident, now).minutes_late >= on_record(incident).minutes_late
  claim tally(incident, now).missed >= on_record(incident).missed
}

// As soon as the clock gives more than is on the record, it's time to record it.
pub proof fn no_minute_is_skipped(incident: Incident, now: Moment) {
  claim if tally(incident, now) != on_record(incident) {
    next_late_minute(incident) is some(start) and start <= now + 1ms
  }
}

pub proof fn closed_record_is_final(incident: Incident, one_time: Moment, another: Moment) {
  require incident.closed_at() is not none
  claim tally(incident, one_time) == tally(incident, another)
}
