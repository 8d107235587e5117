// How promises are scored. The server uses this for the record, and the page for a promise that
// runs late while someone watches.
import ./incident { Incident, Post }

// A promise is "due soon" for this long before its time.
pub const warning_time = 5m

// The headline figures cover this many days.
pub const recent_days = 90

pub data Tally { kept: Int = 0, missed: Int = 0, minutes_late: Int = 0 }

pub fn Tally.promise_count(self) -> Int { @kept + @missed }

// This is rounded down, so that it's only 100 if nothing was missed.
pub fn Tally.percent_kept(self) -> Int? {
  if @promise_count() > 0 { @kept * 100 / @promise_count() } else { none }
}

pub fn total(tallies: [Tally]) -> Tally {
  Tally {
    kept: tallies.sum(it => it.kept),
    missed: tallies.sum(it => it.missed),
    minutes_late: tallies.sum(it => it.minutes_late),
  }
}

// How long customers have waited beyond `due` by the time `at`. A started minute counts in full, so
// a missed promise is never shown as 0 minutes late.
pub fn minutes_beyond(due: Moment?, at: Moment) -> Int {
  claim (result > 0) == (due is some(promised) and at > promised)
  claim if due is some(promised) and at > promised {
    (result - 1) * 60_000_000 < at.micros() - promised.micros() <= result * 60_000_000
  } else {
    result == 0
  }

  deadline = due else return 0
  max(0, at.micros() - deadline.micros()).ceil_div((1m).micros())
}

pub fn minutes_late(post: Post) -> Int { minutes_beyond(post.was_due, post.at) }

fn kept_promise(post: Post) -> Bool { post.was_due is some(due) and post.at <= due }
fn missed_promise(post: Post) -> Bool { post.was_due is some(due) and post.at > due }

// An overdue promise counts at once, since otherwise staying silent would keep the record clean.
pub fn tally(incident: Incident, now: Moment) -> Tally {
  overdue = minutes_beyond(incident.next_due(), now)
  Tally {
    kept: incident.posts.count(kept_promise),
    missed: incident.posts.count(missed_promise) + (if overdue > 0 { 1 } else { 0 }),
    minutes_late: incident.posts.sum(minutes_late) + overdue,
  }
}

// Nobody can improve their record by waiting.
pub proof fn waiting_erases_nothing(incident: Incident, earlier: Moment, later: Moment) {
  require earlier <= later
  claim tally(incident, later).minutes_late >= tally(incident, earlier).minutes_late
  claim tally(incident, later).missed >= tally(incident, earlier).missed
  claim tally(incident, later).kept == tally(incident, earlier).kept
}

pub proof fn closed_record_is_final(incident: Incident, one_time: Moment, another: Moment) {
  require incident.closed_at() is not none
  claim tally(incident, one_time) == tally(incident, another)
}
