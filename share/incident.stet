// An incident and its posts, as they're saved and as everyone sees them. All of this is public.
import json { Json }
import ./promises { gap_end, minutes_late }

// A form shows the message that follows each `where`.
pub type Title = Text
  where not it.is_blank() and it.char_count() <= 120, "Say what's wrong, in up to 120 characters."

pub type PostText = Text
  where not it.is_blank() and it.char_count() <= 2_000,
    "Say what you know, in up to 2,000 characters."

pub table Stage | label: Str {
  investigating | "Investigating"
  identified    | "Identified"
  monitoring    | "Monitoring"
  resolved      | "Resolved"
}

// These go from the mildest to the worst.
pub table Impact | label: Str {
  degraded       | "Degraded"
  partial_outage | "Partial outage"
  major_outage   | "Major outage"
}

pub data Post {
  at: Moment,
  text: PostText,
  stage: Stage,
  impact: Impact,
  was_due: Moment?,   // When this post had been promised for. The first wasn't promised.
  next_due: Moment?,  // When it promises the next one for.

  // What the incident's `seen_late_at` was, for the promise that this post answered.
  seen_late_at: Moment? = none,
} where if next_due is some(due) { stage != :resolved and due > at } else { stage == :resolved }

pub data Incident {
  title: Title,
  posts: List<Post>,  // in the order that they were published

  // When the server last recorded that the outstanding promise was overdue.
  seen_late_at: Moment? = none,
} where posts.size > 0

// Visitors are sent these whole, so anything that's only for the team belongs in another table.
pub Post is Json
pub Incident is Json

pub fn Incident.latest(self) -> read Post { @posts[@posts.size - 1] }

// The promise that's outstanding. Only a closed incident has none.
pub fn Incident.next_due(self) -> Moment? { @latest().next_due }

// Whether each post answers the promise of the one before it. `State.invariants` sees to that.
pub fn Incident.is_unbroken(self) -> Bool {
  answered = @posts.map(post => post.was_due)
  promised = @posts.map(post => post.next_due)
  answered[0] is none and answered[1..] == promised[..@posts.size - 1]
}

pub fn Incident.opened_at(self) -> Moment { @posts[0].at }

pub fn Incident.closed_at(self) -> Moment? {
  if @next_due() is none { @latest().at } else { none }
}

// From its first post to its latest. The clock may have been set back in between, so this adds up
// the gaps.
pub fn Incident.minutes_open(self) -> Int {
  claim result == range_list(1, @posts.size).sum(i => gap_before(self, i))

  // Whatever the clock did, it lasted at least as long as customers were kept waiting.
  spec is_sound = @is_unbroken() and every post in @posts { promises_a_whole_minute(post) }
  claim if is_sound { result >= @posts.sum(minutes_late) }

  var minutes = 0
  for i in 1..@posts.size {
    invariant minutes == range_list(1, i).sum(j => gap_before(self, j))
    invariant if is_sound { minutes >= @posts[..i].sum(minutes_late) }

    minutes += minutes_between(@posts[i - 1], @posts[i])
  }

  minutes
}

// This ignores seconds, as the times that are shown do.
fn minutes_between(post: Post, next: Post) -> Int {
  max(0, gap_end(next).seconds().floor_div(60) - post.at.seconds().floor_div(60))
}

// How bad it is now. Once it's closed, it goes on the record as the worst that it got.
pub fn Incident.impact(self) -> Impact {
  // A closing post's impact isn't shown, to its author or to visitors, so it mustn't count.
  claim any post in @posts { post.stage != :resolved and post.impact == result }
  claim if @latest().stage == :resolved {
    every post in @posts { post.stage == :resolved or Int(post.impact) <= Int(result) }
  } else {
    result == @latest().impact
  }

  if @closed_at() is none { return @latest().impact }
  while_open = @posts.filter(post => post.stage != :resolved)
  while_open.max_by(post => Int(post.impact))?.impact else panic("an incident begins open")
}

// ## What the claims mean

// A gap ends at the next post, or when its promise was last recorded as late if that's later.
spec fn gap_before(incident: Incident, i: Int) -> Int {
  (start, next) = (minute_of(incident.posts[i - 1].at), incident.posts[i])
  late_until = if next.seen_late_at is some(seen) { minute_of(seen) } else { start }
  max(0, max(minute_of(next.at), late_until) - start)
}

spec fn minute_of(time: Moment) -> Int { time.micros().floor_div(60_000_000) }

spec fn promises_a_whole_minute(post: Post) -> Bool {
  (post.next_due?.micros() else 0) % 60_000_000 == 0
}
