// Turns what a responder has written into a post, or says why it can't be one.
import calls
import server/saved_state { ChangeTime }
import ../share/incident { Impact, Incident, Post, PostText, Stage, Title }
import ../share/promises { tally }

// "In 15 minutes" is counted from when the server gets it, so it doesn't matter how long the post
// took to write, or whether the responder's clock is right.
pub type Deadline = in_minutes(Int) | at(Moment)

pub data Update { text: PostText, stage: Stage, impact: Impact, next: Deadline? }

pub const longest_promise = 24h * 7

pub fn opened_with(title: Title, update: Update, now: ChangeTime) -> Incident {
  // Just the fair promises open an incident, which is then as it was written.
  claim succeeds == (is_fair(update, now) and update.stage != :resolved)
  claim if succeeds {
    result.title == title and result.posts.size == 1 and is_as_written(result.posts[0], update, now)
  }

  if update.stage == :resolved {
    fail calls.invalid("An incident's first post has to promise another, so it can't close it.")
  }

  Incident { title, posts: [new_post(update, none, now)] }
}

pub fn answered_with(incident: Incident, update: Update, now: ChangeTime) -> Incident {
  // Whatever a post says or promises, the lateness that customers have seen stays on the record.
  claim if succeeds {
    tally(result, now).minutes_late == tally(incident, now).minutes_late
  }

  claim if succeeds { tally(result, now).missed == tally(incident, now).missed }

  // It earns one kept promise if it's in time, by both the clock and the record, and otherwise
  // none.
  claim if succeeds and incident.next_due() is some(due) {
    tally(result, now).kept
      == tally(incident, now).kept
        + (if now <= due and (incident.seen_late_at else due) <= due { 1 } else { 0 })
  }

  // An open incident takes just the fair updates, and each becomes its last post, as it was
  // written.
  claim succeeds == (is_fair(update, now) and incident.next_due() is not none)
  claim if succeeds {
    result.posts.last() is some(post) and is_as_written(post, update, now)
  }

  was_due = incident.next_due() else fail calls.invalid(
    "This incident has been closed. If the problem is back, open a new one."
  )
  var posts = incident.posts
  posts.push(Post { ..new_post(update, was_due, now), seen_late_at: incident.seen_late_at })
  Incident { title: incident.title, posts, seen_late_at: none }
}

fn new_post(update: Update, was_due: Moment?, now: Moment) -> Post {
  Update { text, stage, impact, next } = update
  if stage == :resolved and next is not none {
    fail calls.invalid("A post that closes an incident can't promise another.")
  }

  if stage != :resolved and next is none {
    fail calls.invalid("Say when you'll post next, or close the incident.", field: "next")
  }

  next_due: Moment? = if next is some(deadline) { promised_time(deadline, now) } else { none }
  Post { at: now, text, stage, impact, was_due, next_due }
}

// This is a whole minute, so that the time that visitors read is exactly the time that's owed.
fn promised_time(deadline: Deadline, now: Moment) -> Moment {
  asked = match deadline {
    :in_minutes(count) => now + 1m * count
    :at(time) => time
  }

  due = asked.round_down(1m)
  if due <= now {
    fail calls.invalid("That time has already passed. Promise a later one.", field: "next")
  }

  if due - now > longest_promise {
    fail calls.invalid("Promise a time within the next 7 days.", field: "next")
  }

  due
}

// ## What the claims mean
// These are written from NOTES.md, and share no helper or limit with the code above. Their times
// are microseconds since 1970.

const one_minute = 60_000_000

// It closes the incident, or promises a minute that's still to come and at most 7 days off.
pub spec fn is_fair(update: Update, now: Moment) -> Bool {
  deadline = update.next else return update.stage == :resolved
  update.stage != :resolved
    and 0 < minute_asked(deadline, now) - now.micros() <= 7 * 24 * 60 * one_minute
}

pub spec fn is_as_written(post: Post, update: Update, now: Moment) -> Bool {
  promises_as_asked = if update.next is some(deadline) {
    post.next_due is some(due) and due.micros() == minute_asked(deadline, now)
  } else {
    post.next_due is none
  }

  promises_as_asked
    and post.at == now
    and post.text == update.text
    and post.stage == update.stage
    and post.impact == update.impact
}

spec fn minute_asked(deadline: Deadline, now: Moment) -> Int {
  match deadline {
    :in_minutes(count) => (now.micros().floor_div(one_minute) + count) * one_minute
    :at(time) => time.micros().floor_div(one_minute) * one_minute
  }
}
