// Saying "no news yet" from the desk, with a post that nobody has to write.
import calls { Seen }
import server/backend { Now, Tx, User }
import ../share/incident { Impact, Incident, PostText, Stage }
import ../share/promises { tally }
import ./access
import ./posting
import ./state { State }
import ./updates { Update, longest_promise }

const wording = "We're still working on this, and have nothing new to report yet."
const beat = 15m

// What a responder is asked to confirm.
pub data Offer {
  post_count: Int,  // Posts are only ever added, so this says which one it follows.
  text: PostText,
  stage: Stage,
  impact: Impact,
  next_due: Moment,
}

// This refuses as `publish` would, so that nobody is asked to confirm a post that can't be made.
export query offer(user: User, db: State, now: Now, id: Text) -> Offer {
  claim succeeds == may_say_no_news(db, user.id, id, now)
  claim if succeeds { is_the_offer(db, id, result) }

  offered = offer_for(access.incident(db, id))
  check_allowed(offered, access.read_count(db, user.id, id), now)
  offered
}

export mutation publish(user: User, edit db: State, edit tx: Tx, id: Text, shown: Seen<Offer>) {
  // Every promise is for a whole minute, but that's a rule of each change, which isn't known here.
  spec is_whole_minute = shown.value.next_due.micros().floor_mod(60_000_000) == 0
  spec is_acceptable = (old tx).user_id != ""
    and is_the_offer(old db, id, shown.value)
    and may_say_no_news(old db, (old tx).user_id, id, (old tx).now)
  claim if succeeds { is_acceptable }
  claim if is_acceptable and is_whole_minute { succeeds }

  // It adds just what was shown, right after the posts that there were then. No post is ever
  // removed, so the same confirmation can't succeed again.
  claim if succeeds {
    (old db).incidents.row(id)?.posts.size == shown.value.post_count
      and db.incidents.row(id) is some(saved)
      and saved.posts.size == shown.value.post_count + 1
      and saved.latest().text == shown.value.text
      and saved.latest().stage == shown.value.stage
      and saved.latest().impact == shown.value.impact
      and (saved.next_due() == shown.value.next_due or not is_whole_minute)
  }

  // One press never closes an incident, leaves it overdue, or hides how late it was.
  claim if succeeds {
    (old db).incidents.row(id) is some(was)
      and db.incidents.row(id) is some(saved)
      and saved.next_due() is some(due)
      and due > tx.now
      and tally(saved, tx.now).minutes_late >= tally(was, tx.now).minutes_late
  }

  // It changes no other incident and no owner, and excuses nobody from reading anything else.
  claim db.incidents.differs_only_at((old db).incidents, id)
  claim identical(db.owners, (old db).owners)
  claim db.read_counts.differs_only_at((old db).read_counts, (id, tx.user_id))

  offered = offer_for(access.incident(db, id))
  shown.check_unchanged(
    offered,
    message: "This incident has had another post since you were shown this one.",
  )
  check_allowed(offered, access.read_count(db, tx.user_id, id), tx.now)

  Offer { text, stage, impact, next_due, .. } = offered
  posting.publish(user, edit db, edit tx, id, Update { text, stage, impact, next: :at(next_due) })
}

fn offer_for(incident: Incident) -> Offer {
  due = incident.next_due() else fail calls.invalid("This incident has been closed.")
  Offer {
    post_count: incident.posts.size,
    text: wording,
    stage: incident.latest().stage,
    impact: incident.latest().impact,
    next_due: due + beat,
  }
}

// Every post has to pass these, but the form's refusals speak of fields that aren't on the desk.
fn check_allowed(offered: Offer, read_count: Int, now: Moment) {
  if read_count != offered.post_count {
    fail calls.invalid("A colleague has posted on this incident. Read that before you publish.")
  }

  if offered.next_due <= now {
    fail calls.invalid(
      "The update is 15 minutes late or more, so this would promise a time that has passed."
    )
  }

  if offered.next_due - now > longest_promise {
    fail calls.invalid("This would promise a time that's more than 7 days off.")
  }
}

// ## What the claims mean
// These are written from NOTES.md and README.md, and share no helper or limit with the code above.

const quarter_hour = 15 * 60_000_000  // in microseconds

spec fn is_the_offer(db: State, id: Text, offered: Offer) -> Bool {
  db.incidents.row(id) is some(saved)
    and saved.posts.last() is some(latest)
    and latest.next_due is some(due)
    and offered.post_count == saved.posts.size
    and offered.text == "We're still working on this, and have nothing new to report yet."
    and offered.stage == latest.stage
    and offered.impact == latest.impact
    and offered.next_due.micros() == due.micros() + quarter_hour
}

// It's open, they've read all of it, and the new promise is still to come and at most 7 days off.
spec fn may_say_no_news(db: State, user_id: Text, id: Text, now: Moment) -> Bool {
  db.incidents.row(id) is some(saved)
    and saved.posts.last()?.next_due is some(due)
    and db.read_counts.row((id, user_id)) == saved.posts.size
    and 0 < due.micros() + quarter_hour - now.micros() <= 7 * 24 * 4 * quarter_hour
}
