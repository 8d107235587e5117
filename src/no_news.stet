// Saying "no news yet" from the desk, with a post that nobody has to write.
import calls { Seen }
import server/backend { Now, Tx, User }
import ../share/incident { Impact, Incident, PostText, Stage }
import ./access
import ./posting
import ./state { State }
import ./updates { Update, longest_promise }

const wording = "We're still working on this, and have nothing new to report yet."
const beat = 15m

// What a responder is asked to confirm.
pub data Offer {
  post_count: Int,  // Posts are only ever added, so this says which one it follows.
  text: PostText,
  stage: Stage,
  impact: Impact,
  next_due: Moment,
}

// This refuses as `publish` would, so that nobody is asked to confirm a post that can't be made.
export query offer(user: User, db: State, now: Now, id: Text) -> Offer {
  offered = offer_for(access.incident(db, id))
  check_allowed(offered, access.read_count(db, user.id, id), now)
  offered
}

export mutation publish(user: User, edit db: State, edit tx: Tx, id: Text, shown: Seen<Offer>) {
  offered = offer_for(access.incident(db, id))
  shown.check_unchanged(
    offered,
    message: "This incident has had another post since you were shown this one.",
  )
  check_allowed(offered, access.read_count(db, tx.user_id, id), tx.now)

  Offer { text, stage, impact, next_due, .. } = offered
  posting.publish(user, edit db, edit tx, id, Update { text, stage, impact, next: :at(next_due) })
}

fn offer_for(incident: Incident) -> Offer {
  due = incident.next_due() else fail calls.invalid("This incident has been closed.")
  Offer {
    post_count: incident.posts.size,
    text: wording,
    stage: incident.latest().stage,
    impact: incident.latest().impact,
    next_due: due + beat,
  }
}

// Every post has to pass these, but the form's refusals speak of fields that aren't on the desk.
fn check_allowed(offered: Offer, read_count: Int, now: Moment) {
  if read_count != offered.post_count {
    fail calls.invalid("A colleague has posted on this incident. Read that before you publish.")
  }

  if offered.next_due <= now {
    fail calls.invalid(
      "The update is 15 minutes late or more, so this would promise a time that has passed."
    )
  }

  if offered.next_due - now > longest_promise {
    fail calls.invalid("This would promise a time that's more than 7 days off.")
  }
}
