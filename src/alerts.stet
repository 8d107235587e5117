// Queues an owner's mail, when an incident is handed to them and shortly before a promise is due.
import json { Json }
import server/backend { Tx }
import server/jobs
import ../share/promises { warning_time }
import ./mailing
import ./state { database, State }
import ./team_mail { Lifetime, TeamMail }

type Reason = handed_over | due_soon(Moment)

// A mail as it waits in the queue. Every new reminder has a `post_count`, and goes by that alone.
// Its time is only read for one that an earlier release saved without a count.
data Alert { incident_id: Text, reason: Reason, post_count: Int? = none }
Alert is Json { is_saved = true }

fn Alert.mail(self) -> TeamMail {
  (subject, lifetime): (Text, Lifetime) = match (@reason, @post_count) {
    (:handed_over, _) => ("An incident has been handed to you", :while_open)
    (:due_soon(_), some(count)) => (reminder_subject, :until_answered(count))
    (:due_soon(time), none) => (reminder_subject, :while_due_at(time))
  }

  TeamMail { incident_id: @incident_id, subject, recipient: :owner([]), lifetime }
}

const reminder_subject = "You owe customers an update"

data Alerts {}

Alerts is jobs.Queue {
  name = "alerts"
  Value = Alert
}

pub fn add_jobs(edit router: backend.Router) {
  router.background(() => jobs.when_due(database, db => db.reminders.times(it => it.at), remind))
  router.background(() => {
    Alerts {}.run_calls(
      database,
      :one_peer,
      job => team_mail.send(job.value.mail()),
      options: mailing.retries,
    )
  })
}

// Replaces the incident's reminder. Someone who promises a post within minutes doesn't need one.
pub fn set_reminder(edit db: State, id: Text, next_due: Moment?, now: Moment) {
  if next_due is some(due) and due - warning_time > now {
    db.reminders.put(id, due)
  } else {
    db.reminders.remove(id)
  }
}

fn remind(edit db: State, edit tx: Tx, id: Str) {
  due = db.reminders.get(id) else panic("a row that's due is there")
  db.reminders.remove(id)
  post_count = db.saved_incident(id).posts.size
  Alerts {}.add(edit tx, id, Alert { incident_id: id, reason: :due_soon(due), post_count })
}

pub fn tell_new_owner(edit tx: Tx, id: Str) {
  Alerts {}.add(edit tx, id, Alert { incident_id: id, reason: :handed_over })
}
