// Mail to an incident's owner, when it's handed to them and shortly before its promise falls due.
import json { Json }
import server/backend { Tx }
import server/jobs
import ../share/incident { Incident }
import ../share/promises { minutes_beyond, waited_until, warning_time }
import ./handovers { can_sign_in }
import ./mail_settings
import ./mailing { Message }
import ./state { database, State }

type Reason = handed_over | due_soon(Moment)

// A reminder is for the promise that was outstanding when the incident had `post_count` posts,
// since a later post may promise the same time. One that an earlier release queued has only the
// time.
data Alert { incident_id: Text, reason: Reason, post_count: Int? = none }
Alert is Json { is_saved = true }

data Alerts {}

Alerts is jobs.Queue {
  name = "alerts"
  Value = Alert
}

pub fn add_jobs(edit router: backend.Router) {
  router.background(() => jobs.when_due(database, db => db.reminders.times(it => it.at), remind))
  router.background(
    () => Alerts {}.run_calls(database, :one_peer, job => send(job.value), options: mailing.retries)
  )
}

// Replaces the incident's reminder. Someone who promises a post within minutes doesn't need one.
pub fn set_reminder(edit db: State, id: Text, next_due: Moment?, now: Moment) {
  if next_due is some(due) and due - warning_time > now {
    db.reminders.put(id, due)
  } else {
    db.reminders.remove(id)
  }
}

fn remind(edit db: State, edit tx: Tx, id: Str) {
  due = db.reminders.get(id) else panic("a row that's due is there")
  db.reminders.remove(id)
  post_count = db.saved_incident(id).posts.size
  Alerts {}.add(edit tx, id, Alert { incident_id: id, reason: :due_soon(due), post_count })
}

pub fn tell_new_owner(edit tx: Tx, id: Str) {
  Alerts {}.add(edit tx, id, Alert { incident_id: id, reason: :handed_over })
}

// A failed send is tried again later, so this looks up the owner and the promise each time.
fn send(alert: Alert) {
  id = alert.incident_id
  incident = still_relevant(alert) else return
  owner = database.members().get(database.state().owner_of(id)) else return
  if not can_sign_in(owner) { return }

  subject = match alert.reason {
    :handed_over => "An incident has been handed to you"
    :due_soon(_) => "You owe customers an update"
  }

  mailing.send(owner.name, about(id, incident, subject), () => still_relevant(alert) is not none)
}

// This is none once the incident has closed, or the reminder's promise has been answered.
fn still_relevant(alert: Alert) -> Incident? {
  incident = database.state().saved_incident(alert.incident_id)
  due = try incident.next_due()
  if alert.reason is :due_soon(reminded_of) and reminded_of != due { return none }
  if alert.post_count is some(count) and count != incident.posts.size { return none }
  incident
}

// A mail for someone on the team.
pub fn about(id: Str, incident: Incident, subject: Str) -> Message {
  link: Href = "{mail_settings.site_url()}/desk/incidents/{id}"
  due = incident.next_due() else panic("the team is only mailed about an open incident")
  now = waited_until(Clock.now(), incident.seen_late_at)
  Message { subject, text: "{subject}: {incident.title}\n\n{urgency(due, now)}\n\n{link}\n" }
}

// This counts minutes, since the server doesn't know the owner's time zone.
fn urgency(due: Moment, now: Moment) -> Text {
  if now > due {
    "The next update is {minutes_beyond(due, now)} min late."
  } else {
    "The next update is due in {minutes_beyond(now, due)} min."
  }
}
