// Sends mail about an incident to someone on the team. alerts.stet and misses.stet queue it.
import json { Json }
import server/members { Member }
import ../share/incident { Incident }
import ../share/promises { minutes_beyond, open_gap_end }
import ./access { can_sign_in, is_manager }
import ./mail_settings
import ./mailing { Message }
import ./state { database }

pub data TeamMail { incident_id: Text, subject: Text, recipient: Recipient, lifetime: Lifetime }

// The owner gets no mail as the owner if they're one of those who are told as managers.
pub type Recipient = manager(id: Text) | owner(unless_among: List<Text>)
pub Recipient is Json

// How long a mail is wanted. A promise goes by how many posts its incident had when it was made,
// and not by its time, which a later post may promise again.
pub type Lifetime =
  | while_open
  | until_answered(post_count: Int)
  | while_due_at(Moment)  // only for a reminder that an earlier release saved without a count

pub fn Lifetime.covers(self, incident: Incident) -> Bool {
  due = incident.next_due() else return false
  match self {
    :while_open => true
    :until_answered(post_count) => incident.posts.size == post_count
    :while_due_at(time) => due == time
  }
}

// A failed send is tried again later, so this looks up the incident and the recipient each time.
pub fn send(mail: TeamMail) {
  incident = incident_if_wanted(mail) else return
  member = recipient_of(mail) else return
  mailing.send(member.name, write(mail, incident), () => incident_if_wanted(mail) is not none)
}

fn incident_if_wanted(mail: TeamMail) -> Incident? {
  incident = database.state().saved_incident(mail.incident_id)
  if mail.lifetime.covers(incident) { incident } else { none }
}

// This is none if they've left, or it's no longer their concern.
fn recipient_of(mail: TeamMail) -> Member? {
  owner_id = database.state().owner_of(mail.incident_id)
  member_id = match mail.recipient {
    :manager(id) => id
    :owner(managers) => if managers.has(owner_id) { return none } else { owner_id }
  }

  member = try database.members().get(member_id)
  is_concerned = is_manager(member.role) or member.id == owner_id
  if can_sign_in(member) and is_concerned { member } else { none }
}

fn write(mail: TeamMail, incident: Incident) -> Message {
  link: Href = "{mail_settings.site_url()}/desk/incidents/{mail.incident_id}"
  due = incident.next_due() else panic("the team is only mailed about an open incident")
  now = open_gap_end(incident, Clock.now())
  Message {
    subject: mail.subject,
    text: "{mail.subject}: {incident.title}\n\n{urgency(due, now)}\n\n{link}\n",
  }
}

// This counts minutes, since the server doesn't know the reader's time zone.
fn urgency(due: Moment, now: Moment) -> Text {
  if now > due {
    "The next update is {minutes_beyond(due, now)} min late."
  } else {
    "The next update is due in {minutes_beyond(now, due)} min."
  }
}
