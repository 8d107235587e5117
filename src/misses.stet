// Mail to the owner, the managers and the admins, when a promise is missed.
import json { Json }
import server/backend { Tx }
import server/jobs
import server/members { Member }
import ../share/incident { Incident }
import ./alerts
import ./handovers { can_sign_in }
import ./mailing
import ./roles { Role }
import ./state { database }

// The owner is looked up as their mail is sent, and gets none if they're one of those managers.
type Recipient = manager(id: Text) | owner(unless_among: List<Text>)
Recipient is Json

// The promise is the one that was outstanding when the incident had `post_count` posts.
data Miss { incident_id: Text, post_count: Int, recipient: Recipient }
Miss is Json { is_saved = true }

data Misses {}

Misses is jobs.Queue {
  name = "misses"
  Value = Miss
}

pub fn add_jobs(edit router: backend.Router) {
  router.background(() => {
    Misses {}.run_calls(database, :one_peer, job => send(job.value), options: mailing.retries)
  })
}

// Each person has a job of their own, so that trying again for one repeats nobody else's mail.
pub fn tell_team(edit tx: Tx, incident_id: Str, incident: Incident) {
  managers =
    tx.members.list().items.filter(it => is_manager(it) and can_sign_in(it)).map(it => it.id)
  for recipient in managers.map(id => Recipient.manager(id)) + [Recipient.owner(managers)] {
    Misses {}.add(edit tx, incident_id, Miss {
      incident_id,
      post_count: incident.posts.size,
      recipient,
    })
  }
}

fn is_manager(member: Member) -> Bool { member.role >= Role.manager.rank() }

fn send(miss: Miss) {
  incident = still_unanswered(miss) else return
  member = recipient_of(miss) else return
  message = alerts.about(miss.incident_id, incident, "We've missed a promised update")
  mailing.send(member.name, message, () => still_unanswered(miss) is not none)
}

fn still_unanswered(miss: Miss) -> Incident? {
  incident = database.state().saved_incident(miss.incident_id)
  if incident.posts.size == miss.post_count { incident } else { none }
}

// This is none if they've left, or it's no longer their concern.
fn recipient_of(miss: Miss) -> Member? {
  owner_id = database.state().owner_of(miss.incident_id)
  member_id = match miss.recipient {
    :manager(id) => id
    :owner(managers) => if managers.has(owner_id) { return none } else { owner_id }
  }

  member = try database.members().get(member_id)
  if can_sign_in(member) and (is_manager(member) or member.id == owner_id) { member } else { none }
}
