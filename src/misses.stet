// Queues mail to the owner, the managers and the admins, when a promise is missed.
import json { Json }
import server/backend { Tx }
import server/jobs
import ../share/incident { Incident }
import ./access { can_sign_in, is_manager }
import ./mailing
import ./state { database }
import ./team_mail { Recipient, TeamMail }

// A mail as it waits in the queue.
data Miss { incident_id: Text, post_count: Int, recipient: Recipient }
Miss is Json { is_saved = true }

fn Miss.mail(self) -> TeamMail {
  TeamMail {
    incident_id: @incident_id,
    subject: "We've missed a promised update",
    recipient: @recipient,
    lifetime: :until_answered(@post_count),
  }
}

data Misses {}

Misses is jobs.Queue {
  name = "misses"
  Value = Miss
}

pub fn add_jobs(edit router: backend.Router) {
  router.background(() => {
    Misses {}.run_calls(
      database,
      :one_peer,
      job => team_mail.send(job.value.mail()),
      options: mailing.retries,
    )
  })
}

// Each person has a job of their own, so that trying again for one repeats nobody else's mail.
pub fn tell_team(edit tx: Tx, incident_id: Str, incident: Incident) {
  managers =
    tx.members.list().items.filter(it => is_manager(it.role) and can_sign_in(it)).map(it => it.id)
  for recipient in managers.map(id => Recipient.manager(id)) + [Recipient.owner(managers)] {
    Misses {}.add(edit tx, incident_id, Miss {
      incident_id,
      post_count: incident.posts.size,
      recipient,
    })
  }
}
