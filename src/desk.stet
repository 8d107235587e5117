// What the team sees, which adds who is doing what to the public story.
import server/backend { User }
import ./access
import ./account
import ./state { State }
import ./status { OpenIncident }

pub data Colleague { key id: Text, name: Text }
pub data QueuedIncident { open: OpenIncident, owner: Colleague, is_mine: Bool, unread_count: Int }

// The open incidents, starting with the one whose promise falls due soonest.
export query queue(user: User, db: State) -> List<QueuedIncident> {
  access.open_incidents(db).map(((id, incident)) => {
    owner = owner_of(db, user, id)
    QueuedIncident {
      open: OpenIncident(id, incident),
      owner,
      is_mine: owner.id == user.id,
      unread_count: incident.posts.size - access.read_count(db, user.id, id),
    }
  })
}

fn owner_of(db: State, user: User, incident_id: Str) -> Colleague {
  id = access.owner_id(db, user, incident_id)
  Colleague { id, name: account.name_of(db, id) }
}
