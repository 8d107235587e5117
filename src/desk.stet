// What the team sees, which adds who is doing what to the public story.
import server/backend { User }
import ../share/incident { Incident }
import ./access
import ./account
import ./state { State }
import ./status { OpenIncident }

pub data Colleague { key id: Text, name: Text }
pub data QueuedIncident { open: OpenIncident, owner: Colleague, is_mine: Bool, unread_count: Int }

// The open incidents, starting with the one whose promise falls due soonest.
export query queue(user: User, db: State) -> List<QueuedIncident> {
  access.open_incidents(db).map(((id, incident)) => {
    owner = owner_of(db, user, id)
    QueuedIncident {
      open: OpenIncident(id, incident),
      owner,
      is_mine: owner.id == user.id,
      unread_count: incident.posts.size - access.read_count(db, user.id, id),
    }
  })
}

pub data Workspace {
  incident: Incident,
  authors: List<Text>,  // a name for each post
  read_count: Int,
  owner: Colleague,
}

export query workspace(user: User, db: State, id: Text) -> Workspace {
  Workspace {
    incident: access.incident(db, id),
    authors: access.author_ids(db, user, id).map(author_id => account.name_of(db, author_id)),
    read_count: access.read_count(db, user.id, id),
    owner: owner_of(db, user, id),
  }
}

fn owner_of(db: State, user: User, incident_id: Str) -> Colleague {
  id = access.owner_id(db, user, incident_id)
  Colleague { id, name: account.name_of(db, id) }
}
