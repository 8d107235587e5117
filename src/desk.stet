// What the team sees, which adds who is doing what to the public story.
import server/backend { User }
import ../share/incident { Incident }
import ./access
import ./account { name_of }
import ./state { State }
import ./status { OpenIncident }

pub data Colleague { key id: Text, name: Text }
pub data Ownership { owner: Colleague, is_mine: Bool, handover_count: Int, may_hand_over: Bool }
pub data QueuedIncident { open: OpenIncident, ownership: Ownership, unread_count: Int }

// The open incidents, starting with the one whose promise falls due soonest.
export query queue(user: User, db: State) -> List<QueuedIncident> {
  claim succeeds and status.is_the_open_list(db, result.map(row => row.open))

  // Each row has that incident's owner, and how many of its posts this user hasn't read.
  claim succeeds and every row in result {
    db.owners.row(row.open.id) == row.ownership.owner.id
      and row.ownership.is_mine == (row.ownership.owner.id == user.id)
      and db.incidents.row(row.open.id) is some(saved)
      and row.unread_count == saved.posts.size - (db.read_counts.row((row.open.id, user.id)) else 0)
  }

  access.open_incidents(db).map(((id, incident)) => QueuedIncident {
    open: OpenIncident(id, incident),
    ownership: ownership_of(db, user, id, incident),
    unread_count: incident.posts.size - access.read_count(db, user.id, id),
  })
}

pub data PastHandover { at: Moment, manager: Text, from: Text, to: Text, note: Text }

pub data Workspace {
  incident: Incident,
  authors: List<Text>,  // a name for each post
  read_count: Int,
  ownership: Ownership,
  handovers: List<PastHandover>,
}

export query workspace(user: User, db: State, id: Text) -> Workspace {
  // The page shows the posts after `read_count` as the ones to read before publishing.
  claim if succeeds {
    db.incidents.row(id) == result.incident
      and result.read_count == (db.read_counts.row((id, user.id)) else 0)
      and db.owners.row(id) == result.ownership.owner.id
  } else {
    db.incidents.row(id) is none
  }

  incident = access.incident(db, id)
  Workspace {
    incident,
    authors: access.author_ids(db, user, id).map(author_id => name_of(db, author_id)),
    read_count: access.read_count(db, user.id, id),
    ownership: ownership_of(db, user, id, incident),
    handovers: access.handovers(db, user, id).map(handover => PastHandover {
      at: handover.at,
      manager: name_of(db, handover.manager_id),
      from: name_of(db, handover.from_id),
      to: name_of(db, handover.to_id),
      note: handover.note,
    }),
  }
}

// `id` is none for an incident that's yet to be opened.
export query follower_count(user: User, db: State, id: Text?) -> Int {
  claim succeeds
    and result == db.followers.entries().count(row => {
      row.1.follows_all or (id is some(incident_id) and row.1.incident_ids.has(incident_id))
    })

  access.follower_count(db, user, id)
}

fn ownership_of(db: State, user: User, id: Str, incident: Incident) -> Ownership {
  owner_id = access.owner_id(db, user, id)
  Ownership {
    owner: Colleague { id: owner_id, name: name_of(db, owner_id) },
    is_mine: owner_id == user.id,
    handover_count: access.handovers(db, user, id).size,
    may_hand_over: access.is_manager(user.role) and incident.closed_at() is none,
  }
}
