// Opening an incident, and posting on one.
import server/backend { Tx, User }
import ../share/incident { Incident, Title }
import ./access
import ./state { State }
import ./updates { Update }

// Returns the new incident's id.
export mutation open(_: User, edit db: State, edit tx: Tx, title: Title, update: Update) -> Text {
  id = tx.new_id()
  db.incidents.insert(id, updates.opened_with(title, update, tx.now))
  db.owners.insert(id, tx.user_id)
  sign(edit db, tx, id, 0)
  id
}

export mutation publish(_: User, edit db: State, edit tx: Tx, id: Text, update: Update) {
  incident = access.incident(db, id)
  db.incidents.put(id, updates.answered_with(incident, update, tx.now))
  sign(edit db, tx, id, incident.posts.size)
}

fn sign(edit db: State, tx: Tx, id: Text, position: Int) {
  db.authors.insert((id, position), access.author_id(tx))
}
