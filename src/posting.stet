// Opening an incident, and posting on one.
import calls { Seen }
import server/backend { Tx, User }
import ../share/incident { Incident, Title }
import ./access
import ./state { State }
import ./updates { Update }

// Returns the new incident's id.
export mutation open(_: User, edit db: State, edit tx: Tx, title: Title, update: Update) -> Text {
  id = tx.new_id()
  db.incidents.insert(id, updates.opened_with(title, update, tx.now))
  db.owners.insert(id, tx.user_id)
  sign(edit db, tx, id, 0)
  id
}

export mutation publish(_: User, edit db: State, edit tx: Tx, id: Text, update: Update) {
  incident = access.incident(db, id)
  is_behind = access.read_count(db, tx.user_id, id) != incident.posts.size

  // If a colleague has closed it, reading wouldn't help, and `answered_with` says so instead.
  if is_behind and incident.next_due() is not none {
    fail calls.invalid("A colleague has posted, so yours wasn't published. Read theirs first.")
  }

  db.incidents.put(id, updates.answered_with(incident, update, tx.now))
  sign(edit db, tx, id, incident.posts.size)
}

// `shown` is how many posts were on their screen, so this can't cover one that they haven't had.
export mutation mark_read(_: User, edit db: State, edit tx: Tx, id: Text, shown: Seen<Int>) {
  count = access.incident(db, id).posts.size
  shown.check_unchanged(count, message: "Another post has just come in. Read that one too.")
  db.read_counts.put((id, tx.user_id), count)
}

fn sign(edit db: State, tx: Tx, id: Text, position: Int) {
  author_id = access.author_id(tx)
  db.authors.insert((id, position), author_id)
  db.read_counts.put((id, author_id), position + 1)
}
