// Opening an incident, and posting on one.
import calls { Seen }
import server/backend { Tx, User }
import ../share/incident { Incident, Title }
import ./access
import ./alerts
import ./state { State }
import ./updates { Update }

// Returns the new incident's id.
export mutation open(_: User, edit db: State, edit tx: Tx, title: Title, update: Update) -> Text {
  id = tx.new_id()
  incident = updates.opened_with(title, update, tx.now)
  db.incidents.insert(id, incident)
  db.owners.insert(id, tx.user_id)
  follow_up(edit db, tx, id, incident)
  id
}

export mutation publish(_: User, edit db: State, edit tx: Tx, id: Text, update: Update) {
  incident = access.incident(db, id)
  is_behind = access.read_count(db, tx.user_id, id) != incident.posts.size

  // If a colleague has closed it, reading wouldn't help, and `answered_with` says so instead.
  if is_behind and incident.next_due() is not none {
    fail calls.invalid("A colleague has posted, so yours wasn't published. Read theirs first.")
  }

  answered = updates.answered_with(incident, update, tx.now)
  db.incidents.put(id, answered)
  follow_up(edit db, tx, id, answered)
}

// `shown` is how many posts were on their screen, so this can't cover one that they haven't had.
export mutation mark_read(_: User, edit db: State, edit tx: Tx, id: Text, shown: Seen<Int>) {
  count = access.incident(db, id).posts.size
  shown.check_unchanged(count, message: "Another post has just come in. Read that one too.")
  db.read_counts.put((id, tx.user_id), count)
}

// Saves what goes with the post that has just been added to `incident`.
fn follow_up(edit db: State, tx: Tx, id: Text, incident: Incident) {
  author_id = access.author_id(tx)
  db.authors.insert((id, incident.posts.size - 1), author_id)
  db.read_counts.put((id, author_id), incident.posts.size)
  alerts.set_reminder(edit db, id, incident.next_due(), tx.now)
}
