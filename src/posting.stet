// Opening an incident, and posting on one.
import calls { Seen }
import server/backend { Tx, User }
import ../share/incident { Incident, Title }
import ./access
import ./alerts
import ./delivery
import ./state { State }
import ./updates { Update, is_as_written, is_fair }

// Returns the new incident's id.
export mutation open(_: User, edit db: State, edit tx: Tx, title: Title, update: Update) -> Text {
  claim succeeds == (tx.user_id != "" and is_fair(update, tx.now) and update.stage != :resolved)
  claim if succeeds {
    db.incidents.row(result) is some(saved)
      and saved.title == title
      and saved.posts.size == 1
      and is_as_written(saved.posts[0], update, tx.now)
      and has_read_all(db, tx.user_id, result)
      and db.read_counts.differs_only_at((old db).read_counts, (result, tx.user_id))
  }

  id = tx.new_id()
  incident = updates.opened_with(title, update, tx.now)
  db.incidents.insert(id, incident)
  db.owners.insert(id, tx.user_id)
  follow_up(edit db, edit tx, id, incident)
  id
}

export mutation publish(_: User, edit db: State, edit tx: Tx, id: Text, update: Update) {
  // Anyone who is signed in and has read an open incident can publish a fair update on it.
  claim succeeds
    == (tx.user_id != ""
      and is_fair(update, tx.now)
      and (old db).incidents.row(id)?.next_due() is not none
      and has_read_all(old db, tx.user_id, id))

  // It's added to that incident as it was written, and no other incident changes.
  claim if succeeds {
    (old db).incidents.row(id) is some(was)
      and db.incidents.row(id) is some(saved)
      and saved.posts.size == was.posts.size + 1
      and is_as_written(saved.posts[was.posts.size], update, tx.now)
      and db.incidents.differs_only_at((old db).incidents, id)
  }

  // Nobody is held up by a post of their own, or excused by it from reading another incident.
  claim if succeeds { has_read_all(db, tx.user_id, id) }
  claim db.read_counts.differs_only_at((old db).read_counts, (id, tx.user_id))

  incident = access.incident(db, id)
  is_behind = access.read_count(db, tx.user_id, id) != incident.posts.size

  // If a colleague has closed it, reading wouldn't help, and `answered_with` says so instead.
  if is_behind and incident.next_due() is not none {
    fail calls.invalid("A colleague has posted, so yours wasn't published. Read theirs first.")
  }

  answered = updates.answered_with(incident, update, tx.now)
  db.incidents.put(id, answered)
  follow_up(edit db, edit tx, id, answered)
}

// `shown` is how many posts were on their screen, so this can't cover one that they haven't had.
export mutation mark_read(_: User, edit db: State, edit tx: Tx, id: Text, shown: Seen<Int>) {
  claim succeeds == (db.incidents.row(id) is some(saved) and saved.posts.size == shown.value)
  claim if succeeds { has_read_all(db, tx.user_id, id) }
  claim db.read_counts.differs_only_at((old db).read_counts, (id, tx.user_id))

  count = access.incident(db, id).posts.size
  shown.check_unchanged(count, message: "Another post has just come in. Read that one too.")
  db.read_counts.put((id, tx.user_id), count)
}

// Saves what goes with the post that has just been added to `incident`.
fn follow_up(edit db: State, edit tx: Tx, id: Text, incident: Incident) {
  author_id = access.author_id(tx)
  db.authors.insert((id, incident.posts.size - 1), author_id)
  db.read_counts.put((id, author_id), incident.posts.size)
  alerts.set_reminder(edit db, id, incident.next_due(), tx.now)
  delivery.queue_for_followers(edit db, edit tx, id, incident.posts.size - 1)
}

spec fn has_read_all(db: State, user_id: Text, id: Text) -> Bool {
  db.incidents.row(id) is some(saved) and db.read_counts.row((id, user_id)) == saved.posts.size
}
