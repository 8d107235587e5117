// Handing an incident to another responder.
import calls { Seen }
import server/backend { Staff, Tx, User }
import server/private_rows { Private }
import ./access { can_sign_in }
import ./account
import ./alerts
import ./desk { Colleague }
import ./state { database, Handover, State }

pub type HandoverNote = state.HandoverNote

// The people who could take an incident.
export query colleagues(_: User) -> List<Colleague> {
  database.members()
    .list().items
    .filter(can_sign_in)
    .map(member => Colleague { id: member.id, name: account.name_of(database.state(), member.id) })
}

// `shown` is how many handovers the manager knew of, so they can't undo another's unawares.
export mutation hand_over(
  _: Staff,
  edit db: State,
  edit tx: Tx,
  id: Text,
  shown: Seen<Int>,
  to_id: Text,
  note: HandoverNote,
) {
  // It's accepted just when the incident is open, and goes to someone else who can sign in.
  claim succeeds
    == (db.incidents.row(id)?.next_due() is not none
      and shown.value == (old db).handovers.count_under(id)
      and (old db).owners.row(id) != to_id
      and (old tx).members.get(to_id) is some(new_owner)
      and not new_owner.invited
      and not new_owner.disabled)

  // It goes to the person who was chosen, with the note as it was written, and no other is moved.
  claim if succeeds {
    db.owners.row(id) == to_id
      and db.owners.differs_only_at((old db).owners, id)
      and (old db).owners.row(id) is some(old_owner)
      and db.handovers.row((id, shown.value)) == Private(state.the_team, Handover {
        at: tx.now,
        manager_id: tx.user_id,
        from_id: old_owner,
        to_id,
        note,
      })
  }

  // It excuses nobody from reading.
  claim identical(db.read_counts, (old db).read_counts)

  if access.incident(db, id).next_due() is none {
    fail calls.invalid("This incident has been closed, so there's nothing to hand over.")
  }

  count = db.handovers.count_under(id)
  shown.check_unchanged(
    count,
    message: "Another manager has just handed this over. See who has it now.",
  )

  from_id = db.owner_of(id)
  if to_id == from_id {
    fail calls.invalid("They already own this incident.", field: "to_id")
  }

  if not (tx.members.get(to_id) is some(member) and can_sign_in(member)) {
    fail calls.invalid("They can't sign in, so choose someone else.", field: "to_id")
  }

  handover = Handover { at: tx.now, manager_id: tx.user_id, from_id, to_id, note }
  db.handovers.insert((id, count), Private(state.the_team, handover))
  db.owners.put(id, to_id)
  alerts.tell_new_owner(edit tx, id)
}
