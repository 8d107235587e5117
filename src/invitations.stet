// Whom each unaccepted invitation belongs to, so that it can't outlast their right to send it.
import server/backend { Staff, Tx }
import server/members { Members }
import ./roles
import ./state { database, State }

// For whoever has just sent the invitation or set its role. Someone who has joined has none.
pub fn take_over(edit db: State, tx: Tx, id: Text) {
  if is_pending(tx.members, id) { db.senders.put(id, tx.user_id) }
}

pub fn withdraw(staff: Staff, edit db: State, edit tx: Tx, id: Str) {
  members.withdraw_invitation(edit tx, id, members.as_staff(staff), database)
  db.senders.remove(id)
}

// Call this after disabling or demoting anyone.
pub fn withdraw_lapsed(staff: Staff, edit db: State, edit tx: Tx) {
  for id in lapsed(db, tx.members) { withdraw(staff, edit db, edit tx, id) }
}

// The invitations that their senders couldn't send now.
pub fn lapsed(db: State, team: Members) -> List<Text> {
  db.senders.all().to_list().filter_map(((id, sender_id)) => {
    invitee = try team.get(id)
    could_send = team.get(sender_id) is some(sender)
      and not sender.disabled
      and sender.role >= roles.with_rank(invitee.role).lowest_inviter().rank()
    if could_send { none } else { some(id) }
  })
}

pub fn is_pending(team: Members, id: Str) -> Bool { team.get(id)?.invited == true }
