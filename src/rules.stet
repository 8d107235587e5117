// What each of the rules in `State.rules` means. Each compares the saved data before a change with
// the data after it. A row is none before it's added, and after it's removed.
import server/private_rows { Reader }
import server/saved_state { Tx }
import ../share/incident { Incident }
import ../share/promises { on_record, tally }
import ./invitations { is_pending }
import ./names
import ./roles { Role }
import ./state { Follower, Link, State }

pub fn posts_stay_intact(before: State, after: State) -> Bool {
  after.incidents.all_changes(before.incidents, (_, old_row, new_row) => {
    was = old_row else return true
    incident = new_row else return false
    incident.title == was.title
      and incident.posts.size >= was.posts.size
      and incident.posts[..was.posts.size] == was.posts
  })
}

// Tests each changed incident, unless all that has changed is its recorded lateness.
fn all_new_posts(
  before: State,
  after: State,
  rule: fn(Text, Incident?, Incident?) -> Bool,
) -> Bool {
  after.incidents.all_changes(before.incidents, (id, old_row, new_row) => {
    new_row?.posts.size == old_row?.posts.size or rule(id, old_row, new_row)
  })
}

// Post's own `where` says that it either closes its incident or names a time after its own. Since
// its own has to be now, that's a future time.
pub fn post_answers_promise(before: State, after: State, now: Moment) -> Bool {
  all_new_posts(before, after, (_, old_row, new_row) => {
    incident = new_row else return true
    incident.posts.size == (old_row?.posts.size else 0) + 1
      and incident.latest().at == now
      and incident.latest().was_due == old_row?.next_due()
      and incident.latest().seen_late_at == old_row?.seen_late_at
  })
}

// A promise that's far off would make an incident look on time for as long as anyone liked.
pub fn promise_is_near(before: State, after: State, now: Moment) -> Bool {
  all_new_posts(before, after, (_, _, new_row) => {
    due = new_row?.next_due() else return true
    due == due.round_down(1m) and now < due <= now + 24h * 7
  })
}

pub fn incident_is_open(before: State, after: State) -> Bool {
  after.incidents.all_changes(before.incidents, (_, old_row, new_row) => {
    if old_row is some(was) { was.next_due() is not none } else { new_row?.next_due() is not none }
  })
}

// To a start, every row is new, so each has to be unbroken. A change then only has to keep it so.
pub fn incidents_are_unbroken(before: State, after: State) -> Bool {
  after.incidents.all_changes(before.incidents, (_, old_row, new_row) => {
    incident = new_row else return true
    incident.is_unbroken() or (old_row is some(was) and not was.is_unbroken())
  })
}

// All the lateness that an incident showed before a change is on the record after it, where no
// clock can lower it.
pub fn lateness_stays(before: State, after: State, now: Moment) -> Bool {
  after.incidents.all_changes(before.incidents, (_, old_row, new_row) => {
    was = old_row else return true
    incident = new_row else return false
    (earlier, later) = (tally(was, now), on_record(incident))
    later.minutes_late >= earlier.minutes_late and later.missed >= earlier.missed
  })
}

// So a new promise starts with none, and doesn't inherit that of the one before it.
pub fn lateness_is_real(before: State, after: State, now: Moment) -> Bool {
  after.incidents.all_changes(before.incidents, (_, _, new_row) => {
    seen_late_at = new_row?.seen_late_at else return true
    seen_late_at == now and new_row?.next_due() is some(due) and due < now
  })
}

pub fn post_is_signed(before: State, after: State, tx: Tx) -> Bool {
  is_signed = all_new_posts(before, after, (id, old_row, _) => {
    tx.user_id != "" and after.authors.get((id, old_row?.posts.size else 0)) == tx.user_id
  })

  is_signed and after.authors.all_old_rows(before.authors, _ => false)
}

// This looks at the count from before the change, so one change can't both read and publish.
pub fn author_has_read(before: State, after: State, tx: Tx) -> Bool {
  all_new_posts(before, after, (id, old_row, _) => {
    was = old_row else return true
    before.read_counts.get((id, tx.user_id)) == was.posts.size
  })
}

pub fn reading_is_honest(before: State, after: State, tx: Tx) -> Bool {
  after.read_counts.all_changes(before.read_counts, (key, _, count) => {
    (id, reader_id) = key
    reader_id == tx.user_id and (count else 0) <= (after.incidents.get(id)?.posts.size else 0)
  })
}

pub fn opener_owns(before: State, after: State, tx: Tx) -> Bool {
  after.incidents.all_changes(before.incidents, (id, old_row, _) => {
    old_row is not none or after.owners.get(id) == tx.user_id
  })
}

pub fn manager_changes_owner(before: State, after: State, tx: Tx) -> Bool {
  after.owners.all_changes(before.owners, (_, old_owner, new_owner) => {
    old_owner is none or (new_owner is not none and is_manager(tx))
  })
}

pub fn handover_is_recorded(before: State, after: State) -> Bool {
  is_recorded = after.owners.all_changes(before.owners, (id, old_owner, _) => {
    if old_owner is none { return true }
    after.handovers.count_under(id) > before.handovers.count_under(id)
      and after.incidents.get(id) == before.incidents.get(id)
  })

  is_recorded and after.handovers.all_old_rows(before.handovers, _ => false)
}

// Each new entry is its incident's next, and says who really handed it from whom to whom, and when.
// With the rule above, that makes just one entry for each change of owner.
pub fn handover_log_is_true(before: State, after: State, tx: Tx, reader: Reader) -> Bool {
  after.handovers.all_changes(before.handovers, (key, _, new_row) => {
    (id, position) = key
    stored = new_row else return false
    entry = stored.read(reader) else return false
    position == before.handovers.count_under(id)
      and entry.at == tx.now
      and entry.manager_id == tx.user_id
      and before.owners.get(id) == entry.from_id
      and after.owners.get(id) == entry.to_id
      and entry.from_id != entry.to_id
  })
}

pub fn handed_incident_is_open(before: State, after: State) -> Bool {
  after.owners.all_changes(before.owners, (id, old_owner, _) => {
    old_owner is none or before.incidents.get(id)?.next_due() is not none
  })
}

pub fn manager_names_others(before: State, after: State, tx: Tx) -> Bool {
  is_manager(tx) or after.names.all_changes(before.names, (user_id, _, _) => user_id == tx.user_id)
}

// `account.name_of` counts on this, for an id in a post, a handover or a list of members that was
// read a moment ago.
pub fn names_stay(before: State, after: State) -> Bool {
  after.names.all_changes(before.names, (_, _, name) => name is not none)
}

pub fn new_name_is_free(before: State, after: State, tx: Tx) -> Bool {
  after.names.all_changes(before.names, (user_id, _, new_name) => {
    name = new_name else return true
    not names.is_taken(after, tx.members, user_id, name)
  })
}

// Sending an invitation sets its role too.
pub fn sender_is_saved(before: State, after: State, tx: Tx) -> Bool {
  is_saved = tx.members.new_roles().all(it => {
    not is_pending(tx.members, it.id) or after.senders.get(it.id) == tx.user_id
  })

  is_saved and after.senders.all_changes(before.senders, (id, _, sender_id) => {
    if sender_id is none { not is_pending(tx.members, id) } else { sender_id == tx.user_id }
  })
}

// This looks at every unaccepted invitation, since a rule isn't told who has been disabled.
pub fn senders_could_send(after: State, tx: Tx) -> Bool {
  invitations.lapsed(after, tx.members).is_empty()
}

pub fn manager_names_service(before: State, after: State, tx: Tx) -> Bool {
  is_manager(tx) or after.service_name == before.service_name
}

fn is_manager(tx: Tx) -> Bool { tx.role >= Role.manager.rank() }

// ## Following by mail

// Each change to a follower uses up a working link to their address, and adds only what that's for.
pub fn following_is_confirmed(before: State, after: State, now: Moment) -> Bool {
  after.followers.all_changes(before.followers, (address, old_row, new_row) => {
    follower = new_row else return true
    before.links.all_with_key(it => it.address, address).to_list().any(((key, link)) => {
      not link.is_spent
        and now < link.at + 24h
        and after.links.get(key)?.is_spent == true
        and is_covered_by(link, old_row, follower)
    })
  })
}

fn is_covered_by(link: Link, was: Follower?, follower: Follower) -> Bool {
  asked_for = link.incident_id else return true
  follower.follows_all == (was?.follows_all else false)
    and follower.incident_ids.all(id => id == asked_for or was?.incident_ids.has(id) == true)
}

pub fn following_lasts(before: State, after: State) -> Bool {
  after.followers.all_changes(before.followers, (_, old_row, new_row) => {
    was = old_row else return true
    follower = new_row else return true
    follower.stop_code == was.stop_code
      and (follower.follows_all or not was.follows_all)
      and was.incident_ids.all(id => follower.incident_ids.has(id))
  })
}

pub fn stopping_ends_all(before: State, after: State) -> Bool {
  after.followers.all_changes(before.followers, (address, _, new_row) => {
    new_row is not none
      or (after.backlogs.count_under(address) == 0
        and after.links.all_with_key(it => it.address, address).values().all(it => it.is_spent))
  })
}

// The two rules above then keep this true for as long as the backlog lasts.
pub fn mail_is_followed(before: State, after: State) -> Bool {
  after.backlogs.all_changes(before.backlogs, (key, old_row, _) => {
    old_row is not none or after.followers.get(key.0)?.follows(key.1) == true
  })
}

// A backlog covers each later post too, so one that was there already will do.
pub fn post_is_queued(before: State, after: State) -> Bool {
  all_new_posts(before, after, (id, old_row, _) => {
    after.followers_of(id).all(address => {
      after.backlogs.get((address, id))?.next_post
        == (before.backlogs.get((address, id))?.next_post else (old_row?.posts.size else 0))
    })
  })
}

// Short of a stop, a backlog moves on by one post at most, and only ends after the last.
pub fn mail_keeps_order(before: State, after: State) -> Bool {
  after.backlogs.all_changes(before.backlogs, (key, old_row, new_row) => {
    was = old_row else return true
    if new_row is some(backlog) {
      backlog.next_post == was.next_post or backlog.next_post - 1 == was.next_post
    } else {
      not after.followers.has(key.0)
        or was.next_post >= (after.incidents.get(key.1)?.posts.size else 0) - 1
    }
  })
}
