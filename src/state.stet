// What the server saves. Rows are held in memory, and each change is synced to a log on disk before
// the reply is sent.
import server/members
import server/private_rows { Private }
import server/saved_state
import server/store
import ../share/incident { Incident }
import ../share/promises { next_late_minute, warning_time }
import ./codes
import ./names
import ./roles { Role }
import ./rules

// A form shows the message that follows each `where`.
pub type UserName = Text
  where not it.is_blank() and it.char_count() <= 100, "Enter a name of up to 100 characters."

pub type ServiceName = Text
  where not it.is_blank() and it.char_count() <= 40, "Enter a name of up to 40 characters."

pub type HandoverNote = Text where it.char_count() <= 2_000, "Keep the note to 2,000 characters."

pub data Handover { at: Moment, manager_id: Text, from_id: Text, to_id: Text, note: HandoverNote }

// The owner of every Private row.
pub const the_team = "team"

// An incident is in the first two of these while it's open, and in the last once it's closed.
pub data IncidentIndexes {
  next_due: store.Index<Moment>,
  late_minute: store.Due,
  closed_at: store.Index<Moment>,
}

pub IncidentIndexes is store.Indexes<Text, Incident> {
  fn add_keys(edit self, _id: Text, incident: Incident) {
    if incident.next_due() is some(due) { @next_due.add(due) }
    @late_minute.add(next_late_minute(incident))
    if incident.closed_at() is some(closed_at) { @closed_at.add(closed_at) }
  }
}

pub data ReminderIndexes { at: store.Due }

pub ReminderIndexes is store.Indexes<Text, Moment> {
  fn add_keys(edit self, _id: Text, due: Moment) { @at.add(due - warning_time) }
}

// This isn't unique, since a withdrawn invitation's name is free, and some old names clash.
pub data NameIndexes { name_key: store.Index<Text> }

pub NameIndexes is store.Indexes<Text, UserName> {
  fn add_keys(edit self, _id: Text, name: UserName) { @name_key.add(names.key_of(name)) }
}

// What an address has confirmed that it follows.
pub data Follower {
  follows_all: Bool = false,

  // Each incident that a confirmation has covered, even once it has closed.
  incident_ids: List<Text> = [],
  zone: Text,
  stop_code: Text,
}

pub fn Follower.follows(self, id: Text) -> Bool { @follows_all or @incident_ids.has(id) }

pub data FollowerIndexes { stop_hash: store.Index<Text> }

pub FollowerIndexes is store.Indexes<Text, Follower> {
  fn add_keys(edit self, _address: Text, follower: Follower) {
    @stop_hash.add_unique(codes.hash(follower.stop_code))
  }
}

// A confirmation link. It's kept for its whole lifetime, so that it counts toward the daily limit.
pub data Link {
  address: Text,
  incident_id: Text?,  // none for all of them
  was_followed: Bool,  // whether the address already followed that incident when it was asked for
  at: Moment,          // when it was sent, or until then, asked for
  is_spent: Bool = false,
}

pub const link_lifetime = 24h

pub data LinkIndexes { address: store.Index<Text>, expires: store.Due }

pub LinkIndexes is store.Indexes<Text, Link> {
  fn add_keys(edit self, _key: Text, link: Link) {
    @address.add(link.address)
    @expires.add(link.at + link_lifetime)
  }
}

// An address's place in an incident's mail, for as long as any of that is waiting. If that's only a
// late notice, `next_post` is the number of posts.
pub data Backlog {
  next_post: Int,          // This post is still to be sent, and so is each one after it.
  late_post: Int? = none,  // a post whose promise is owed a late notice, unless another follows it
}

pub type State {
  pub service_name: ServiceName = "Next Update By",
  pub incidents: store.Table<Text, Incident, store.InMemory, IncidentIndexes> = store.Table(),

  // These four aren't shown to anyone, apart from a count of followers to the team.
  // by address
  pub followers: store.Table<Text, Follower, store.InMemory, FollowerIndexes> = store.Table(),

  // by the address and the incident's id
  pub backlogs: store.Table<(Text, Text), Backlog> = store.Table(),

  // by the hash of its code
  pub links: store.Table<Text, Link, store.InMemory, LinkIndexes> = store.Table(),

  // When each of the last hour's requests to follow was accepted.
  pub follow_requests: store.Table<Text, Moment> = store.Table(),

  // The rest is only for the team.
  // by user id
  pub names: store.Table<Text, UserName, store.InMemory, NameIndexes> = store.Table(),
  pub owners: store.Table<Text, Text> = store.Table(),  // a user id, by incident id

  // Whom each unaccepted invitation belongs to, by the invitee's id. Some old ones have no row.
  pub senders: store.Table<Text, Text> = store.Table(),

  // A user id, by the incident's id and the post's position in it.
  pub authors: store.Table<(Text, Int), Text> = store.Table(),

  // How many of an incident's posts someone has read or written, by its id and theirs. It's saved
  // here and not in the page, so that a reload can't get a draft past a post that came meanwhile.
  pub read_counts: store.Table<(Text, Text), Int> = store.Table(),

  // By the incident's id and the handover's position. A note may be frank, so these are private.
  pub handovers: store.Table<(Text, Int), Private<Handover>> = store.Table(),

  // The promise that an incident's owner is still to be reminded of, by incident id.
  pub reminders: store.Table<Text, Moment, store.InMemory, ReminderIndexes> = store.Table(),
}

pub State is store.Tables

pub fn State.saved_incident(self, id: Str) -> Incident {
  @incidents.get(id) else panic("an incident is never removed")
}

pub fn State.followers_of(self, id: Text) -> List<Text> {
  claim every address in result { @followers.row(address)?.follows(id) == true }
  claim every address: Text {
    if @followers.row(address)?.follows(id) == true { result.has(address) }
  }

  @followers.all().to_list().filter(row => row.1.follows(id)).map(row => row.0)
}

pub fn State.owner_of(self, id: Str) -> Text {
  @owners.get(id) else panic("every incident has an owner")
}

pub const database = saved_state.Database<State>.new()

// Users sign in with an email address that they've shown is theirs. Their session is in a cookie.
pub const store_options: saved_state.Options = saved_state.Options {
  members: members.Options {
    token_transport: :cookie,
    names: :confirmed_emails,
    // So that an admin who leaves can be removed by another. Any admin can then demote or disable
    // the rest.
    top_role: Role.admin.rank(),
  },
}

pub State is saved_state.Stored {
  keeps_members = true
  keeps_jobs = true
  staff_role = Role.manager.rank()  // The lowest rank for an export that takes `Staff`.

  // This runs after every change, whichever mutation or job made it. If a rule is broken, nothing
  // is saved, and each `proved require` shows that no change breaks the rule above it.
  fn rules(before: State, after: State, edit tx: saved_state.Tx) {
    // A new table won't compile until it's listed here, as a reminder to give it a rule.
    State {
      service_name: _,
      incidents: _,
      followers: _,
      backlogs: _,
      links: _,
      follow_requests: _,
      names: _,
      owners: _,
      senders: _,
      authors: _,
      read_counts: _,
      handovers: _,
      reminders: _,
    } = after

    kept_intact = tx.keeps_rule(
      "nothing that's published is edited or removed",
      rules.posts_stay_intact(before, after),
    )
    proved require kept_intact

    kept_answer = tx.keeps_rule(
      "a new post answers the outstanding promise, now",
      rules.post_answers_promise(before, after, tx.now),
    )
    proved require kept_answer

    kept_near = tx.keeps_rule(
      "a promise is for a whole minute in the next 7 days",
      rules.promise_is_near(before, after, tx.now),
    )
    proved require kept_near

    kept_open = tx.keeps_rule(
      "an incident begins open, and nothing follows its close",
      rules.incident_is_open(before, after),
    )
    proved require kept_open

    kept_lateness =
      tx.keeps_rule("lateness is never erased", rules.lateness_stays(before, after, tx.now))
    proved require kept_lateness

    kept_real = tx.keeps_rule(
      "lateness is only recorded as it happens",
      rules.lateness_is_real(before, after, tx.now),
    )
    proved require kept_real

    kept_signed = tx.keeps_rule(
      "a post is signed for good by whoever made it",
      rules.post_is_signed(before, after, tx),
    )
    proved require kept_signed

    kept_read = tx.keeps_rule(
      "nobody publishes over a post that they haven't read",
      rules.author_has_read(before, after, tx),
    )
    proved require kept_read

    kept_reader = tx.keeps_rule(
      "nobody reads for someone else, or in advance",
      rules.reading_is_honest(before, after, tx),
    )
    proved require kept_reader

    kept_opener =
      tx.keeps_rule("whoever opens an incident owns it", rules.opener_owns(before, after, tx))
    proved require kept_opener

    kept_owner = tx.keeps_rule(
      "only a manager can change an incident's owner",
      rules.manager_changes_owner(before, after, tx),
    )
    proved require kept_owner

    kept_handover = tx.keeps_rule(
      "a handover is recorded, and leaves the promise alone",
      rules.handover_is_recorded(before, after),
    )
    proved require kept_handover

    kept_log = tx.keeps_rule(
      "a handover's entry says what really happened",
      rules.handover_log_is_true(before, after, tx, private_rows.read_as(the_team)),
    )
    proved require kept_log

    kept_closed_owner = tx.keeps_rule(
      "only an open incident is handed over",
      rules.handed_incident_is_open(before, after),
    )
    proved require kept_closed_owner

    kept_service_name = tx.keeps_rule(
      "only a manager can rename the service",
      rules.manager_names_service(before, after, tx),
    )
    proved require kept_service_name

    kept_names = tx.keeps_rule(
      "only a manager can set someone else's name",
      rules.manager_names_others(before, after, tx),
    )
    proved require kept_names

    kept_named = tx.keeps_rule("nobody loses their name", rules.names_stay(before, after))
    proved require kept_named

    kept_distinct = tx.keeps_rule(
      "nobody is given a name that someone else has",
      rules.new_name_is_free(before, after, tx),
    )
    proved require kept_distinct

    kept_confirmed = tx.keeps_rule(
      "an address follows only what it has confirmed",
      rules.following_is_confirmed(before, after, tx.now),
    )
    proved require kept_confirmed

    kept_following = tx.keeps_rule(
      "a follower keeps what they follow, and their stop link",
      rules.following_lasts(before, after),
    )
    proved require kept_following

    kept_stopped = tx.keeps_rule(
      "stopping ends an address's waiting mail and unused links",
      rules.stopping_ends_all(before, after),
    )
    proved require kept_stopped

    kept_followed = tx.keeps_rule(
      "mail only waits for someone who follows its incident",
      rules.mail_is_followed(before, after),
    )
    proved require kept_followed

    kept_queued = tx.keeps_rule(
      "a new post waits for each of its followers",
      rules.post_is_queued(before, after),
    )
    proved require kept_queued

    kept_order = tx.keeps_rule(
      "a follower's mail moves on one post at a time",
      rules.mail_keeps_order(before, after),
    )
    proved require kept_order

    // These aren't proved, since a rule can't see the members as they were before the change.
    tx.guard_rule(
      "an invitation belongs to whoever last sent it or set its role",
      rules.sender_is_saved(before, after, tx),
    )
    tx.guard_rule(
      "no invitation outlasts its sender's right to send it",
      rules.senders_could_send(after, tx),
    )
  }

  // This also runs when a new release starts, on rows that the rules above may never have seen.
  fn invariants(before: State, after: State, edit checks: saved_state.Checks) {
    kept_unbroken = checks.keeps_rule(
      "each post answers the promise of the one before it",
      rules.incidents_are_unbroken(before, after),
    )
    proved require kept_unbroken
  }
}
