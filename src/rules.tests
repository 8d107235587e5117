// These tests break each rule on purpose. The mutations never do, so nothing else would notice if a
// rule were weakened or removed.
import server/members
import server/private_rows { Private }
import ../share/incident { Incident, Post, incident_with, minute, post_at }
import ./state { Backlog, Handover }

// Ann's incident "open" has been overdue since minute 30, and her incident "closed" is closed.
fn sample_state() -> State {
  var db = State {}
  db.incidents.insert("open", incident_with([(0, 30)]))
  db.incidents.insert("closed", incident_with([(0, 5), (9, none)]))
  db.names.insert("ann", "Annie")
  db.authors.insert(("open", 0), "ann")
  db.owners.insert("open", "ann")
  db.owners.insert("closed", "ann")
  db.read_counts.insert(("open", "ann"), 1)
  db
}

// The rule that this user's edit breaks at minute 40, or "" if it's allowed.
fn broken_rule(user_id: Str, role: Role = :responder, make_edit: fn(edit State)) -> Text {
  before = sample_state()
  var after = copy before, tx = saved_state.fake_tx(user_id, minute(40), role.rank())
  make_edit(edit after)
  rule_broken_by(before, after, edit tx)
}

fn rule_broken_by(before: State, after: State, edit tx: Tx) -> Text {
  saved_state.run_rules(before, after, edit tx)
  if tx.broken_rule is some(rule) { "{rule.text()}" } else { "" }
}

// Adds a post without any of the mutations' checks.
fn force_post(edit db: State, id: Text, author_id: Text, post: Post) {
  posts = (db.incidents.get(id)?.posts else []) + [post]
  db.authors.put((id, posts.size - 1), author_id)
  if posts.size == 1 { db.owners.put(id, author_id) }
  db.incidents.put(id, Incident { title: "Checkout is failing", posts })
}

fn force_handover(edit db: State, entry: Handover = honest_entry, id: Text = "open") {
  db.handovers.put((id, 0), Private(state.the_team, entry))
  db.owners.put(id, "bo")
}

const honest_entry = Handover {
  at: minute(40),
  manager_id: "meg",
  from_id: "ann",
  to_id: "bo",
  note: "",
}

fn honest_post() -> Post { post_at(40, 60, was_due: 30) }

test "honest posts are allowed" {
  expect broken_rule("ann", db => force_post(edit db, "open", "ann", honest_post())) == ""
  expect broken_rule("bo", db => force_post(edit db, "new", "bo", post_at(40, 60))) == ""
}

test "not even an admin can edit or remove what's published" {
  rule = "nothing that's published is edited or removed"
  renamed = Incident { ..incident_with([(0, 30), (40, 60)]), title: "A small hiccup" }
  rewritten = each(incident_with([(0, 50)]), incident_with([(0, 50), (40, 60)]), renamed)
  expect broken_rule("ann", :admin, db => db.incidents.put("open", rewritten)) == rule
  expect broken_rule("ann", :admin, db => db.incidents.remove("closed")) == rule
}

test "a post can't be backdated, or answer a promise of its own choosing" {
  post = each(post_at(29, 60, was_due: 30), post_at(40, 60, was_due: 45), post_at(40, 60))
  expect broken_rule("ann", db => force_post(edit db, "open", "ann", post))
    == "a new post answers the outstanding promise, now"
}

test "a start refuses an incident whose posts don't each answer the one before" {
  (position, was_due, is_allowed): (Int, Int?, Bool) =
    each((1, 30, true), (1, 45, false), (1, none, false), (2, 30, false), (0, 5, false))
  var incident = incident_with([(0, 30), (40, 60), (50, none)])
  incident.posts[position].was_due = was_due.map(minute)
  empty = State {}
  var restored = copy empty
  restored.incidents.insert("old", incident)
  expect incidents_are_unbroken(empty, restored) == is_allowed
}

// The rules above this one refuse these changes first, so it has to be asked by itself.
test "lateness is never erased" {
  (times, is_allowed): (List<(Int, Int?)>, Bool) =
    each(([(0, 30), (40, 60)], true), ([(0, 30), (35, 60)], false), ([(0, 50)], false))
  before = sample_state()
  var after = copy before
  after.incidents.put("open", incident_with(times))
  expect lateness_stays(before, after, minute(40)) == is_allowed
}

test "lateness that's on the record outlasts a clock that has been set back" {
  (seen_late_at, is_allowed): (Moment?, Bool) =
    each((minute(45), true), (minute(40), false), (none, false))
  var before = sample_state()
  before.incidents.put("open", Incident { ..incident_with([(0, 30)]), seen_late_at: minute(45) })
  var answered = incident_with([(0, 30), (40, 60)])
  answered.posts[1].seen_late_at = seen_late_at
  for incident in [answered, Incident { ..incident_with([(0, 30)]), seen_late_at }] {
    var after = copy before
    after.incidents.put("open", incident)
    expect lateness_stays(before, after, minute(40)) == is_allowed
  }
}

test "lateness is only recorded as it happens" {
  rule = "lateness is only recorded as it happens"
  (times, seen_late_at, expected): (List<(Int, Int?)>, Int, Text) =
    each(([(0, 30)], 40, ""), ([(0, 30)], 41, rule), ([(0, 30), (40, 60)], 40, rule))
  incident = Incident { ..incident_with(times), seen_late_at: minute(seen_late_at) }
  expect broken_rule("", db => db.incidents.put("open", incident)) == expected
}

test "a post can't make up lateness, and a closed incident can't be given any" {
  post = Post { ..honest_post(), seen_late_at: minute(50) }
  expect broken_rule("ann", db => force_post(edit db, "open", "ann", post))
    == "a new post answers the outstanding promise, now"
  closed = Incident { ..incident_with([(0, 5), (9, none)]), seen_late_at: minute(40) }
  expect broken_rule("", db => db.incidents.put("closed", closed))
    == "an incident begins open, and nothing follows its close"
}

test "a promise is for a whole minute in the next 7 days" {
  rule = "a promise is for a whole minute in the next 7 days"
  (due, expected) = each((minute(10_120), ""), (minute(10_121), rule), (minute(60) + 1s, rule))
  post = Post { ..honest_post(), next_due: due }
  expect broken_rule("ann", db => force_post(edit db, "open", "ann", post)) == expected
  first_post = Post { ..post, was_due: none }
  expect broken_rule("ann", db => force_post(edit db, "new", "ann", first_post)) == expected
}

test "an incident begins open, and nothing follows its close" {
  (id, post) = each(("closed", post_at(40, 60)), ("new", post_at(40, none)))
  expect broken_rule("ann", db => force_post(edit db, id, "ann", post))
    == "an incident begins open, and nothing follows its close"
}

test "a post is signed for good by whoever made it" {
  rule = "a post is signed for good by whoever made it"
  expect broken_rule("ann", db => force_post(edit db, "open", "bo", honest_post())) == rule
  expect broken_rule("", db => force_post(edit db, "new", "", post_at(40, 60))) == rule
  expect broken_rule("bo", db => db.authors.put(("open", 0), "bo")) == rule
}

test "nobody publishes over a post that they haven't read" {
  reads_at_once = each(false, true)
  barged_in = broken_rule("bo", :admin, db => {
    if reads_at_once { db.read_counts.put(("open", "bo"), 1) }
    force_post(edit db, "open", "bo", honest_post())
  })

  expect barged_in == "nobody publishes over a post that they haven't read"
}

test "nobody reads for someone else, or in advance" {
  rule = "nobody reads for someone else, or in advance"
  expect broken_rule("bo", db => db.read_counts.put(("open", "bo"), 1)) == ""
  expect broken_rule("bo", db => db.read_counts.put(("open", "bo"), 2)) == rule
  expect broken_rule("meg", :manager, db => db.read_counts.put(("open", "bo"), 1)) == rule
}

test "whoever opens an incident owns it, until a manager says otherwise" {
  rule = "only a manager can change an incident's owner"
  expect broken_rule(each("ann", "bo"), db => db.owners.put("open", "bo")) == rule
  expect broken_rule("meg", :manager, db => db.owners.remove("open")) == rule
  expect broken_rule("meg", :manager, db => force_handover(edit db)) == ""
  passed_on = broken_rule("ann", db => {
    force_post(edit db, "new", "ann", post_at(40, 60))
    db.owners.put("new", "bo")
  })

  expect passed_on == "whoever opens an incident owns it"
}

test "a handover is recorded, and leaves the promise alone" {
  rule = "a handover is recorded, and leaves the promise alone"
  expect broken_rule("meg", :manager, db => db.owners.put("open", "bo")) == rule
  with_fresh_promise = broken_rule("ann", :manager, db => {
    force_handover(edit db)
    force_post(edit db, "open", "ann", honest_post())
  })

  expect with_fresh_promise == rule
}

const true_entry_rule = "a handover's entry says what really happened"

test "a handover's entry can't have the wrong manager, owners or time" {
  entry = each(
    Handover { ..honest_entry, manager_id: "max" },
    Handover { ..honest_entry, from_id: "cy" },
    Handover { ..honest_entry, to_id: "cy" },
    Handover { ..honest_entry, from_id: "bo", to_id: "ann" },
    Handover { ..honest_entry, at: minute(29) },
  )
  expect broken_rule("meg", :manager, db => force_handover(edit db, entry)) == true_entry_rule
}

test "there's no entry for a handover that didn't happen" {
  entry = Private(state.the_team, Handover { ..honest_entry, to_id: each("ann", "bo") })
  expect broken_rule("meg", :manager, db => db.handovers.put(("open", 0), entry)) == true_entry_rule
}

test "a handover isn't logged twice, or where the team can't read it" {
  (position, readers) = each((1, state.the_team), (0, "meg"))
  mislogged = broken_rule("meg", :manager, db => {
    force_handover(edit db)
    db.handovers.put(("open", position), Private(readers, honest_entry))
  })

  expect mislogged == true_entry_rule
}

test "only an open incident is handed over" {
  expect broken_rule("meg", :admin, db => force_handover(edit db, id: "closed"))
    == "only an open incident is handed over"
}

test "only a manager can set someone else's name" {
  expect broken_rule("ann", db => db.names.put("ann", "Ann")) == ""
  expect broken_rule("bo", db => db.names.put("ann", "Ann")) != ""
  expect broken_rule("meg", :manager, db => db.names.put("ann", "Ann")) == ""
}

test "nobody loses their name" {
  expect broken_rule(each("ann", "meg"), :admin, db => db.names.remove("ann"))
    == "nobody loses their name"
}

test "only a manager can rename the service" {
  expect broken_rule("ann", db => db.service_name = "Ann's")
    == "only a manager can rename the service"
}

// ## Rules that depend on the members

// Adds someone who hasn't accepted yet, without any of the mutations' checks, and returns their id.
fn force_invite(edit tx: Tx, name: Str, role: Role = :responder) -> Text {
  id = copy members.add_account(edit tx, name, members.no_password(), state.database).id
  members.set_role(edit tx, id, role.rank(), members.allowed_by_app(), state.database)
  id
}

test "an invitation belongs to whoever last sent it or set its role" {
  before = State {}
  var after = copy before, tx = saved_state.fake_tx("meg", minute(40))
  id = force_invite(edit tx, "bob")
  if each(false, true) { after.senders.put(id, "max") }
  expect rule_broken_by(before, after, edit tx)
    == "an invitation belongs to whoever last sent it or set its role"
}

// The rule above refuses this way of adding members, so this one has to be asked by itself.
test "no invitation outlasts its sender's right to send it" {
  (sender_role, is_disabled, role, is_allowed): (Role, Bool, Role, Bool) = each(
    (:manager, false, :responder, true),
    (:admin, false, :admin, true),
    (:manager, false, :manager, false),
    (:responder, false, :responder, false),
    (:admin, true, :responder, false),
  )
  var db = State {}, tx = saved_state.fake_tx("max", minute(40))
  sender_id = force_invite(edit tx, "meg", sender_role)
  db.senders.put(force_invite(edit tx, "bob", role), sender_id)
  if is_disabled {
    members.disable(edit tx, sender_id, members.allowed_by_app(), state.database)
  }

  expect senders_could_send(db, tx) == is_allowed
}

test "an invitation whose sender is unknown stays" {
  var tx = saved_state.fake_tx("max", minute(40))
  _ = force_invite(edit tx, "bob", :admin)
  expect senders_could_send(State {}, tx)
}

test "nobody is given a name that someone else has, though an old clash may stay" {
  var before = sample_state(), tx = saved_state.fake_tx("ann", minute(40))
  bo = members.add_account(edit tx, "bob", members.no_password(), state.database)
  before.names.insert(bo.id, "Bo")
  var after = copy before
  after.names.put("ann", " BO")
  expect rule_broken_by(after, after, edit tx) == ""
  expect rule_broken_by(before, after, edit tx) == "nobody is given a name that someone else has"
}

// ## Following by mail

const pat = Follower { incident_ids: ["open"], zone: "UTC", stop_code: "pat's" }
const sam = Follower { ..pat, stop_code: "sam's" }

// Pat follows "open", whose first post is waiting. Pat and Sam each have an unused link to it.
fn broken_follow_rule(at: Int = 40, make_edit: fn(edit State)) -> Text {
  var before = sample_state()
  before.followers.insert("pat", pat)
  before.backlogs.insert(("pat", "open"), Backlog { next_post: 0 })
  for address in ["pat", "sam"] {
    before.links.insert(address, Link {
      address,
      incident_id: "open",
      was_followed: false,
      at: minute(0),
    })
  }

  var after = copy before, tx = saved_state.fake_tx("ann", minute(at))
  make_edit(edit after)
  rule_broken_by(before, after, edit tx)
}

fn force_confirm(edit db: State, link_key: Text, address: Text, follower: Follower) {
  _ = db.links.update(link_key, link => { link.is_spent = true })
  db.followers.put(address, follower)
}

test "an address follows only what it has confirmed" {
  rule = "an address follows only what it has confirmed"
  (link_key, follower, at, expected) = each(
    ("sam", sam, 1_439, ""),
    ("sam", sam, 1_440, rule),
    ("pat", sam, 40, rule),
    ("nobody", sam, 40, rule),
    ("sam", Follower { ..sam, follows_all: true }, 40, rule),
    ("sam", Follower { ..sam, incident_ids: ["closed"] }, 40, rule),
  )
  expect broken_follow_rule(at, db => force_confirm(edit db, link_key, "sam", follower)) == expected
}

test "a follower keeps what they follow, and their stop link" {
  changed = each(Follower { ..pat, incident_ids: [] }, Follower { ..pat, stop_code: "another" })
  expect broken_follow_rule(db => force_confirm(edit db, "pat", "pat", changed))
    == "a follower keeps what they follow, and their stop link"
}

test "stopping ends an address's waiting mail and unused links" {
  (ends_mail, ends_link) = (each(false, true), each(false, true))
  broken = broken_follow_rule(db => {
    db.followers.remove("pat")
    if ends_mail { db.backlogs.remove(("pat", "open")) }
    if ends_link { db.links.remove("pat") }
  })

  expect broken
    == (if ends_mail and ends_link {
      ""
    } else {
      "stopping ends an address's waiting mail and unused links"
    })
}

test "mail only waits for someone who follows its incident" {
  key: (Text, Text) = each(("sam", "open"), ("pat", "closed"))
  expect broken_follow_rule(db => db.backlogs.put(key, Backlog { next_post: 0 }))
    == "mail only waits for someone who follows its incident"
}

test "a new post waits for each of its followers" {
  unmailed = broken_follow_rule(db => {
    db.backlogs.remove(("pat", "open"))
    force_post(edit db, "open", "ann", honest_post())
  })

  expect unmailed == "a new post waits for each of its followers"
}

test "a follower's mail moves on one post at a time" {
  rule = "a follower's mail moves on one post at a time"
  (next_post, expected) = each((1, ""), (2, rule), (-1, rule))
  expect broken_follow_rule(db => db.backlogs.put(("pat", "open"), Backlog { next_post }))
    == expected
}
