// What a visitor can learn from when their live updates come.
import json
import tasks
import server/scenarios { anonymous, checkpoint, move_clock, wait }
import ./helpers/followers { ask_as, follow }
import ./helpers/inbox { mailed_code }
import ./helpers/incidents { admin_closes, admin_opens, opened, promising, published }
import ./helpers/team { invited }
import ./main { play }
import ./posting
import ./reset

with scenarios

const watch_time = 10s

// Follows each public query, as a script could, and does `deed` meanwhile. Returns a line for each
// reply after the first, with when it came, to a tenth of a second.
fn updates_around(id: Str, deed: fn()) -> List<Text> {
  (_, updates) = tasks.all(deed, () => {
    tasks.map(PublicQuery.all, asked => {
      watch("/_calls/{asked.route}", arguments_for(asked, id)) else panic("it can't be followed")
    })
  })

  updates.flat_map(lines => lines)
}

fn arguments_for(asked: PublicQuery, id: Str) -> Text {
  match asked {
    :incident => json.fill(`{"id":?}`, id)
    :closed => `{"query":{}}`
    else => "\{}"
  }
}

// This is none if the server doesn't let that path be followed.
fn watch(path: Str, arguments: Str) -> List<Text>? {
  var stamp = "none", digest = "0".repeat(32), lines = List<Text>()
  started = Clock.monotonic()
  while Clock.monotonic() - started < watch_time {
    reply = anonymous()
      .with_header("prefer", "wait=4")
      .with_header("stet-stamp", stamp)
      .with_header("stet-queries", "{path.percent_encode()} {arguments.percent_encode()} {digest}")
      .post("/_calls/live", "\{}")
    (next_stamp, some(answer)) = reply.body.cut('\u{1e}') else panic("it has no stamp")
    words = answer.words().list()
    if words.is_empty() { return none }
    expect words[0] is "200" | "204"
    if stamp != "none" {
      lines.push("{path} {words[0]} at {((Clock.monotonic() - started).ms() + 50) / 100}")
    }

    stamp = next_stamp
    if words[0] == "200" { digest = words[1] }
  }

  lines
}

fn ask_for_password(name: Str) {
  anonymous().send(Server.reset.send_link("{name}@example.com"))
}

test "a visitor's live updates are the same whoever's address they ask a password link for" {
  play(() => {
    (_, id, since) = (invited("ann"), admin_opens("A"), checkpoint())
    [for_ann, for_a_stranger] = ["ann", "sam"].map(name => {
      updates_around(id, () => {
        wait(3s)
        ask_for_password(name)
      })
    }) else panic("there are two")

    expect for_ann == for_a_stranger
    expect mailed_code("reset", "ann", since) != ""
  })
}

test "a visitor's live updates bring a post at once, and are the same however many follow" {
  play(() => {
    (ann, _) = invited("ann")
    id = opened(ann, 600)
    var follower_count = 0, seen = List<List<Text>>()
    for count in [0, 3, 20] {
      scenarios.set_peer("smtp", :ok, optional: true)
      for number in follower_count..count { follow("fan{number}") }
      follower_count = count
      wait(5s)
      scenarios.set_peer("smtp", :slow(300ms), optional: true)
      since = checkpoint()
      seen.push(updates_around(id, () => {
        wait(3s)
        ann.send(Server.posting.publish(id, promising(600)))
      }))

      expect since.outgoing_calls("MAIL").size == count
    }

    expect seen[0].has("/_calls/status/incident 200 at 30")
    expect seen[1] == seen[0] and seen[2] == seen[0]
  })
}

// The answers that change with nobody posting, and so could be brought forward by any save.
type Moving = nothing | a_promise_is_missed | another_late_minute | an_incident_turns_90_days

// Returns an incident's id, three seconds before that happens to it.
fn just_before(moving: Moving) -> Text {
  id = admin_opens("A", 10)
  due = published(id).next_due() else panic("it's open")
  if moving == :an_incident_turns_90_days { admin_closes(id) }
  happens_at = match moving {
    :nothing => due - 7m
    :a_promise_is_missed => due
    :another_late_minute => due + 5m
    :an_incident_turns_90_days => published(id).latest().at + 24h * 90
  }

  move_clock(happens_at - 10s - Clock.now())
  wait(7s)
  id
}

test "nothing that's private moves a visitor's live updates, even as the clock changes an answer" {
  set_time_limit(5m)
  play(() => {
    _ = invited("ann")

    // A save in the quarter of a second before an update can still delay it, as README.md says.
    (moving, pause) = (each(Moving.all), each(2_500ms, 3_300ms))
    quiet_id = just_before(moving)
    quiet = updates_around(quiet_id, () => {})
    expect quiet.any(line => line.starts_with("/_calls/record/recent 200")) == (moving != :nothing)
    if published(quiet_id).next_due() is not none { admin_closes(quiet_id) }

    follow("pat")
    busy = updates_around(just_before(moving), () => {
      wait(pause)
      ask_for_password("ann")
      ask_as("kim")
    })

    expect busy == quiet
  })
}

test "anyone can ask for the server's time, but nobody can follow it" {
  play(() => {
    reply = anonymous().get("/api/time")
    expect 0s <= Clock.now() - json.decode<Moment>(reply.body) < 100ms
    expect reply.header("cache-control") == "no-store"
    expect watch("/api/time", "\{}") is none
  })
}
