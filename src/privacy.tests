// What a visitor can learn from when their live updates come.
import json
import tasks
import server/scenarios { anonymous, checkpoint, move_clock, wait }
import ./account { mailed_code, signed_in }
import ./delivery { begin, end, heard_by, post }
import ./following { ask_as, follow }
import ./main { play }
import ./people { invited }
import ./posting { opened }
import ./updates { promising }
import ./reset

with scenarios

const watch_time = 10s

// Follows each public query, as a script could, and does `deed` meanwhile. Returns a line for each
// reply after the first, with when it came, to a tenth of a second.
fn updates_around(id: Str, deed: fn()) -> List<Text> {
  (_, updates) = tasks.all(deed, () => {
    tasks.map(PublicQuery.all, asked => {
      watch("/_calls/{asked.route}", arguments_for(asked, id))
    })
  })

  updates.flat_map(lines => lines)
}

fn arguments_for(asked: PublicQuery, id: Str) -> Text {
  match asked {
    :incident => json.fill(`{"id":?}`, id)
    :closed => `{"query":{}}`
    else => "\{}"
  }
}

fn watch(path: Str, arguments: Str) -> List<Text> {
  var stamp = "none", digest = "0".repeat(32), lines = List<Text>()
  started = Clock.monotonic()
  while Clock.monotonic() - started < watch_time {
    reply = anonymous()
      .with_header("prefer", "wait=4")
      .with_header("stet-stamp", stamp)
      .with_header("stet-queries", "{path.percent_encode()} {arguments.percent_encode()} {digest}")
      .post("/_calls/live", "\{}")
    (next_stamp, some(answer)) = reply.body.cut('\u{1e}') else panic("it has no stamp")
    words = answer.words().list()
    expect words[0] is "200" | "204"
    if stamp != "none" {
      lines.push("{path} {words[0]} at {((Clock.monotonic() - started).ms() + 50) / 100}")
    }

    stamp = next_stamp
    if words[0] == "200" { digest = words[1] }
  }

  lines
}

fn ask_for_password(name: Str) {
  anonymous().send(Server.reset.send_link("{name}@example.com"))
}

test "a visitor's live updates are the same whoever's address they ask a password link for" {
  play(() => {
    (_, id, since) = (invited("ann"), begin("A"), checkpoint())
    [for_ann, for_a_stranger] = ["ann", "sam"].map(name => {
      updates_around(id, () => {
        wait(3s)
        ask_for_password(name)
      })
    }) else panic("there are two")

    expect for_ann == for_a_stranger
    expect mailed_code("ann", since) != ""
  })
}

test "a visitor's live updates bring a post at once, and are the same however many follow" {
  play(() => {
    (ann, _) = invited("ann")
    id = opened(ann, 600)
    var follower_count = 0, seen = List<List<Text>>()
    for count in [0, 3, 20] {
      scenarios.set_peer("smtp", :ok, optional: true)
      for number in follower_count..count { follow("fan{number}") }
      follower_count = count
      wait(5s)
      scenarios.set_peer("smtp", :slow(300ms), optional: true)
      since = checkpoint()
      seen.push(updates_around(id, () => {
        wait(3s)
        ann.send(Server.posting.publish(id, promising(600)))
      }))

      expect since.outgoing_calls("MAIL").size == count
    }

    expect seen[0].has("/_calls/status/incident 200 at 30")
    expect seen[1] == seen[0] and seen[2] == seen[0]
  })
}
