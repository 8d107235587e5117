// Mail that's waiting when the server is killed.
import server/scenarios { Checkpoint, checkpoint, kill, start, wait }
import ./helpers/followers { ask_as, follow }
import ./helpers/inbox { handover, heard_by, mail_to, miss, reminder }
import ./helpers/incidents { hand, opened }
import ./helpers/relay { start_relay, stop_relay }
import ./helpers/team { invited, signed_in }
import ./helpers/times { nine, wait_until }
import ./main { play }

with scenarios

// Kills the server at 9:02:10, with every kind of mail waiting for a relay that's down.
fn leave_mail_waiting() {
  ((ann, _), (_, bo_id)) = (invited("ann"), invited("bo"))
  follow("pat")
  stop_relay()
  (_, _, mail_id) = (opened(ann, 2, "Login"), opened(ann, 7, "Search"), opened(ann, 600, "Mail"))
  hand(signed_in("admin"), mail_id, bo_id)
  ask_as("kim")
  wait_until(nine(2) + 10s)
  kill()
}

fn start_and_expect_that_mail() {
  since = checkpoint()
  start_relay()
  start([])
  wait(1m)
  expect since.outgoing_calls("MAIL").size == 8
  for (name, opening) in [
    ("ann", "{miss}: Login"),
    ("admin", "{miss}: Login"),
    ("ann", "{reminder}: Search"),
    ("bo", "{handover}: Mail"),
    ("kim", "https://app.example/follow#"),
  ] {
    expect mail_to(name, since, opening).size == 1
  }

  expect heard_by("pat", since).sorted()
    == ["Login", "Mail", "Search"].map(title => "{title}: We're on it.")
}

test "every kind of waiting mail is sent once after a restart" {
  play(() => {
    leave_mail_waiting()
    start_and_expect_that_mail()
  })
}

// The data folder as `leave_mail_waiting` left it under commit 0feceea, with less padding at the
// end of its log. Don't save it afresh, since it has to stay as that release wrote it.
const earlier_data = embed "golden/"

test "every kind of mail that an earlier release left waiting is sent once" {
  play(() => {
    kill()
    for (name, bytes) in earlier_data { scenarios.write_file("data/{name}", bytes) }
    wait_until(nine(2) + 10s)
    start_and_expect_that_mail()
  })
}
