import server/saved_state
import server/scenarios { checkpoint, move_clock, wait }
import ../share/incident { minute }
import ./helpers/followers { ask_as, asked, follow, use_link }
import ./helpers/inbox { mail_to, mailed_code }
import ./helpers/relay { start_relay, stop_relay }
import ./main { play }

test "a link works for 24 hours, and its address is then forgotten" with scenarios {
  play(() => {
    (pats, lees) = (asked("pat"), asked("lee"))
    move_clock(24h - 1m)
    use_link(pats)
    move_clock(each(1m, 61m))
    expect use_link(lees) fails e and e.message.starts_with("This link no longer works.")
    wait(5s)
    expect scenarios.stored_rows("links").is_empty()
  })
}

test "an address gets three links in any 24 hours, used or not, and through a restart"
    with scenarios {
  play(() => {
    since = checkpoint()
    follow("pat")
    for (pause, count) in [(10h, 2), (10h, 3), (3h, 3), (2h, 4), (1h, 4)] {
      move_clock(pause)
      scenarios.start([])
      ask_as("pat")
      wait(5s)
      expect mail_to("pat", since).size == count
    }
  })
}

test "a link that an outage has held up counts from when it's sent" with scenarios {
  play(() => {
    since = checkpoint()
    stop_relay()
    for _ in 0..3 { ask_as("pat") }
    move_clock(23h)
    start_relay()
    wait(1m)
    move_clock(2h)
    ask_as("pat")
    wait(5s)
    expect mail_to("pat", since).size == 3
    use_link(mailed_code("follow", "pat", since))
  })
}

test "a link that the relay hasn't taken within 24 hours is dropped" with scenarios {
  play(() => {
    since = checkpoint()
    stop_relay()
    ask_as("pat")
    wait(23h)
    ask_as("kim")
    wait(2h)
    start_relay()
    wait(1m)
    expect mail_to("kim", since) is [only] and only.starts_with("https://app.example/follow#")
    expect mail_to("pat", since).is_empty()
  })
}

test "the site takes 1,000 requests in any hour" {
  var db = State {}
  for (at, tries, expected) in [
    (0, 600, 600), (30, 402, 400), (59, 1, 0), (60, 602, 600), (-30, 1, 1),
  ] {
    var tx = saved_state.fake_tx("", minute(100 + at)), accepted = 0
    for _ in 0..tries {
      count_request(edit db, edit tx) catch e {
        expect e.message.starts_with("Too many people have asked")
        continue
      }

      accepted += 1
    }

    expect accepted == expected
  }
}
