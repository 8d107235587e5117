// The time by the server's clock. That's the one that promises are judged by, so a device whose own
// is wrong mustn't call a late update punctual. This goes on ticking if the server can't be
// reached.

port ServerClock at "/api" {
  time() -> Moment at "GET /time"
}

pub var now = Clock.now()

// How far the server's clock is ahead of this device's.
var offset = 0s

task tick {
  restart on @offset

  loop {
    @now = Clock.now() + @offset

    // Promises fall due on the second, so this wakes just after each one.
    await sleep(@now.round_down(1s) + 1001ms - @now)
  }
}

task synchronize {
  loop {
    is_measured = await measure_offset()
    await sleep(if is_measured { 1m } else { 5s })
  }
}

// Returns false if the server didn't answer.
fn measure_offset() -> Bool {
  asked_at = Clock.now()
  server_time = await ServerClock.time() catch _ { return false }
  answered_at = Clock.now()

  // The server may have read its clock at any time between those two. If that fits the offset,
  // then changing it would only set the page back by however long the reply took.
  if not (asked_at <= server_time - @offset <= answered_at) { @offset = server_time - answered_at }
  true
}
