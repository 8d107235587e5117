// The time by the server's clock. That's the one that promises are judged by, so a device whose own
// is wrong mustn't call a late update punctual. This goes on ticking if the server can't be
// reached.
import ../../src/status

pub var now = Clock.now()

// How far the server's clock is ahead of this device's.
var offset = 0s

task tick {
  restart on @offset

  loop {
    @now = Clock.now() + @offset

    // Promises fall due on the second, so this wakes just after each one.
    await sleep(@now.round_down(1s) + 1001ms - @now)
  }
}

task synchronize {
  loop {
    await measure_offset()
    await sleep(1m)
  }
}

fn measure_offset() {
  // In an outage the last measurement will do, and the page already says that it's out of date.
  server_time = await Server.status.time() catch _ { return }
  @offset = server_time - Clock.now()
}
