// Telling the time in a scene.
import time
import server/scenarios { wait }

// That many minutes past 9:00 on the day that a scene starts.
pub fn nine(minutes: Int) -> Moment {
  (time.parse("2027-03-01T09:00:00Z") else panic("that's a time")) + 1m * minutes
}

pub fn wait_until(at: Moment) { wait(at - Clock.now()) }
