import ./incident { incident_with, minute }

test "a post is late from the first instant after its time, and a started minute counts" {
  due = minute(30)
  expect minutes_beyond(due, due - 5m) == 0 and minutes_beyond(due, due) == 0
  expect minutes_beyond(due, due + 1ms) == 1 and minutes_beyond(due, due + 60s) == 1
  expect minutes_beyond(due, due + 61s) == 2
}

test "an early post earns nothing to set against a late one" {
  // These come 25 minutes early, 7 late, on the dot and 4 late.
  incident = incident_with([(0, 30), (5, 20), (27, 60), (60, 90), (94, none)])
  expect tally(incident, minute(each(94, 1_000_000)))
    == Tally { kept: 2, missed: 2, minutes_late: 11 }
}

test "an outstanding promise counts only once it's overdue" {
  incident = incident_with([(0, 10), (13, 30)])
  expect tally(incident, minute(30)) == Tally { missed: 1, minutes_late: 3 }
  expect tally(incident, minute(38)) == Tally { missed: 2, minutes_late: 11 }
}

test "only a perfect record is 100%" {
  expect Tally { kept: 999, missed: 1 }.percent_kept() == 99
  expect Tally { kept: 3 }.percent_kept() == 100
  expect Tally {}.percent_kept() is none
}

test "the tally agrees with a customer who looks at the page every minute" (steps: List<(u8, u8)>) {
  var times = List<(Int, Int?)>(), clock = 0, seen = Tally {}
  for (allowed, taken) in steps {
    due = clock + Int(allowed) + 1
    times.push((clock, due))
    for _ in 0..taken {
      clock += 1
      if clock > due { seen.minutes_late += 1 }
    }

    if clock > due { seen.missed += 1 } else { seen.kept += 1 }
  }

  times.push((clock, none))
  expect tally(incident_with(times), minute(clock)) == seen
}
