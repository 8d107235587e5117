// Other tests build their incidents with these helpers, whose times are minutes on one clock.

pub fn minute(count: Int) -> Moment { Moment.epoch() + 1m * count }

// Each pair is when a post was made, and when it promised the next. One with no promise closes.
pub fn incident_with(times: [(Int, Int?)]) -> Incident {
  var posts = List<Post>()
  for (at, next_due) in times {
    posts.push(Post { ..post_at(at, next_due), was_due: posts.last()?.next_due })
  }

  Incident { title: "Checkout is failing", posts }
}

pub fn post_at(at: Int, next_due: Int?, was_due: Int? = none) -> Post {
  Post {
    at: minute(at),
    text: "We're on it.",
    stage: if next_due is none { :resolved } else { :investigating },
    impact: :degraded,
    was_due: was_due.map(minute),
    next_due: next_due.map(minute),
  }
}

test "an open incident owes what its latest post promised" {
  incident = incident_with([(0, 30), (10, 25)])
  expect incident.opened_at() == minute(0)
  expect incident.next_due() == minute(25) and incident.closed_at() is none
}

test "a closed incident owes nothing" {
  incident = incident_with([(0, 30), (10, none)])
  expect incident.next_due() is none and incident.closed_at() == minute(10)
}

test "an open incident has its latest impact, and a closed one its worst" {
  (last_promise, expected): (Int?, Impact) = each((40, :degraded), (none, :major_outage))
  var incident = incident_with([(0, 30), (10, 25), (20, last_promise)])
  incident.posts[1].impact = :major_outage
  expect incident.impact() == expected
}
