import ../share/incident { incident_with, minute }

fn written(incident: Incident, letter: Letter) -> Message {
  head = Letterhead {
    service_name: "Acme",
    site_url: "https://app.example",
    zone: "UTC",
    stop_code: "abc",
  }

  write(head, "7", incident, letter)
}

test "a post's mail has that post in full, even once others have followed it" {
  var incident = incident_with([(0, 15), (14, 30), (33, none)])
  incident.posts[1].impact = :major_outage
  incident.posts[1].text = "It's the <database>.\n.\nMore soon."
  expect written(incident, :post(1)) == Message {
    subject: "[Acme] Investigating: Checkout is failing",
    text: """
      Acme: Checkout is failing

      Investigating · Major outage
      Posted 1 January 1970, 00:14 UTC

      It's the <database>.
      .
      More soon.

      Promised by 1 January 1970, 00:15 UTC, kept.
      Next update by 1 January 1970, 00:30 UTC.

      All updates: https://app.example/incidents/7
      Stop following: https://app.example/stop#abc

      """,
  }

  expect not written(incident, :post(0)).text.contains("Promised by")
}

test "a closing mail has the score and no impact, and counts lateness that the clock has lost" {
  var incident = incident_with([(0, 15), (17, 30), (20, 40), (25, none)])
  incident.posts[3].seen_late_at = minute(44)
  expect written(incident, :post(3)).text.lines()[2..9] == [
    "Resolved",
    "Posted 1 January 1970, 00:25:00 UTC",
    "",
    "We're on it.",
    "",
    "Promised by 1 January 1970, 00:40 UTC, 4 min late.",
    "This incident's promises: 1 of 3 kept, 6 minutes late in all.",
  ]
}

test "a late notice says what was promised, and has a stop link" {
  notice = written(incident_with([(0, 15), (14, 30)]), :late(1))
  expect notice.subject == "[Acme] Update overdue: Checkout is failing"
  expect notice.text.contains(
    "We're late with the update that we promised by 1 January 1970, 00:30 UTC."
  )
  expect notice.text.ends_with("https://app.example/stop#abc\n")
}

test "a time has the date in its own zone" {
  expect time_text(minute(15), "America/New_York")
    == "31 December 1969, 19:15 EST (America/New_York)"
}
