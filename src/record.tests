import test_tabs { becomes_true, css, open_tab, role, wait }
import server/scenarios { anonymous }
import ../share/incident { incident_with, minute }
import ./helpers/incidents { closing, opened, promising }
import ./helpers/team { invited }
import ./main { play }
import ./posting
import ./updates { Update }

with scenarios, test_tabs

// Login keeps its one promise. Mail misses one by 8 minutes and keeps one. Search, which is still
// open at 9:25, is 6 minutes late.
fn have_a_bad_morning() {
  (ann, _) = invited("ann")
  (mail, login, _) = (opened(ann, 5, "Mail"), opened(ann, 30, "Login"), opened(ann, 20, "Search"))
  wait(12m)
  ann.send(Server.posting.publish(login, closing()))
  ann.send(Server.posting.publish(mail, Update { ..promising(30), impact: :major_outage }))
  wait(13m)
  ann.send(Server.posting.publish(mail, closing()))
}

test "the recent figures count closed incidents, and a promise that's overdue right now" {
  play(() => {
    have_a_bad_morning()
    tab = open_tab(each("/", "/record"))
    expect tab.texts(css(".track-record dd")) == ["2 of 4", "14", "50%", "3"]
    marks = [1, 2, 3, 4].map(n => tab.name_of(css(".outcomes a:nth-of-type({n})")))
    expect marks == [
      "8 min late: Mail, Mar 1",
      "6 min late: Search, Mar 1",
      "Kept: Login, Mar 1",
      "Kept: Mail, Mar 1",
    ]
    expect tab.count(css(".outcomes a.late[aria-label*=late]"))
      == 2
      == tab.count(css(".outcomes a.late"))
  })
}

test "each closed incident is listed with its promises kept and its minutes late" {
  play(() => {
    have_a_bad_morning()
    tab = open_tab("/")
    expect tab.texts(css(".last-closed li")) == [
      "Mail Mar 1, 2027 · Major outage · lasted 25 min 1 of 2 kept · 8 min late",
      "Login Mar 1, 2027 · Degraded · lasted 12 min 1 of 1 kept · 0 min late",
    ]

    tab.click("Record")
    expect tab.texts(css("tbody tr")) == [
      "Mail Major outage Mar 1, 2027 25 min 1 of 2 8",
      "Login Degraded Mar 1, 2027 12 min 1 of 1 0",
    ]

    tab.click(role(:button, "Lasted"))
    expect becomes_true(1s, () => tab.texts(css(".row-link")) == ["Login", "Mail"])
  })
}

test "the status page lists the last four incidents to close" {
  play(() => {
    (ann, _) = invited("ann")
    ids = ["A", "B", "C", "D", "E"].map(title => opened(ann, 30, title))
    for i in [2, 0, 4, 1, 3] {
      wait(1s)
      ann.send(Server.posting.publish(ids[i], closing()))
    }

    expect open_tab("/").texts(css(".last-closed a")) == ["D", "B", "E", "A"]
  })
}

test "after 90 days an incident leaves the recent figures, but not the record" {
  play(() => {
    (ann, _) = invited("ann")
    ann.send(Server.posting.publish(opened(ann, 5), closing()))
    scenarios.move_clock(24h * 90 - 1m)
    expect anonymous().send(Server.record.recent()).tally == Tally { kept: 1 }
    scenarios.move_clock(2m)
    tab = open_tab("/record")
    expect tab.is_visible("No promise has fallen due in the last 90 days.")
    expect tab.texts(css(".row-link")) == ["Checkout is failing"]
  })
}

test "the marks are the latest 60 promises, though the figures count them all" {
  incidents =
    List.filled_by(61, i => ("{i}", incident_with([(i, i + 5), (i + 1, none)]))).reversed()
  summary = summarize(incidents, minute(100))
  expect summary.tally.kept == 61 and summary.latest_outcomes.size == 60
  expect summary.latest_outcomes[0].incident_id == "1"
}

test "the marks agree with the figures above them" (
  histories: List<List<(u8, u8)>>,
  minutes_on: u8,
) {
  var incidents = List<(Text, Incident)>(), latest = 0
  for i, steps in histories.first_items(6) {
    var times = List<(Int, Int?)>(), clock = 0
    for (allowed, taken) in steps.first_items(9) {
      times.push((clock, clock + Int(allowed) + 1))
      clock += taken
    }

    // Every other one is left open, with a promise for the next minute.
    times.push((clock, if i % 2 == 0 or times.is_empty() { clock + 1 } else { none }))
    incidents.push(("{i}", incident_with(times)))
    latest = max(latest, clock)
  }

  summary = summarize(incidents, minute(latest + minutes_on))
  marks = summary.latest_outcomes
  expect marks.is_sorted_by(mark => mark.due)
  expect summary.tally == Tally {
    kept: marks.count(mark => mark.minutes_late == 0),
    missed: marks.count(mark => mark.minutes_late > 0),
    minutes_late: marks.sum(mark => mark.minutes_late),
  }
}

test "the record's pages have each closed incident once, even when the sort has ties" {
  var db = State {}
  db.incidents.insert("open", incident_with([(0, 5)]))
  ids = List.filled_by(60, i => i.zero_pad(2))
  for i, id in ids {
    db.incidents.insert(id, incident_with([(0, 5), (i % 9, none)]))
  }

  column = each("", "title", "impact", "-minutes_open", "minutes_late", "-kept")
  pages = [1, 2, 3].map(page => closed(db, Query { sort: column, page, page_size: 25 }))
  expect pages.map(page => page.rows.size) == [25, 25, 10]
  expect pages.flat_map(page => page.rows.map(row => row.id)).sorted() == ids
}

// Of these three, "a" is the longest, "b" is the latest to post, and "c" is the last to close.
fn ids_for(query: Query) -> Text {
  a = Incident { ..incident_with([(0, 10), (5, 20), (15, 60), (62, none)]), title: "Uploads fail" }
  var b = Incident { ..incident_with([(10, 15), (45, none)]), title: "emails fail" }
  b.posts[0].impact = :major_outage
  c = Incident { ..incident_with([(70, 90), (80, none)]), title: "Search is slow" }
  incidents: List<(Text, Incident)> = [("a", a), ("b", b), ("c", c)]
  page_of(incidents, query).rows.map(row => row.id).join("")
}

test "the record can be sorted by each column" {
  expect ids_for(Query {}) == "cab" and ids_for(Query { sort: "closed_at" }) == "bac"
  expect ids_for(Query { sort: "title" }) == "bca" and ids_for(Query { sort: "impact" }) == "acb"
  expect ids_for(Query { sort: "minutes_open" }) == "cba"
  expect ids_for(Query { sort: "minutes_late" }) == "cab"
  expect ids_for(Query { sort: "kept" }) == "bac"
}

test "the record can be searched and filtered" {
  expect ids_for(Query { search: "FAIL" }) == "ab" and ids_for(Query { search: "fail up" }) == "a"
  expect ids_for(Query { filter: "impact:degraded" }) == "ca"
}

test "no query that a stranger makes up breaks the record" (query: Query) {
  expect ids_for(query).size <= 3
}

test "the longest title can be searched for, and a search that's far longer is refused" {
  play(() => {
    ((ann, _), title) = (invited("ann"), "🔥".repeat(120))
    for id in [opened(ann, 5, title), opened(ann, 5)] {
      ann.send(Server.posting.publish(id, closing()))
    }

    tab = open_tab("/record")
    search = css("input[type=search]")
    tab.paste(search, "x".repeat(1_001))
    expect becomes_true(2s, () => tab.screen().contains("That search is too long."))

    tab.click("Record")
    tab.paste(search, title)
    expect becomes_true(2s, () => tab.texts(css(".row-link")) == [title])
  })
}

test "an incident's length keeps the time that it was late, after the clock is set back" {
  play(() => {
    (ann, _) = invited("ann")
    id = opened(ann, 15, "Login")
    wait(1530s)
    scenarios.move_clock(-1h)
    (posts_again, length, kept) = each((false, "25 min", "0 of 1"), (true, "45 min", "1 of 2"))
    if posts_again {
      ann.send(Server.posting.publish(id, promising(30)))
      wait(1170s)
    }

    ann.send(Server.posting.publish(id, closing()))
    tab = open_tab("/incidents/{id}")
    expect tab.texts(css(".countdown")) == ["After {length}"]
    expect tab.texts(css(".stats dd")) == [kept, "11"]
    tab.visit("/")
    expect tab.texts(css(".last-closed li"))
      == ["Login Mar 1, 2027 · Degraded · lasted {length} {kept} kept · 11 min late"]
    tab.visit("/record")
    expect tab.texts(css("tbody tr")) == ["Login Degraded Mar 1, 2027 {length} {kept} 11"]
  })
}

test "an incident's length ignores seconds" {
  play(() => {
    (ann, _) = invited("ann")
    wait(40s)
    id = opened(ann, 15)
    wait(1210s)
    ann.send(Server.posting.publish(id, promising(30)))
    wait(1160s)
    ann.send(Server.posting.publish(id, closing()))
    expect open_tab("/incidents/{id}").texts(css(".promise")) == ["Resolved 9:40 AM After 40 min"]
  })
}

test "the record sorts by the gaps between posts, and not by the first and last times" {
  set_back = incident_with([(60, 90), (80, 100), (10, 30), (20, none)])
  incidents: List<(Text, Incident)> = [("a", set_back), ("b", incident_with([(0, 30), (25, none)]))]
  rows = page_of(incidents, Query { sort: "minutes_open" }).rows
  expect rows.map(row => (row.id, row.minutes_open)) == [("b", 25), ("a", 30)]
}
