// What a visitor sees.
import test_tabs { becomes_true, css, open_tab, role, wait }
import server/scenarios
import ./helpers/incidents { closing, opened, promising }
import ./helpers/team { invited }
import ./main { play }
import ./posting
import ./updates { Update }

with scenarios, test_tabs

test "a new server tells a visitor that nothing is wrong" {
  play(() => {
    expect open_tab("/").texts(css("h1")) == ["No open incidents"]
  })
}

test "a visitor watches a promise run late, be answered, and end" {
  play(() => {
    (ann, _) = invited("ann")
    (id, tab) = (opened(ann, 4), open_tab("/"))
    expect tab.texts(css(".promise")) == ["Next update by 9:04 AM Due in 4 min"]
    expect tab.has_text(css(".headline"), "No update is overdue.")

    wait(181s)
    expect tab.attribute(css(".fuse div"), "style") == "width: 75%;"
    wait(179s)
    expect tab.texts(css(".promise")) == ["Update was due by 9:04 AM 3 min late"]
    expect tab.is_visible("We're late with an update that we promised you.")

    update = Update {
      ..promising(90, "It's the database."),
      stage: :identified,
      impact: :major_outage,
    }

    ann.send(Server.posting.publish(id, update))
    expect becomes_true(2s, () => tab.texts(css(".post-text")) == ["It's the database."])
    expect tab.texts(css(".promise")) == ["Next update by 10:36 AM Due in 1 h 30 min"]
    expect tab.is_visible("Major outage") and tab.is_visible("Identified · posted 9:06 AM")

    ann.send(Server.posting.publish(id, closing()))
    expect becomes_true(2s, () => tab.is_visible("No open incidents"))
  })
}

test "the headline counts only the updates that are late" {
  play(() => {
    (ann, _) = invited("ann")
    for minutes in [1, 24 * 60, 2] { _ = opened(ann, minutes) }
    wait(3m)
    tab = open_tab("/")
    expect tab.texts(css(".headline"))
      == ["We're working on 3 incidents We're late with 2 updates that we promised you."]
    expect tab.texts(css(".due")) == ["9:01 AM", "9:02 AM", "Mar 2, 9:00 AM"]
  })
}

test "a promise runs late on a page that can't reach the server" {
  play(() => {
    _ = opened(invited("ann").0, 2)
    tab = open_tab("/")
    tab.set_network(:offline)
    wait(3m)
    expect tab.texts(role(:timer)) == ["2 min late"]
    expect tab.has_text(css("body"), "couldn't be brought up to date")
  })
}

// ## One incident's page

test "a closed incident shows each promise, how many were kept, and the minutes waited" {
  play(() => {
    (ann, _) = invited("ann")
    id = opened(ann, 10)
    for (pause, update) in [(4m, promising(20)), (26m, promising(15)), (17m, closing())] {
      wait(pause)
      ann.send(Server.posting.publish(id, update))
    }

    wait(3h)
    tab = open_tab("/incidents/{id}")
    expect tab.texts(css(".promise")) == ["Resolved 9:47 AM After 47 min"]
    expect tab.texts(css(".stats dd")) == ["1 of 3", "10"]
    expect tab.texts(css(".timeline li")) == [
      "Resolved 9:47:00 AM It's fixed. Promised by 9:45 AM, 3 min late",
      "Investigating 9:30:00 AM · Degraded We're on it. Promised by 9:24 AM, 7 min late Next update by 9:45 AM",
      "Investigating 9:04 AM · Degraded We're on it. Promised by 9:10 AM, kept Next update by 9:24 AM",
      "Investigating 9:00 AM · Degraded We're on it. Next update by 9:10 AM",
    ]

    parts = tab.bounding_boxes(css(".waits :is(.promised, .beyond)")).map(box => box.width)
    minutes_drawn = parts.map(width => (width / parts.sum() * 47.0).round())
    expect minutes_drawn == [4.0, 20.0, 6.0, 15.0, 2.0] and tab.count(css(".waits .beyond")) == 2
  })
}

test "a post that missed its promise shows its seconds, on a phone too, and no other time does" {
  play(() => {
    (ann, _) = invited("ann")
    id = opened(ann, 15)
    (pause, time, verdict, heading) =
      each((930s, "9:15:30 AM", "1 min late", "9:15 AM"), (870s, "9:14 AM", "kept", "9:14 AM"))
    scenarios.move_clock(pause)
    ann.send(Server.posting.publish(id, closing()))

    for tab in [open_tab("/incidents/{id}"), ann.open_tab("/desk/incidents/{id}")] {
      tab.resize(360, 740)
      expect tab.texts(css(".timeline time")) == [time, "9:15 AM", "9:00 AM", "9:15 AM"]
      expect tab.texts(css(".timeline .badge")) == ["Promised by 9:15 AM, {verdict}"]
      expect tab.texts(css(".due")) == [heading]
    }
  })
}

test "the minutes that a visitor has watched mount up are still there after the next post" {
  play(() => {
    (ann, _) = invited("ann")
    id = opened(ann, 2)
    tab = open_tab("/")
    tab.click("All updates on Checkout is failing")
    expect tab.texts(css(".stats dd")) == ["None due yet", "0"]
    wait(5m)
    expect tab.texts(css(".stats dd")) == ["0 of 1", "4"] and tab.count(css(".waits .beyond")) == 1
    ann.send(Server.posting.publish(id, promising(60)))
    expect becomes_true(2s, () => tab.count(css(".timeline li")) == 2)
    expect tab.texts(css(".stats dd")) == ["0 of 1", "4"]
  })
}

test "on a phone, an open incident's promise and latest post are on the first screen" {
  play(() => {
    (ann, _) = invited("ann")
    id = ann.send(Server.posting.open("Checkout is failing for card payments", promising(15, "1")))
    for number in 2..=5 {
      ann.send(Server.posting.publish(id, promising(15, "{number}")))
    }

    for tab in [open_tab("/incidents/{id}"), ann.open_tab("/incidents/{id}")] {
      tab.resize(390, 844)
      expect tab.texts(css(".post-text")) == ["5", "4", "3", "2", "1"]
      [promise, latest, score, form, earlier, ..] = tab.bounding_boxes(
        css(".promise, .post-text, .stats, .follow")
      ) else panic("one is missing")

      // The nav covers the bottom of the screen.
      expect 0.0 < promise.y < latest.y
        and latest.y + latest.height < tab.bounding_box(css("nav")).y
      expect latest.y < tab.bounding_box(css(".stats")).y and score.y < form.y < earlier.y
    }
  })
}

test "the latest post only comes first on a narrow screen, and while its incident is open" {
  play(() => {
    (ann, _) = invited("ann")
    id = opened(ann, 15)
    (tab, parts) = (open_tab("/incidents/{id}"), css("main :is(h2, .post-text)"))
    expect tab.texts(parts) == ["Follow by mail", "Updates", "We're on it."]
    tab.resize(390, 844)
    expect tab.texts(parts) == ["Latest update", "We're on it.", "Follow by mail"]

    ann.send(Server.posting.publish(id, promising(15, "Nearly.")))
    wait(2s)
    expect tab.texts(parts)
      == ["Latest update", "Nearly.", "Follow by mail", "Earlier updates", "We're on it."]

    ann.send(Server.posting.publish(id, closing()))
    wait(2s)
    expect tab.texts(parts) == ["Updates", "It's fixed.", "Nearly.", "We're on it."]
  })
}

test "times are in the visitor's zone, and an earlier year's say which" {
  play(() => {
    (ann, _) = invited("ann")
    id = opened(ann, 5)
    ann.send(Server.posting.publish(id, closing()))
    scenarios.move_clock(24h * 366)
    tab = test_tabs.open_blank_tab()
    tab.set_time_zone("Asia/Tokyo")
    tab.visit("/incidents/{id}")
    expect tab.texts(css(".due")) == ["Mar 1, 2027, 6:00 PM"]
    expect tab.is_visible("Times are in Asia/Tokyo.")
  })
}

test "a wrong address says that there's no such incident" {
  play(() => {
    expect open_tab("/incidents/nope").is_visible("There's no such incident.")
  })
}
