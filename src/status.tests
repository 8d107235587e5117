// What a visitor sees of the incidents that are open.
import test_tabs { becomes_true, css, open_tab, role, wait }
import server/scenarios
import ./main { play }
import ./people { invited }
import ./posting { opened }
import ./updates { Update, closing, promising }

with scenarios, test_tabs

test "a new server tells a visitor that nothing is wrong" {
  play(() => {
    expect open_tab("/").texts(css("h1")) == ["No open incidents"]
  })
}

test "a visitor watches a promise run late, be answered, and end" {
  play(() => {
    (ann, _) = invited("ann")
    (id, tab) = (opened(ann, 4), open_tab("/"))
    expect tab.texts(css(".promise")) == ["Next update by 9:04 AM Due in 4 min"]
    expect tab.has_text(css(".headline"), "No update is overdue.")

    wait(6m)
    expect tab.texts(css(".promise")) == ["Update was due by 9:04 AM 3 min late"]
    expect tab.is_visible("We're late with an update that we promised you.")

    update = Update {
      ..promising(90, "It's the database."),
      stage: :identified,
      impact: :major_outage,
    }

    ann.send(Server.posting.publish(id, update))
    expect becomes_true(2s, () => tab.texts(css(".post-text")) == ["It's the database."])
    expect tab.texts(css(".promise")) == ["Next update by 10:36 AM Due in 1 h 30 min"]
    expect tab.is_visible("Major outage") and tab.is_visible("Identified · posted 9:06 AM")

    ann.send(Server.posting.publish(id, closing()))
    expect becomes_true(2s, () => tab.is_visible("No open incidents"))
  })
}

test "the headline counts only the updates that are late" {
  play(() => {
    (ann, _) = invited("ann")
    for minutes in [1, 24 * 60, 2] { _ = opened(ann, minutes) }
    wait(3m)
    tab = open_tab("/")
    expect tab.texts(css(".headline"))
      == ["We're working on 3 incidents We're late with 2 updates that we promised you."]
    expect tab.texts(css(".due")) == ["9:01 AM", "9:02 AM", "Mar 2, 9:00 AM"]
  })
}

test "lateness goes by the server's clock, and not the visitor's" {
  play(() => {
    _ = opened(invited("ann").0, 15)
    tab = open_tab("/")
    scenarios.move_clock(20m)
    tab.reload()
    expect becomes_true(2s, () => tab.texts(role(:timer)) == ["6 min late"])
  })
}

test "a promise runs late on a page that can't reach the server" {
  play(() => {
    _ = opened(invited("ann").0, 2)
    tab = open_tab("/")
    tab.set_network(:offline)
    wait(3m)
    expect tab.texts(role(:timer)) == ["2 min late"]
    expect tab.has_text(css("body"), "couldn't be brought up to date")
  })
}
