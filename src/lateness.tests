import tasks
import test_tabs { css, open_tab, role, wait }
import server/scenarios { anonymous, checkpoint, kill, move_clock, start }
import ../share/promises { Tally }
import ./helpers/inbox { mail_to }
import ./helpers/incidents { closing, hand, opened, promising, published }
import ./helpers/team { invited, sign_in_by_form }
import ./main { play }
import ./posting
import ./record

test "lateness that nobody watched outlasts a clock that's set back, a restart and a post"
    with scenarios, test_tabs {
  play(() => {
    (ann, _) = invited("ann")
    id = opened(ann, 15)
    wait(25m)
    wait(30s)
    move_clock(-1h)
    kill()
    start([])

    (status, desk) = (open_tab("/"), ann.open_tab("/desk"))
    for tab in [status, desk] {
      expect tab.texts(css(".promise")) == ["Update was due by 9:15 AM 11 min late"]
      expect tab.attribute(css(".fuse div"), "style") == "width: 100%;"
    }

    expect desk.title() == "11 min late · Desk"
    expect status.is_visible("We're late with an update that we promised you.")
    expect status.texts(css(".track-record dd")) == ["0 of 1", "11", "0%", "1"]
    expect status.name_of(css(".outcomes a")) == "11 min late: Checkout is failing, Mar 1"

    status.visit("/incidents/{id}")
    desk.visit("/desk/incidents/{id}")
    for tab in [status, desk] {
      expect tab.texts(role(:timer)) == ["11 min late"]
      expect tab.texts(css(".stats dd")) == ["0 of 1", "11"]
        and tab.count(css(".waits .beyond")) == 1
    }

    wait(20s)
    desk.type("What do you know so far?", "Sorry.")
    desk.click("15 min")
    desk.click("Publish")
    wait(2s)
    for tab in [status, desk] {
      expect tab.texts(css(".timeline .badge")) == ["Promised by 9:15 AM, 11 min late"]
      expect tab.texts(css(".promise")) == ["Next update by 8:40 AM Due in 15 min"]
      expect tab.count(css(".waits .beyond")) == 1
    }

    wait(250s)
    ann.send(Server.posting.publish(id, closing()))
    status.reload()
    expect status.texts(css(".due")) == ["8:30 AM"]
    expect status.texts(css(".stats dd")) == ["1 of 2", "11"]
    status.visit("/")
    expect status.texts(css(".last-closed .badge")) == ["1 of 2 kept · 11 min late"]
  })
}

test "a promise is late by the greater of what's on the record and what the clock gives"
    with scenarios, test_tabs {
  play(() => {
    (ann, _) = invited("ann")
    (login, mail) = (opened(ann, 15, "Login"), opened(ann, 15, "Mail"))
    wait(25m)
    wait(30s)
    move_clock(-5m)
    for (pause, id) in [(2m, login), (5m, mail)] {
      wait(pause)
      ann.send(Server.posting.publish(id, closing()))
    }

    closed = anonymous().send(Server.record.last_closed())
    expect closed.map(it => "{it.title}: {it.kept} of {it.promise_count}, {it.minutes_late}")
      == ["Mail: 0 of 1, 13", "Login: 0 of 1, 11"]
  })
}

test "a mail says how late an update is, even once the clock has been set back"
    with scenarios, test_tabs {
  play(() => {
    ((meg, _), (_, bo_id)) = (invited("meg", :manager), invited("bo"))
    (id, since) = (opened(meg, 1), checkpoint())
    wait(150s)
    move_clock(-1h)
    hand(meg, id, bo_id)
    wait(10s)
    expect mail_to("bo", since) is [only] and only.contains("The next update is 2 min late.")
  })
}

test "a draft outlasts the minutes that are recorded, and is published after the clock goes back"
    with scenarios, test_tabs {
  play(() => {
    (ann, _) = invited("ann")
    id = opened(ann, 1)
    tab = ann.open_tab("/desk/incidents/{id}")
    tab.type("What do you know so far?", "Sorry.")
    tab.click("Identified")
    wait(150s)
    (shift, ends_session) = each((-40s, false), (-24h * 29, false), (-24h * 400, true))
    move_clock(shift)
    wait(2s)

    // Stet ends a session whose start is more than its lifetime of 30 days ahead of the clock.
    if ends_session { sign_in_by_form(tab, "ann", "a-password") }
    tab.click("Publish")
    expect published(id).latest().text == "Sorry." and published(id).latest().stage == :identified
    expect tab.texts(css(".stats dd")) == ["0 of 1", "2"]
  })
}

test "a post that's made as a late minute begins is saved, and the minute counts once"
    with scenarios {
  play(() => {
    (ann, _) = invited("ann")
    ids = [opened(ann, 1), opened(ann, 1)]
    scenarios.wait(Clock.now().round_up(1m) + 1ms - Clock.now())
    _ = simulate(only: [], () => {
      tasks.map_index(ids.size, i => ann.post_call(Server.posting.publish(ids[i], promising(30))))
    })

    scenarios.wait(5s)
    move_clock(-1h)
    expect ids.all(id => published(id).posts.size == 2)
    expect anonymous().send(Server.record.recent()).tally == Tally { missed: 2, minutes_late: 2 }
  })
}

// ## Any history

type Minutes = Int where 1 <= it <= 3
type Tens = Int where 1 <= it <= 24  // of seconds
type Shift = back(Tens) | forward(Tens) | day_back | day_forward

type Event = pause(Tens) | set_clock(Shift) | set_clock_while_down(Shift) | post(Minutes)

type Events = List<Event> where it.size <= 12

table Shift.length(self) -> Duration {
  :back(tens)    => -10s * tens
  :forward(tens) => 10s * tens
  :day_back      => -24h
  :day_forward   => 24h
}

test "each promise is as late as it has ever been, whatever the clock does" (events: Events)
    with scenarios {
  play(() => {
    (ann, _) = invited("ann")
    id = opened(ann, 1)

    // Events take tens of seconds, so like this wait, some end just five seconds into a minute.
    scenarios.wait(65s)
    var worst: List<Int> = [1]  // the most minutes that each promise has been late by

    // The last event shows what's on the record, however short the history is.
    for event in events + [Event.set_clock(:day_back)] {
      match event {
        :pause(tens) => scenarios.wait(10s * tens)
        :set_clock(shift) => {
          move_clock(shift.length())
          scenarios.wait(10s)
        }
        :set_clock_while_down(shift) => {
          scenarios.power_loss()
          move_clock(shift.length())
          start([])
          scenarios.wait(10s)
        }
        :post(minutes) => {
          ann.send(Server.posting.publish(id, promising(minutes)))

          // The store's time stands still through a step back of up to a minute.
          expect -1s < published(id).latest().at - Clock.now() <= 1m
          worst.push(0)
        }
      }

      incident = published(id)
      if incident.next_due() is some(due) {
        edit minutes = worst[worst.size - 1]
        while due + 1m * minutes < Clock.now() { minutes += 1 }
      }

      expected = Tally {
        kept: worst[..worst.size - 1].count(it => it == 0),
        missed: worst.count(it => it > 0),
        minutes_late: worst.sum(),
      }

      expect tally(incident, Clock.now()) == expected
      expect anonymous().send(Server.record.recent()).tally == expected
    }

    ann.send(Server.posting.publish(id, closing()))
    closed = anonymous().send(Server.record.last_closed())
    expect closed[0].minutes_late == worst.sum() and closed[0].kept == worst.count(it => it == 0)
    expect closed[0].minutes_open >= worst.sum()
  })
}
