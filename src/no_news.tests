import tasks
import time
import server/scenarios { TestClient, anonymous, kill, move_clock, start, wait }
import ../share/promises { Tally, tally }
import ./handovers { hand }
import ./main { play }
import ./people { invited }
import ./posting { catch_up, opened, published }
import ./updates { closing, promising }
import ./desk

with scenarios

const no_news_text = "We're still working on this, and have nothing new to report yet."

fn shown_to(responder: TestClient, id: Str) -> Seen<Offer> {
  Seen.of(responder.send(Server.no_news.offer(id)))
}

pub fn say_no_news(responder: TestClient, id: Str) {
  responder.send(Server.no_news.publish(id, shown_to(responder, id)))
}

// That many minutes past 9:00 on the day that a scene starts.
fn nine(minutes: Int) -> Moment {
  (time.parse("2027-03-01T09:00:00Z") else panic("that's a time")) + 1m * minutes
}

fn wait_until(at: Moment) { wait(at - Clock.now()) }

test "no news keeps the beat whether it's late or early, and is scored like any post" {
  play(() => {
    (ann, _) = invited("ann")
    id = opened(ann, 15)
    wait_until(nine(18) + 20s)
    say_no_news(ann, id)
    expect published(id).next_due() == nine(30)
    expect tally(published(id), Clock.now()) == Tally { missed: 1, minutes_late: 4 }
    wait_until(nine(29))
    say_no_news(ann, id)
    expect published(id).next_due() == nine(45)
    wait_until(nine(40))
    ann.send(Server.posting.publish(id, closing()))
    expect tally(published(id), Clock.now()) == Tally { kept: 2, missed: 1, minutes_late: 4 }
  })
}

test "no news has the stage and impact of the latest post, and not the first or the worst" {
  play(() => {
    (ann, _) = invited("ann")
    id = ann.send(Server.posting.open("Checkout", Update { ..promising(5), impact: :major_outage }))
    latest = Update { ..promising(7), stage: :monitoring, impact: :partial_outage }
    ann.send(Server.posting.publish(id, latest))
    say_no_news(ann, id)
    post = published(id).posts[2]
    expect post.text == no_news_text and post.next_due == nine(22)
    expect post.stage == :monitoring and post.impact == :partial_outage
  })
}

test "anyone on the team can say no news, but only once they've read their colleagues' posts" {
  play(() => {
    ((ann, _), (bo, bo_id), (meg, _)) = (invited("ann"), invited("bo"), invited("meg", :manager))
    id = opened(ann, 15)
    if each(false, true) { hand(meg, id, bo_id) }
    expect shown_to(bo, id) fails e and e.message.contains("Read that before")
    expect bo.send(Server.no_news.publish(id, shown_to(ann, id))) fails e
      and e.message.contains("Read that before")

    catch_up(bo, id)
    say_no_news(bo, id)
    expect ann.send(Server.desk.workspace(id)).authors == ["ann", "bo"]
    expect shown_to(ann, id) fails e and e.message.contains("Read that before")
  })
}

test "a confirmation lapses with the next post, even one that's been read and promises the same" {
  play(() => {
    ((ann, _), (bo, _)) = (invited("ann"), invited("bo"))
    id = opened(ann, 15)
    shown = shown_to(ann, id)
    (update, reason) = each((promising(15), "has had another post"), (closing(), "has been closed"))
    catch_up(bo, id)
    each(ann, bo).send(Server.posting.publish(id, update))
    if each(false, true) { catch_up(ann, id) }
    expect ann.send(Server.no_news.publish(id, shown)) fails e and e.message.contains(reason)
    expect published(id).posts.size == 2
  })
}

test "a confirmation outlasts a handover, a restart and minutes of lateness" {
  play(() => {
    ((ann, _), (meg, meg_id)) = (invited("ann"), invited("meg", :manager))
    id = opened(ann, 15)
    shown = shown_to(ann, id)
    hand(meg, id, meg_id)
    kill()
    start([])
    wait_until(nine(29) + 59s)
    ann.send(Server.no_news.publish(id, shown))
    expect published(id).next_due() == nine(30)
    expect tally(published(id), Clock.now()) == Tally { missed: 1, minutes_late: 15 }
  })
}

test "no news never promises a time that has passed, or one that's over 7 days off" {
  play(() => {
    (ann, _) = invited("ann")
    id = opened(ann, 15)
    shown = shown_to(ann, id)
    (shift, reason) =
      each((30m, "has passed"), (48h, "has passed"), (29m - 24h * 7, "more than 7 days off"))
    move_clock(shift)
    expect shown_to(ann, id) fails e and e.message.contains(reason)
    expect ann.send(Server.no_news.publish(id, shown)) fails e and e.message.contains(reason)
    expect published(id).posts.size == 1

    say_no_news(ann, opened(ann, 7 * 24 * 60 - 15))
    expect say_no_news(ann, opened(ann, 7 * 24 * 60 - 14)) fails e
      and e.message.contains("more than 7 days off")
  })
}

test "no news after the clock is set back keeps the beat, and the lateness on the record" {
  play(() => {
    (ann, _) = invited("ann")
    id = opened(ann, 15)
    wait_until(nine(18) + 20s)
    move_clock(-1h)
    say_no_news(ann, id)
    expect published(id).next_due() == nine(30)
    expect tally(published(id), Clock.now()) == Tally { missed: 1, minutes_late: 4 }
  })
}

test "a confirmation that has been tampered with publishes nothing" {
  play(() => {
    (ann, _) = invited("ann")
    id = opened(ann, 15)
    real = shown_to(ann, id).value
    forged = each(Offer { ..real, next_due: nine(45) }, Offer { ..real, text: "All is well." })
    expect ann.send(Server.no_news.publish(id, Seen.of(forged))) fails e and e.kind is :invalid
    expect published(id).posts.size == 1
  })
}

test "a visitor can't say no news, and nor can someone who was disabled after being shown it" {
  play(() => {
    ((ann, ann_id), (meg, _)) = (invited("ann"), invited("meg", :manager))
    id = opened(ann, 15)
    shown = shown_to(ann, id)
    meg.send(Server.people.set_disabled(ann_id, true))
    for outsider in [anonymous(), ann] {
      expect outsider.send(Server.no_news.publish(id, shown)) fails e and e.kind is :signed_out
    }

    expect shown_to(anonymous(), id) fails e and e.kind is :signed_out
    expect meg.send(Server.no_news.publish("no-such-id", shown)) fails e and e.kind is :not_found
    expect published(id).posts.size == 1
  })
}

test "of four confirmations that are published at once, only one gets through" {
  play(() => {
    ((ann, _), (bo, _)) = (invited("ann"), invited("bo"))
    id = opened(ann, 15)
    catch_up(bo, id)
    racing = [ann, ann, bo, bo].map(it => it.new_call(Server.no_news.publish(id, shown_to(it, id))))
    replies = simulate(only: [], () => tasks.map_index(racing.size, i => racing[i].send()))
    expect replies.count(reply => reply.status() == 200) == 1
    expect replies.count(reply => reply.contains("has had another post")) == 3
    expect published(id).posts.map(post => post.next_due) == [some(nine(15)), some(nine(30))]
  })
}

test "a confirmation publishes once, even if the server crashes or its disk fails" {
  play(() => {
    (ann, _) = invited("ann")
    id = opened(ann, 15)
    publishing = Server.no_news.publish(id, shown_to(ann, id))
    _ = simulate(() => ann.post_call(publishing))
    _ = ann.post_call(publishing)
    expect published(id).posts.map(post => post.next_due) == [some(nine(15)), some(nine(30))]
  })
}
