import tasks
import test_tabs { BrowserTab, css, open_tab }
import server/scenarios { TestClient, anonymous, checkpoint, kill, move_clock, start, wait }
import ../share/promises { Tally, tally }
import ./desk
import ./helpers/followers { follow }
import ./helpers/inbox { heard_by, mail_to }
import ./helpers/incidents {
  catch_up, closing, hand, opened, promising, published, say_no_news, shown_to,
}
import ./helpers/team { invited }
import ./helpers/times { nine, wait_until }
import ./main { play }
import ./people

with scenarios

const no_news_text = "We're still working on this, and have nothing new to report yet."

test "no news keeps the beat whether it's late or early, and is scored like any post" {
  play(() => {
    (ann, _) = invited("ann")
    id = opened(ann, 15)
    wait_until(nine(18) + 20s)
    say_no_news(ann, id)
    expect published(id).next_due() == nine(30)
    expect tally(published(id), Clock.now()) == Tally { missed: 1, minutes_late: 4 }
    wait_until(nine(29))
    say_no_news(ann, id)
    expect published(id).next_due() == nine(45)
    wait_until(nine(40))
    ann.send(Server.posting.publish(id, closing()))
    expect tally(published(id), Clock.now()) == Tally { kept: 2, missed: 1, minutes_late: 4 }
  })
}

test "no news has the stage and impact of the latest post, and not the first or the worst" {
  play(() => {
    (ann, _) = invited("ann")
    id = ann.send(Server.posting.open("Checkout", Update { ..promising(5), impact: :major_outage }))
    latest = Update { ..promising(7), stage: :monitoring, impact: :partial_outage }
    ann.send(Server.posting.publish(id, latest))
    say_no_news(ann, id)
    post = published(id).posts[2]
    expect post.text == no_news_text and post.next_due == nine(22)
    expect post.stage == :monitoring and post.impact == :partial_outage
  })
}

test "anyone on the team can say no news, but only once they've read their colleagues' posts" {
  play(() => {
    ((ann, _), (bo, bo_id), (meg, _)) = (invited("ann"), invited("bo"), invited("meg", :manager))
    id = opened(ann, 15)
    if each(false, true) { hand(meg, id, bo_id) }
    expect shown_to(bo, id) fails e and e.message.contains("Read that before")
    expect bo.send(Server.no_news.publish(id, shown_to(ann, id))) fails e
      and e.message.contains("Read that before")

    catch_up(bo, id)
    say_no_news(bo, id)
    expect ann.send(Server.desk.workspace(id)).authors == ["ann", "bo"]
    expect shown_to(ann, id) fails e and e.message.contains("Read that before")
  })
}

test "a confirmation lapses with the next post, even one that's been read and promises the same" {
  play(() => {
    ((ann, _), (bo, _)) = (invited("ann"), invited("bo"))
    id = opened(ann, 15)
    shown = shown_to(ann, id)
    (update, reason) = each((promising(15), "has had another post"), (closing(), "has been closed"))
    catch_up(bo, id)
    each(ann, bo).send(Server.posting.publish(id, update))
    if each(false, true) { catch_up(ann, id) }
    expect ann.send(Server.no_news.publish(id, shown)) fails e and e.message.contains(reason)
    expect published(id).posts.size == 2
  })
}

test "a confirmation outlasts a handover, a restart and minutes of lateness" {
  play(() => {
    ((ann, _), (meg, meg_id)) = (invited("ann"), invited("meg", :manager))
    id = opened(ann, 15)
    shown = shown_to(ann, id)
    hand(meg, id, meg_id)
    kill()
    start([])
    wait_until(nine(29) + 59s)
    ann.send(Server.no_news.publish(id, shown))
    expect published(id).next_due() == nine(30)
    expect tally(published(id), Clock.now()) == Tally { missed: 1, minutes_late: 15 }
  })
}

test "no news never promises a time that has passed, or one that's over 7 days off" {
  play(() => {
    (ann, _) = invited("ann")
    id = opened(ann, 15)
    shown = shown_to(ann, id)
    (shift, reason) =
      each((30m, "has passed"), (48h, "has passed"), (29m - 24h * 7, "more than 7 days off"))
    move_clock(shift)
    expect shown_to(ann, id) fails e and e.message.contains(reason)
    expect ann.send(Server.no_news.publish(id, shown)) fails e and e.message.contains(reason)
    expect published(id).posts.size == 1

    say_no_news(ann, opened(ann, 7 * 24 * 60 - 15))
    expect say_no_news(ann, opened(ann, 7 * 24 * 60 - 14)) fails e
      and e.message.contains("more than 7 days off")
  })
}

test "no news after the clock is set back keeps the beat, and the lateness on the record" {
  play(() => {
    (ann, _) = invited("ann")
    id = opened(ann, 15)
    wait_until(nine(18) + 20s)
    move_clock(-1h)
    say_no_news(ann, id)
    expect published(id).next_due() == nine(30)
    expect tally(published(id), Clock.now()) == Tally { missed: 1, minutes_late: 4 }
  })
}

test "a confirmation that has been tampered with publishes nothing" {
  play(() => {
    (ann, _) = invited("ann")
    id = opened(ann, 15)
    real = shown_to(ann, id).value
    forged = each(Offer { ..real, next_due: nine(45) }, Offer { ..real, text: "All is well." })
    expect ann.send(Server.no_news.publish(id, Seen.of(forged))) fails e and e.kind is :invalid
    expect published(id).posts.size == 1
  })
}

test "a visitor can't say no news, and nor can someone who was disabled after being shown it" {
  play(() => {
    ((ann, ann_id), (meg, _)) = (invited("ann"), invited("meg", :manager))
    id = opened(ann, 15)
    shown = shown_to(ann, id)
    meg.send(Server.people.set_disabled(ann_id, true))
    for outsider in [anonymous(), ann] {
      expect outsider.send(Server.no_news.publish(id, shown)) fails e and e.kind is :signed_out
    }

    expect shown_to(anonymous(), id) fails e and e.kind is :signed_out
    expect meg.send(Server.no_news.publish("no-such-id", shown)) fails e and e.kind is :not_found
    expect published(id).posts.size == 1
  })
}

test "of four confirmations that are published at once, only one gets through" {
  play(() => {
    ((ann, _), (bo, _)) = (invited("ann"), invited("bo"))
    id = opened(ann, 15)
    catch_up(bo, id)
    racing = [ann, ann, bo, bo].map(it => it.new_call(Server.no_news.publish(id, shown_to(it, id))))
    replies = simulate(only: [], () => tasks.map_index(racing.size, i => racing[i].send()))
    expect replies.count(reply => reply.status() == 200) == 1
    expect replies.count(reply => reply.contains("has had another post")) == 3
    expect published(id).posts.map(post => post.next_due) == [some(nine(15)), some(nine(30))]
  })
}

test "a confirmation publishes once, even if the server crashes or its disk fails" {
  play(() => {
    (ann, _) = invited("ann")
    id = opened(ann, 15)
    publishing = Server.no_news.publish(id, shown_to(ann, id))
    _ = simulate(() => ann.post_call(publishing))
    _ = ann.post_call(publishing)
    expect published(id).posts.map(post => post.next_due) == [some(nine(15)), some(nine(30))]
  })
}

// ## On the desk

// Their desk, once they've pressed the button for "Checkout".
fn confirming(responder: TestClient) -> BrowserTab {
  tab = responder.open_tab("/desk")
  tab.click("No news yet on Checkout")
  tab
}

fn promises_of(id: Str) -> List<Moment> { published(id).posts.filter_map(post => post.next_due) }

test "Ann is shown the post, publishes it from the desk, and Pat gets it once" with test_tabs {
  set_time_limit(2m)
  play(() => {
    (ann, _) = invited("ann")
    first = Update { ..promising(15), stage: :identified, impact: :major_outage }
    id = ann.send(Server.posting.open("Checkout", first))
    follow("pat", id)
    wait_until(nine(12))
    (since, tab) = (checkpoint(), confirming(ann))
    expect tab.texts(css("dialog :is(h2, p, strong, small, button)")) == [
      "No news yet on “Checkout”",
      no_news_text,
      "Next update by 9:30 AM",
      "Will be mailed to 1 address",
      "Cancel",
      "Publish",
    ]

    tab.click("Publish")
    expect tab.address() == "/desk" and tab.is_visible("Published.")
    expect tab.count(css("dialog")) == 0 and tab.texts(css(".due")) == ["9:30 AM"]

    (heading, rest) = (
      "Identified 9:12 AM · Major outage",
      "{no_news_text} Promised by 9:15 AM, kept Next update by 9:30 AM",
    )
    tab.visit("/desk/incidents/{id}")
    expect tab.texts(css(".timeline li"))[0] == "{heading} · ann {rest}"
    visitor = open_tab("/incidents/{id}")
    expect visitor.texts(css(".timeline li"))[0] == "{heading} {rest}"

    // An open tab makes a long wait slow.
    for open in [tab, visitor] { open.close() }
    wait_until(nine(25) - 5s)
    expect heard_by("pat", since) == ["Checkout: {no_news_text}"]
    expect mail_to("ann", since).is_empty()
    wait(10s)
    expect mail_to("ann", since) is [only] and only.contains("is due in 5 min.")
  })
}

test "Cancel publishes nothing, and mails nobody" with test_tabs {
  play(() => {
    (ann, _) = invited("ann")
    id = opened(ann, 15, "Checkout")
    follow("pat", id)
    wait_until(nine(12))
    (since, tab) = (checkpoint(), confirming(ann))
    if each(true, false) { tab.click("Cancel") } else { tab.press("escape") }
    test_tabs.wait(1m)
    expect tab.count(css("dialog")) == 0 and tab.texts(css(".due")) == ["9:15 AM"]
    expect promises_of(id) == [nine(15)] and mail_to("pat", since).is_empty()
  })
}

test "no news on a colleague's incident moves it down the desk, and changes nothing else"
    with test_tabs {
  play(() => {
    ((ann, _), (_, bo_id), (meg, _)) = (invited("ann"), invited("bo"), invited("meg", :manager))
    (a, b) = (opened(ann, 15, "A"), opened(ann, 20, "B"))
    hand(meg, a, bo_id)
    wait_until(nine(10))
    (b_before, tab) = (published(b), ann.open_tab("/desk"))
    tab.click("No news yet on A")
    tab.click("Publish")
    expect tab.texts(css("article h2")) == ["B", "A"]
    expect tab.texts(css(".owner")) == ["ann (you)", "bo"]
    expect promises_of(a) == [nine(15), nine(30)] and published(b) == b_before
  })
}

test "two tabs that both show 9:30 publish one post between them" with test_tabs {
  play(() => {
    (ann, _) = invited("ann")
    id = opened(ann, 15, "Checkout")
    wait_until(nine(10))
    (first, second) = (confirming(ann), confirming(ann))
    first.click("Publish")

    // After the longer pause, the list behind the second dialog has the new post.
    test_tabs.wait(each(0s, 5s))
    expect second.texts(css("dialog time")) == ["9:30 AM"]
    second.click("Publish")
    expect second.has_text(css("dialog"), "has had another post since")
    expect promises_of(id) == [nine(15), nine(30)]
    second.click("Go to the incident")
    expect second.address() == "/desk/incidents/{id}"
  })
}

test "trying again after a lost request or reply publishes once, and says so" with test_tabs {
  play(() => {
    (ann, _) = invited("ann")
    id = opened(ann, 15, "Checkout")
    wait_until(nine(10))
    tab = confirming(ann)
    tab.set_network(each(:lost_reply(1_000), :lost_request(1_000)))
    tab.click("Publish")

    // It may have been published by now, so it's too late to cancel.
    tab.press("escape")
    expect tab.is_disabled("Cancel")
    test_tabs.wait(1m)
    expect tab.texts(css("dialog time")) == ["9:30 AM"] and tab.is_enabled("Cancel")
    expect not tab.screen().contains("wasn't published")

    tab.set_network(:ok)
    tab.click("Publish")
    expect tab.is_visible("Published.") and promises_of(id) == [nine(15), nine(30)]
  })
}

test "a confirmation says so if its incident has been closed, or its time has passed"
    with test_tabs {
  play(() => {
    (ann, _) = invited("ann")
    id = opened(ann, 15, "Checkout")
    (tab, is_closed) = (confirming(ann), each(true, false))
    if is_closed { ann.send(Server.posting.publish(id, closing())) } else { move_clock(30m) }
    test_tabs.wait(5s)
    tab.click("Publish")
    reason = if is_closed { "has been closed" } else { "a time that has passed" }
    expect tab.has_text(css("dialog [role=alert]"), reason) and promises_of(id) == [nine(15)]
    expect tab.attribute("Go to the incident", "href") == "/desk/incidents/{id}"
  })
}

test "someone with a post to read is sent to read it, and can then say no news" with test_tabs {
  play(() => {
    ((ann, _), (bo, _)) = (invited("ann"), invited("bo"))
    id = opened(ann, 15, "Checkout")
    tab = confirming(bo)
    expect tab.has_text(css("dialog"), "Read that before") and not tab.is_visible("Publish")
    tab.click("Go to the incident")
    tab.click("I've read this")
    tab.click("Desk")
    tab.click("No news yet on Checkout")
    tab.click("Publish")
    expect promises_of(id) == [nine(15), nine(30)]
  })
}

test "the confirmation's count of addresses stays current" with test_tabs {
  play(() => {
    (ann, _) = invited("ann")
    id = opened(ann, 15, "Checkout")
    follow("kim", opened(ann, 15, "Search"))
    tab = confirming(ann)
    expect tab.is_visible("Will be mailed to 0 addresses")
    follow("pat", id)
    follow("sam")
    test_tabs.wait(3s)
    expect tab.is_visible("Will be mailed to 2 addresses")
  })
}

test "no news can be said on a phone, even with a title that has no spaces" with test_tabs {
  play(() => {
    ((ann, _), title) = (invited("ann"), "w".repeat(120))
    (id, tab) = (opened(ann, 15, title), ann.open_tab("/desk"))
    tab.resize(360, 740)
    tab.click("No news yet on {title}")
    button = tab.bounding_box("Publish")
    expect not tab.overflows_horizontally(css("html, dialog")) and button.y + button.height < 740.0
    tab.click("Publish")
    expect promises_of(id) == [nine(15), nine(30)]
  })
}
