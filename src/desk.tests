import calls { Edit }
import test_tabs { becomes_true, css, open_tab, wait }
import server/scenarios { anonymous }
import ./helpers/followers { asked, follow }
import ./helpers/incidents { catch_up, closing, opened, promising, published }
import ./helpers/team { invited, sign_in_by_form }
import ./main { play }
import ./posting
import ./service
import ./updates { Update }

with scenarios, test_tabs

test "the desk is in the order that promises fall due, and follows each new one" {
  play(() => {
    (ann, _) = invited("ann")
    (mail, login) = (opened(ann, 60, "Mail"), opened(ann, 2, "Login"))
    _ = (opened(ann, 30, "Search"), opened(ann, 30, "Exports"))
    wait(4m)
    tab = ann.open_tab("/desk")
    expect tab.texts(css("article h2")) == ["Login", "Search", "Exports", "Mail"]
    expect tab.title() == "3 min late · Desk"

    ann.send(Server.posting.publish(login, promising(45)))
    ann.send(Server.posting.publish(mail, closing()))
    expect becomes_true(2s, () => tab.texts(css("article h2")) == ["Search", "Exports", "Login"])
  })
}

test "in a tie the older incident is first, whichever made its promise first" {
  play(() => {
    (ann, _) = invited("ann")
    var ids = ["C", "A"].map(title => opened(ann, 10, title))
    scenarios.kill()
    scenarios.start([])
    ids += ["D", "B"].map(title => opened(ann, 5, title))
    tied = Update { ..promising(1), next: :at(Clock.now() + 1h) }
    for i in [3, 1, 0, 2] {
      wait(1s)
      ann.send(Server.posting.publish(ids[i], tied))
    }

    expect ann.send(Server.desk.queue()).map(row => row.open.id) == ids
    expect anonymous().send(Server.status.open_incidents()).map(row => row.id) == ids
  })
}

test "the desk shows who owns each incident, and how much of it is unread" {
  play(() => {
    ((ann, _), (bo, _)) = (invited("ann"), invited("bo"))
    (_, search) = (opened(ann, 10, "Login"), opened(bo, 20, "Search"))
    catch_up(ann, search)
    for _ in 0..2 { bo.send(Server.posting.publish(search, promising(20))) }

    tab = ann.open_tab("/desk")
    expect tab.texts(css(".owner")) == ["ann (you)", "bo"] and tab.is_visible("All open (2)")
    expect tab.texts(css(".badge.primary")) == ["2 unread"]
    tab.click("Mine (1)")
    expect tab.texts(css("article h2")) == ["Login"]
  })
}

test "a desk in a hidden tab keeps its title true" {
  play(() => {
    (ann, _) = invited("ann")
    tab = ann.open_tab("/desk")
    tab.hide()
    _ = opened(ann, 10)
    wait(70s)
    expect tab.title() == "Due in 9 min · Desk"
  })
}

test "a visitor who opens the desk is asked to sign in, and then sees it" {
  play(() => {
    (_, tab) = (invited("ann"), open_tab("/"))
    tab.click("Team sign-in")
    sign_in_by_form(tab, "ann", "a-password")
    expect tab.is_visible("Nothing is open, so nobody is waiting to hear from you.")
  })
}

// ## Writing posts

const text_field = "What do you know so far?"

test "a responder opens an incident, follows it up and closes it" {
  play(() => {
    tab = invited("ann").0.open_tab("/desk")
    tab.click("Open an incident")
    tab.type("What's wrong?", "Login is down")
    tab.type(text_field, "Nobody can sign in.")
    tab.click("Major outage")
    tab.click("15 min")
    expect tab.texts(css(".outcome")) == ["Visitors will read: Next update by 9:15 AM"]
    expect not tab.is_visible("Resolved")
    tab.click("Publish")

    wait(2m)
    tab.type(text_field, "A certificate expired.")
    tab.click("Identified")
    tab.click("A set time")
    expect tab.value("Time of the next update") == "2027-03-01T13:00"
    tab.type("Time of the next update", "2027-03-01T11:20")
    tab.click("Publish")
    expect tab.value(text_field) == "" and tab.is_checked("Identified")
    expect tab.texts(css(".outcome")) == ["Visitors will read: Next update by 9:32 AM"]

    wait(1m)
    tab.type(text_field, "It's renewed.")
    tab.click("Resolved")
    tab.click("Publish and close")
    tab.click("Cancel")
    expect tab.count(css(".timeline li")) == 2
    wait(1s)
    tab.click("Publish and close")
    tab.click("Close it")
    expect not tab.is_visible(text_field)
    expect tab.texts(css(".timeline li")) == [
      "Resolved 9:03 AM · ann It's renewed. Promised by 11:20 AM, kept",
      "Identified 9:02 AM · Major outage · ann A certificate expired. Promised by 9:15 AM, kept Next update by 11:20 AM",
      "Investigating 9:00 AM · Major outage · ann Nobody can sign in. Next update by 9:15 AM",
    ]
  })
}

test "the example in README.md runs as it's written" {
  play(() => {
    tab = open_tab("/")
    tab.click("Team sign-in")
    sign_in_by_form(tab, "admin", "a-password")
    tab.click("Open an incident")
    tab.type("What's wrong?", "Checkout is failing")
    for (text, presses) in [
      ("We're looking into it.", ["15 min", "Publish"][..]),
      ("A certificate expired.", ["Identified", "Publish"]),
      ("It's fixed.", ["Resolved", "Publish and close", "Close it"]),
    ] {
      tab.type(text_field, text)
      for label in presses { tab.click(label) }
      wait(1m)
    }

    tab.click("Public page")
    expect tab.texts(css(".stats div")) == ["Promises kept 2 of 2", "Minutes waited beyond them 0"]
    expect tab.texts(css(".timeline .badge"))
      == ["Promised by 9:31 AM, kept", "Promised by 9:15 AM, kept"]
  })
}

test "the form says how many addresses a post will go to, counting each once" {
  play(() => {
    (ann, _) = invited("ann")
    (a, b) = (opened(ann, 30, "A"), opened(ann, 30, "B"))
    for name in ["pat", "sam"] { follow(name, a) }
    _ = asked("kim", a)
    tabs = [
      ann.open_tab("/desk/incidents/{a}"),
      ann.open_tab("/desk/incidents/{b}"),
      ann.open_tab("/desk/new"),
    ]
    expect tabs[1].texts(css("footer .audience")) == ["Will be mailed to 0 addresses"]
    follow("pat")
    wait(3s)
    expect tabs.flat_map(tab => tab.texts(css("footer .audience")))
      == ["2 addresses", "1 address", "1 address"].map(count => "Will be mailed to {count}")
    expect tabs.all(tab => not tab.screen().contains("pat@"))
  })
}

test "an impact that's hidden by choosing Resolved doesn't go on the record" {
  play(() => {
    (ann, _) = invited("ann")
    tab = ann.open_tab("/desk/incidents/{opened(ann, 15)}")
    tab.type(text_field, "It was only a blip.")
    tab.click("Major outage")
    tab.click("Resolved")
    expect not tab.is_visible("Major outage")
    tab.click("Publish and close")
    tab.click("Close it")
    expect open_tab("/record").texts(css("tbody .badge")) == ["Degraded"]
  })
}

test "a time that has passed is refused, and what was typed stays" {
  play(() => {
    (ann, _) = invited("ann")
    tab = ann.open_tab("/desk/incidents/{opened(ann, 15)}")
    tab.click("A set time")
    tab.type("Time of the next update", "2027-03-01T09:01")
    tab.type(text_field, "Still looking.")
    wait(90s)
    tab.click("Publish")
    expect tab.is_visible("That time has already passed. Promise a later one.")
    expect tab.value(text_field) == "Still looking."
  })
}

test "a page that has been open for hours still suggests a time that's to come" {
  play(() => {
    (ann, _) = invited("ann")
    tab = ann.open_tab("/desk/incidents/{opened(ann, 15)}")
    scenarios.move_clock(5h)
    wait(2s)
    tab.click("A set time")
    expect tab.value("Time of the next update") == "2027-03-01T18:00"
  })
}

test "each promise that the form offers is counted from now, however old the page is" {
  play(() => {
    (ann, _) = invited("ann")
    id = opened(ann, 15)
    (tab, pause) = (ann.open_tab("/desk/incidents/{id}"), each(1h, 4h, 48h))
    offers = [
      ("A set time", 4h),
      ("15 min", 15m),
      ("30 min", 30m),
      ("1 hour", 1h),
      ("2 hours", 2h),
      ("A set time", 4h),
    ]
    for (offer, allowed) in offers {
      scenarios.move_clock(pause)
      wait(2s)
      tab.type(text_field, "Still looking.")
      tab.click(offer)
      tab.click("Publish")
      expect published(id).next_due() == Clock.now().round_down(1m) + allowed
    }
  })
}

test "a time that was typed comes back after a reload, in place of the suggestion" {
  play(() => {
    (ann, _) = invited("ann")
    tab = ann.open_tab("/desk/incidents/{opened(ann, 15)}")
    tab.type(text_field, "Still looking.")
    tab.click("A set time")
    tab.type("Time of the next update", "2027-03-01T11:20")
    tab.reload()
    expect tab.value(text_field) == "Still looking."
    expect tab.value("Time of the next update") == "2027-03-01T11:20"
  })
}

test "a colleague's post holds up a draft until it's been read, even after a reload" {
  play(() => {
    ((ann, _), (bo, _)) = (invited("ann"), invited("bo"))
    id = opened(ann, 15)
    tab = ann.open_tab("/desk/incidents/{id}")
    tab.type(text_field, "No news yet.")
    catch_up(bo, id)
    bo.send(Server.posting.publish(id, promising(30, "It's the cache.")))
    expect becomes_true(2s, () => tab.is_visible("Read bo's post before you publish."))

    tab.reload()
    expect tab.is_disabled("Publish")
      and tab.texts(css(".unread .post-text")) == ["It's the cache."]
    expect tab.has_text(css(".unread"), "Degraded · bo")
    tab.click("I've read this")
    wait(1s)
    tab.click("Publish")
    expect tab.texts(css(".post-text")) == ["No news yet.", "It's the cache.", "We're on it."]
  })
}

test "on a phone, unread posts are announced above the form, with a way to jump to them" {
  play(() => {
    ((ann, _), (bo, _)) = (invited("ann"), invited("bo"))
    tab = bo.open_tab("/desk/incidents/{opened(ann, 15)}")
    tab.resize(360, 740)
    expect tab.is_visible("1 unread post")
    [notice, form, posts] =
      tab.bounding_boxes(css(".unread-notice, form.card, .unread")) else panic("one is missing")
    expect notice.y < form.y < 740.0 < posts.y
    tab.resize(1280, 800)
    expect not tab.is_visible("1 unread post")

    tab.resize(360, 740)
    tab.click("Jump to unread")
    wait(1s)
    expect tab.is_focused(css(".unread")) and 0.0 <= tab.bounding_boxes(css(".unread"))[0].y < 370.0
    tab.click("I've read this")
    expect not tab.is_visible("1 unread post")
  })
}

test "a draft takes up a colleague's stage and impact, so it doesn't quietly undo them" {
  play(() => {
    ((ann, _), (bo, _)) = (invited("ann"), invited("bo"))
    id = opened(bo, 15)
    tab = ann.open_tab("/desk/incidents/{id}")
    tab.type(text_field, "More soon.")
    bo.send(Server.posting.publish(id, Update {
      ..promising(30),
      stage: :identified,
      impact: :major_outage,
    }))

    wait(2s)

    // The first press is stopped, since she may have been reaching for it before Bo's post came.
    tab.click("I've read this")
    expect tab.is_visible("Read the 2 new posts before you publish.")
    wait(1s)
    tab.click("I've read this")
    expect tab.is_enabled("Publish")
      and tab.is_checked("Identified")
      and tab.is_checked("Major outage")
  })
}

test "a post that's overtaken on its way is refused, and its text isn't lost" {
  play(() => {
    ((ann, _), (bo, _)) = (invited("ann"), invited("bo"))
    id = opened(ann, 15)
    catch_up(bo, id)
    tab = ann.open_tab("/desk/incidents/{id}")
    tab.type(text_field, "No news yet.")
    tab.set_network(:late_request(2s))
    tab.click("Publish")

    (update, refusal) = each((promising(30), "Read theirs first."), (closing(), "has been closed"))
    bo.send(Server.posting.publish(id, update))
    expect becomes_true(5s, () => tab.has_text(css("body"), refusal))
    expect tab.screen().contains("No news yet.") and published(id).posts.size == 2
  })
}

test "a post is published once, whatever the network does" {
  play(() => {
    (ann, _) = invited("ann")
    id = opened(ann, 15)
    tab = ann.open_tab("/desk/incidents/{id}")
    tab.type(text_field, "No news yet.")
    tab.set_network(each(:lost_request(1), :lost_reply(1), :repeat(5s)))
    tab.click("Publish")
    wait(45s)
    expect published(id).posts.size == 2 and tab.value(text_field) == ""
  })
}

test "every screen fits a phone, even with a title that has no spaces" {
  set_time_limit(2m)
  play(() => {
    (meg, _) = invited("meg", :manager)
    meg.send(Server.posting.publish(opened(meg, 15, "w".repeat(120)), closing()))
    id = meg.send(Server.posting.open("w".repeat(120), promising(2_000, "w".repeat(2_000))))
    _ = meg.send(Server.service.rename(Edit.of("Next Update By", "w".repeat(40))))
    tab = meg.open_tab("/")
    tab.resize(360, 740)
    for address in [
      "/",
      "/record",
      "/incidents/{id}",
      "/desk",
      "/desk/new",
      "/desk/incidents/{id}",
      "/people",
    ] {
      tab.visit(address)
      expect not tab.overflows_horizontally(css("html, .ticket"))
    }
  })
}
