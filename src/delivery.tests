import test_tabs
import server/scenarios { anonymous, checkpoint, kill, move_clock, start, wait }
import ./following
import ./helpers/followers { ask_as, asked, follow, use_link }
import ./helpers/inbox { heard_by, mail_to, mailed_code, miss }
import ./helpers/incidents {
  admin_closes, admin_opens, admin_posts, catch_up, closing, hand, opened, promising,
}
import ./helpers/relay {
  Relay, Script, play_with_relay, put_off_then_hold, start_relay, stop_relay,
}
import ./helpers/team { invited, signed_in }
import ./helpers/times { nine, wait_until }
import ./main { play }
import ./posting

with scenarios, Relay = Script {}

test "Pat follows one incident from Berlin, and gets its three posts" with test_tabs {
  play(() => {
    (zelda, _) = invited("zelda")
    id = opened(zelda, 15, "Login")
    (tab, since) = (test_tabs.open_blank_tab(), checkpoint())
    tab.set_time_zone("Europe/Berlin")
    tab.visit("/incidents/{id}")
    tab.type("Your email", "pat@example.com")
    tab.click("Follow")
    move_clock(5m)
    tab.visit("/follow#{mailed_code("follow", "pat", since)}")
    tab.click("Confirm")
    tab.close()
    wait(570s)
    zelda.send(Server.posting.publish(id, promising(16)))
    wait(18m)
    zelda.send(Server.posting.publish(id, closing()))
    _ = opened(zelda, 15, "Search")
    wait(5m)

    [_, first, second, last] = mail_to("pat", since) else panic("that isn't three after the link")
    expect first.contains("Next update by 1 March 2027, 10:15 CET (Europe/Berlin).")
    expect second.contains(", kept.\nNext update by 1 March 2027, 10:30 CET (Europe/Berlin).")
    expect last.contains(
      ", 3 min late.\nThis incident's promises: 1 of 2 kept, 3 minutes late in all."
    )
    expect [first, second, last].all(
      it => it.contains("https://app.example/incidents/{id}") and not it.contains("zelda")
    )
  })
}

test "times are in the zone of the browser that last confirmed, or else UTC" {
  play(() => {
    use_link(asked("pat"), "Europe/Berlin")
    (zone, expected): (Text?, Text) = each(
      ("Asia/Tokyo", "18:15 JST (Asia/Tokyo)"),
      ("Mars/Olympus", "09:15 UTC"),
      (none, "09:15 UTC"),
    )
    use_link(asked("pat"), zone)
    (since, _) = (checkpoint(), admin_opens("A", 15))
    wait(5s)
    expect mail_to("pat", since)[0].contains("Next update by 1 March 2027, {expected}.")
  })
}

test "only someone who confirms in time gets a post, which is the closing one if it's over" {
  play(() => {
    (id, since) = (admin_opens("A"), checkpoint())
    (_, lees, sams, spare) =
      (asked("kim", id), asked("lee", id), asked("sam", id), asked("sam", id))
    admin_posts(id, "1")
    admin_closes(id)
    move_clock(1h)
    use_link(sams)
    wait(5s)
    expect use_link(sams) fails _
    use_link(spare)
    move_clock(24h)
    expect use_link(lees) fails e and e.message.starts_with("This link no longer works.")
    wait(5s)
    expect ["kim", "lee", "sam"].map(name => heard_by(name, since).join(", ")) == ["", "", "A: end"]
  })
}

test "someone who follows an incident both ways gets each post once" {
  play(() => {
    (a, b) = (admin_opens("A"), admin_opens("B"))
    admin_posts(b, "1")
    since = checkpoint()
    follow("pat", a)
    wait(5s)
    asking_again = checkpoint()
    anonymous().send(Server.following.ask(none, " PAT@example.com "))
    use_link(mailed_code("follow", "pat", asking_again))
    wait(5s)
    expect heard_by("pat", since) == ["A: 0", "B: 1"]
    admin_posts(a, "1")
    _ = admin_opens("C")
    wait(5s)
    expect heard_by("pat", since)[2..].sorted() == ["A: 1", "C: 0"]
  })
}

test "a link to a closed incident leaves them with one closing post, whenever they followed all" {
  play(() => {
    (since, turn) = (checkpoint(), each(0..5))
    if turn == 0 { follow("pat") }
    id = admin_opens("A")
    if turn == 1 { follow("pat") }
    code = asked("pat", id)
    if turn == 2 { follow("pat") }
    admin_closes(id)
    if turn == 3 { follow("pat") }
    wait(5s)
    use_link(code)
    if turn == 4 { follow("pat") }
    wait(5s)
    expect heard_by("pat", since).join(", ") == (if turn < 3 { "A: 0, A: end" } else { "A: end" })
  })
}

test "posts that an outage has held up come in order, with nothing about the miss between them" {
  play(() => {
    id = admin_opens("A", 15)
    follow("pat", id)
    wait(5m)
    stop_relay()
    since = checkpoint()
    wait(5m)
    admin_posts(id, "1", 10)
    wait(1170s)
    admin_posts(id, "2", 16)
    wait(630s)
    admin_closes(id)
    wait(10m)
    kill()
    start([])
    wait(each(10m, 24h))
    start_relay()
    wait(2m)
    expect heard_by("pat", since) == ["A: 1", "A: 2", "A: end"]
    expect mail_to("pat", since)[2].contains("2 of 3 kept, 10 minutes late in all.")
    expect since.outgoing_calls("MAIL").size == 3
  })
}

test "a crash may repeat a mail, but loses none and keeps their order" {
  play(() => {
    (id, admin) = (admin_opens("A"), signed_in("admin"))
    follow("pat", id)
    wait(5s)
    since = checkpoint()
    stop_relay()
    admin_posts(id, "1")
    (same_call, publishing) = (
      admin.with_header("idempotency-key", "second-post"),
      Server.posting.publish(id, promising(600, "2")),
    )
    start_relay()
    simulate(() => {
      _ = same_call.post_call(publishing)
      wait(5s)
    })

    same_call.send(publishing)
    wait(20m)
    heard = heard_by("pat", since)
    expect heard == heard.sorted() and Set.of(heard) == Set.of(["A: 1", "A: 2"])
  })
}

test "a post waits for a relay that's set up wrongly, and is only skipped for a bad address" {
  play_with_relay(() => {
    for name in ["pat", "kim", "joe", "lee"] { follow(name) }
    Relay.answer("pat", "554 5.7.1 Relay access denied", :recipient)
    Relay.answer("kim", "553 5.7.1 Sender address rejected", :recipient)
    Relay.answer("joe", "550 5.1.1 No such user", :recipient)
    (since, id) = (checkpoint(), admin_opens("A", 60))
    wait(1s)
    expect heard_by("lee", since) == ["A: 0"]
    wait(5m)
    start([])
    wait(5m)
    Relay.mend()
    wait(1m)
    admin_posts(id, "1")
    wait(2m)
    expect ["pat", "kim", "lee"].all(name => heard_by(name, since) == ["A: 0", "A: 1"])
    expect heard_by("joe", since) == ["A: 1"]
  })
}

// ## Late notices

test "a follower is told once, five minutes after the promised time, whatever the clock does" {
  play(() => {
    id = opened(invited("meg", :manager).0, 15, "A")
    follow("pat", id)
    follow("sam", admin_opens("B"))
    wait(5s)
    since = checkpoint()
    wait(1185s)
    expect mail_to("pat", since).is_empty()
    wait(20s)
    expect heard_by("pat", since) == ["A: late"]
    expect mail_to("pat", since)[0].contains("promised by 1 March 2027, 09:15 UTC.")

    wait(110s)
    kill()
    move_clock(-12m)
    start([])
    wait(15m)
    expect heard_by("pat", since) == ["A: late"] and heard_by("sam", since).is_empty()
    expect mail_to("meg", since, miss).size == 1

    catch_up(signed_in("admin"), id)
    admin_posts(id, "1", 1)
    wait(7m)
    expect heard_by("pat", since) == ["A: late", "A: 1", "A: late"]
  })
}

test "someone who confirms after a late notice doesn't get that one, but gets the next" {
  play(() => {
    (id, since) = (admin_opens("A", 15), checkpoint())
    follow("pat", id)
    wait_until(nine(22))
    expect heard_by("pat", since) == ["A: 0", "A: late"]
    follow("kim", id)
    wait_until(nine(25))
    admin_posts(id, "1", 5)
    wait_until(nine(36))
    expect heard_by("kim", since) == ["A: 0", "A: 1", "A: late"]
    expect mail_to("kim", since)[1].contains("Next update by 1 March 2027, 09:15 UTC.")
    expect heard_by("pat", since) == ["A: 0", "A: late", "A: 1", "A: late"]
  })
}

test "a late notice that's held up comes after the posts before it" {
  play(() => {
    follow("pat")
    since = checkpoint()
    stop_relay()
    id = admin_opens("A", 1)
    wait(7m)
    admin_posts(id, "1", 1)
    kill()
    wait(9m)
    start([])
    wait(10s)
    move_clock(each(0s, -24h))
    start_relay()
    wait(2m)
    expect heard_by("pat", since) == ["A: 0", "A: 1", "A: late"]
  })
}

test "a late notice that's put off and then kept waiting is dropped if a post comes meanwhile" {
  play_with_relay(() => {
    id = admin_opens("A", 15)
    follow("pat", id)
    wait(19m)
    (since, is_answered) = (checkpoint(), each(true, false))
    put_off_then_hold("pat")
    if is_answered { admin_posts(id, "1") }
    wait(10s)
    Relay.release()
    wait(5m)
    expect heard_by("pat", since) == [if is_answered { "A: 1" } else { "A: late" }]
  })
}

test "mail that the relay puts off or drops is tried again, in order" {
  play(() => {
    follow("pat")
    scenarios.set_peer("smtp", each(:status(451), :drop, :stall))
    id = admin_opens("A")
    admin_posts(id, "1")
    wait(3m)
    since = checkpoint()
    start_relay()
    wait(15m)
    expect heard_by("pat", since) == ["A: 0", "A: 1"]
  })
}

test "5,000 followers each get a post once, and hold up neither team mail nor a link" {
  set_time_limit(10m)
  play(() => {
    (_, bo_id) = invited("bo")
    for number in 0..5_000 {
      follow("fan{number}")
      if number % 100 == 99 { move_clock(1h) }
    }

    (since, id) = (checkpoint(), admin_opens("A"))
    hand(signed_in("admin"), id, bo_id)
    ask_as("kim")
    wait(9m)
    recipients = since.outgoing_calls("MAIL").map(call => call.header("to"))
    expect recipients.size == 5_002 and Set.of(recipients).size == 5_002
    expect ["bo", "kim"].all(name => recipients[..2_500].has("{name}@example.com"))
  })
}
