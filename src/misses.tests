import server/scenarios { checkpoint, kill, move_clock, start, wait }
import ./helpers/inbox { mail_to, miss }
import ./helpers/incidents { closing, hand, opened, promising }
import ./helpers/relay {
  Relay, Script, play_with_relay, put_off_then_hold, start_relay, stop_relay,
}
import ./helpers/team { invited, signed_in }
import ./main { play }
import ./people
import ./posting

with scenarios, Relay = Script {}

test "a miss is mailed once to its owner and each manager who can sign in, whatever the clock does" {
  play(() => {
    (admin, (meg, _), (ann, _), (_, mo_id)) =
      (signed_in("admin"), invited("meg", :manager), invited("ann"), invited("mo", :manager))
    admin.send(Server.people.set_disabled(mo_id, true))
    admin.send(Server.people.invite("cy", "cy@example.com", :manager))
    is_anns = each(false, true)
    (id, since) = (opened(if is_anns { ann } else { meg }, 15, "Login"), checkpoint())
    (team, expected) =
      (["admin", "meg", "ann", "mo", "cy"], [1, 1, if is_anns { 1 } else { 0 }, 0, 0])
    wait(890s)
    expect team.all(name => mail_to(name, since, miss).size == 0)
    wait(20s)
    expect team.map(name => mail_to(name, since, miss).size) == expected
    expect mail_to("admin", since)[0].lines().filter(line => not line.is_blank()) == [
      "We've missed a promised update: Login",
      "The next update is 1 min late.",
      "https://app.example/desk/incidents/{id}",
    ]

    wait(7m)
    kill()
    move_clock(-12m)
    start([])
    wait(15m)
    expect team.map(name => mail_to(name, since, miss).size) == expected
  })
}

test "a second promise has its own mail, even for the same time" {
  play(() => {
    admin = signed_in("admin")
    (id, since) = (opened(admin, 1), checkpoint())
    wait(2m)
    move_clock(-2m)
    admin.send(Server.posting.publish(id, promising(1)))
    wait(2m)
    expect mail_to("admin", since, miss).size == 2
  })
}

test "mail about a miss is dropped if a post comes before it's sent" {
  play(() => {
    (ann, _) = invited("ann")
    (id, since) = (opened(ann, 1), checkpoint())
    stop_relay()
    wait(2m)
    answer = each(none, some(promising(60)), some(closing()))
    if answer is some(update) { ann.send(Server.posting.publish(id, update)) }
    move_clock(each(0s, -1h))
    start_relay()
    wait(1m)
    expect ["ann", "admin"].all(
      name => mail_to(name, since, miss).size == (if answer is none { 1 } else { 0 })
    )
  })
}

test "mail about a miss that's put off and then kept waiting is dropped if a post comes meanwhile" {
  play_with_relay(() => {
    (ann, _) = invited("ann")
    (id, since, is_answered) = (opened(ann, 15), checkpoint(), each(true, false))
    wait(14m)
    put_off_then_hold("admin")
    if is_answered { ann.send(Server.posting.publish(id, promising(30))) }
    wait(10s)
    Relay.release()
    wait(5m)
    expect mail_to("admin", since, miss).size == (if is_answered { 0 } else { 1 })
  })
}

test "mail about a miss that's held up goes to those whom it concerns by then" {
  play(() => {
    (admin, (ann, _), (_, bo_id), (_, meg_id), (_, mo_id)) = (
      signed_in("admin"),
      invited("ann"),
      invited("bo"),
      invited("meg", :manager),
      invited("mo", :manager),
    )
    (id, since) = (opened(ann, 1), checkpoint())
    stop_relay()
    wait(2m)
    hand(admin, id, bo_id)
    admin.send(Server.people.set_role(meg_id, :responder))
    admin.send(Server.people.set_disabled(mo_id, true))
    start_relay()
    wait(1m)
    expect ["admin", "ann", "bo", "meg", "mo"].map(name => mail_to(name, since, miss).size)
      == [1, 0, 1, 0, 0]
  })
}
