import server/scenarios { Behavior, checkpoint, kill, start, wait }
import ../share/incident { incident_with }
import ./helpers/inbox { handover, mail_to, miss, reminder, subjects_to }
import ./helpers/incidents { closing, hand, opened, promising }
import ./helpers/relay {
  Relay, Script, Step, everyone, play_with_relay, put_off_then_hold, start_relay, stop_relay,
}
import ./helpers/team { invited }
import ./helpers/times { nine, wait_until }
import ./main { play }
import ./people
import ./posting
import ./updates { Update }

with scenarios, Relay = Script {}

test "the owner is reminded once, five minutes ahead, even after a restart" {
  play(() => {
    (ann, _) = invited("ann")
    (id, since) = (opened(ann, 8, "Login"), checkpoint())
    kill()
    start([])
    wait(170s)
    expect mail_to("ann", since).is_empty()
    wait(9m)
    expect subjects_to("ann", since) == [reminder, miss]
    expect mail_to("ann", since)[0].lines().filter(line => not line.is_blank()) == [
      "You owe customers an update: Login",
      "The next update is due in 5 min.",
      "https://app.example/desk/incidents/{id}",
    ]
  })
}

test "there's no reminder of a promise that's been answered, or was only just made" {
  play(() => {
    (ann, _) = invited("ann")
    (id, since) = (opened(ann, 8), checkpoint())
    (update, expected): (Update, List<Text>) =
      each((promising(60), []), (promising(4), [miss]), (closing(), []))
    ann.send(Server.posting.publish(id, update))
    wait(9m)
    expect subjects_to("ann", since) == expected
  })
}

test "a new owner is told of the handover, and gets the reminders" {
  play(() => {
    ((ann, _), (_, bo_id), (meg, _)) = (invited("ann"), invited("bo"), invited("meg", :manager))
    (id, since) = (opened(ann, 60, "Login"), checkpoint())
    hand(meg, id, bo_id)
    wait(10s)
    expect mail_to("bo", since) is [only] and only.starts_with("{handover}: Login")
    ann.send(Server.posting.publish(id, promising(8)))
    wait(4m)
    expect mail_to("bo", since).size == 2 and mail_to("ann", since).is_empty()
  })
}

test "a reminder that an outage has held up says how late the update is by now" {
  play(() => {
    (_, since) = (opened(invited("ann").0, 8), checkpoint())
    kill()
    wait(10m)
    start([])
    wait(10s)
    expect mail_to("ann", since).last()?.contains("The next update is 3 min late.") == true
  })
}

test "someone who has left gets no reminder" {
  play(() => {
    ((ann, ann_id), (meg, _)) = (invited("ann"), invited("meg", :manager))
    (_, since) = (opened(ann, 8), checkpoint())
    meg.send(Server.people.set_disabled(ann_id, true))
    wait(4m)
    expect mail_to("ann", since).is_empty()
  })
}

test "a reminder that the mail relay has held up is sent only if it's still owed" {
  play(() => {
    (ann, _) = invited("ann")
    id = opened(ann, 6)
    scenarios.set_peer_behavior("smtp", Behavior { response: :down })
    wait(2m)
    is_answered = each(true, false)
    if is_answered { ann.send(Server.posting.publish(id, promising(60))) }

    since = checkpoint()
    scenarios.set_peer_behavior("smtp", Behavior {}, optional: true)
    wait(10m)
    expected: List<Text> = if is_answered { [] } else { [miss, reminder] }
    expect subjects_to("ann", since).sorted() == expected
  })
}

test "a reminder and a handover's mail come within a minute of the relay taking mail again" {
  play_with_relay(() => {
    ((bo, _), (_, cy_id), (meg, _)) = (invited("bo"), invited("cy"), invited("meg", :manager))
    (_, other_id, since) = (opened(bo, 15), opened(meg, 120), checkpoint())
    (reply, step, trouble_lasts) = each(
      ("451 4.3.0 Try again later", Step.recipient, 10s),
      ("421 4.3.2 Not now", Step.recipient, 140s),
      ("421 4.3.2 Not now", Step.greeting, 140s),
    )
    wait(9m)
    Relay.answer(everyone, reply, step)
    wait(1m)
    hand(meg, other_id, cy_id)
    wait(trouble_lasts)
    Relay.mend()
    wait(1m)
    expect subjects_to("bo", since) == [reminder]
    expect subjects_to("cy", since) == [handover]
  })
}

test "a dozen handovers all come within a minute of an outage's end, whenever that is" {
  set_time_limit(5m)
  play_with_relay(() => {
    ((_, bo_id), (meg, _)) = (invited("bo"), invited("meg", :manager))
    since = checkpoint()
    Relay.answer(everyone, each("421 4.3.2 Not now", "554 5.7.1 Denied"), each(:greeting, :sender))
    for _ in 0..12 { hand(meg, opened(meg, 600), bo_id) }
    wait(13s * each(1..=16))
    Relay.mend()
    wait(1m)
    expect mail_to("bo", since).size == 12
  })
}

test "a reminder that's kept waiting is dropped by a post, even one that promises the same time" {
  play_with_relay(() => {
    (ann, _) = invited("ann")
    (id, since) = (opened(ann, 15), checkpoint())
    wait(9m)
    put_off_then_hold("ann")

    // It's just after 9:10:30, so these promise 9:45 and 9:15.
    minutes = each(35, 5)
    ann.send(Server.posting.publish(id, promising(minutes)))
    wait(10s)
    Relay.release()
    wait(4m)
    expect subjects_to("ann", since).is_empty()
    wait(25m)
    expect not subjects_to("ann", since).has(reminder)
    wait(30s)
    expect subjects_to("ann", since) == [if minutes == 35 { reminder } else { miss }]
  })
}

test "a handover's mail that's held up counts to the latest promise, and is dropped by a close" {
  play(() => {
    ((ann, _), (_, bo_id), (meg, _)) = (invited("ann"), invited("bo"), invited("meg", :manager))
    (login, search, since) = (opened(ann, 15, "Login"), opened(ann, 15, "Search"), checkpoint())
    wait_until(nine(1))
    stop_relay()
    for id in [login, search] { hand(meg, id, bo_id) }
    wait_until(nine(2))
    ann.send(Server.posting.publish(login, promising(58)))
    ann.send(Server.posting.publish(search, closing()))
    wait_until(nine(3))
    start_relay()
    wait_until(nine(4))
    expect mail_to("bo", since) is [only]
      and only.starts_with("{handover}: Login\n\nThe next update is due in 57 min.")
    expect mail_to("ann", since).is_empty()
  })
}

test "a reminder that's held up goes to whoever owns the incident by then" {
  play(() => {
    ((ann, _), (_, bo_id), (meg, _)) = (invited("ann"), invited("bo"), invited("meg", :manager))
    (id, since) = (opened(ann, 15, "Login"), checkpoint())
    wait_until(nine(9))
    stop_relay()
    wait_until(nine(11))
    hand(meg, id, bo_id)
    wait_until(nine(12))
    start_relay()
    wait_until(nine(13))
    expect subjects_to("bo", since).sorted() == [handover, reminder]
    expect mail_to("ann", since).is_empty()
  })
}

test "a promise that's made with six minutes to go has a reminder, and one with five has none" {
  play(() => {
    (ann, _) = invited("ann")
    (_, _, since) = (opened(ann, 5, "Login"), opened(ann, 6, "Search"), checkpoint())
    wait_until(nine(4) + 50s)
    expect mail_to("ann", since) is [only]
      and only.starts_with("{reminder}: Search\n\nThe next update is due in 5 min.")
  })
}

test "a saved reminder goes by its count of posts, and by its time only if it has no count" {
  (counted, uncounted) = (
    json.decode<Alert>(
      `{"incident_id":"a","reason":{"due_soon":"1970-01-01T00:15:00Z"},"post_count":1}`
    ),
    json.decode<Alert>(`{"incident_id":"a","reason":{"due_soon":"1970-01-01T00:15:00Z"}}`),
  )
  (times, expected): (List<(Int, Int?)>, (Bool, Bool)) = each(
    ([(0, 15)], (true, true)),
    ([(0, 15), (11, 15)], (false, true)),
    ([(0, 15), (11, 30)], (false, false)),
    ([(0, 15), (11, none)], (false, false)),
  )
  incident = incident_with(times)
  expect (counted.mail().lifetime.covers(incident), uncounted.mail().lifetime.covers(incident))
    == expected
}
