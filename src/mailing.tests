import server/scenarios { checkpoint, move_clock, wait }
import ./helpers/followers { ask_as, follow }
import ./helpers/inbox { heard_by, mail_to, miss, reminder }
import ./helpers/incidents { admin_opens, admin_posts, closing, hand, opened, promising, published }
import ./helpers/relay { Relay, Script, Step, everyone, play_with_relay, put_off_then_hold }
import ./helpers/team { invited, signed_in }
import ./posting
import ./updates { Update }

with scenarios, Relay = Script {}

// ## Mail that goes stale

table Notice  | name_to: Str | words: Str     | comes_after: Duration {
  late_notice | "pat"        | "We're late"   | 20m
  miss        | "admin"      | "We've missed" | 15m
  reminder    | "ann"        | "You owe"      | 10m
}

type Answer = silence | new_promise | same_promise | close

test "mail about a promise arrives just if that's unanswered when the relay is ready for its text" {
  set_time_limit(5m)
  play_with_relay(() => {
    (notice, answer) = (each(Notice.all), each(Answer.all))
    (ann, _) = invited("ann")
    (id, since) = (opened(ann, 15), checkpoint())
    follow("pat", id)
    wait(5s)
    move_clock(notice.comes_after - 15s)
    put_off_then_hold(notice.name_to, times: each(0..=3), step: each(:recipient, :data))
    match answer {
      :silence => {}
      :new_promise => ann.send(Server.posting.publish(id, promising(60)))
      :same_promise => {
        due = published(id).next_due() else panic("it's open")
        move_clock(due - 4m - Clock.now())  // so that it can be promised again
        ann.send(Server.posting.publish(id, Update { ..promising(1), next: :at(due) }))
      }
      :close => ann.send(Server.posting.publish(id, closing()))
    }

    wait(10s)
    Relay.release()
    wait(1m)
    expect mail_to(notice.name_to, since).count(text => text.contains(notice.words))
      == (if answer == :silence { 1 } else { 0 })
  })
}

// ## Refusals

// Each reply, and whether RFC 3463 says that its codes mean a bad address or a bad mail.
const replies: List<(Text, Bool)> = [
  ("550 5.1.1 No such user", true),
  ("550-5.1.1 No such user.\r\n550 5.1.1 Check for typos.", true),
  ("550 5.1.2 No such domain", true),
  ("553 5.1.3 Bad recipient address syntax", true),
  ("551 5.1.6 User has moved", true),
  ("556 5.1.10 Domain takes no mail", true),
  ("550 5.2.1 Mailbox disabled", true),
  ("552 5.2.3 Message too long for this mailbox", true),
  ("552 5.3.4 Message too big", true),
  ("554 5.6.0 Malformed message", true),
  ("554 5.7.1 Relay access denied", false),
  ("553 5.7.1 Sender address rejected", false),
  ("550 5.1.0 Sender address rejected", false),
  ("501 5.1.7 Bad sender address syntax", false),
  ("553 5.1.8 Sender's domain not found", false),
  ("530 5.7.0 Authentication required", false),
  ("550 5.4.5 Daily sending quota exceeded", false),
  ("552 5.2.2 Mailbox full", false),
  ("550 5.0.0 Refused", false),
  ("550 relay not permitted", false),
  ("553 sorry, that domain isn't in my list of allowed rcpthosts", false),
  ("550 Refused (550 5.1.1 at recipients)", false),
  ("554 looks like spam", false),
  ("450 4.1.1 Address not verified yet", false),
  ("450 5.1.1 Not yet", false),
  ("421 4.3.2 Shutting down", false),
]

test "a post is only lost if the relay has its recipient, and says that the address or mail is bad" {
  set_time_limit(5m)
  play_with_relay(() => {
    follow("pat")
    step = each(Step.all)
    for (reply, is_bad) in replies {
      Relay.answer(everyone, reply, step)
      (since, id) = (checkpoint(), admin_opens("A"))
      wait(20s)
      Relay.mend()
      admin_posts(id, "1")
      wait(1m)
      is_lost = is_bad and step is not :greeting | :sender
      expected: List<Text> = if is_lost { ["A: 1"] } else { ["A: 0", "A: 1"] }
      expect "{reply}: {heard_by("pat", since).join(", ")}" == "{reply}: {expected.join(", ")}"
    }
  })
}

test "addresses that are refused for days hold up nobody else, and then get every post" {
  set_time_limit(5m)
  play_with_relay(() => {
    names = List.filled_by(20, number => "fan{number}")
    for name in names + ["lee"] { follow(name) }
    reply = each("554 5.7.1 Relay access denied", "550 denied", "530 5.7.0 Log in", "421 Busy")
    for name in names { Relay.answer(name, reply, :recipient) }
    (since, id) = (checkpoint(), admin_opens("A"))
    for count, pause in [0s, 7s, 100s, 25h, 100h] {
      wait(pause, jumps: 5)
      admin_posts(id, "{count + 1}")
      wait(1s)
      expect heard_by("lee", since).size == count + 2
    }

    move_clock(each(0s, -24h))
    Relay.mend()
    wait(1m)
    expect names.all(name => heard_by(name, since) == List.filled_by(6, number => "A: {number}"))
  })
}

test "every kind of news comes once, within a minute of the relay taking mail again" {
  set_time_limit(5m)
  play_with_relay(() => {
    ((ann, _), (_, bo_id), admin) = (invited("ann"), invited("bo"), signed_in("admin"))
    follow("pat")
    wait(5s)
    since = checkpoint()
    reply = each("451 4.3.0 Later", "421 4.3.2 Not now", "554 5.7.1 Denied", "550 Denied")
    Relay.answer(everyone, reply, each(Step.all))
    (_, other_id) = (opened(ann, 6), opened(admin, 600))
    hand(admin, other_id, bo_id)
    ask_as("kim")
    move_clock(11m)
    wait(each(5s, 65s, 125s, 8m))
    Relay.mend()
    wait(1m)

    // Ann has a reminder and a miss, and Pat has two posts and a late notice.
    expect ["ann", "bo", "admin", "pat", "kim"].map(name => mail_to(name, since).size)
      == [2, 1, 1, 3, 1]
  })
}
