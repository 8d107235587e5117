import server/scenarios { Behavior, Checkpoint, checkpoint, move_clock, wait }
import ./following { follow }
import ./people { invited }
import ./posting { opened }
import ./scripted_relay { Relay, Script, play_with_relay, put_off_then_hold }
import ./updates { closing, promising }

with scenarios, Relay = Script {}

// ## Scenes read their mail with these

pub fn mail_to(name: Str, since: Checkpoint) -> List<Text> {
  since.outgoing_calls("MAIL {name}@example.com").map(call => call.body.lines().join("\n"))
}

pub fn stop_relay() {
  scenarios.set_peer_behavior("smtp", Behavior { response: :down }, optional: true)
}

pub fn start_relay() {
  scenarios.set_peer_behavior("smtp", Behavior {}, optional: true)
}

// ## Mail that goes stale

table Notice  | name_to: Str | words: Str     | comes_after: Duration {
  late_notice | "pat"        | "We're late"   | 20m
  miss        | "admin"      | "We've missed" | 15m
}

type Answer = silence | new_promise | close

test "mail about a promise arrives just if that's unanswered when the relay is ready for its text" {
  set_time_limit(5m)
  play_with_relay(() => {
    (notice, answer) = (each(Notice.all), each(Answer.all))
    (ann, _) = invited("ann")
    (id, since) = (opened(ann, 15), checkpoint())
    follow("pat", id)
    wait(5s)
    move_clock(notice.comes_after - 15s)
    put_off_then_hold(notice.name_to, times: each(0..=3), step: each(:recipient, :data))
    match answer {
      :silence => {}
      :new_promise => ann.send(Server.posting.publish(id, promising(60)))
      :close => ann.send(Server.posting.publish(id, closing()))
    }

    wait(10s)
    Relay.release()
    wait(1m)
    expect mail_to(notice.name_to, since).count(text => text.contains(notice.words))
      == (if answer == :silence { 1 } else { 0 })
  })
}
