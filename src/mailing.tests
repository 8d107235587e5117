// Scenes read their mail with these.
import server/scenarios { Behavior, Checkpoint }

pub fn mail_to(name: Str, since: Checkpoint) -> List<Text> {
  since.outgoing_calls("MAIL {name}@example.com").map(call => call.body.lines().join("\n"))
}

pub fn stop_relay() {
  scenarios.set_peer_behavior("smtp", Behavior { response: :down }, optional: true)
}

pub fn start_relay() {
  scenarios.set_peer_behavior("smtp", Behavior {}, optional: true)
}
