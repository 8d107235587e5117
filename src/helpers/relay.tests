// What a scene can do to the mail relay.
import net
import streams
import tasks
import server/scenarios { Behavior }
import ../main { play_beside }

pub fn stop_relay() {
  scenarios.set_peer_behavior("smtp", Behavior { response: :down }, optional: true)
}

pub fn start_relay() {
  scenarios.set_peer_behavior("smtp", Behavior {}, optional: true)
}

// ## A scripted relay
// This one can refuse mail, or keep it waiting. It passes what it accepts to the usual fake relay,
// so scenes read their mail as they always do.

// Where a reply is given. The relay only knows the recipient at the last three.
pub type Step = greeting | sender | recipient | data | end_of_text

pub shared port Relay = Script { answer, put_off, mend, hold, release, reply_to, is_held, tries }

// Its keys are the names before "@example.com", or `everyone`.
pub data Script {
  objections: Map<Text, (Step, Text)> = Map(),
  put_offs: Map<Text, Int> = Map(),  // how many more tries get a 451
  holds: Map<Text, Step> = Map(),
  try_counts: Map<Text, Int> = Map(),
}

pub const everyone = ""

pub fn Script.answer(edit self, name: Str, reply: Str, step: Step) {
  @objections[name] = (step, reply)
}

pub fn Script.put_off(edit self, name: Str, times: Int) { @put_offs[name] = times }
pub fn Script.mend(edit self) { @objections.clear() }
pub fn Script.hold(edit self, name: Str, step: Step) { @holds[name] = step }
pub fn Script.release(edit self) { @holds.clear() }
pub fn Script.is_held(self, name: Str, step: Step) -> Bool { @holds.get(name) == step }

// How many times the relay has been given them as a recipient.
pub fn Script.tries(self, name: Str) -> Int { @try_counts.get(name) else 0 }

// This is none if the relay has no objection.
pub fn Script.reply_to(edit self, name: Str, step: Step) -> Text? {
  if step == :recipient {
    @try_counts.get_or_insert(name, 0) += 1
    if edit @put_offs.get(name) is some(left) and left > 0 {
      left -= 1
      return "451 4.3.0 Try again later"
    }
  }

  (at, reply) = try (@objections.get(name) else @objections.get(everyone))
  if at == step { reply } else { none }
}

const relay_port = 2525

// Its test needs `with Relay = Script {}`.
pub fn play_with_relay(scene: fn()) {
  _ = scenarios.mail_relay_address("smtp")  // which creates the usual relay
  play_beside(() => serve(), "127.0.0.1:{relay_port}", scene)
}

// Puts off their next mail this many times, and returns once the try after that is being kept
// waiting at `step`.
pub fn put_off_then_hold(name: Str, times: Int = 1, step: Step = :recipient) {
  earlier = Relay.tries(name)
  Relay.put_off(name, times)
  Relay.hold(name, step)
  expect scenarios.becomes_true(10m, () => Relay.tries(name) > earlier + times)
  scenarios.wait(1s)
}

fn serve() {
  listener = net.listen("127.0.0.1", relay_port) catch e { panic("{e}") }
  _ = tasks.workers(
    () => listener.next_client(),
    client => {
      converse(client) catch _ {}  // The server has hung up.
    },
  )
}

fn converse(client: net.Conn) {
  var lines = streams.LineReader.new(1_000), envelope: List<Text> = ["HELO relay"], name = ""
  if not accepts(client, name, :greeting, "220 ready") { return }
  while client.next_line(edit lines) {
    command = lines.line().utf8_lossy()
    if command.starts_with("MAIL") {
      if accepts(client, name, :sender) { envelope.push(command) }
    } else if command.starts_with("RCPT") {
      name = (command.cut('<').1 else "").cut('@').0
      if accepts(client, name, :recipient) { envelope.push(command) }
    } else if command != "DATA" {
      client.add("250 ok\r\n")
    } else if accepts(client, name, :data, "354 go on") {
      var text = ""
      loop {
        if not client.next_line(edit lines) { return }
        if lines.line() == ".".bytes { break }
        text.add("{lines.line().utf8_lossy()}\r\n")
      }

      if accepts(client, name, :end_of_text) { pass_on(envelope + ["DATA", "{text}."]) }
    }
  }
}

fn accepts(client: net.Conn, name: Str, step: Step, approval: Str = "250 ok") -> Bool {
  objection = Relay.reply_to(name, step)
  while objection is none and Relay.is_held(name, step) and tasks.sleep(100ms) is :woke {}
  client.add("{objection else approval}\r\n")
  objection is none
}

fn pass_on(commands: [Text]) {
  peer = net.connect("127.0.0.1", peer_port() else panic("the usual relay has a port"))
  var replies = streams.LineReader.new(1_000)
  _ = peer.next_line(edit replies)
  for command in commands {
    peer.add("{command}\r\n")
    _ = peer.next_line(edit replies)
  }
}

fn peer_port() -> net.Port? {
  net.Port.of(try scenarios.mail_relay_address("smtp").cut(':').1?.to_int())
}
