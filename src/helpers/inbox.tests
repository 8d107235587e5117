// Reading the mail that has reached the relay since a checkpoint.
import server/scenarios { Checkpoint, OutgoingCall, becomes_true }

// The subjects of the team's mail, which its text begins with too.
pub const handover = "An incident has been handed to you"
pub const reminder = "You owe customers an update"
pub const miss = "We've missed a promised update"

fn inbox(name: Str, since: Checkpoint) -> List<OutgoingCall> {
  since.outgoing_calls("MAIL {name}@example.com")
}

// The text of each of their mails that begins with `opening`, oldest first.
pub fn mail_to(name: Str, since: Checkpoint, opening: Str = "") -> List<Text> {
  texts = inbox(name, since).map(call => call.body.lines().join("\n"))
  texts.filter(text => text.starts_with(opening))
}

pub fn subjects_to(name: Str, since: Checkpoint) -> List<Text> {
  inbox(name, since).map(call => call.header("subject"))
}

// For each of their mails as a follower, the title and the post's text, or "late" for a notice.
pub fn heard_by(name: Str, since: Checkpoint) -> List<Text> {
  mail_to(name, since).filter(text => text.contains("/stop#")).map(text => {
    lines = text.lines()
    title = lines[0].strip_prefix("Next Update By: ") else panic("it doesn't name the service")
    "{title}: {if lines[2].starts_with("We're late") { "late" } else { lines[5] }}"
  })
}

// The code in their newest link to this screen, which is "reset", "follow" or "stop".
pub fn newest_code(screen: Str, name: Str, since: Checkpoint) -> Text? {
  text = mail_to(name, since).join("\n")
  copy text.lines().filter_map(line => line.cut_text("/{screen}#").1.map(code => Text(code))).last()
}

// The same, for a link that may still be on its way.
pub fn mailed_code(screen: Str, name: Str, since: Checkpoint) -> Text {
  expect becomes_true(20s, () => newest_code(screen, name, since) is not none)
  newest_code(screen, name, since) else panic("it has just come")
}
