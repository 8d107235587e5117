// Opening incidents, posting on them and handing them over.
import calls { Seen }
import server/scenarios { TestClient, anonymous }
import ../../share/incident { Incident, PostText, Title }
import ../handovers { HandoverNote }
import ../no_news { Offer }
import ../posting
import ../status
import ../updates { Update }
import ./team { signed_in }

pub fn promising(minutes: Int, text: PostText = "We're on it.") -> Update {
  Update { text, stage: :investigating, impact: :degraded, next: :in_minutes(minutes) }
}

pub fn closing(text: PostText = "It's fixed.") -> Update {
  Update { text, stage: :resolved, impact: :degraded, next: none }
}

// Opens an incident whose next update is due in `minutes`, and returns its id.
pub fn opened(
  responder: TestClient,
  minutes: Int,
  title: Title = "Checkout is failing",
  text: PostText = "We're on it.",
) -> Text {
  responder.send(Server.posting.open(title, promising(minutes, text)))
}

// What a visitor is sent.
pub fn published(id: Str) -> Incident { anonymous().send(Server.status.incident(id)) }

pub fn catch_up(responder: TestClient, id: Str) {
  responder.send(Server.posting.mark_read(id, Seen.of(Int(published(id).posts.size))))
}

// Hands over an incident that hasn't been handed over before.
pub fn hand(manager: TestClient, id: Str, to_id: Str, note: HandoverNote = "") {
  manager.send(Server.handovers.hand_over(id, Seen.of(0), to_id, note))
}

pub fn shown_to(responder: TestClient, id: Str) -> Seen<Offer> {
  Seen.of(responder.send(Server.no_news.offer(id)))
}

pub fn say_no_news(responder: TestClient, id: Str) {
  responder.send(Server.no_news.publish(id, shown_to(responder, id)))
}

// ## Shorthand for scenes about followers
// These don't care who posts, but tell the posts apart by their texts, from "0" to "end".

const far_off = 10_000  // in minutes, so that nothing falls due

pub fn admin_opens(title: Title, minutes: Int = far_off) -> Text {
  opened(signed_in("admin"), minutes, title, "0")
}

pub fn admin_posts(id: Str, text: PostText, minutes: Int = far_off) {
  signed_in("admin").send(Server.posting.publish(id, promising(minutes, text)))
}

pub fn admin_closes(id: Str) {
  signed_in("admin").send(Server.posting.publish(id, closing("end")))
}
