// What followers are mailed. Nothing here is given the State, so it can't give away the team.
import tzdata
import ../share/incident { Incident }
import ../share/promises { minutes_late, on_record }
import ./mailing { Message }

// `title` is none for all incidents. A browser doesn't send what follows a # to any server, so the
// code stays out of access logs.
pub fn confirmation(service_name: Str, site_url: Href, title: Str?, code: Str) -> Message {
  link: Href = "{site_url}/follow#{code}"
  topic: Text = if title is some(named) { "the incident \"{named}\"" } else { "all incidents" }
  Message {
    subject: "Confirm that you want updates from {service_name}",
    text: """
      {link}

      To follow {topic} at {service_name} by mail, open that link within 24 hours and press Confirm.

      If you didn't ask for this, ignore it.

      """,
  }
}

// A post, or the notice that its promise is late, by the post's position in its incident.
pub type Letter = post(Int) | late(Int)

// What a letter needs besides its incident.
pub data Letterhead { service_name: Text, site_url: Href, zone: Text, stop_code: Text }

pub fn write(head: Letterhead, id: Str, incident: Incident, letter: Letter) -> Message {
  (topic, news) = match letter {
    :post(position) =>
      (incident.posts[position].stage.label, post_text(incident, position, head.zone))
    :late(position) => ("Update overdue", late_text(incident, position, head.zone))
  }

  page_link: Href = "{head.site_url}/incidents/{id}"
  stop_link: Href = "{head.site_url}/stop#{head.stop_code}"
  Message {
    subject: "[{head.service_name}] {topic}: {incident.title}",
    text: """
      {head.service_name}: {incident.title}

      {news}

      All updates: {page_link}
      Stop following: {stop_link}

      """,
  }
}

fn post_text(incident: Incident, position: Int, zone: Str) -> Text {
  post = incident.posts[position]
  minutes = minutes_late(post)
  var text: Text = post.stage.label
  if post.stage != :resolved { text.add(" · {post.impact.label}") }

  // As in the timeline, a post that only just missed its promise mustn't look punctual.
  text.add("\nPosted {time_text(post.at, zone, has_seconds: minutes > 0)}\n\n{post.text}\n\n")
  if post.was_due is some(due) {
    verdict: Text = if minutes > 0 { "{minutes} min late" } else { "kept" }
    text.add("Promised by {time_text(due, zone)}, {verdict}.\n")
  }

  if post.next_due is some(due) {
    text.add("Next update by {time_text(due, zone)}.")
  } else {
    score = on_record(incident)
    text.add("This incident's promises: {score.kept} of {score.promise_count()} kept, ")
    text.add("{score.minutes_late.with_noun("minute", "minutes")} late in all.")
  }

  text
}

fn late_text(incident: Incident, position: Int, zone: Str) -> Text {
  due = incident.posts[position].next_due else panic("only a promise can be late")
  "We're late with the update that we promised by {time_text(due, zone)}. We're sorry."
}

// The abbreviation tells apart the two hours that share their times when the clocks go back.
fn time_text(at: Moment, zone_name: Str, has_seconds: Bool = false) -> Text {
  zone = tzdata.load(zone_name) else panic("a zone is checked before it's saved")
  shown = zone.format(if has_seconds { "%-d %B %Y, %T %Z" } else { "%-d %B %Y, %R %Z" }, at)
  if zone_name == "UTC" { shown } else { "{shown} ({zone_name})" }
}
