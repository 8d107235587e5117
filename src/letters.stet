// What followers are mailed. Nothing here is given the State, so it can't give away the team.
import ./mailing { Message }

// `title` is none for all incidents. A browser doesn't send what follows a # to any server, so the
// code stays out of access logs.
pub fn confirmation(service_name: Str, site_url: Href, title: Str?, code: Str) -> Message {
  link: Href = "{site_url}/follow#{code}"
  topic: Text = if title is some(named) { "the incident \"{named}\"" } else { "all incidents" }
  Message {
    subject: "Confirm that you want updates from {service_name}",
    text: """
      {link}

      To follow {topic} at {service_name} by mail, open that link within 24 hours and press Confirm.

      If you didn't ask for this, ignore it.

      """,
  }
}
