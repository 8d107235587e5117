// Hands one mail to the relay, for a job.
import error
import logging
import smtp
import server/jobs
import server/mail
import ./mail_settings

pub data Message { subject: Text, text: Text }

// For a queue that calls `send`. News goes stale, so it's tried often, for as long as it's wanted.
pub const retries = jobs.Options { waits: jobs.doubling(1s, 30s), give_up: :not_ever }

// Returns once the mail has been sent, has been refused for good or isn't wanted any more, and
// fails if it's worth another try. A relay can be slow, so `is_wanted` is asked again at the last
// moment.
pub fn send(to: Str, message: Message, is_wanted: fn() -> Bool) {
  if not is_wanted() { return }

  relay = mail_settings.mailer().relay
  match mail.try_send_smtp_if(relay, "", addressed(to, message), () => is_wanted()) {
    :give_up(reason, _) => logging.warn("a mail is skipped: {reason}")
    verdict => if is_wanted() { jobs.require_sent(verdict) }
  }
}

pub fn addressed(to: Str, message: Message) -> smtp.Mail {
  sender = mail_settings.mailer().sender
  address = smtp.Address.parse_international(to) else fail jobs.give_up(error.other("bad address"))
  smtp.Mail {
    sender: smtp.Mailbox { name: "", address: sender },
    to: [smtp.Mailbox { name: "", address }],
    subject: message.subject,
    text: message.text,
  }
}
