// Hands one mail to the relay, for a job.
import error
import logging
import smtp
import server/jobs
import server/mail
import ./mail_settings
import ./refusals { refusal_in }

pub data Message { subject: Text, text: Text }

const longest_wait = 30s

// For a queue that calls `send`. News goes stale, so it's tried often, for as long as it's wanted.
pub const retries = jobs.Options { waits: jobs.doubling(1s, longest_wait), give_up: :not_ever }

// Returns once the mail has been sent, has been called bad or isn't wanted any more, and fails if
// it's worth another try. A relay can be slow, so `is_wanted` is asked again at the last moment.
pub fn send(to: Str, message: Message, is_wanted: fn() -> Bool) {
  if not is_wanted() { return }

  relay = mail_settings.mailer().relay
  verdict = mail.try_send_smtp_if(relay, "", addressed(to, message), () => is_wanted())
  refusal = refusal_in(verdict) else return
  if not is_wanted() { return }

  match refusal.remedy {
    :skip => logging.warn("a mail is skipped: {refusal.reason}")
    :retry_alone => {
      logging.warn("a mail will be tried again: {refusal.reason}")
      fail jobs.again_in(longest_wait)
    }
    :retry_with_queue => jobs.require_sent(verdict)
  }
}

fn addressed(to: Str, message: Message) -> smtp.Mail {
  sender = mail_settings.mailer().sender
  address = smtp.Address.parse_international(to) else fail jobs.give_up(error.other("bad address"))
  smtp.Mail {
    sender: smtp.Mailbox { name: "", address: sender },
    to: [smtp.Mailbox { name: "", address }],
    subject: message.subject,
    text: message.text,
  }
}
