// Hands one mail to the relay, for a job.
import error
import logging
import smtp
import server/jobs
import server/mail
import ./mail_settings

pub data Message { subject: Text, text: Text }

const longest_wait = 30s

// For a queue that calls `send`. News goes stale, so it's tried often, for as long as it's wanted.
pub const retries = jobs.Options { waits: jobs.doubling(1s, longest_wait), give_up: :not_ever }

// Returns once the mail has been sent, has been called bad or isn't wanted any more, and fails if
// it's worth another try. A relay can be slow, so `is_wanted` is asked again at the last moment.
pub fn send(to: Str, message: Message, is_wanted: fn() -> Bool) {
  if not is_wanted() { return }

  relay = mail_settings.mailer().relay
  verdict = mail.try_send_smtp_if(relay, "", addressed(to, message), () => is_wanted())
  reason = match verdict {
    :done(_) => return
    :give_up(why, _) | :retry(why) | :busy(why) | :outcome_unknown(why) => why
  }

  if not is_wanted() { return }

  codes = codes_for_recipient("{reason}")
  if codes is some(given) and means_bad_mail(given) {
    logging.warn("a mail is skipped: {reason}")
  } else if codes is not none or verdict is :give_up(_, _) {
    // This may be about just one address, and an ordinary failure would slow the whole queue.
    logging.warn("a mail will be tried again: {reason}")
    fail jobs.again_in(longest_wait)
  } else {
    jobs.require_sent(verdict)
  }
}

// The codes of a reply that came once the relay knew the recipient. The only send that has a last
// check gives them just in its reason, as in "the mail was refused (550 5.1.1 at recipients)".
fn codes_for_recipient(reason: Str) -> Str? {
  (codes, some(step)) = (try reason.cut('(').1).cut_text(" at ") else return none
  if ["recipients", "data", "end_of_data"].any(it => step.starts_with(it)) { codes } else { none }
}

// From RFC 3463 and 7505. The library's verdict won't do, since it also gives up at a bare 550 or
// 553, which is how some relays say that they're set up wrongly.
const bad_address = ["5.1.1", "5.1.2", "5.1.3", "5.1.4", "5.1.6", "5.1.10", "5.2.1"]
const too_large = ["5.2.3", "5.3.4"]
const bad_content_prefix = "5.6."

fn means_bad_mail(codes: Str) -> Bool {
  (code, some(status)) = codes.cut(' ') else return false
  code.starts_with("5")
    and (bad_address.has(status) or too_large.has(status) or status.starts_with(bad_content_prefix))
}

fn addressed(to: Str, message: Message) -> smtp.Mail {
  sender = mail_settings.mailer().sender
  address = smtp.Address.parse_international(to) else fail jobs.give_up(error.other("bad address"))
  smtp.Mail {
    sender: smtp.Mailbox { name: "", address: sender },
    to: [smtp.Mailbox { name: "", address }],
    subject: message.subject,
    text: message.text,
  }
}
