// Says what becomes of a mail that the relay didn't take. It's skipped only if the reply's codes
// say that the address or the mail itself is bad, and otherwise it's tried again.
import error { Error, Verdict }

// There are two ways to try again, since a job that fails in the ordinary way slows its whole
// queue. That spares a relay that's down, but one address's trouble mustn't hold up the others.
pub type Remedy = skip | retry_alone | retry_with_queue

pub data Refusal { reason: Error, remedy: Remedy }

// This is none if the mail was sent.
pub fn refusal_in(verdict: Verdict<Text>) -> Refusal? {
  reason = match verdict {
    :done(_) => return none
    :give_up(why, _) | :retry(why) | :busy(why) | :outcome_unknown(why) => why
  }

  Refusal { reason, remedy: remedy_for("{reason}", verdict is :give_up(_, _)) }
}

// `is_final` is whether the library would give the mail up. It does that at a bare 550 or 553 too,
// which is how some relays say that they're set up wrongly.
fn remedy_for(reason: Str, is_final: Bool) -> Remedy {
  match codes_for_recipient(reason) {
    some(codes) if means_bad_mail(codes) => :skip
    some(_) => :retry_alone

    // Given that verdict, the queue might drop the mail, which only the codes may decide.
    none if is_final => :retry_alone
    none => :retry_with_queue
  }
}

// The codes of a reply that came once the relay knew the recipient. The only send that has a last
// check gives them just in its reason, as in "the mail was refused (550 5.1.1 at recipients)".
fn codes_for_recipient(reason: Str) -> Str? {
  (codes, some(step)) = (try reason.cut('(').1).cut_text(" at ") else return none
  if ["recipients", "data", "end_of_data"].any(it => step.starts_with(it)) { codes } else { none }
}

// From RFC 3463 and 7505.
const bad_address = ["5.1.1", "5.1.2", "5.1.3", "5.1.4", "5.1.6", "5.1.10", "5.2.1"]
const too_large = ["5.2.3", "5.3.4"]
const bad_content_prefix = "5.6."

fn means_bad_mail(codes: Str) -> Bool {
  (code, some(status)) = codes.cut(' ') else return false
  code.starts_with("5")
    and (bad_address.has(status) or too_large.has(status) or status.starts_with(bad_content_prefix))
}
