import ../share/incident { incident_with, minute }
import ./helpers/incidents { closing, promising }

// Why this can't be posted 40 seconds into minute 10 of an open incident, or "" if it can.
fn refusal_of(update: Update) -> Text {
  _ = answered_with(incident_with([(0, 30)]), update, minute(10) + 40s) catch e { return e.message }
  ""
}

test "a promise is for a whole minute" {
  expect promised_time(:in_minutes(15), minute(0) + 40s) == minute(15)
  expect promised_time(:at(minute(20) + 59s), minute(0)) == minute(20)
}

test "a promise has to be in the future" {
  next: Deadline =
    each(:at(minute(9)), :at(minute(10) + 50s), :in_minutes(0), :in_minutes(Int.min_value()))
  expect refusal_of(Update { ..promising(1), next })
    == "That time has already passed. Promise a later one."
  expect promised_time(:at(minute(10)), minute(10)) fails _
  expect refusal_of(promising(1)) == ""
}

test "a promise has to be within a week" {
  expect refusal_of(promising(10_080)) == ""
  expect refusal_of(promising(each(10_081, Int.max_value())))
    == "Promise a time within the next 7 days."
}

test "a post either closes or promises, and never both or neither" {
  expect refusal_of(closing()) == ""
  expect refusal_of(Update { ..closing(), next: :in_minutes(5) }).contains("can't promise another")
  expect refusal_of(Update { ..promising(5), next: none }).contains("Say when you'll post next")
}

test "an incident can't begin closed, or go on once it's closed" {
  expect opened_with("Down", closing(), minute(0)) fails e and e.message.contains("first post")
  closed = incident_with([(0, 30), (5, none)])
  expect answered_with(closed, each(promising(5), closing()), minute(6)) fails e
    and e.message.contains("has been closed")
}
