// A proof that the public queries give away nothing about the team. Nothing calls this.
import calls
import error
import extra/data_table { Query }
import server/backend { Now }
import ../share/incident { Incident }
import ./account
import ./record
import ./service
import ./state { State }
import ./status

// If two States have the same incidents and service name, then a visitor gets the same answers from
// both, whatever their names, owners, authors, reading and handovers.
pub fn visitors_learn_nothing_of_the_team(
  db: State,
  edit other: State,
  id: Text,
  query: Query,
  now: Now,
) -> ProofOnly<Bool> fails nothing {
  claim result

  other.incidents = copy db.incidents
  other.service_name = db.service_name
  (one, another) = (ask_everything(db, id, query, now), ask_everything(other, id, query, now))
  proof_only(identical(one, another))
}

// Add a field here for each new query that says `by anyone` and reads the State.
data Answers {
  open: Answer<List<status.OpenIncident>>,
  incident: Answer<Incident>,
  recent: Answer<record.Recent>,
  last_closed: Answer<List<record.ClosedIncident>>,
  closed: Answer<data_table.ServerPage<record.ClosedIncident>>,
  service_name: Answer<service.ServiceName>,
  me: Answer<account.Me?>,
}

fn ask_everything(db: State, id: Text, query: Query, now: Now) -> Answers {
  Answers {
    open: answer(() => status.open_incidents(db)),
    incident: answer(() => status.incident(db, id)),
    recent: answer(() => record.recent(db, now)),
    last_closed: answer(() => record.last_closed(db)),
    closed: answer(() => record.closed(db, query)),
    service_name: answer(() => service.name(db)),
    me: answer(() => account.me(none, db)),
  }
}

// A refusal could give something away too.
type Answer<T> = given(T) | refused(calls.CallError) | failed(error.Error)

fn answer<T>(ask: fn() -> T fails calls.CallError | error.Error) -> Answer<T> {
  given = ask() catch failure {
    match failure {
      calls.CallError(refusal) => return :refused(refusal)
      error.Error(cause) => return :failed(cause)
    }
  }

  :given(given)
}
