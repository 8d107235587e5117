// A proof that the public queries give away nothing that's private. Nothing calls this.
import calls
import error
import extra/data_table { Query }
import server/backend { Now }
import ../share/incident { Incident }
import ./account
import ./record
import ./service
import ./state { State }
import ./status

// Every query that a visitor may call. access.tests fails if one that isn't here answers a visitor,
// and a new row doesn't compile until `reply_to` has it, so the proof can't miss a query.
pub table PublicQuery | route: Str {
  open                | "status/open_incidents"
  incident            | "status/incident"
  recent              | "record/recent"
  last_closed         | "record/last_closed"
  closed              | "record/closed"
  service_name        | "service/name"
  me                  | "account/me"
}

// If two States have the same incidents and service name, then a visitor gets the same answers from
// both, whatever their names, owners, authors, reading, handovers and followers.
//
// Any save can make a followed query run again, so an answer that moved with the clock could show
// when private things are saved. Only the headline may, and privacy.tests watches that one.
pub fn answers_depend_only_on_what_is_public(
  db: State,
  edit other: State,
  asked: PublicQuery,
  id: Text,
  query: Query,
  now: Now,
  other_time: Now,
) -> ProofOnly<Bool> fails nothing {
  claim result

  other.incidents = copy db.incidents
  other.service_name = db.service_name
  one = answer(() => reply_to(asked, db, id, query, now))
  then = if asked == :recent { now } else { other_time }
  another = answer(() => reply_to(asked, other, id, query, then))
  proof_only(identical(one, another))
}

type Reply =
  | open(List<status.OpenIncident>)
  | incident(Incident)
  | recent(record.Recent)
  | last_closed(List<record.ClosedIncident>)
  | closed(data_table.ServerPage<record.ClosedIncident>)
  | service_name(service.ServiceName)
  | me(account.Me?)

fn reply_to(asked: PublicQuery, db: State, id: Text, query: Query, now: Now) -> Reply {
  match asked {
    :open => :open(status.open_incidents(db))
    :incident => :incident(status.incident(db, id))
    :recent => :recent(record.recent(db, now))
    :last_closed => :last_closed(record.last_closed(db))
    :closed => :closed(record.closed(db, query))
    :service_name => :service_name(service.name(db))
    :me => :me(account.me(none, db))
  }
}

// A refusal could give something away too.
type Answer<T> = given(T) | refused(calls.CallError) | failed(error.Error)

fn answer<T>(ask: fn() -> T fails calls.CallError | error.Error) -> Answer<T> {
  given = ask() catch failure {
    match failure {
      calls.CallError(refusal) => return :refused(refusal)
      error.Error(cause) => return :failed(cause)
    }
  }

  :given(given)
}
