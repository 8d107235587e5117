// Who may see and do what. Queries and mutations get their rows from these functions, and don't
// test the user themselves.
import ../share/incident { Incident }
import ./state { State }

// ## What anyone may see

// The open incidents and their ids, starting with the one whose promise falls due soonest.
pub fn open_incidents(db: State) -> List<(Text, Incident)> {
  db.incidents.all_by(it => it.next_due).to_list()
}
