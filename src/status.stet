// What's happening now, for anyone who asks.
import ../share/incident { Incident }
import ./access
import ./state { State }

pub data OpenIncident { key id: Text, incident: Incident }

export query open_incidents(db: State) -> List<OpenIncident> by anyone {
  access.open_incidents(db).map(((id, incident)) => OpenIncident { id, incident })
}

export query incident(db: State, id: Text) -> Incident by anyone { access.incident(db, id) }
