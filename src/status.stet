// What's happening now, for anyone who asks.
import server/backend { Now }
import ../share/incident { Incident, Post }
import ./access
import ./state { State }

pub data OpenIncident { key id: Text, title: Text, latest: Post, due: Moment }

pub fn OpenIncident.new(id: Str, incident: Incident) -> OpenIncident {
  due = incident.next_due() else panic("an open incident has a promise")
  OpenIncident { id, title: incident.title, latest: incident.latest(), due }
}

export query open_incidents(db: State) -> List<OpenIncident> by anyone {
  access.open_incidents(db).map(((id, incident)) => OpenIncident(id, incident))
}

export query incident(db: State, id: Text) -> Incident by anyone { access.incident(db, id) }

export query time(now: Now) -> Moment by anyone { now }
