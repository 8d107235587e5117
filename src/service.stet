// The name of the service whose status this is.
import calls { Edit }
import server/backend { Staff }
import ./state { State }

pub type ServiceName = state.ServiceName

export query name(db: State) -> ServiceName by anyone { db.service_name }

export mutation rename(_: Staff, edit db: State, change: Edit<ServiceName>) -> ServiceName {
  db.service_name = change.over(db.service_name)
  db.service_name
}
