// What's happening now, for anyone who asks.
import ../share/incident { Incident, Post }
import ./access
import ./state { State }

pub data OpenIncident {
  key id: Text,
  title: Text,
  latest: Post,
  due: Moment,
  seen_late_at: Moment?,
}

pub fn OpenIncident.new(id: Str, incident: Incident) -> OpenIncident {
  claim result.id == id and incident.next_due() == result.due

  due = incident.next_due() else panic("an open incident has a promise")
  OpenIncident {
    id,
    title: incident.title,
    latest: incident.latest(),
    due,
    seen_late_at: incident.seen_late_at,
  }
}

export query open_incidents(db: State) -> List<OpenIncident> by anyone {
  claim succeeds and is_the_open_list(db, result)

  access.open_incidents(db).map(((id, incident)) => OpenIncident(id, incident))
}

export query incident(db: State, id: Text) -> Incident by anyone {
  claim if succeeds { db.incidents.row(id) == result } else { db.incidents.row(id) is none }

  access.incident(db, id)
}

// The rows are the open incidents as they're saved, each of them once, with the soonest promise
// first. A tie goes to the lower id, which the store gives to the older incident.
pub spec fn is_the_open_list(db: State, rows: [OpenIncident]) -> Bool {
  are_as_saved = every row in rows {
    db.incidents.row(row.id) is some(saved)
      and row.title == saved.title
      and saved.posts.last() == row.latest
      and row.latest.next_due == row.due
      and row.seen_late_at == saved.seen_late_at
  }

  has_them_all = every id: Text {
    if db.incidents.row(id)?.posts.last()?.next_due is not none {
      any row in rows { row.id == id }
    }
  }

  are_in_order = every j in 0..rows.size {
    every i in 0..j {
      rows[i].id != rows[j].id and (rows[i].due, rows[i].id) < (rows[j].due, rows[j].id)
    }
  }

  are_as_saved and has_them_all and are_in_order
}
