// Saves each late minute as it begins, so that setting the server's clock back can't erase it.
// It also decides when the team and the followers are mailed about a missed promise.
import server/backend { Tx }
import server/jobs
import ../share/incident { Incident }
import ../share/promises { minutes_overdue, minutes_recorded, on_record, tally }
import ./delivery
import ./misses
import ./state { database, State }

// How long after the promised time each is queued.
const minutes_until_team_mail = 0
const minutes_until_late_notice = 5

pub fn add_jobs(edit router: backend.Router) {
  router.background(() => {
    jobs.when_due(database, db => db.incidents.times(it => it.late_minute), record_and_tell)
  })
}

fn record_and_tell(edit db: State, edit tx: Tx, id: Str) {
  claim (old db).incidents.row(id) is some(was)
    and db.incidents.row(id) is some(saved)
    and on_record(saved) == tally(was, tx.now)

  incident = db.incidents.get(id) else panic("a row that's due is there")
  (recorded, overdue) = (minutes_recorded(incident), minutes_overdue(incident, tx.now))

  // The clock may have been set back since this fell due.
  if overdue <= recorded { return }
  db.incidents.put(id, Incident { ..incident, seen_late_at: tx.now })

  // Each mail is queued as the record passes its mark, which happens once whatever the clock does.
  if recorded <= minutes_until_team_mail < overdue { misses.tell_team(edit tx, id, incident) }
  if recorded <= minutes_until_late_notice < overdue {
    delivery.queue_late_notices(edit db, edit tx, id, incident.posts.size)
  }
}
