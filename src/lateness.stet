// Saves each late minute as it begins, so that setting the server's clock back can't erase it.
import server/backend { Tx }
import server/jobs
import ../share/incident { Incident }
import ../share/promises { minutes_overdue, on_record, tally }
import ./delivery
import ./misses
import ./state { database, State }

const minutes_until_notice = 5

pub fn add_jobs(edit router: backend.Router) {
  router.background(() => {
    jobs.when_due(database, db => db.incidents.times(it => it.late_minute), record_wait)
  })
}

fn record_wait(edit db: State, edit tx: Tx, id: Str) {
  claim (old db).incidents.row(id) is some(was)
    and db.incidents.row(id) is some(saved)
    and on_record(saved) == tally(was, tx.now)

  incident = db.incidents.get(id) else panic("a row that's due is there")
  due = incident.next_due() else return

  // The clock may have been set back since this fell due.
  (recorded, minutes) = (minutes_overdue(incident, due), minutes_overdue(incident, tx.now))
  if minutes <= recorded { return }
  db.incidents.put(id, Incident { ..incident, seen_late_at: tx.now })

  // The record only grows, so it passes each minute once, whatever the clock does.
  if recorded == 0 { misses.tell_team(edit tx, id, incident) }
  if recorded <= minutes_until_notice < minutes {
    delivery.queue_late_notices(edit db, edit tx, id, incident.posts.size - 1)
  }
}
