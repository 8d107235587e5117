// The links that confirm an address: their limits, their mail and their end.
import calls
import server/backend { Tx }
import server/jobs
import ./codes
import ./letters
import ./mail_settings
import ./mailing
import ./state { database, Link, link_lifetime, State }

const max_hourly_requests = 1_000
const max_daily_links = 3

// Each job holds a link's code, which is saved nowhere else.
data LinkMail {}
LinkMail is jobs.Queue { name = "links" }

pub fn add_jobs(edit router: backend.Router) {
  router.background(() => {
    LinkMail {}.run(
      database,
      :one_peer,
      job => send(job.value),
      mark_sent,
      options: mailing.retries,
    )
  })

  router.background(() => jobs.when_due(database, db => db.links.times(it => it.expires), forget))
}

// A request counts even if it sends no link, or the limit would tell addresses apart.
pub fn count_request(edit db: State, edit tx: Tx) {
  for (id, at) in db.follow_requests.all().to_list() {
    if not is_within(1h, at, tx.now) { db.follow_requests.remove(id) }
  }

  if db.follow_requests.size() >= max_hourly_requests {
    fail calls.invalid("Too many people have asked to follow in the last hour. Try again later.")
  }

  db.follow_requests.insert(tx.new_id(), tx.now)
}

// Does nothing if the address has had its links for the day.
pub fn issue(edit db: State, edit tx: Tx, code: Text, link: Link) {
  earlier = db.links.all_with_key(it => it.address, link.address).values()
  if earlier.count(it => is_within(link_lifetime, it.at, tx.now)) >= max_daily_links { return }
  db.links.insert(codes.hash(code), link)
  LinkMail {}.add(edit tx, link.address, code)
}

pub fn find_working(db: State, code: Str, now: Moment) -> Link? {
  link = try db.links.get(codes.hash(code))
  if not link.is_spent and is_within(link_lifetime, link.at, now) { link } else { none }
}

pub fn spend_all(edit db: State, address: Text) {
  claim every key: Text {
    if db.links.row(key) is some(link) and link.address == address { link.is_spent }
  }

  keys = db.links.all_with_key(it => it.address, address).keys()
  for done, key in keys {
    invariant every other: Text {
      if db.links.row(other) is some(link) and link.address == address {
        link.is_spent or keys[done..].has(other)
      }
    }

    _ = db.links.update(key, link => { link.is_spent = true })
  }
}

// This looks both ways, so that what's saved under a clock that's a year fast doesn't last a year.
fn is_within(span: Duration, at: Moment, now: Moment) -> Bool { at - span < now < at + span }

fn send(code: Str) {
  link = find_working(database.state(), code, Clock.now()) else return
  title = link.incident_id.map(id => database.state().saved_incident(id).title)
  message =
    letters.confirmation(database.state().service_name, mail_settings.site_url(), title, code)
  mailing.send(
    link.address,
    message,
    () => find_working(database.state(), code, Clock.now()) is not none,
  )
}

// Its day begins now, so links that an outage has held up can't be followed by three more.
fn mark_sent(edit db: State, edit tx: Tx, code: Text, _: ()) {
  _ = db.links.update(codes.hash(code), link => {
    if is_within(link_lifetime, link.at, tx.now) { link.at = tx.now }
  })
}

fn forget(edit db: State, edit _tx: Tx, key: Str) { db.links.remove(key) }
