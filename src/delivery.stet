// Mails followers each incident's posts, in order. Each backlog has just one job, which sends one
// letter and then adds the job for the next.
import json { Json }
import server/backend { Tx }
import server/jobs
import ./letters { Letter, Letterhead }
import ./mail_settings
import ./mailing
import ./state { Backlog, database, State }

data Delivery { address: Text, incident_id: Text }
Delivery is Json { is_saved = true }

// Team mail and confirmation links have queues of their own, so they never wait behind this one.
data Deliveries {}

Deliveries is jobs.Queue {
  name = "deliveries"
  Value = Delivery
}

pub fn add_jobs(edit router: backend.Router) {
  router.background(() => {
    Deliveries {}.run(
      database,
      :one_peer,
      job => send_next(job.value),
      advance,
      options: mailing.retries,
    )
  })
}

// `position` is that of the post that has just been added.
pub fn queue_for_followers(edit db: State, edit tx: Tx, id: Text, position: Int) {
  claim every key: (Text, Text) {
    db.backlogs.row(key) == after_queueing(
      old db,
      key,
      key.1 == id and db.followers.row(key.0)?.follows(id) == true,
      position,
    )
  }

  addresses = db.followers_of(id)
  for done, address in addresses {
    invariant every key: (Text, Text) {
      db.backlogs.row(key)
        == after_queueing(old db, key, key.1 == id and addresses[..done].has(key.0), position)
    }

    ensure_backlog(edit db, edit tx, address, id, position)
  }
}

pub fn queue_latest_posts(edit db: State, edit tx: Tx, address: Text, ids: [Text]) {
  claim every key: (Text, Text) {
    db.backlogs.row(key) == after_queueing(
      old db,
      key,
      key.0 == address and ids.has(key.1),
      latest_position(old db, key.1),
    )
  }

  for done, id in ids {
    invariant every key: (Text, Text) {
      db.backlogs.row(key) == after_queueing(
        old db,
        key,
        key.0 == address and ids[..done].has(key.1),
        latest_position(old db, key.1),
      )
    }

    latest = db.saved_incident(id).posts.size - 1
    ensure_backlog(edit db, edit tx, address, id, latest)
  }
}

// Starts a backlog and its job, which skip the incident's first `posts_skipped` posts. One that's
// there already will come to the later posts by itself.
fn ensure_backlog(edit db: State, edit tx: Tx, address: Text, id: Text, posts_skipped: Int) {
  if db.backlogs.has((address, id)) { return }
  db.backlogs.insert((address, id), Backlog { next_post: posts_skipped })
  Deliveries {}.add(edit tx, address, Delivery { address, incident_id: id })
}

// For the promise in the last of the incident's `post_count` posts.
pub fn queue_late_notices(edit db: State, edit tx: Tx, id: Text, post_count: Int) {
  for address in db.followers_of(id) {
    invariant every key: (Text, Text) {
      if (old db).backlogs.row(key) is some(was) {
        db.backlogs.row(key)?.next_post == was.next_post
      } else {
        db.backlogs.row(key) is none or db.followers.row(key.0)?.follows(key.1) == true
      }
    }

    // A follower with no backlog is owed none of those posts, so theirs holds just the notice.
    ensure_backlog(edit db, edit tx, address, id, posts_skipped: post_count)
    _ = db.backlogs.update((address, id), backlog => { backlog.late_post = post_count - 1 })
  }
}

pub fn cancel_all(edit db: State, edit tx: Tx, address: Text) {
  _ = db.backlogs.remove_range(:under(address))
  Deliveries {}.remove_for(edit tx, address)
}

fn next_letter(db: State, delivery: Delivery) -> Letter? {
  backlog = try db.backlogs.get((delivery.address, delivery.incident_id))
  post_count = db.saved_incident(delivery.incident_id).posts.size
  if backlog.next_post < post_count { return :post(backlog.next_post) }
  if backlog.late_post == post_count - 1 { :late(post_count - 1) } else { none }
}

// Returns the letter that has been dealt with.
fn send_next(delivery: Delivery) -> Letter? {
  (letter, message) = try next_mail(database.state(), delivery, mail_settings.site_url())
  mailing.send(delivery.address, message, () => next_letter(database.state(), delivery) == letter)
  letter
}

fn next_mail(db: State, delivery: Delivery, site_url: Href) -> (Letter, mailing.Message)? {
  spec waiting = db.backlogs.row((delivery.address, delivery.incident_id))
  spec latest = latest_position(db, delivery.incident_id)

  // The oldest post that's waiting is next, and there's no late notice once a post has answered it.
  claim if waiting is some(backlog) and backlog.next_post <= latest {
    result is some((:post(position), _)) and position == backlog.next_post
  } else if waiting?.late_post == latest {
    result is some((:late(position), _)) and position == latest
  } else {
    result is none
  }

  // It's written from what's public and this follower's own row, and from nothing else.
  claim if result is some((chosen, message)) {
    db.followers.row(delivery.address) is some(own)
      and db.incidents.row(delivery.incident_id) is some(saved)
      and message == letters.write(
        Letterhead {
          service_name: db.service_name,
          site_url,
          zone: own.zone,
          stop_code: own.stop_code,
        },
        delivery.incident_id,
        saved,
        chosen,
      )
  }

  letter = try next_letter(db, delivery)
  follower = db.followers.get(delivery.address) else panic("only a follower has a backlog")
  head = Letterhead {
    service_name: db.service_name,
    site_url,
    zone: follower.zone,
    stop_code: follower.stop_code,
  }

  (
    letter,
    letters.write(head, delivery.incident_id, db.saved_incident(delivery.incident_id), letter),
  )
}

fn advance(edit db: State, edit tx: Tx, delivery: Delivery, sent: Letter?) {
  spec place = (delivery.address, delivery.incident_id)

  // A post stops waiting just when it's the one that was dealt with.
  claim every position in 0..=latest_position(db, place.1) {
    is_waiting(db, place, position)
      == (is_waiting(old db, place, position)
        and not (sent == some(Letter.post(position))
          and (old db).backlogs.row(place)?.next_post == position))
  }

  claim db.backlogs.differs_only_at((old db).backlogs, place)

  key = (delivery.address, delivery.incident_id)
  var backlog = db.backlogs.get(key) else return
  if sent is some(:post(position)) and position == backlog.next_post { backlog.next_post += 1 }
  if sent is some(:late(position)) and position == backlog.late_post { backlog.late_post = none }
  db.backlogs.put(key, backlog)

  if next_letter(db, delivery) is none {
    db.backlogs.remove(key)
  } else {
    Deliveries {}.add(edit tx, delivery.address, delivery)
  }
}

// ## What the claims mean

// A chosen key gets a backlog that begins at `position`, unless it has one. No other row changes.
spec fn after_queueing(
  before: State,
  key: (Text, Text),
  is_chosen: Bool,
  position: Int,
) -> Backlog? {
  was = before.backlogs.row(key)
  if is_chosen and was is none { Backlog { next_post: position } } else { was }
}

spec fn latest_position(db: State, id: Text) -> Int {
  (db.incidents.row(id)?.posts.size else 0) - 1
}

spec fn is_waiting(db: State, key: (Text, Text), position: Int) -> Bool {
  db.backlogs.row(key) is some(backlog) and backlog.next_post <= position
}
