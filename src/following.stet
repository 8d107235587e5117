// Following incidents by mail, which anyone may do.
import calls
import smtp
import tzdata
import unicode
import server/backend { After, Tx, User }
import ./access
import ./account_mail
import ./codes
import ./delivery
import ./links
import ./state { Follower, Link, State }

// Mails a link to confirm. `id` is none for all incidents.
export mutation ask(_: User?, id: Text?, email: Text) -> After<Request, ()> by anyone {
  address = address_in(email)
    else fail calls.invalid("Enter an email address, such as pat@example.com.", field: "email")
  account_mail.check_can_send()
  After(Request { address, incident_id: id, code: codes.generate() })
}

fn address_in(typed: Str) -> Text? {
  address = try smtp.Address.parse_international(unicode.lower(unicode.trim(typed)))

  // A bare name or an IP address would be a machine on the relay's own network.
  domain = try address.as_str().cut('@').1
  if not domain.has('.') or domain.starts_with("[") { return none }
  address.with_ascii_domain().as_str()
}

data Request { address: Text, incident_id: Text?, code: Text }

Request is backend.Change {
  fn save(self, _: User?, edit db: State, edit tx: Tx) {
    if @incident_id is some(id) and access.incident(db, id).next_due() is none {
      fail calls.invalid("This incident has been closed, so there's nothing more to follow.")
    }

    links.count_request(edit db, edit tx)
    was_followed = @incident_id is some(id) and db.followers.get(@address)?.follows(id) == true
    links.issue(edit db, edit tx, @code, Link {
      address: @address,
      incident_id: @incident_id,
      was_followed,
      at: tx.now,
    })
  }
}

// `zone` is the browser's time zone.
export mutation confirm(_: User?, code: Text, zone: Text?) -> After<Confirmation, ()> by anyone {
  known_zone = if zone is some(name) and tzdata.load(name) is not none { name } else { "UTC" }
  After(Confirmation { code, zone: known_zone, stop_code: codes.generate() })
}

data Confirmation { code: Text, zone: Text, stop_code: Text }

Confirmation is backend.Change {
  fn save(self, _: User?, edit db: State, edit tx: Tx) {
    spec found = (old db).links.row(codes.hash(@code))
    claim succeeds
      == (found is some(used) and not used.is_spent and used.at - 24h < tx.now < used.at + 24h)
    claim if succeeds { db.links.row(codes.hash(@code))?.is_spent == true }

    // They then follow what they asked for, unless that has closed.
    claim if succeeds and found is some(used) {
      db.followers.row(used.address) is some(saved)
        and (if used.incident_id is some(id) {
          saved.follows(id) or db.incidents.row(id)?.next_due() is none
        } else {
          saved.follows_all
        })
    }

    link = links.find_working(db, @code, tx.now) else fail calls.invalid(
      "This link no longer works. Each works once, within 24 hours, so ask for a new one."
    )
    prove any row in db.links.all_with_key(it => it.address, link.address).to_list() {
      row.0 == codes.hash(@code) and row.1 == link
    }

    db.links.put(codes.hash(@code), Link { ..link, is_spent: true })

    var follower = db.followers.get(link.address)
      else Follower { zone: @zone, stop_code: @stop_code }
    new_ids = newly_followed(db, follower, link)
    follower.zone = @zone
    follower.incident_ids += new_ids
    if link.incident_id is none { follower.follows_all = true }
    db.followers.put(link.address, follower)
    delivery.queue_latest_posts(edit db, edit tx, link.address, new_ids)
  }
}

// The incidents whose latest post this link brings them.
fn newly_followed(db: State, follower: Follower, link: Link) -> List<Text> {
  id = link.incident_id
    else return access.open_incidents(db).map(row => row.0).filter(it => not follower.follows(it))

  // Someone who has only followed all incidents since this one closed has heard nothing of it.
  has_heard = if db.saved_incident(id).next_due() is none {
    link.was_followed or follower.incident_ids.has(id)
  } else {
    follower.follows(id)
  }

  if has_heard { [] } else { [id] }
}

// Returns false if the link has nothing to stop, as when it has been used already.
export mutation stop(_: User?, edit db: State, edit tx: Tx, code: Text) -> Bool by anyone {
  // It removes nobody but the follower whose link it is.
  claim every other: Text {
    if (old db).followers.row(other) is some(was)
        and codes.hash(was.stop_code) != codes.hash(code) {
      db.followers.row(other) == was
    }
  }

  (address, _) = db.followers.find(it => it.stop_hash, codes.hash(code)) else return false
  db.followers.remove(address)
  delivery.cancel_all(edit db, edit tx, address)
  links.spend_all(edit db, address)
  true
}
