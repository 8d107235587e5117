// The server's routes.
import json
import server/backend
import server/http
import server/verbs { Verbs }
import ./account
import ./account_mail
import ./alerts
import ./delivery
import ./desk
import ./following
import ./handovers
import ./lateness
import ./links
import ./misses
import ./no_news
import ./people
import ./posting
import ./record
import ./reset
import ./service
import ./state { database }
import ./status

pub fn config() -> http.Config {
  http.Config {
    logged_params: ["id"],  // The log shows each mutation's id, so it mustn't be a secret.
  }
}

// A file's add_routes serves its queries and mutations.
pub fn add(edit router: backend.Router) {
  account.add_routes(edit router)
  desk.add_routes(edit router)
  following.add_routes(edit router)
  handovers.add_routes(edit router)
  no_news.add_routes(edit router)
  people.add_routes(edit router)
  posting.add_routes(edit router)
  record.add_routes(edit router)
  reset.add_routes(edit router)
  service.add_routes(edit router)
  status.add_routes(edit router)
  backend.add_sign_out(edit router, database)
  router.read("GET /api/time", tell_time)
  alerts.add_jobs(edit router)
  delivery.add_jobs(edit router)
  lateness.add_jobs(edit router)
  links.add_jobs(edit router)
  misses.add_jobs(edit router)
  router.background(() => account_mail.send_links(database))
}

// This isn't a query, since anyone could follow that, and be sent a new time after each save.
fn tell_time(_: http.Anyone) -> http.Response {
  http.json(200, json.encode(Clock.now())).header("cache-control", "no-store")
}

// Says who sent each request.
pub fn identify(request: backend.Credentials) -> backend.Identity {
  backend.identify(request, database.members())
}
