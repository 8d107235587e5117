// In a scene, the server and every tab share one clock, and `move_clock` moves them together. So
// these tests have a fake server, whose clock can differ from the device's.
import json
import test_server { TestRequest, TestResponse, text_response }
import test_tabs { BrowserTab, open_tab, role, wait }
import ../../share/incident { Incident, Post }

with test_tabs, Server = FakeServer {}

shared type FakeServer {
  due: Moment = Moment.epoch(),  // its one incident's promise
  ahead_by: Duration = 0s,

  // These are what happens when the page asks for the time.
  is_busy: Bool = false,
  reply_delay: Duration = 0s,
}

FakeServer is Server {
  fn handle(edit self, request: TestRequest) -> TestResponse? {
    server_time = Clock.now() + @ahead_by
    match request.path {
      "/api/time" if @is_busy => text_response(503, "")
      "/api/time" => json_response(json.encode(server_time)).after(@reply_delay)
      "/_calls/status/incident" => json_response(json.encode(incident_due_at(@due)))
      "/_calls/service/name" => json_response(`"Acme"`)
      "/_calls/account/me" => json_response("null")
      else => text_response(404, "")
    }
  }
}

fn json_response(body: Str) -> TestResponse {
  TestResponse { status: 200, body, headers: [("content-type", "application/json")] }
}

fn incident_due_at(due: Moment) -> Incident {
  post = Post {
    at: due - 30m,
    text: "We're on it.",
    stage: :investigating,
    impact: :degraded,
    was_due: none,
    next_due: due,
  }

  Incident { title: "Checkout is failing", posts: [post] }
}

// Opens the page when the update is 5 minutes and 10 seconds late by the server's clock.
fn open_late_incident(server_ahead_by: Duration) -> BrowserTab {
  Server.ahead_by = server_ahead_by
  Server.due = Clock.now() + server_ahead_by - 310s
  open_tab("/incidents/late")
}

test "lateness goes by the server's clock, and not the visitor's" {
  tab = open_late_incident(each(10m, 20m, -20m))
  wait(1s)
  expect tab.texts(role(:timer)) == ["6 min late"]
}

test "a page that couldn't get the time soon asks again" {
  Server.is_busy = true
  tab = open_late_incident(20m)
  wait(5s)
  Server.is_busy = false
  wait(10s)
  expect tab.texts(role(:timer)) == ["6 min late"]
}

test "a slow reply doesn't set back a clock that's right" {
  Server.reply_delay = 20s
  Server.due = Clock.now() + 25s
  tab = open_tab("/incidents/soon")
  wait(30s)
  expect tab.texts(role(:timer)) == ["1 min late"]
}

type Seconds = Int where 0 <= it <= 40
type Trouble = busy | slow(Seconds)

test "once it has had a good connection, the page keeps the server's time through any trouble" (
  minutes_ahead: i8,
  busy_at_first: Seconds,
  later: Trouble,
) {
  Server.is_busy = true
  tab = open_late_incident(1m * minutes_ahead)
  wait(1s * busy_at_first)
  Server.is_busy = false
  wait(52s - 1s * busy_at_first)

  match later {
    :busy => Server.is_busy = true
    :slow(seconds) => Server.reply_delay = 1s * seconds
  }

  // The seventh late minute began two seconds ago, and the eighth has to begin on time.
  for (pause, minutes) in [(0s, 7), (56s, 7), (4s, 8)] {
    wait(pause)
    expect tab.texts(role(:timer)) == ["{minutes} min late"]
  }
}
