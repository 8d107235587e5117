import tasks
import test_tabs { css, open_tab, role }
import server/scenarios { anonymous, checkpoint, move_clock, wait }
import ./desk
import ./helpers/followers { ask_as, asked, follow, use_link, use_stop_link }
import ./helpers/inbox { heard_by, mail_to, mailed_code, newest_code }
import ./helpers/incidents { admin_closes, admin_opens, admin_posts, closing, opened }
import ./helpers/relay { start_relay, stop_relay }
import ./helpers/team { signed_in }
import ./main { play }
import ./posting

const answer = "Check your mail for a link to confirm."

test "an address ignores letter case and spaces at its ends" {
  expect address_in(each(" PAT@example.com ", "\u{a0}Pat@EXAMPLE.com\n")) == "pat@example.com"
  expect address_in("ZOË@example.com") == "zoë@example.com"
  expect address_in("j@Müller.de") == "j@xn--mller-kva.de"
  expect address_in(each("", "pat@", "pat", "@example.com", "pat@localhost", "pat@[10.0.0.1]"))
    is none
  expect address_in("pat@example.com{each(", ", " ", "\r\nBcc: ")}kim@example.com") is none
}

test "a stranger, a follower and an admin get the same answer, and so does a fourth request"
    with scenarios, test_tabs {
  play(() => {
    follow("pat")
    (tab, since) = (open_tab("/"), checkpoint())
    for name in ["pat", "admin", "kim", "Kim", " kim", "KIM"] {
      tab.type("Your email", "{name}@example.com")
      tab.click("Follow")
      expect tab.texts(css(".follow [role=status]")) == [answer]
      test_tabs.wait(1s)
    }

    expect ["pat", "admin", "kim"].map(name => mail_to(name, since).size) == [1, 1, 3]
  })
}

test "a bad address is refused, and stays in its field" with scenarios, test_tabs {
  play(() => {
    tab = open_tab("/")
    tab.type("Your email", "pat@")
    tab.click("Follow")
    expect tab.is_visible("Enter an email address, such as pat@example.com.")
    expect tab.value("Your email") == "pat@" and not tab.is_visible(answer)
  })
}

test "a request for an incident that has just closed is refused, and mails nothing"
    with scenarios, test_tabs {
  play(() => {
    admin = signed_in("admin")
    id = opened(admin, 15)
    (tab, since) = (open_tab("/incidents/{id}"), checkpoint())
    tab.type("Your email", "pat@example.com")
    tab.set_network(:late_request(2s))
    tab.click("Follow")
    admin.send(Server.posting.publish(id, closing()))
    test_tabs.wait(5s)
    expect tab.has_text(css("body"), "This incident has been closed")
    expect not tab.is_visible("Follow") and since.outgoing_calls("MAIL").is_empty()
    expect ask_as("pat", "no-such-id") fails e and e.kind is :not_found
  })
}

test "a site that can't send mail says so" with scenarios {
  play(() => {
    scenarios.start(["MAIL_FROM=nobody"])
    expect ask_as("pat") fails e and e.message == "This site can't send email yet."
  })
}

test "a link takes a press of its button, and works once" with scenarios, test_tabs {
  play(() => {
    (since, id) = (checkpoint(), opened(signed_in("admin"), 15, "Login"))
    code = asked("pat", id)
    expect mail_to("pat", since)[0].starts_with(
      "https://app.example/follow#{code}\n\nTo follow the incident \"Login\" at Next Update By"
    )

    tab = open_tab("/follow#{code}")
    tab.reload()
    expect scenarios.stored_rows("followers").is_empty()
    tab.set_network(each(:ok, :lost_reply(1)))
    tab.click("Confirm")
    test_tabs.wait(15s)
    expect tab.has_text(css("main"), "You're following by mail.")
    tab.visit("/follow#{code}")
    tab.click("Confirm")
    expect tab.has_text(css("main"), "This link no longer works.")
  })
}

test "of several requests at once, three send links, and of several presses, one works"
    with scenarios {
  play(() => {
    since = checkpoint()
    asking = Server.following.ask(none, "pat@example.com")
    replies = simulate(only: [], () => tasks.map_index(5, _ => anonymous().post_call(asking)))
    wait(5s)
    expect replies.all(it => it.status() == 200) and mail_to("pat", since).size == 3

    confirming = Server.following.confirm(mailed_code("follow", "pat", since), none)
    presses = tasks.map_index(3, _ => anonymous().post_call(confirming))
    expect presses.count(it => it.status() == 200) == 1
  })
}

// ## Stopping

test "a month-old link stops waiting mail and unused links, once its button is pressed"
    with scenarios, test_tabs {
  play(() => {
    (since, first) = (checkpoint(), admin_opens("A"))
    for name in ["pat", "sam"] { follow(name) }
    code = mailed_code("stop", "pat", since)
    admin_closes(first)
    wait(5s)
    move_clock(24h * 31)

    (unused, tab, today) = (asked("pat"), open_tab("/stop#{code}"), checkpoint())
    id = admin_opens("B")
    wait(5s)
    stop_relay()
    admin_posts(id, "1")
    tab.click(role(:button, "Stop following"))
    expect tab.has_text(css("main"), "You've stopped following")
    start_relay()
    test_tabs.wait(1m)
    expect heard_by("pat", today) == ["B: 0"] and heard_by("sam", today) == ["B: 0", "B: 1"]
    expect use_link(unused) fails e and e.message.starts_with("This link no longer works.")
    expect not use_stop_link(code)

    follow("pat")
    tab.visit("/stop#{code}")
    tab.click(role(:button, "Stop following"))
    expect tab.has_text(css("main"), "This link has nothing left to stop.")
    admin_posts(id, "2")
    wait(5s)
    expect heard_by("pat", today) == ["B: 0", "B: 1", "B: 2"]
  })
}

test "stopping leaves team mail and the day's count of links alone" with scenarios {
  play(() => {
    (since, id) = (checkpoint(), admin_opens("A", 1))
    for _ in 0..2 { follow("admin", id) }
    code = mailed_code("stop", "admin", since)
    stop_relay()
    ask_as("admin")
    wait(2m)
    expect use_stop_link(code)
    ask_as("admin")
    stopped = checkpoint()
    start_relay()
    wait(9m)
    expect mail_to("admin", stopped) is [only] and only.starts_with("We've missed")
  })
}

test "a stop that races a post and a confirmation leaves nothing followed" with scenarios {
  play(() => {
    (since, id, admin) = (checkpoint(), admin_opens("A"), signed_in("admin"))
    follow("pat", id)
    racing = [
      anonymous().new_call(Server.following.stop(mailed_code("stop", "pat", since))),
      anonymous().new_call(Server.following.confirm(asked("pat"), none)),
      admin.new_call(Server.posting.publish(id, closing())),
    ]
    replies = simulate(only: [], () => tasks.map_index(3, i => racing[i].send()))
    expect replies[0].body == "true" and replies[1].status() < 500 and replies[2].status() == 200
    wait(5s)
    (stopped, _) = (checkpoint(), admin_opens("B"))
    wait(1m)
    expect mail_to("pat", stopped).is_empty()
  })
}

// ## Any history

type Who = pat | sam
type Which = Int where 0 <= it <= 2  // counted back from the newest

type Event =
  | open
  | post(Which)
  | close(Which)
  | ask(Who, Which?)
  | ask_and_confirm(Who, Which?)
  | confirm(Who, Which)
  | stop(Who)
  | switch_relay
  | restart

// What NOTES.md says of one address. An incident goes by its title, which is its number.
data Model {
  links: List<ModelLink> = [],
  follows_all: Bool = false,
  followed: List<Int> = [],
  waiting: List<Text> = [],
  heard: List<Text> = [],
  has_stop_link: Bool = false,
}

data ModelLink { code: Text, number: Int?, works: Bool = true }
data ModelIncident { id: Text, latest: Text = "0" }

fn pick(which: Which, count: Int) -> Int? {
  if count > 0 { count - 1 - which % count } else { none }
}

test "each address gets just the posts that it follows, once and in order" (events: [Event; 24])
    with scenarios {
  play(() => {
    since = checkpoint()
    var people = Who.all.map(_ => Model {}), incidents = List<ModelIncident>(), is_relay_up = true
    for turn, event in [Event.open] + events[..] + [Event.switch_relay, Event.switch_relay] {
      match event {
        :open => {
          number = incidents.size
          incidents.push(ModelIncident { id: admin_opens("{number}") })
          for edit person in people {
            if person.follows_all { person.take_up(number, incidents) }
          }
        }
        :post(which) | :close(which) => {
          number = pick(which, incidents.size) else continue
          edit incident = incidents[number]
          if incident.latest == "end" { continue }
          count = signed_in("admin").send(Server.desk.follower_count(incident.id))
          expect count == people.count(it => it.followed.has(number))
          incident.latest = if event is :close(_) { "end" } else { "{turn}" }
          if event is :close(_) {
            admin_closes(incident.id)
          } else {
            admin_posts(incident.id, incident.latest)
          }

          for edit person in people {
            if person.followed.has(number) { person.waiting.push("{number}: {incident.latest}") }
          }
        }
        :ask(who, which) | :ask_and_confirm(who, which) => {
          edit person = people[Int(who)]
          number = if which is some(chosen) { pick(chosen, incidents.size) } else { none }
          id = number.map(it => incidents[it].id)
          if number is some(it) and incidents[it].latest == "end" {
            expect ask_as(who.name, id) fails _
          } else if person.links.size == 3 {
            ask_as(who.name, id)
          } else if is_relay_up {
            person.links.push(ModelLink { code: asked(who.name, id), number })
            if event is :ask_and_confirm(_, _) { person.press(0, incidents) }
          }
        }
        :confirm(who, which) => people[Int(who)].press(which, incidents)
        :stop(who) => {
          edit person = people[Int(who)]
          code = newest_code("stop", who.name, since) else continue
          expect use_stop_link(code) == person.has_stop_link
          if person.has_stop_link {
            person = Model {
              links: person.links.map(it => ModelLink { ..it, works: false }),
              heard: person.heard,
            }
          }
        }
        :switch_relay => {
          is_relay_up = not is_relay_up
          if is_relay_up { start_relay() } else { stop_relay() }
        }
        :restart => {
          scenarios.power_loss()
          scenarios.start([])
        }
      }

      wait(if event is :switch_relay { 40s } else { 1s })
      for who in Who.all {
        edit person = people[Int(who)]
        if is_relay_up and not person.waiting.is_empty() {
          person.heard += replace(edit person.waiting, [])
          person.has_stop_link = true
        }

        expect by_incident(heard_by(who.name, since)) == by_incident(person.heard)
        expect mail_to(who.name, since).size == person.heard.size + person.links.size
      }
    }
  })
}

fn by_incident(heard: [Text]) -> List<Text> { heard.sorted_by(it => Text(it.cut(':').0)) }

fn Model.press(edit self, which: Which, incidents: [ModelIncident]) {
  position = pick(which, @links.size) else return
  link = copy @links[position]
  if not link.works {
    expect use_link(link.code) fails _
    return
  }

  use_link(link.code)
  @links[position].works = false
  if link.number is none { @follows_all = true }
  for number, incident in incidents {
    if link.number == number or (link.number is none and incident.latest != "end") {
      @take_up(number, incidents)
    }
  }
}

fn Model.take_up(edit self, number: Int, incidents: [ModelIncident]) {
  if @followed.has(number) { return }
  @followed.push(number)
  @waiting.push("{number}: {incidents[number].latest}")
}
