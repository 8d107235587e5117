import calls { Edit, Seen }
import server/access_test { Customer }
import server/request_search
import server/scenarios { Reply, TestClient, anonymous }
import server/two_worlds
import ../share/incident { Impact, Stage }
import ./account
import ./following
import ./handovers
import ./helpers/followers { asked, follow, use_stop_link }
import ./helpers/inbox { mailed_code }
import ./helpers/incidents { catch_up, closing, hand, opened, promising, say_no_news }
import ./helpers/team { id_of, invited, signed_in }
import ./main { play }
import ./no_news
import ./people
import ./posting
import ./privacy { PublicQuery }
import ./reset
import ./service
import ./updates { Update }

// The whole team works on the same incidents, so those routes are listed as shared. This finds each
// export by itself, and fails if a visitor or a lower role can use one that isn't listed for them.
test "each route keeps users apart" with scenarios {
  set_time_limit(5m)
  access_test.run(play, set_up_users, [
    :shared("/_calls/reset/*"),
    :shared("/_calls/following/*"),
    :shared("/_calls/status/*"),
    :shared("/_calls/posting/*"),
    :shared("/_calls/no_news/*"),
    :shared("/_calls/record/*"),
    :shared("/_calls/service/name"),
    :shared("/_calls/desk/*"),
    :shared("/_calls/handovers/colleagues"),
  ])
}

// The proofs say nothing of a call that panics, so this looks for one.
test "no request makes the server panic" (seed: request_search.Seed) with scenarios {
  set_time_limit(5m)
  request_search.run(play, seed, set_up_search, requests: 200)
}

// The search replays these calls as other people, in other orders and with other values.
fn set_up_search(name: Str) -> Customer {
  (admin, (user, user_id)) = (signed_in("admin"), invited(name))
  id = opened(admin, 30)
  since = scenarios.checkpoint()
  follow("fan-{name}", id)
  follow("ex-{name}")
  expect use_stop_link(mailed_code("stop", "ex-{name}", since))
  hand(admin, id, user_id)
  catch_up(user, id)
  user.send(Server.posting.publish(id, promising(30)))
  say_no_news(user, id)
  admin.send(Server.people.invite("typo-{name}", "typo-{name}@example.com", :responder))
  admin.send(Server.people.set_disabled(invited("left-{name}").1, true))
  admin.send(Server.people.withdraw(id_of(admin, "typo-{name}")))
  _ = admin.send(Server.service.rename(Edit.of(admin.send(Server.service.name()), name)))
  Customer { people: [user], staff: [admin] }
}

// The first test lets a `:shared` route send anything. This one plays a scene twice, changing only
// a secret, and fails if any route then sends an outsider something different.
test "only a manager can tell what a responder's email address is" with scenarios {
  set_time_limit(5m)
  two_worlds.run(play, worlds => {
    (admin, (bo, bo_id)) = (signed_in("admin"), invited("bo"))
    _ = worlds.secretly_either(
      owner: admin,
      outsiders: [bo, anonymous()],
      () => admin.post_call(Server.people.invite("Ann", "ann@example.com", :responder)),
      () => admin.post_call(Server.people.invite("Ann", "amy@example.com", :responder)),
    )
    id = opened(bo, 30)
    catch_up(bo, id)
    bo.send(Server.posting.publish(id, promising(30)))
    try_managing([bo, anonymous()], id, bo_id)
  })
}

test "a visitor can't tell who has read an incident, who owns it, or what a handover said"
    with scenarios {
  set_time_limit(5m)
  two_worlds.run(play, worlds => {
    ((meg, _), (bo, bo_id)) = (invited("meg", :manager), invited("bo"))
    id = opened(meg, 30)
    _ = worlds.secretly(owner: meg, outsiders: [anonymous()], () => {
      catch_up(bo, id)
      meg.post_call(Server.handovers.hand_over(id, Seen.of(0), bo_id, "It was my fault."))
    })

    try_managing([anonymous()], id, bo_id)
  })
}

type Deed = opening | posting | saying_no_news | closing

test "a visitor can't tell who opened an incident, posted on it or closed it" with scenarios {
  set_time_limit(5m)
  deed = each(Deed.all)
  two_worlds.run(play, worlds => {
    ((ann, _), (bo, bo_id)) = (invited("ann"), invited("bo"))
    id = opened(ann, 30)
    catch_up(bo, id)
    _ = worlds.secretly_either(
      owner: ann,
      outsiders: [anonymous()],
      () => carry_out(deed, ann, id),
      () => carry_out(deed, bo, id),
    )
    try_managing([anonymous()], id, bo_id)
  })
}

fn carry_out(deed: Deed, responder: TestClient, id: Str) -> Reply {
  match deed {
    :opening => responder.post_call(Server.posting.open("Search is slow", promising(20)))
    :posting => responder.post_call(Server.posting.publish(id, promising(20)))
    :saying_no_news => {
      shown = Seen.of(responder.send(Server.no_news.offer(id)))
      responder.post_call(Server.no_news.publish(id, shown))
    }
    :closing => responder.post_call(Server.posting.publish(id, closing()))
  }
}

test "a visitor can't tell whether someone is on the team, even by trying their address"
    with scenarios {
  set_time_limit(5m)

  // The test would sign the visitor in with Ann's real password, so the scene makes a guess
  // instead.
  two_worlds.run(play, except: ["POST /_calls/account/sign_in"], worlds => {
    (admin, (bo, bo_id), visitor) = (signed_in("admin"), invited("bo"), anonymous())
    _ = worlds.secretly(owner: admin, outsiders: [visitor], () => {
      invited("ann").0.post_call(Server.account.me())
    })

    _ = visitor.post_call(Server.account.sign_in("ann@example.com", "a-wrong-guess"))
    _ = visitor.post_call(Server.reset.send_link("ann@example.com"))
    _ = visitor.post_call(Server.following.ask(none, "ann@example.com"))
    try_managing([visitor], opened(bo, 30), bo_id)
  })
}

test "a visitor can't tell who else follows, or how many do" with scenarios {
  set_time_limit(5m)

  // The test would give the visitor the code from Pat's mail, so the scene uses their own instead.
  two_worlds.run(play, except: ["POST /_calls/following/confirm"], worlds => {
    ((bo, bo_id), visitor) = (invited("bo"), anonymous())
    (id, code) = (opened(bo, 30), asked("pat"))
    _ = worlds.secretly(owner: bo, outsiders: [visitor], () => {
      bo.post_call(Server.following.confirm(code, none))
    })

    _ = visitor.post_call(Server.following.ask(id, "pat@example.com"))
    try_managing([visitor], id, bo_id)
  })
}

// The test can't make up arguments for these calls by itself.
fn try_managing(outsiders: [TestClient], id: Str, to_id: Str) {
  for outsider in outsiders {
    expect hand(outsider, id, to_id) fails _
    expect outsider.send(Server.service.rename(Edit.of("Next Update By", "Mine"))) fails _
    outsider.send(Server.following.confirm(asked("outsider"), "UTC"))
    expect not outsider.send(Server.following.stop("a-guess"))
  }
}

// List what a lower role may use after `except`, so that a route that's added later is refused too.
// A public query goes in privacy.stet, and not here.
const only_for_the_team = """
  /_calls/* except /_calls/reset/send_link /_calls/reset/set_password /_calls/account/sign_in
  /_calls/following/ask /_calls/following/confirm /_calls/following/stop
  /_calls/sign_out {PublicQuery.all.map(it => "/_calls/{it.route}").join(" ")}
  """

const only_for_admins = """
  /_calls/people/* except /_calls/people/list /_calls/people/invite /_calls/people/withdraw
  /_calls/people/set_disabled
  """

// This is called for each of two users, on one server. If the test can't make an export work, it
// prints a line to add here, and a release waits for that.
fn set_up_users(name: Str) -> Customer {
  (user, signed_out, admin) = (invited(name).0, invited("old-{name}").0, signed_in("admin"))
  expect signed_out.post("/_calls/sign_out", "").status() == 204
  ((manager, _), (leaver, leaver_id)) =
    (invited("manager-{name}", :manager), invited("left-{name}", :manager))
  id = opened(user, 30)
  user.send(Server.posting.publish(id, promising(30)))
  say_no_news(user, id)
  for (stage, impact) in [(Stage.identified, Impact.partial_outage), (:monitoring, :major_outage)] {
    update = Update { ..promising(30), stage, impact }
    user.send(
      Server.posting.publish(user.send(Server.posting.open("Mail is slow", update)), update)
    )
  }

  follow("fan-{name}", id)
  catch_up(user, id)
  hand(manager, id, leaver_id)

  // `leavers` may go on using whatever is `:shared`, so one who has left is listed as refused too.
  (disabled, disabled_id) = invited("disabled-{name}", :admin)
  hand(disabled, opened(disabled, 30), leaver_id, "Over to you.")
  admin.send(Server.people.set_disabled(disabled_id, true))
  Customer {
    people: [user],
    staff: [copy admin, copy manager],  // They may see every user's data.
    staff_only: ["/_calls/people/*", "/_calls/handovers/hand_over", "/_calls/service/rename"],
    refused: [
      (signed_out, only_for_the_team),
      (disabled, only_for_the_team),
      (manager, only_for_admins),
    ],
    leavers: [(leaver, admin.new_call(Server.people.set_disabled(leaver_id, true)))],
  }
}
