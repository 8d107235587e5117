import calls { Seen }
import test_tabs { becomes_true, css, wait }
import server/scenarios { TestClient, anonymous, checkpoint, kill, start }
import ./desk
import ./handovers
import ./helpers/inbox { mail_to, mailed_code }
import ./helpers/incidents { hand, opened }
import ./helpers/team { accept, id_of, invited, signed_in }
import ./main { play }
import ./people
import ./reset
import ./roles { Role }

test "an admin invites someone as a manager, demotes them, and disables them"
    with scenarios, test_tabs {
  play(() => {
    (office, since) = (signed_in("admin").open_tab("/account"), checkpoint())
    office.click("People")
    office.type("Their name", "ann")
    office.type("Their email", "ann@example.com")
    office.type("Their role", "manager")
    office.click("Invite")
    code = mailed_code("reset", "ann", since)
    expect mail_to("ann", since)[0].starts_with("https://app.example/reset#{code}\n")
    accept(code)

    ann = signed_in("ann")
    expect ann.send(Server.people.list()).size == 2
    office.click("Change ann@example.com")
    office.click("Make responder")
    expect ann.send(Server.people.list()) fails e and e.kind is :forbidden
    office.click("Change ann@example.com")
    office.click("Disable")
    expect office.is_visible("disabled")
    expect ann.send(Server.people.list()) fails e and e.kind is :signed_out
  })
}

test "a manager can't give a role, or change their equals or an admin" with scenarios {
  play(() => {
    ((ann, _), _) = (invited("ann", :manager), invited("bo", :manager))
    inviting = Server.people.invite("cy", "cy@example.com", :manager)
    expect ann.send(inviting) fails e and e.kind is :forbidden
    for person in ann.send(Server.people.list()) {
      expect ann.send(Server.people.set_disabled(person.id, true)) fails e and e.kind is :forbidden
    }
  })
}

test "an invitation can't be used to rename or demote someone, or to undo an admin's decision"
    with scenarios {
  play(() => {
    (admin, (meg, _), _, (_, bo_id)) =
      (signed_in("admin"), invited("meg", :manager), invited("ann"), invited("bo", :manager))
    admin.send(Server.people.set_disabled(bo_id, true))
    admin.send(Server.people.invite("cy", "cy@example.com", :manager))
    everyone = admin.send(Server.people.list())
    for name in ["admin", "ann", "bo", "cy"] {
      expect meg.send(Server.people.invite("Renamed", "{name}@example.com", :responder)) fails _
      expect meg.send(Server.people.withdraw(id_of(meg, name))) fails _
    }

    expect meg.send(Server.people.set_disabled(bo_id, false)) fails e and e.kind is :forbidden
    expect admin.send(Server.people.list()) == everyone
  })
}

test "an admin can disable another, even the first, but not themselves" with scenarios {
  play(() => {
    ((ann, ann_id), first) = (invited("ann", :admin), signed_in("admin"))
    ann.send(Server.people.set_disabled(id_of(ann, "admin"), true))
    expect first.send(Server.people.list()) fails e and e.kind is :signed_out
    expect ann.send(Server.people.set_disabled(ann_id, true)) fails e and e.kind is :forbidden
  })
}

test "People offers a manager and an admin just the roles and the menus that they may use"
    with scenarios, test_tabs {
  play(() => {
    ((dee, _), (meg, _), _, _) =
      (invited("dee", :admin), invited("meg", :manager), invited("mo", :manager), invited("ann"))
    (viewer, offered, changeable): (TestClient, List<Text>, List<Text>) = each(
      (meg, ["responder"], ["ann"]),
      (dee, ["responder", "manager", "admin"], ["admin", "meg", "mo", "ann"]),
    )
    tab = viewer.open_tab("/people")
    expect tab.texts(css("select[name=role] option")) == offered
    expect ["admin", "dee", "meg", "mo", "ann"].all(name => {
      tab.is_enabled("Change {name}@example.com") == changeable.has(name)
    })
  })
}

test "a manager who is demoted loses a manager's controls, with no reload"
    with scenarios, test_tabs {
  play(() => {
    (meg, meg_id) = invited("meg", :manager)
    _ = opened(meg, 15, "Login")
    (desk_tab, settings) = (meg.open_tab("/desk"), meg.open_tab("/account"))
    controls = [
      (desk_tab, "People"),
      (desk_tab, "Hand over Login"),
      (settings, "People"),
      (settings, "Rename the service"),
    ]
    expect controls.all(((tab, label)) => tab.is_visible(label))

    signed_in("admin").send(Server.people.set_role(meg_id, :responder))
    wait(5s)
    expect controls.all(((tab, label)) => not tab.is_visible(label))
    expect settings.is_visible("Your role is responder.") and desk_tab.is_visible("Login")
  })
}

// ## Someone who has left

test "someone who is disabled can't read authors or notes by an id that they know" with scenarios {
  play(() => {
    (admin, (ann, ann_id), (_, bo_id)) =
      (signed_in("admin"), invited("ann", each(Role.all)), invited("bo"))
    (was_hers, is_hers) = (opened(ann, 15), opened(admin, 15))
    hand(admin, was_hers, bo_id, "A frank note.")
    hand(admin, is_hers, ann_id, "A frank note.")
    reading = Server.desk.workspace(each(was_hers, is_hers))

    // With this key, a repeat might be given the reply that was stored for the first call.
    repeater = ann.with_header("idempotency-key", "the-same-read")
    expect repeater.send(reading).handovers.map(it => it.note) == ["A frank note."]

    admin.send(Server.people.set_disabled(ann_id, true))
    for restarts in [false, true] {
      if restarts {
        kill()
        start([])
      }

      expect ann.send(reading) fails e and e.kind is :signed_out
      expect repeater.send(reading) fails e and e.kind is :signed_out
      expect ann.send(Server.desk.queue()) fails e and e.kind is :signed_out
      expect ann.send(Server.account.me()) is none
    }

    expect admin.send(Server.desk.workspace(was_hers)).authors == ["ann"]
  })
}

test "someone who is disabled can't get back in by their password or a mailed link" with scenarios {
  play(() => {
    ((_, ann_id), since) = (invited("ann"), checkpoint())
    anonymous().send(Server.reset.send_link("ann@example.com"))
    code = mailed_code("reset", "ann", since)
    signed_in("admin").send(Server.people.set_disabled(ann_id, true))

    expect anonymous().send(Server.reset.set_password(code, "another-password")) fails _
    for password in ["a-password", "another-password"] {
      expect anonymous().send(Server.account.sign_in("ann@example.com", password)) fails _
    }
  })
}

test "a page that was left open shows no more of the team once its user is disabled"
    with scenarios, test_tabs {
  play(() => {
    ((ann, ann_id), (_, bo_id), (meg, meg_id)) =
      (invited("ann"), invited("bo"), invited("meg", :manager))
    id = opened(ann, 15)
    tab = ann.open_tab("/desk/incidents/{id}")
    hand(meg, id, bo_id, "An earlier note.")
    expect becomes_true(2s, () => tab.screen().contains("An earlier note."))

    meg.send(Server.people.set_disabled(ann_id, true))
    meg.send(Server.handovers.hand_over(id, Seen.of(1), meg_id, "A later note."))
    wait(5s)
    expect not tab.screen().contains("A later note.")
    tab.reload()
    expect tab.is_visible("Password") and not tab.screen().contains(" note.")
  })
}
