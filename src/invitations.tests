import tasks
import test_tabs { css }
import server/scenarios { TestClient, anonymous }
import ./account
import ./helpers/team { accept, id_of, invited, send_invitation, signed_in }
import ./main { play }
import ./people
import ./reset
import ./roles { Role }

fn still_invited(staff: TestClient) -> List<Text> {
  staff.send(Server.people.list()).filter(it => it.is_invited).map(it => it.name)
}

test "disabling someone withdraws their unaccepted invitations for good, and no others"
    with scenarios, test_tabs {
  play(() => {
    (admin, (dee, dee_id)) = (signed_in("admin"), invited("dee", :admin))
    first = send_invitation(dee, "alias", :admin)
    accept(send_invitation(dee, "bo", :responder))
    third = send_invitation(admin, "cy", :admin)

    tab = admin.open_tab("/people")
    tab.click("Change dee@example.com")
    tab.click("Disable")
    expect accept(first) fails e and e.code == "bad-link"
    expect tab.texts(css(".list small"))
      == ["admin@example.com", "dee@example.com", "bo@example.com", "cy@example.com"]

    admin.send(Server.people.set_disabled(dee_id, false))
    expect accept(first) fails e and e.code == "bad-link"
    expect still_invited(admin) == ["cy"]

    accept(send_invitation(admin, "alias", :manager))
    accept(third)
    expect ["alias", "bo", "cy"].map(name => signed_in(name).send(Server.account.my_role()))
      == [:manager, :responder, :admin]
  })
}

test "a demotion withdraws the invitations that the new role couldn't send" with scenarios {
  play(() => {
    (admin, (eve, eve_id)) = (signed_in("admin"), invited("eve", :admin))
    codes = Role.all.map(role => send_invitation(eve, "new-{role.name}", role))
    admin.send(Server.people.set_role(eve_id, :manager))
    expect still_invited(admin) == ["new-responder"]
    admin.send(Server.people.set_role(eve_id, :responder))
    expect still_invited(admin).is_empty()
    admin.send(Server.people.set_role(eve_id, :admin))
    for code in codes { expect accept(code) fails e and e.code == "bad-link" }
  })
}

test "an invitation belongs to whoever last set its role or sent it" with scenarios {
  play(() => {
    (admin, (meg, meg_id), (dee, dee_id)) =
      (signed_in("admin"), invited("meg", :manager), invited("dee", :admin))
    var code = send_invitation(meg, "bo", :responder)
    is_sent_again = each(false, true)
    if is_sent_again {
      code = send_invitation(dee, "bo", :responder)
    } else {
      dee.send(Server.people.set_role(id_of(dee, "bo"), :admin))
    }

    admin.send(Server.people.set_disabled(meg_id, true))
    expect still_invited(admin) == ["bo"]
    admin.send(Server.people.set_disabled(dee_id, true))
    expect still_invited(admin).is_empty()
    expect accept(code) fails e and e.code == "bad-link"
  })
}

test "a sender is disabled while one invitation is being sent and another accepted" with scenarios {
  play(() => {
    (admin, (dee, dee_id)) = (signed_in("admin"), invited("dee", :admin))
    code = send_invitation(dee, "bo", :admin)
    requests = [
      admin.new_call(Server.people.set_disabled(dee_id, true)),
      anonymous().new_call(Server.reset.set_password(code, "a-password")),
      dee.new_call(Server.people.invite("cy", "cy@example.com", :admin)),
    ]
    replies = simulate(only: [], () => tasks.map_index(requests.size, i => requests[i].send()))

    expect replies[0].status() == 200 and replies.all(reply => reply.status() < 500)
    expect still_invited(admin).is_empty()
    has_joined = admin.send(Server.people.list()).any(it => it.name == "bo")
    expect has_joined == (replies[1].status() == 200)
  })
}

// ## Any history

// Ann and Bo begin as admins, and have invited Cy and Di.
type Who = ann | bo | cy | di
type Deed = invite(Role) | set_role(Role) | disable | enable | withdraw | accept | restart

// `by` is none for the first admin.
data Step { by: Who?, deed: Deed, to: Who }

// Someone who has joined has no sender.
data Listed { role: Role, sender: Text?, is_disabled: Bool = false }

test "an invitation lasts just as long as its sender could send it" (steps: [Step; 12])
    with scenarios {
  play(() => {
    admin = signed_in("admin")
    var team = Map<Text, Listed>(), codes = Map<Text, Text>()
    for (sender, name, role) in [("ann", "cy", Role.admin), ("bo", "di", :responder)] {
      codes[name] = send_invitation(invited(sender, :admin).0, name, role)
      team[sender] = Listed { role: :admin, sender: none }
      team[name] = Listed { role, sender }
    }

    for step in steps {
      (by, name) = (step.by?.name else "admin", step.to.name)
      if team.get(by) is some(actor) and (actor.is_disabled or actor.sender is not none) {
        continue
      }

      if by != "admin" and not team.has(by) { continue }

      // Who may do what is tested elsewhere, but nothing may stop the first admin from ending it.
      take_step(step, edit codes) catch e {
        expect e.kind is :forbidden | :invalid | :not_found
        expect not (by == "admin" and team.has(name) and step.deed is :disable | :set_role(_))
        continue
      }

      apply_to_model(edit team, by, step.deed, name)
      listed = admin.send(Server.people.list())[1..].map(it => (it.name, it.role, it.is_invited))
      expect listed.sorted_by(it => it.0)
        == team.map((who, it) => (who, it.role, it.sender is not none)).sorted_by(it => it.0)
    }
  })
}

fn take_step(step: Step, edit codes: Map<Text, Text>) {
  (actor, name) = (signed_in(step.by?.name else "admin"), step.to.name)
  everyone = signed_in("admin").send(Server.people.list())
  id = everyone.first_where(it => it.name == name)?.id else "nobody"
  match step.deed {
    :invite(role) => codes[name] = send_invitation(actor, name, role)
    :set_role(role) => actor.send(Server.people.set_role(id, role))
    :disable => actor.send(Server.people.set_disabled(id, true))
    :enable => actor.send(Server.people.set_disabled(id, false))
    :withdraw => actor.send(Server.people.withdraw(id))
    :accept => accept(codes.get(name) else "never-sent")
    :restart => scenarios.start([])
  }
}

// What NOTES.md says of a step that was allowed.
fn apply_to_model(edit team: Map<Text, Listed>, by: Text, deed: Deed, name: Text) {
  if deed is :restart { return }
  if deed is :invite(role) { team[name] = Listed { role, sender: by } }
  var person = copy team.get(name) else panic("{name} was withdrawn")
  match deed {
    :set_role(role) => person = Listed { ..person, role, sender: person.sender.map(_ => by) }
    :disable | :enable => person.is_disabled = deed is :disable
    :accept => person.sender = none
    else => {}
  }

  if deed is :withdraw { team.swap_remove(name) } else { team[name] = person }
  team.retain((_, it) => {
    could_send = person.role == :admin or (person.role == :manager and it.role == :responder)
    it.sender != name or (could_send and not person.is_disabled)
  })
}
