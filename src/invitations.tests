import test_tabs { css }
import server/scenarios { TestClient, anonymous, checkpoint }
import ./account { mailed_code, signed_in }
import ./main { play }
import ./people { id_of, invited }
import ./reset
import ./roles { Role }

// Returns the code in the link that's mailed to them.
fn send_invitation(sender: TestClient, name: Str, role: Role) -> Text {
  since = checkpoint()
  sender.send(Server.people.invite(name, "{name}@example.com", role))
  mailed_code(name, since)
}

fn accept(code: Str) {
  anonymous().send(Server.reset.set_password(code, "a-password"))
}

fn still_invited(staff: TestClient) -> List<Text> {
  staff.send(Server.people.list()).filter(it => it.is_invited).map(it => it.name)
}

test "disabling someone withdraws their unaccepted invitations for good, and no others"
    with scenarios, test_tabs {
  play(() => {
    (admin, (dee, dee_id)) = (signed_in("admin"), invited("dee", :admin))
    first = send_invitation(dee, "alias", :admin)
    accept(send_invitation(dee, "bo", :responder))
    third = send_invitation(admin, "cy", :admin)

    tab = admin.open_tab("/people")
    tab.click("Change dee@example.com")
    tab.click("Disable")
    expect accept(first) fails e and e.code == "bad-link"
    expect tab.texts(css(".list small"))
      == ["admin@example.com", "dee@example.com", "bo@example.com", "cy@example.com"]

    admin.send(Server.people.set_disabled(dee_id, false))
    expect accept(first) fails e and e.code == "bad-link"
    expect still_invited(admin) == ["cy"]

    accept(send_invitation(admin, "alias", :manager))
    accept(third)
    expect ["alias", "bo", "cy"].map(name => signed_in(name).send(Server.account.my_role()))
      == [:manager, :responder, :admin]
  })
}

test "a demotion withdraws the invitations that the new role couldn't send" with scenarios {
  play(() => {
    (admin, (eve, eve_id)) = (signed_in("admin"), invited("eve", :admin))
    codes = Role.all.map(role => send_invitation(eve, "new-{role.name}", role))
    admin.send(Server.people.set_role(eve_id, :manager))
    expect still_invited(admin) == ["new-responder"]
    admin.send(Server.people.set_role(eve_id, :responder))
    expect still_invited(admin).is_empty()
    admin.send(Server.people.set_role(eve_id, :admin))
    for code in codes { expect accept(code) fails e and e.code == "bad-link" }
  })
}

test "an invitation belongs to whoever last set its role or sent it" with scenarios {
  play(() => {
    (admin, (meg, meg_id), (dee, dee_id)) =
      (signed_in("admin"), invited("meg", :manager), invited("dee", :admin))
    var code = send_invitation(meg, "bo", :responder)
    is_sent_again = each(false, true)
    if is_sent_again {
      code = send_invitation(dee, "bo", :responder)
    } else {
      dee.send(Server.people.set_role(id_of(dee, "bo"), :admin))
    }

    admin.send(Server.people.set_disabled(meg_id, true))
    expect still_invited(admin) == ["bo"]
    admin.send(Server.people.set_disabled(dee_id, true))
    expect still_invited(admin).is_empty()
    expect accept(code) fails e and e.code == "bad-link"
  })
}
