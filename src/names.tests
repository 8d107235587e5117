import calls { Edit }
import tasks
import test_tabs
import server/scenarios { TestClient, checkpoint, consistently, start }
import ./account { UserName }
import ./helpers/inbox { mailed_code }
import ./helpers/team { accept, id_of, invited, signed_in }
import ./main { play }
import ./people

const refusal = "Someone on the team already has that name."

fn rename(user: TestClient, name: UserName) {
  me = user.send(Server.account.me()) else panic("they're signed in")
  _ = user.send(Server.account.rename(Edit.of(me.name, name)))
}

fn listed_names() -> List<Text> {
  signed_in("admin").send(Server.people.list()).map(it => it.name)
}

test "letter case and spacing don't make a different name, but letters and word breaks do" {
  expect key_of(each(" zoë  LEE ", "ZOË\tLee\n", "\u{a0}Zoe\u{308}\u{a0} Lee")) == key_of("Zoë Lee")
  expect key_of(each("Zoe Lee", "ZoëLee")) != key_of("Zoë Lee")
}

test "a colleague's name can't be taken or given out, even once they're disabled"
    with scenarios, test_tabs {
  play(() => {
    (admin, (ann, ann_id), (bo, _)) = (signed_in("admin"), invited("ann"), invited("bo"))
    rename(ann, "Ann Lee")
    admin.send(Server.people.set_disabled(ann_id, each(false, true)))

    settings = bo.open_tab("/account")
    settings.type("Your name", " ann  LEE ")
    settings.click("Change your name")
    expect settings.is_visible(refusal) and settings.value("Your name") == " ann  LEE "

    (office, since) = (admin.open_tab("/people"), checkpoint())
    office.type("Their name", "ANN LEE")
    office.type("Their email", "cy@example.com")
    office.click("Invite")
    expect office.is_visible(refusal) and office.value("Their name") == "ANN LEE"
    expect office.value("Their email") == "cy@example.com"
    expect consistently(20s, () => since.outgoing_calls("MAIL").is_empty())
    expect listed_names() == ["Admin", "Ann Lee", "bo"]

    settings.type("Your name", "BO")
    settings.click("Change your name")
    expect listed_names() == ["Admin", "Ann Lee", "BO"]
  })
}

test "an invitation holds its name until it's withdrawn" with scenarios {
  play(() => {
    (admin, (bo, _)) = (signed_in("admin"), invited("bo"))
    for _ in 0..2 {
      admin.send(Server.people.invite("Cy", "cy@example.com", :responder))
    }

    expect rename(bo, "Cy") fails e and e.message == refusal
    admin.send(Server.people.withdraw(id_of(admin, "cy")))
    rename(bo, "Cy")
    expect listed_names() == ["Admin", "Cy"]
  })
}

test "an invitation that's refused for its name leaves the earlier link working" with scenarios {
  play(() => {
    (admin, since) = (signed_in("admin"), checkpoint())
    admin.send(Server.people.invite("Cy", "cy@example.com", :responder))
    code = mailed_code("reset", "cy", since)
    expect admin.send(Server.people.invite("admin", "cy@example.com", :manager)) fails e
      and e.message == refusal
    accept(code)
    expect signed_in("cy").send(Server.account.my_role()) == :responder
  })
}

test "an admin who is added at start-up gets a free name" with scenarios {
  play(() => {
    signed_in("admin").send(Server.people.invite("admin  3", "cy@example.com", :responder))
    for name in ["second", "third"] {
      start(["ADMIN_EMAIL={name}@example.com"])
      expect signed_in(name).send(Server.account.my_role()) == :admin
    }

    expect listed_names() == ["Admin", "admin  3", "Admin 2", "Admin 4"]
  })
}

test "of three people who reach for a name at once, only one gets it" with scenarios {
  play(() => {
    requests = [
      invited("ann").0.new_call(Server.account.rename(Edit.of("ann", "Cy"))),
      invited("bo").0.new_call(Server.account.rename(Edit.of("bo", "CY"))),
      signed_in("admin").new_call(Server.people.invite("cy", "cy@example.com", :responder)),
    ]
    replies = simulate(only: [], () => tasks.map_index(requests.size, i => requests[i].send()))
    expect replies.count(reply => reply.contains(refusal)) == 2
    expect listed_names().count(name => name.lower_ascii() == "cy") == 1
  })
}
