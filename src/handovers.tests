import tasks
import test_tabs { becomes_true, css, wait }
import server/scenarios { anonymous }
import ./helpers/incidents { catch_up, closing, hand, opened }
import ./helpers/team { id_of, invited }
import ./main { play }
import ./people
import ./posting

with scenarios, test_tabs

test "a manager hands a late incident over, and it's just as late for its new owner" {
  play(() => {
    ((ann, _), (bo, _), (meg, _)) = (invited("ann"), invited("bo"), invited("meg", :manager))
    (id, _) = (opened(ann, 1, "Login"), opened(bo, 30, "Search"))
    wait(3m)
    (megs, bos) = (meg.open_tab("/desk"), bo.open_tab("/desk/incidents/{id}"))
    megs.click("Hand over Login")
    expect megs.texts(css("dialog fieldset label")) == ["Admin", "bo · has 1 open", "meg"]
    megs.click("bo · has 1 open")
    megs.type("Note for the team", "Ann needs sleep.")
    megs.click("Hand it over")
    expect megs.texts(css(".owner")) == ["bo", "bo"]

    expect becomes_true(2s, () => bos.texts(css(".owner")) == ["bo (you)"])
    expect bos.texts(css(".handovers li")) == ["ann → bo 9:03 AM · by meg Ann needs sleep."]
    expect bos.texts(css(".promise")) == ["Update was due by 9:01 AM 3 min late"]
    expect bos.is_disabled("Publish") and not bos.is_visible("Hand over Login")
  })
}

test "the team reads an incident's own handovers and authors, in order" {
  play(() => {
    ((ann, ann_id), (meg, meg_id), (mo, mo_id)) =
      (invited("ann"), invited("meg", :manager), invited("mo", :manager))
    (id, other_id) = (opened(ann, 15), opened(mo, 15))
    hand(meg, id, mo_id, "First")
    hand(mo, other_id, meg_id, "Elsewhere")
    mo.send(Server.handovers.hand_over(id, Seen.of(1), ann_id, "Second"))
    catch_up(meg, id)
    meg.send(Server.posting.publish(id, closing()))

    shown = ann.send(Server.desk.workspace(id))
    expect shown.authors == ["ann", "meg"] and shown.ownership.handover_count == 2
    expect shown.handovers.map(it => "{it.manager}: {it.from} to {it.to}. {it.note}")
      == ["meg: ann to mo. First", "mo: mo to ann. Second"]
  })
}

test "a responder can neither take an incident nor give one away" {
  play(() => {
    ((ann, _), (bo, bo_id)) = (invited("ann"), invited("bo"))
    id = opened(ann, 15)
    expect hand(ann, id, bo_id) fails e and e.kind is :forbidden
    expect hand(bo, id, bo_id) fails e and e.kind is :forbidden
    expect hand(anonymous(), id, bo_id) fails e and e.kind is :signed_out
  })
}

test "only an open incident is handed over, and only to someone else who can sign in" {
  play(() => {
    ((ann, ann_id), (_, bo_id), (meg, meg_id)) =
      (invited("ann"), invited("bo"), invited("meg", :manager))
    meg.send(Server.people.set_disabled(bo_id, true))
    meg.send(Server.people.invite("cy", "cy@example.com", :responder))
    expect meg.send(Server.handovers.colleagues()).map(it => it.name) == ["Admin", "ann", "meg"]

    id = opened(ann, 15)
    for to_id in [bo_id, id_of(meg, "cy"), "nobody"] {
      expect hand(meg, id, to_id) fails e and e.message.contains("can't sign in")
    }

    expect hand(meg, id, ann_id) fails e and e.message.contains("already own")
    ann.send(Server.posting.publish(id, closing()))
    expect hand(meg, id, meg_id) fails e and e.message.contains("has been closed")
    expect not meg.send(Server.desk.workspace(id)).ownership.may_hand_over
  })
}

test "of two managers who hand over at once, the second is told" {
  play(() => {
    managers = [invited("meg", :manager), invited("max", :manager)]
    (ann, _) = invited("ann")
    id = opened(ann, 15)
    replies = simulate(only: [], () => {
      tasks.map_index(
        2,
        i => managers[i].0.post_call(Server.handovers.hand_over(id, Seen.of(0), managers[i].1, "")),
      )
    })

    winner = replies.find_where(reply => reply.status() == 200) else panic("both were refused")
    expect replies[1 - winner].contains("Another manager has just handed this over.")
    expect ann.send(Server.desk.workspace(id)).ownership.owner.id == managers[winner].1
  })
}

test "a handover that races the closing post is either logged before it, or refused" {
  play(() => {
    ((ann, ann_id), (meg, meg_id)) = (invited("ann"), invited("meg", :manager))
    id = opened(ann, 15)
    racing = [
      meg.new_call(Server.handovers.hand_over(id, Seen.of(0), meg_id, "")),
      ann.new_call(Server.posting.publish(id, closing())),
    ]
    replies = simulate(only: [], () => tasks.map_index(2, i => racing[i].send()))

    shown = ann.send(Server.desk.workspace(id))
    closed_at = shown.incident.closed_at() else panic("the closing post was refused")
    if replies[0].status() == 200 {
      expect shown.ownership.owner.id == meg_id
      expect shown.handovers is [entry] and entry.at <= closed_at
    } else {
      expect replies[0].contains("has been closed")
      expect shown.ownership.owner.id == ann_id and shown.handovers.is_empty()
    }
  })
}

test "the desk points out an incident whose owner has left" {
  play(() => {
    ((ann, ann_id), (meg, _)) = (invited("ann"), invited("meg", :manager))
    (_, tab) = (opened(ann, 15), meg.open_tab("/desk"))
    expect not tab.is_visible("Can no longer sign in")
    meg.send(Server.people.set_disabled(ann_id, true))
    expect becomes_true(3s, () => tab.is_visible("Can no longer sign in"))
  })
}

test "a manager who is overtaken while choosing is stopped once, and can then go on" {
  play(() => {
    ((ann, _), (meg, _), (mo, mo_id)) =
      (invited("ann"), invited("meg", :manager), invited("mo", :manager))
    (id, tab) = (opened(ann, 15, "Login"), meg.open_tab("/desk"))
    tab.click("Hand over Login")
    tab.click("Admin")
    hand(mo, id, mo_id)
    wait(3s)
    tab.click("Hand it over")
    expect tab.has_text(css("dialog"), "has changed since")
      and tab.has_text(css("dialog"), "mo has it now.")
    wait(1s)
    tab.click("Hand it over")
    expect tab.texts(css(".owner")) == ["Admin"]
  })
}

test "a stray click beside the dialog doesn't lose a handover's note" {
  play(() => {
    ((ann, _), (meg, _)) = (invited("ann"), invited("meg", :manager))
    (_, tab) = (opened(ann, 15, "Login"), meg.open_tab("/desk"))
    tab.click("Hand over Login")
    tab.type("Note for the team", "Ann needs sleep.")
    tab.point_at(css("dialog"), -20.0, 20.0)
    tab.pointer_down()
    tab.pointer_up()
    expect tab.screen().contains("Ann needs sleep.")

    tab.click("Cancel")
    expect not tab.is_visible("Note for the team")
  })
}
