import test_tabs { becomes_true, css, open_tab, wait }
import server/scenarios
import ./account { sign_in_by_form }
import ./main { play }
import ./people { invited }
import ./posting { catch_up, opened }
import ./updates { closing, promising }

with scenarios, test_tabs

test "the desk is in the order that promises fall due, and follows each new one" {
  play(() => {
    (ann, _) = invited("ann")
    (mail, login) = (opened(ann, 60, "Mail"), opened(ann, 2, "Login"))
    _ = (opened(ann, 30, "Search"), opened(ann, 30, "Exports"))
    wait(4m)
    tab = ann.open_tab("/desk")
    expect tab.texts(css("article h2")) == ["Login", "Search", "Exports", "Mail"]
    expect tab.title() == "3 min late · Desk"

    ann.send(Server.posting.publish(login, promising(45)))
    ann.send(Server.posting.publish(mail, closing()))
    expect becomes_true(2s, () => tab.texts(css("article h2")) == ["Search", "Exports", "Login"])
  })
}

test "the desk shows who owns each incident, and how much of it is unread" {
  play(() => {
    ((ann, _), (bo, _)) = (invited("ann"), invited("bo"))
    (_, search) = (opened(ann, 10, "Login"), opened(bo, 20, "Search"))
    catch_up(ann, search)
    for _ in 0..2 { bo.send(Server.posting.publish(search, promising(20))) }

    tab = ann.open_tab("/desk")
    expect tab.texts(css(".owner")) == ["ann (you)", "bo"] and tab.is_visible("All open (2)")
    expect tab.texts(css(".badge.primary")) == ["2 unread"]
    tab.click("Mine (1)")
    expect tab.texts(css("article h2")) == ["Login"]
  })
}

test "a desk in a hidden tab keeps its title true" {
  play(() => {
    (ann, _) = invited("ann")
    tab = ann.open_tab("/desk")
    tab.hide()
    _ = opened(ann, 10)
    wait(70s)
    expect tab.title() == "Due in 9 min · Desk"
  })
}

test "a visitor who opens the desk is asked to sign in, and then sees it" {
  play(() => {
    (_, tab) = (invited("ann"), open_tab("/"))
    tab.click("Team sign-in")
    sign_in_by_form(tab, "ann", "a-password")
    expect tab.is_visible("Nothing is open, so nobody is waiting to hear from you.")
  })
}
