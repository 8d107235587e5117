import test_tabs { css, open_tab }
import server/scenarios
import ./helpers/team { invited }
import ./main { play }

with scenarios, test_tabs

test "a manager puts the service's name on the status page, and a responder can't" {
  play(() => {
    ((meg, _), (ann, _)) = (invited("meg", :manager), invited("ann"))
    settings = meg.open_tab("/account")
    settings.type("The service's name", "Parcelwise")
    settings.click("Rename the service")
    visitor = open_tab("/")
    expect visitor.texts(css(".brand")) == ["Parcelwise"] and visitor.title() == "Parcelwise status"

    expect not ann.open_tab("/account").is_visible("Rename the service")
    expect ann.send(Server.service.rename(Edit.of("Parcelwise", "Ann's"))) fails e
      and e.kind is :forbidden
  })
}
