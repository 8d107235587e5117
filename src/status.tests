import test_tabs { css, open_tab }
import server/scenarios
import ./main { play }

with scenarios, test_tabs

test "a new server tells a visitor that nothing is wrong" {
  play(() => {
    expect open_tab("/").texts(css("h1")) == ["No open incidents"]
  })
}
