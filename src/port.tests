import test_tabs { css }
import server/scenarios
import ./main { play }
import ./people { secretary }

test "the secretary lists a gate" with scenarios, test_tabs {
  play(() => {
    tab = secretary().open_tab("/")
    tab.type("New gate", "East Gate")
    tab.click("Add gate")
    expect tab.texts(css("li")) == ["East Gate"]
  })
}
