import test_tabs { css }
import server/scenarios
import ./account { signed_in }
import ./main { play }

test "the secretary lists a gate" with scenarios, test_tabs {
  play(() => {
    tab = signed_in("admin").open_tab("/")
    tab.type("New gate", "East Gate")
    tab.click("Add gate")
    expect tab.texts(css("li")) == ["East Gate"]
  })
}
