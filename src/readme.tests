// Follows the steps under "Try it" in README.md, so change the two together.
import test_tabs { BrowserTab, css, open_tab }
import server/scenarios
import ./helpers/accounts { join_by_form, secretary, sign_in_by_form }
import ./main { play }
import ./port

fn report_yesterday(tab: BrowserTab, joined_at: Str, ended_at: Str) {
  setup = secretary().send(Server.port.setup())
  tab.click("Report an earlier trip")
  tab.type("Gate", setup.gates[0].id)
  tab.type("Load", setup.loads[0].id)
  tab.type("Day you joined", "2027-02-28")
  tab.type("Time you joined", joined_at)
  tab.type("Time you got in", ended_at)
  tab.click("Save trip")
}

test "the README's example leads from an empty server to one overtaking" with scenarios, test_tabs {
  set_time_limit(2m)
  play(() => {
    office = open_tab("/")
    sign_in_by_form(office, "secretary", "a-password")
    for link in ["Office", "Gates and loads"] { office.click(link) }
    for (noun, name) in [("gate", "East"), ("kind of load", "Cocoa")] {
      office.type("New {noun}", name)
      office.click("Add {noun}")
    }

    office.click("My trips")
    report_yesterday(office, "06:00", "10:00")

    kofi = open_tab("/", browser: "private")
    join_by_form(kofi, "kofi")
    for target in ["Office", "People (1 waiting)", "Let in kofi@example.com"] {
      office.click(target)
    }

    expect scenarios.becomes_true(15s, () => kofi.is_visible("Report an earlier trip"))
    report_yesterday(kofi, "07:00", "08:00")

    kofi.click("Evidence")
    expect kofi.texts(css("dd"))[..5] == ["1", "in 2 trips", "1", "50% of the trips", "2 h"]
    for target in ["The line", "Day before"] { kofi.click(target) }
    expect kofi.count(css("figure .overtaking")) == 1
  })
}
