// Trips that may be forgotten, and what the evidence says of them. Scenes start on Monday 1 March
// 2027, just after 09:00 GMT.
import calls { Seen }
import test_tabs { BrowserTab, css }
import server/scenarios { wait }
import ./helpers/accounts { driver, secretary, signed_in }
import ./helpers/pages { expect_to_fit_the_paper, last_sheet, printout }
import ./helpers/samples { forget_two_trips }
import ./helpers/setup { open_port }
import ./helpers/trips { case_for, current, report_trip, say_still_here, typed }
import ./main { play }
import ./reporting
import ./review

const two_trips = "2 of these trips are still waiting more than 24 hours after joining. They may be forgotten, and can make time lost too high or too low."
const one_trip = "1 of these trips is still waiting more than 24 hours after joining. It may be forgotten, and can make time lost too high or too low."

// The warning, if there is one, which has to be the same on the screen and in the spreadsheet.
fn warning(tab: BrowserTab) -> List<Text> {
  shown = tab.texts(css(".stats + .overdue p"))
  rows = last_sheet(tab).filter(line => line.contains("forgotten"))
  expect rows == shown.map(text => Text("\"{text}\""))
  shown
}

const yesterday = "/evidence?from=2027-02-28&to=2027-02-28"

test "the evidence warns of forgotten trips, under either choice, until they're set aside"
    with scenarios, test_tabs {
  play(() => {
    forget_two_trips(open_port())
    office = secretary()
    tab = office.open_tab(yesterday)
    stages: List<(Text?, List<Text>, Text, Text)> = [
      (none, [two_trips], "30 h", "0 min"),
      ("yaw", [one_trip], "20 h", "3 h 45 min"),
      ("abena", [], "6 h", "5 h 45 min"),
    ]

    for (set_aside, warned, lost, firmly_lost) in stages {
      if set_aside is some(name) {
        office.send(Server.review.set_aside(case_for(current(signed_in(name)).id), "Forgotten"))
      }

      for (basis, figure) in [("reported", lost), ("firm", firmly_lost)] {
        tab.visit("{yesterday}&basis={basis}")
        expect tab.texts(css("dd"))[4] == figure and warning(tab) == warned
      }
    }
  })
}

test "only the secretary's screen links to the trips, and the printout has the warning alone"
    with scenarios, test_tabs {
  set_time_limit(2m)
  play(() => {
    forget_two_trips(open_port())
    drivers = signed_in("ama").open_tab(yesterday)
    expect warning(drivers) == [two_trips] and drivers.count(css(".overdue a")) == 0

    tab = printout(secretary())
    for basis in ["reported", "firm"] {
      tab.visit("{yesterday}&basis={basis}")
      expect tab.texts(css(".overdue")) == [two_trips]
      expect_to_fit_the_paper(tab)
    }

    tab.set_printing(false)
    tab.click("Waiting for over a day")
    expect tab.texts(css("#overdue a")).sorted() == ["abena", "yaw"]
  })
}

test "a trip is warned of from 24 hours and a minute until it ends, at its own gate"
    with scenarios, test_tabs {
  play(() => {
    (ids, yaw) = (open_port(), driver("yaw"))
    report_trip(yaw, typed(ids.east, ids.cocoa, "02-28 09:00"))
    report_trip(driver("kofi"), typed(ids.west, ids.cocoa, "02-28 07:00", ended: "02-28 08:00"))
    tab = yaw.open_tab("/evidence")
    expect warning(tab) == []

    wait(1m)
    say_still_here(yaw)
    tab.reload()
    expect warning(tab) == [one_trip]
    tab.visit("/evidence?gate={ids.west}")
    expect warning(tab) == []

    yaw.send(Server.reporting.finish(Seen.of(current(yaw)), true, confirmed: 1_441))
    tab.visit("/evidence?gate={ids.east}")
    expect warning(tab) == []
  })
}
