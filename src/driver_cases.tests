// The cases from the ticket on how many drivers stand behind the evidence. Scenes start on Monday
// 1 March 2027, so yesterday is 28 February.
import test_tabs { css }
import server/scenarios
import ./evidence { Evidence }
import ./helpers/accounts { driver, invited, secretary, signed_in }
import ./helpers/pages { expect_to_fit_the_paper, last_sheet, printout }
import ./helpers/samples { report_five_trips, report_seven_trips, wait_yesterday }
import ./helpers/setup { open_port }
import ./helpers/trips { case_for, evidence_for, newest, report_trip, typed }
import ./main { play }
import ./my_trips
import ./people
import ./review

// The trips, their drivers, the trucks overtaken and their drivers.
fn headcount(found: Evidence) -> (Int, Int, Int, Int) {
  drivers = found.drivers else panic("the secretary is told")
  (found.totals.trips, drivers.all, found.totals.trips_passed, drivers.passed)
}

test "a driver counts once, and under Firm only is overtaken only if firmly" with scenarios {
  play(() => {
    _ = report_five_trips(open_port())
    expect headcount(evidence_for(secretary())) == (5, 3, 3, 2)
    expect headcount(evidence_for(secretary(), basis: :firm)) == (5, 3, 2, 1)
  })
}

test "a driver counts once across gates and loads" with scenarios {
  play(() => {
    ids = open_port()
    _ = report_seven_trips(ids)
    expect headcount(evidence_for(secretary(), gate_id: ids.west)) == (2, 2, 1, 1)
    expect headcount(evidence_for(secretary())) == (7, 4, 4, 2)
  })
}

test "a trip that's set aside adds no driver, but its driver's others do" with scenarios {
  play(() => {
    _ = report_seven_trips(open_port())
    (office, esis) = (secretary(), newest(signed_in("esi")).id)
    office.send(Server.review.set_aside(case_for(esis), "Seen at home"))
    expect headcount(evidence_for(secretary())) == (6, 3, 3, 1)
    office.send(Server.review.count_again(case_for(esis)))
    expect headcount(evidence_for(secretary())) == (7, 4, 4, 2)

    amas_first = copy signed_in("ama").send(Server.my_trips.history(1)).trips[2].truck.id
    office.send(Server.review.set_aside(case_for(amas_first), "Seen at home"))
    expect headcount(evidence_for(secretary())) == (6, 4, 3, 2)
  })
}

test "a namesake is another driver, and a disabled account and a secretary count" with scenarios {
  play(() => {
    (ids, office) = (open_port(), secretary())
    ama_id = report_seven_trips(ids)
    wait_yesterday(invited("kofi2", called: "kofi").0, ids.west, ids.cocoa, "20:00", "21:00")
    office.send(Server.people.set_disabled(ama_id, true))
    expect headcount(evidence_for(secretary())) == (8, 5, 4, 2)
    wait_yesterday(office, ids.west, ids.cocoa, "19:30", "22:00")
    expect headcount(evidence_for(secretary())) == (9, 6, 5, 3)
  })
}

test "a driver counts on each day in line, and as overtaken on the day that it happened"
    with scenarios {
  play(() => {
    ids = open_port()
    report_trip(driver("yaw"), typed(ids.east, ids.cocoa, "02-27 22:00", ended: "02-28 03:00"))
    report_trip(driver("kofi"), typed(ids.east, ids.cocoa, "02-27 22:40", ended: "02-27 23:00"))
    expect headcount(evidence_for(secretary(), from: "02-27", to: "02-27")) == (2, 2, 1, 1)
    expect headcount(evidence_for(secretary(), from: "02-28", to: "02-28")) == (1, 1, 0, 0)
    expect headcount(evidence_for(secretary(), from: "02-27", to: "02-28")) == (2, 2, 1, 1)
    expect headcount(evidence_for(secretary(), from: "03-01", to: "03-01")) == (0, 0, 0, 0)
  })
}

// ## Through the page

test "the screen, the printout and the spreadsheet have the drivers, under either choice"
    with scenarios, test_tabs {
  play(() => {
    _ = report_five_trips(open_port())
    tab = secretary().open_tab("/evidence")
    for (choice, headline, rows) in [
      (
        "All overtakings",
        "3|in 5 trips by 3 drivers|3|with 2 drivers, in 60% of the trips",
        "Trips,5|Drivers,3|Trucks overtaken,3|Drivers overtaken,2",
      ),
      (
        "Firm only",
        "2|in 5 trips by 3 drivers|2|with 1 driver, in 40% of the trips",
        "Trips,5|Drivers,3|Trucks firmly overtaken,2|Drivers firmly overtaken,1",
      ),
    ] {
      tab.click(choice)
      expect last_sheet(tab)[1..5].join("|") == rows
      for is_printing in [true, false] {
        tab.set_printing(is_printing)
        expect tab.texts(css("dd"))[..4].join("|") == headline
      }
    }
  })
}

test "the page says 1 driver, and has no numbers for days with no trips" with scenarios, test_tabs {
  play(() => {
    ids = open_port()
    wait_yesterday(driver("yaw"), ids.east, ids.cocoa, "01:00", "03:00")
    tab = secretary().open_tab("/evidence")
    expect tab.texts(css("dd"))[..4].join("|")
      == "0|in 1 trip by 1 driver|0|with 0 drivers, in 0% of the trips"

    tab.visit("/evidence?from=2027-03-01&to=2027-03-01")
    expect tab.is_visible("No trips were reported for these days.") and tab.count(css("dd")) == 0
    sheet = last_sheet(tab)
    expect sheet[1].starts_with("Load,Trips,") and sheet[2] == "Hour,Overtakings"
  })
}

test "the secretary's printout fits on the paper with its drivers" with scenarios, test_tabs {
  set_time_limit(2m)
  play(() => {
    _ = report_seven_trips(open_port())
    tab = printout(secretary())
    expect tab.is_visible("in 7 trips by 4 drivers")
    expect tab.is_visible("with 2 drivers, in 57% of the trips")
    expect_to_fit_the_paper(tab)
  })
}
