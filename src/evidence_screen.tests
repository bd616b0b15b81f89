// The evidence on the screen, and that the printout and the spreadsheet say the same.
import calls { Seen }
import test_tabs { BrowserTab, css }
import server/scenarios { TestClient, wait }
import ./helpers/accounts { driver, secretary, signed_in }
import ./helpers/pages { expect_to_fit_the_paper, last_sheet, printout }
import ./helpers/samples {
  pass_with_two_loads, report_five_trips, report_four_trips, report_the_night, wait_yesterday,
}
import ./helpers/setup { allow, Ids, open_port }
import ./helpers/trips { case_for, current, report_trip, say_still_here, typed }
import ./main { play }
import ./port
import ./reporting
import ./review

fn cells(tab: BrowserTab, table_id: Str) -> Text {
  tab.texts(css("#{table_id} tbody td")).filter(text => not text.is_blank()).join("|")
}

test "the screen shows the night's figures, tables and bars" with scenarios, test_tabs {
  play(() => {
    tab = report_the_night(open_port()).open_tab("/evidence")
    expect tab.is_visible("All gates, 23 February 2027 to 1 March 2027")
    expect tab.texts(css("dd")).join("|")
      == "6|in 7 trips|3|43% of the trips|13 h 15 min|42% of all the waiting|1 h 30 min|31 h 15 min waited in all"
    expect tab.texts(css(".finding")) == [
      "Reefer trucks made 43% of the trips, and 83% of the overtakings. The worst hour was from 02:00 to 02:59, with 3.",
    ]
    expect cells(tab, "by-load")
      == "Reefer|3|5|0|1 h 15 min|0 min|Empty|2|1|1|2 h|0 min|Cocoa|2|0|5|10 h|13 h 15 min"
    expect tab.texts(css("#by-pair th"))
      == ["Trucks carrying", "passed Cocoa", "passed Reefer", "passed Empty"]
    expect cells(tab, "by-pair") == "Cocoa|0|0|0|Reefer|4|0|1|Empty|1|0|0"
    expect cells(tab, "by-gate")
      == "East Gate|6|6|1 h 45 min|13 h 15 min|West Gate|1|0|30 min|0 min"
    expect tab.is_visible("Overtakings of trucks that are still waiting: 3")

    expect tab.texts(css(".hours .count")).join("") == "003000100000000000000002"
    for (hour, part, height) in [
      (2, "Reefer: 3", "1000"), (6, "Empty: 1", "333"), (23, "Reefer: 2", "666"),
    ] {
      bar: Text = ".hours li:nth-child({hour + 1}) .bar"
      expect tab.attribute(css("{bar} span"), "title") == part
      expect (tab.attribute(css(bar), "style") else "").contains("--share: {height}")
    }
  })
}

test "choosing a gate and days narrows the screen and its spreadsheet" with scenarios, test_tabs {
  play(() => {
    ids = open_port()
    tab = report_the_night(ids).open_tab("/evidence")
    tab.type(css("select"), ids.east)
    tab.type("From", "2027-03-01")
    tab.click("Show")
    expect tab.is_visible("East Gate, 1 March 2027") and tab.is_visible("in 5 trips")

    tab.click("Spreadsheet")
    lines = tab.downloads()[0].text().lines().map(line => Text(line.trim()))
    expect lines[1..3] == ["Trips,5", "Trucks overtaken,3"]
    expect lines[4..8].join("|")
      == "Cocoa,2,0,3,900,765|Reefer,1,3,0,75,0|Empty,2,1,1,300,0|Hour,Overtakings,By Cocoa,By Reefer,By Empty"
    expect lines[10] == "2,3,0,3,0" and lines[14] == "6,1,0,0,1"
    expect lines[32] == "How this was counted" and lines.size == 40

    tab.visit("/evidence?from=2027-01-01&to=2027-01-31")
    expect tab.is_visible("No trips were reported for these days.")
  })
}

// Brings the kinds of load up to sixteen, and has a truck of each pass Kofi's.
fn pass_with_sixteen_loads() -> TestClient {
  (ids, office, ama) = (open_port(), secretary(), driver("ama"))
  for i in 4..=16 { office.send(Server.port.add(:loads, "Load {i}")) }
  report_trip(driver("kofi"), typed(ids.east, ids.cocoa, "02-28 01:00", "02-28 20:00", :gave_up))
  for i, load in office.send(Server.port.setup()).loads {
    hour = (2 + i).zero_pad(2)
    report_trip(ama, typed(ids.east, load.id, "02-28 {hour}:00", ended: "02-28 {hour}:50"))
  }

  ama
}

test "sixteen kinds of load each have a look of their own, wherever they're shown"
    with scenarios, test_tabs {
  play(() => {
    tab = pass_with_sixteen_loads().open_tab("/line?day=2027-02-28")
    for kind in 0..16 {
      expect tab.count(css(".legend .load-{kind}")) == 1
      expect tab.count(css(".truck.load-{kind}:nth-child({kind + 2} of .truck)")) == 1
    }

    expect tab.count(css("figure .trip.gave-up")) == 1
    tab.visit("/evidence")
    tab.set_printing(true)
    for kind in 0..16 {
      expect tab.count(css(".legend .load-{kind}:nth-child({kind + 1})")) == 1
      expect tab.is_visible(css(".hours li:nth-child({kind + 3}) .load-{kind}"))
    }
  })
}

// ## Firm only

const one_of_three =
  "1 of 3 overtakings is firm, allowing 15 minutes either way on each typed time."

test "the screen, the printout and the spreadsheet follow Firm only, which a reload keeps"
    with scenarios, test_tabs {
  play(() => {
    tab = report_four_trips(open_port()).open_tab("/evidence")
    tab.click("Firm only")
    tab.reload()
    expect tab.attribute("Firm only", "aria-pressed") == "true"
    sheet = last_sheet(tab)
    expect sheet[0].contains("Overtaking at the port: Firm only")
    expect sheet[1..3] == ["Trips,4", "Trucks firmly overtaken,1"]
    expect sheet[4..7] == ["Cocoa,1,0,1,360,16", "Reefer,2,1,0,448,0", "Empty,1,0,0,270,0"]
    expect sheet[17] == "9,0,0,0,0" and sheet[19] == "11,1,0,1,0"
    expect sheet[33].contains(one_of_three)

    for is_printing in [false, true] {
      tab.set_printing(is_printing)
      expect tab.is_visible("Overtaking at the port: Firm only") and tab.is_visible(one_of_three)
      expect tab.texts(css("dd")).join("|")
        == "1|in 4 trips|1|25% of the trips|16 min|1% of all the waiting|4 h 44 min|17 h 58 min waited in all"
      expect tab.texts(css(".finding")) == [
        "Reefer trucks made 50% of the trips, and 100% of the firm overtakings. The worst hour was from 11:00 to 11:59, with 1.",
      ]
      expect cells(tab, "by-load")
        == "Reefer|2|1|0|3 h 44 min|0 min|Cocoa|1|0|1|6 h|16 min|Empty|1|0|0|4 h 30 min|0 min"
      expect cells(tab, "by-pair") == "Cocoa|0|0|0|Reefer|1|0|0|Empty|0|0|0"
      expect cells(tab, "by-gate") == "East Gate|4|1|4 h 44 min|16 min|West Gate|0|0|–|0 min"
      expect tab.texts(css(".hours .count")).join("") == "000000000001000000000000"
      expect tab.texts(css(".method p")).all(note => sheet.any(line => line.contains(note)))
    }
  })
}

test "either choice says how many overtakings are firm, and outlasts a change of days"
    with scenarios, test_tabs {
  play(() => {
    ama = report_the_night(open_port())
    allow(1)
    tab = ama.open_tab("/evidence")
    for (choice, caution) in [
      ("All overtakings", "Overtakings of trucks that are still waiting: 3"),
      ("Firm only", "Firm overtakings of trucks that are still waiting: 0"),
    ] {
      tab.click(choice)
      expect tab.is_visible("Overtaking at the port: {choice}") and tab.is_visible(caution)
      expect tab.title() == "Evidence: {choice}"
      for told in [tab.screen(), last_sheet(tab).join("\n")] {
        expect told.contains("3 of 6 overtakings are firm, allowing 1 minute either way")
        expect told.contains(
          "stands even if each time that a driver typed is off by up to 1 minute,"
        )
        expect told.contains(caution)
      }
    }

    tab.type("From", "2027-03-01")
    tab.click("Show")
    expect tab.is_visible("Overtaking at the port: Firm only") and tab.texts(css("dd"))[0] == "2"
  })
}

test "of two loads that tie for the most overtakings, the one that's listed first is named"
    with scenarios, test_tabs {
  play(() => {
    tab = pass_with_two_loads(open_port()).open_tab("/evidence")
    tab.click("Firm only")
    expect tab.texts(css(".finding"))[0]
      .starts_with("Cocoa trucks made 33% of the trips, and 50% of the firm overtakings.")
  })
}

// ## The worst hours

fn worst_hours(tab: BrowserTab) -> Text {
  Text(tab.texts(css(".finding"))[0].cut_text("overtakings. ").1 else panic("no second sentence"))
}

test "two hours that tie are both named" with scenarios, test_tabs {
  play(() => {
    (ids, ama, kofi) = (open_port(), driver("ama"), driver("kofi"))
    for (member, from, to) in [
      (ama, "06:00", "10:00"), (ama, "12:00", "16:00"), (kofi, "07:00", "08:00"),
      (kofi, "13:00", "14:00"), (driver("esi"), "06:50", "10:30"),
    ] {
      report_trip(member, typed(ids.east, ids.cocoa, "02-28 {from}", ended: "02-28 {to}"))
    }

    tab = ama.open_tab("/evidence")
    expect worst_hours(tab) == "The worst hour was from 08:00 to 08:59, with 2."
    tab.click("Firm only")
    expect worst_hours(tab)
      == "The worst hours were from 08:00 to 08:59 and 14:00 to 14:59, with 1 each."
  })
}

test "three hours that tie are named, and four are only counted" with scenarios, test_tabs {
  play(() => {
    (ids, ama, kofi) = (open_port(), driver("ama"), driver("kofi"))
    report_trip(ama, typed(ids.east, ids.cocoa, "02-28 06:00", ended: "02-28 16:00"))
    for hour in ["08", "09", "10"] {
      report_trip(kofi, typed(ids.east, ids.cocoa, "02-28 {hour}:00", ended: "02-28 {hour}:10"))
    }

    tab = ama.open_tab("/evidence")
    expect worst_hours(tab)
      == "The worst hours were from 08:00 to 08:59, 09:00 to 09:59 and 10:00 to 10:59, with 1 each."
    report_trip(kofi, typed(ids.east, ids.cocoa, "02-28 11:00", ended: "02-28 11:10"))
    tab.reload()
    expect worst_hours(tab) == "No one hour was the worst: 4 hours tie, with 1 each."
  })
}

// ## The numbers of drivers

test "the screen, the printout and the spreadsheet have the drivers, under either choice"
    with scenarios, test_tabs {
  play(() => {
    _ = report_five_trips(open_port())
    tab = secretary().open_tab("/evidence")
    for (choice, headline, rows) in [
      (
        "All overtakings",
        "3|in 5 trips by 3 drivers|3|with 2 drivers, in 60% of the trips",
        "Trips,5|Drivers,3|Trucks overtaken,3|Drivers overtaken,2",
      ),
      (
        "Firm only",
        "2|in 5 trips by 3 drivers|2|with 1 driver, in 40% of the trips",
        "Trips,5|Drivers,3|Trucks firmly overtaken,2|Drivers firmly overtaken,1",
      ),
    ] {
      tab.click(choice)
      expect last_sheet(tab)[1..5].join("|") == rows
      for is_printing in [true, false] {
        tab.set_printing(is_printing)
        expect tab.texts(css("dd"))[..4].join("|") == headline
      }
    }
  })
}

test "the page says 1 driver, and has no numbers for days with no trips" with scenarios, test_tabs {
  play(() => {
    ids = open_port()
    wait_yesterday(driver("yaw"), ids.east, ids.cocoa, "01:00", "03:00")
    tab = secretary().open_tab("/evidence")
    expect tab.texts(css("dd"))[..4].join("|")
      == "0|in 1 trip by 1 driver|0|with 0 drivers, in 0% of the trips"

    tab.visit("/evidence?from=2027-03-01&to=2027-03-01")
    expect tab.is_visible("No trips were reported for these days.") and tab.count(css("dd")) == 0
    sheet = last_sheet(tab)
    expect sheet[1].starts_with("Load,Trips,") and sheet[2] == "Hour,Overtakings"
  })
}

// ## Trips that may be forgotten

const two_trips = "2 of these trips are still waiting more than 24 hours after joining. They may be forgotten, and can make time lost too high or too low."
const one_trip = "1 of these trips is still waiting more than 24 hours after joining. It may be forgotten, and can make time lost too high or too low."

// The warning, if there is one, which has to be the same on the screen and in the spreadsheet.
fn warning(tab: BrowserTab) -> List<Text> {
  shown = tab.texts(css(".stats + .overdue p"))
  rows = last_sheet(tab).filter(line => line.contains("forgotten"))
  expect rows == shown.map(text => Text("\"{text}\""))
  shown
}

// Ama is passed twice on 28 February, behind two trucks that never ended their trips.
fn forget_two_trips(ids: Ids) {
  for (name, from, to) in [
    ("ama", "06:00", "14:00"), ("kofi", "07:00", "08:00"), ("esi", "09:00", "10:00"),
  ] {
    report_trip(driver(name), typed(ids.east, ids.cocoa, "02-28 {from}", ended: "02-28 {to}"))
  }

  report_trip(driver("yaw"), typed(ids.east, ids.cocoa, "02-22 06:00"))
  report_trip(driver("abena"), typed(ids.east, ids.cocoa, "02-22 07:00"))
}

const yesterday = "/evidence?from=2027-02-28&to=2027-02-28"

test "the evidence warns of forgotten trips, under either choice, until they're set aside"
    with scenarios, test_tabs {
  play(() => {
    forget_two_trips(open_port())
    office = secretary()
    tab = office.open_tab(yesterday)
    stages: List<(Text?, List<Text>, Text, Text)> = [
      (none, [two_trips], "30 h", "0 min"),
      ("yaw", [one_trip], "20 h", "3 h 45 min"),
      ("abena", [], "6 h", "5 h 45 min"),
    ]

    for (set_aside, warned, lost, firmly_lost) in stages {
      if set_aside is some(name) {
        office.send(Server.review.set_aside(case_for(current(signed_in(name)).id), "Forgotten"))
      }

      for (basis, figure) in [("reported", lost), ("firm", firmly_lost)] {
        tab.visit("{yesterday}&basis={basis}")
        expect tab.texts(css("dd"))[4] == figure and warning(tab) == warned
      }
    }
  })
}

test "only the secretary's screen links to the trips, and the printout has the warning alone"
    with scenarios, test_tabs {
  set_time_limit(2m)
  play(() => {
    forget_two_trips(open_port())
    drivers = signed_in("ama").open_tab(yesterday)
    expect warning(drivers) == [two_trips] and drivers.count(css(".overdue a")) == 0

    tab = printout(secretary())
    for basis in ["reported", "firm"] {
      tab.visit("{yesterday}&basis={basis}")
      expect tab.texts(css(".overdue")) == [two_trips]
      expect_to_fit_the_paper(tab)
    }

    tab.set_printing(false)
    tab.click("Waiting for over a day")
    expect tab.texts(css("#overdue a")).sorted() == ["abena", "yaw"]
  })
}

test "a trip is warned of from 24 hours and a minute until it ends, at its own gate"
    with scenarios, test_tabs {
  play(() => {
    (ids, yaw) = (open_port(), driver("yaw"))
    report_trip(yaw, typed(ids.east, ids.cocoa, "02-28 09:00"))
    report_trip(driver("kofi"), typed(ids.west, ids.cocoa, "02-28 07:00", ended: "02-28 08:00"))
    tab = yaw.open_tab("/evidence")
    expect warning(tab) == []

    wait(1m)
    say_still_here(yaw)
    tab.reload()
    expect warning(tab) == [one_trip]
    tab.visit("/evidence?gate={ids.west}")
    expect warning(tab) == []

    yaw.send(Server.reporting.finish(Seen.of(current(yaw)), true, confirmed: 1_441))
    tab.visit("/evidence?gate={ids.east}")
    expect warning(tab) == []
  })
}

test "a forgotten trip is warned of on each day that has any of its wait, and on no earlier one"
    with scenarios, test_tabs {
  play(() => {
    (ids, ama) = (open_port(), driver("ama"))
    report_trip(ama, typed(ids.east, ids.cocoa, "02-26 23:00"))
    report_trip(driver("kofi"), typed(ids.east, ids.cocoa, "02-25 07:00", ended: "02-25 08:00"))
    tab = ama.open_tab("/evidence?from=2027-02-25&to=2027-02-25")
    expect tab.is_visible("in 1 trip") and warning(tab) == []
    tab.visit("/evidence?from=2027-02-26&to=2027-02-26")
    expect tab.is_visible("1 h waited in all") and warning(tab) == [one_trip]
  })
}
