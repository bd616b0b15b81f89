import tasks
import test_tabs { BrowserTab, css }
import server/scenarios { TestClient }
import ../share/firm { plainly_firm_at, plainly_sure_until, Pressing, timed_trucks_of, with_leeway }
import ../share/overtaking { convoys_of, FewMinutes, overtakes, Sketch, Truck, trucks_of }
import ../share/turns { missed_turn }
import ./helpers/accounts { driver, secretary }
import ./helpers/pages { expect_to_fit_the_paper, last_sheet, printout }
import ./helpers/samples { report_four_trips, report_the_night }
import ./helpers/setup { allow, move_to_lagos, open_port }
import ./helpers/trips { date, evidence_for, report_trip, typed }
import ./main { play }
import ./port
import ./state { give_trip, office_member, saved_trucks }

// Ama's turn was Sunday 23:30, so she lost 390 minutes. Kofi was second in line, so his was 02:15,
// and he has lost 405. Abla was fourth, and gave up before her turn.
test "the night's totals are the ones worked out by hand" with scenarios {
  play(() => {
    found = evidence_for(report_the_night(open_port()))
    expect found.totals == Totals {
      trips: 7,
      trips_passed: 3,
      times_passed: 6,
      times_passed_waiting: 3,
      minutes: 600 + 720 + 90 + 240 + 75 + 120 + 30,
      minutes_lost: 390 + 405,
      typical_wait: 90,
    }

    expect found.loads.map(it => it.passes.by_load) == [[0, 0, 0], [4, 0, 1], [1, 0, 0]]
    expect found.gates.map(it => it.totals.times_passed) == [6, 0]
  })
}

test "a day has only its own overtakings and minutes, but remembers a turn missed the day before"
    with scenarios {
  play(() => {
    ids = open_port()
    ama = report_the_night(ids)
    expect evidence_for(ama, gate_id: ids.east, from: "02-28", to: "02-28").totals
      is Totals { trips: 4, times_passed: 2, minutes: 570, minutes_lost: 30, .. }
    expect evidence_for(ama, gate_id: ids.east, from: "03-01", to: "03-01").totals
      is Totals { trips: 5, times_passed: 4, minutes: 1_275, minutes_lost: 765, .. }
  })
}

test "hours and days are the port's" with scenarios {
  play(() => {
    ama = report_the_night(open_port())
    move_to_lagos(secretary())
    reefers = copy evidence_for(ama, from: "03-01", to: "03-01").loads[1].passes
    expect reefers.by_hour[..4] == [2, 0, 0, 3]
  })
}

fn covered(from: Str?, to: Str?) -> Text {
  (first, last) = days_covered(from.map(it => date(it)), to.map(it => date(it)), date("03-01"))
  "{first} {last}"
}

test "any two dates give a period that has happened, and isn't too long" {
  expect covered(none, none) == "2027-02-23 2027-03-01"
  expect covered("2027-02-20", "2027-02-10") == "2027-02-10 2027-02-20"
  expect covered("2027-02-20", "9999-12-31") == "2027-02-20 2027-03-01"
  expect covered("9999-01-01", "9999-12-31") == "2027-03-01 2027-03-01"
  expect covered("0001-01-01", none) == "2026-11-30 2027-03-01"
  expect covered(none, "0000-01-01") == "1969-10-02 1970-01-01"
}

// Works each truck out against all the others, with no indexes, spans or batches.
fn plain_totals(trucks: [Truck], first: Int, last: Int, now: Int) -> Totals {
  var totals = Totals {
    trips: 0,
    trips_passed: 0,
    times_passed: 0,
    times_passed_waiting: 0,
    minutes: 0,
    minutes_lost: 0,
    typical_wait: none,
  }

  var whole_waits = List<Int>()
  for truck in trucks {
    (joined, end) = (truck.stay.joined, truck.stay.ended() else now)
    if joined > last or end < first { continue }
    passers = trucks.count(
      other => overtakes(other, truck)
        and other.stay.ending is :entered(entry)
        and first <= entry <= last
    )
    totals.trips += 1
    totals.times_passed += passers
    if passers > 0 { totals.trips_passed += 1 }
    if truck.stay.ending is :waiting { totals.times_passed_waiting += passers }
    if truck.stay.ending is :entered(_) and end <= last { whole_waits.push(end - joined) }

    turn = missed_turn(truck, trucks) else end
    for minute in first..=last {
      if joined <= minute < end { totals.minutes += 1 }
      if turn <= minute < end { totals.minutes_lost += 1 }
    }
  }

  whole_waits.sort()
  while whole_waits.size > 2 { whole_waits = whole_waits[1..whole_waits.size - 1] }
  if not whole_waits.is_empty() { totals.typical_wait = whole_waits.sum() / whole_waits.size }
  totals
}

// Each of a sketch's minutes is four hours here, so waits begin days before the period.
test "the minutes and the other totals match a plain count of the trips that aren't set aside" (
  sketches: List<Sketch>,
  start: FewMinutes,
) {
  trucks = trucks_of(sketches, step: 240)
  (db, me) = saved_trucks(trucks, i => i % 4 == 3)
  counted = trucks.filter(it => (it.id.to_int() else 0) % 4 != 3)
  (period, now) = (Period { first: start * 240, last: start * 240 + 1_439 }, 24 * 240)
  (gates, waits) = by_gate(db, me, ["east", "west"], period, now, :reported)
  expect totals_of(waits, period, :reported)
    == plain_totals(counted, period.first, period.last, now)
  for gate in gates {
    expect gate.totals
      == plain_totals(counted.filter(it => it.gate_id == gate.id), period.first, period.last, now)
  }
}

// Goes through the period a minute at a time. What isn't about overtakings comes from `all`.
fn plain_firm_totals(all: Totals, trucks: [Truck], period: Period) -> Totals {
  var totals = Totals {
    ..all,
    trips_passed: 0,
    times_passed: 0,
    times_passed_waiting: 0,
    minutes_lost: 0,
  }

  for truck in trucks {
    entries = trucks.filter_map(other => plainly_firm_at(other, truck))
    passers = entries.count(entry => period.first <= entry <= period.last)
    totals.times_passed += passers
    if passers > 0 { totals.trips_passed += 1 }
    if truck.stay.ending is :waiting { totals.times_passed_waiting += passers }

    turn = missed_turn(truck, trucks) else continue
    for minute in period.first..=period.last {
      if turn <= minute < plainly_sure_until(truck) and entries.any(entry => entry <= minute) {
        totals.minutes_lost += 1
      }
    }
  }

  totals
}

// Each of a sketch's minutes is five here, so an allowance of a few of them often ends on a tie.
test "the firm totals match a plain count, and the others don't depend on what's pressed" (
  sketches: List<(Sketch, Pressing)>,
  start: FewMinutes,
  slack: FewMinutes,
) {
  allowance = Allowance(slack % 4 * 5)
  trucks = timed_trucks_of(sketches, allowance, step: 5)
  var (db, me) = saved_trucks(trucks, i => i % 4 == 3)
  db.port.allowance = allowance
  counted = trucks.filter(it => (it.id.to_int() else 0) % 4 != 3)
  (period, now) = (Period { first: start * 5, last: start * 5 + 39 }, 24 * 5)
  all = plain_totals(
    counted.map(it => Truck { ..it, leeway: none }),
    period.first,
    period.last,
    now,
  )
  for basis in Basis.all {
    (gates, waits) = by_gate(db, me, ["east", "west"], period, now, basis)
    expected = if basis is :firm { plain_firm_totals(all, counted, period) } else { all }
    expect totals_of(waits, period, basis) == expected
    expect expected.minutes_lost <= all.minutes_lost and expected.trips_passed <= all.trips_passed

    loads = by_load(waits, ["cocoa", "reefer"], :gmt, period, basis)
    for parts in [gates.map(it => it.totals), loads.map(it => it.totals)] {
      expect parts.sum(it => it.minutes_lost) == expected.minutes_lost
      expect parts.sum(it => it.times_passed) == expected.times_passed
    }

    expect loads.sum(it => it.passes.by_hour.sum()) == expected.times_passed
  }
}

// Goes through the drivers one at a time. `makers` has the driver of each of `trucks`.
fn plain_drivers(trucks: [Truck], makers: [Int], period: Period, basis: Basis) -> Drivers {
  var drivers = Drivers { all: 0, passed: 0 }
  for maker in 0..=12 {
    var was_there = false, was_passed = false
    for i, truck in trucks {
      if makers[i] != maker { continue }
      if truck.stay.joined <= period.last
          and period.first <= (truck.stay.ended() else period.last) {
        was_there = true
      }

      entries = trucks.filter_map(other => match basis {
        :firm => plainly_firm_at(other, truck)
        :reported => if overtakes(other, truck) { other.stay.entered() } else { none }
      })

      if entries.any(entry => period.first <= entry <= period.last) { was_passed = true }
    }

    if was_there { drivers.all += 1 }
    if was_passed { drivers.passed += 1 }
  }

  drivers
}

test "the numbers of drivers match a plain count" (
  sketches: List<((Sketch, Pressing), FewMinutes)>,
  start: FewMinutes,
  basis: Basis,
  is_east_only: Bool,
) {
  trucks = timed_trucks_of(sketches.map(it => it.0), 15, step: 20)
  var (db, me) = saved_trucks(trucks, i => i % 4 == 3)
  var counted = List<Truck>(), makers = List<Int>()
  for i, (_, maker) in sketches {
    give_trip(edit db, trucks[i].id, "driver {maker}")
    if i % 4 == 3 or is_east_only and trucks[i].gate_id != "east" { continue }
    counted.push(trucks[i])
    makers.push(maker)
  }

  gate_ids: List<Text> = if is_east_only { ["east"] } else { ["east", "west"] }
  period = Period { first: start * 20, last: start * 20 + 159 }
  (_, waits) = by_gate(db, me, gate_ids, period, 24 * 20, basis)
  expect drivers_of(db, office_member(), waits, basis)
    == plain_drivers(counted, makers, period, basis)
  expect drivers_of(db, me, waits, basis) is none
}

test "the evidence needs memory for each trip, and none for each overtaking" (
  sketches: [Sketch; 4],
  basis: Basis,
) {
  trucks = convoys_of(sketches).map(it => with_leeway(it, 0, 0, still_here: 60))
  ((db, me), period) = (saved_trucks(trucks, _ => false), Period { first: 0, last: 1_439 })
  loads = tasks.isolated(limits: tasks.Limits { memory: trucks.size * 4_000 }, () => {
    (_, waits) = by_gate(db, me, ["east", "west"], period, 60, basis)
    by_load(waits, ["cocoa", "reefer"], :gmt, period, basis)
  })

  expect loads.sum(load => load.totals.trips) == trucks.size
}

// ## Through the page

fn cells(tab: BrowserTab, table_id: Str) -> Text {
  tab.texts(css("#{table_id} tbody td")).filter(text => not text.is_blank()).join("|")
}

test "the screen shows the night's figures, tables and bars" with scenarios, test_tabs {
  play(() => {
    tab = report_the_night(open_port()).open_tab("/evidence")
    expect tab.is_visible("All gates, 23 February 2027 to 1 March 2027")
    expect tab.texts(css("dd")).join("|")
      == "6|in 7 trips|3|43% of the trips|13 h 15 min|42% of all the waiting|1 h 30 min|31 h 15 min waited in all"
    expect tab.texts(css(".finding")) == [
      "Reefer trucks made 43% of the trips, and 83% of the overtakings. The worst hour was from 02:00 to 02:59, with 3.",
    ]
    expect cells(tab, "by-load")
      == "Reefer|3|5|0|1 h 15 min|0 min|Empty|2|1|1|2 h|0 min|Cocoa|2|0|5|10 h|13 h 15 min"
    expect tab.texts(css("#by-pair th"))
      == ["Trucks carrying", "passed Cocoa", "passed Reefer", "passed Empty"]
    expect cells(tab, "by-pair") == "Cocoa|0|0|0|Reefer|4|0|1|Empty|1|0|0"
    expect cells(tab, "by-gate")
      == "East Gate|6|6|1 h 45 min|13 h 15 min|West Gate|1|0|30 min|0 min"
    expect tab.is_visible("Overtakings of trucks that are still waiting: 3")

    expect tab.texts(css(".hours .count")).join("") == "003000100000000000000002"
    for (hour, part, height) in [
      (2, "Reefer: 3", "1000"), (6, "Empty: 1", "333"), (23, "Reefer: 2", "666"),
    ] {
      bar: Text = ".hours li:nth-child({hour + 1}) .bar"
      expect tab.attribute(css("{bar} span"), "title") == part
      expect (tab.attribute(css(bar), "style") else "").contains("--share: {height}")
    }
  })
}

test "choosing a gate and days narrows the screen and its spreadsheet" with scenarios, test_tabs {
  play(() => {
    ids = open_port()
    tab = report_the_night(ids).open_tab("/evidence")
    tab.type(css("select"), ids.east)
    tab.type("From", "2027-03-01")
    tab.click("Show")
    expect tab.is_visible("East Gate, 1 March 2027") and tab.is_visible("in 5 trips")

    tab.click("Spreadsheet")
    lines = tab.downloads()[0].text().lines().map(line => Text(line.trim()))
    expect lines[1..3] == ["Trips,5", "Trucks overtaken,3"]
    expect lines[4..8].join("|")
      == "Cocoa,2,0,3,900,765|Reefer,1,3,0,75,0|Empty,2,1,1,300,0|Hour,Overtakings,By Cocoa,By Reefer,By Empty"
    expect lines[10] == "2,3,0,3,0" and lines[14] == "6,1,0,0,1"
    expect lines[32] == "How this was counted" and lines.size == 40

    tab.visit("/evidence?from=2027-01-01&to=2027-01-31")
    expect tab.is_visible("No trips were reported for these days.")
  })
}

const one_of_three =
  "1 of 3 overtakings is firm, allowing 15 minutes either way on each typed time."

test "the screen, the printout and the spreadsheet follow Firm only, which a reload keeps"
    with scenarios, test_tabs {
  play(() => {
    tab = report_four_trips(open_port()).open_tab("/evidence")
    tab.click("Firm only")
    tab.reload()
    expect tab.attribute("Firm only", "aria-pressed") == "true"
    sheet = last_sheet(tab)
    expect sheet[0].contains("Overtaking at the port: Firm only")
    expect sheet[1..3] == ["Trips,4", "Trucks firmly overtaken,1"]
    expect sheet[4..7] == ["Cocoa,1,0,1,360,16", "Reefer,2,1,0,448,0", "Empty,1,0,0,270,0"]
    expect sheet[17] == "9,0,0,0,0" and sheet[19] == "11,1,0,1,0"
    expect sheet[33].contains(one_of_three)

    for is_printing in [false, true] {
      tab.set_printing(is_printing)
      expect tab.is_visible("Overtaking at the port: Firm only") and tab.is_visible(one_of_three)
      expect tab.texts(css("dd")).join("|")
        == "1|in 4 trips|1|25% of the trips|16 min|1% of all the waiting|4 h 44 min|17 h 58 min waited in all"
      expect tab.texts(css(".finding")) == [
        "Reefer trucks made 50% of the trips, and 100% of the firm overtakings. The worst hour was from 11:00 to 11:59, with 1.",
      ]
      expect cells(tab, "by-load")
        == "Reefer|2|1|0|3 h 44 min|0 min|Cocoa|1|0|1|6 h|16 min|Empty|1|0|0|4 h 30 min|0 min"
      expect cells(tab, "by-pair") == "Cocoa|0|0|0|Reefer|1|0|0|Empty|0|0|0"
      expect cells(tab, "by-gate") == "East Gate|4|1|4 h 44 min|16 min|West Gate|0|0|–|0 min"
      expect tab.texts(css(".hours .count")).join("") == "000000000001000000000000"
      expect tab.texts(css(".method p")).all(note => sheet.any(line => line.contains(note)))
    }
  })
}

test "either choice says how many overtakings are firm, and outlasts a change of days"
    with scenarios, test_tabs {
  play(() => {
    ama = report_the_night(open_port())
    allow(1)
    tab = ama.open_tab("/evidence")
    for (choice, caution) in [
      ("All overtakings", "Overtakings of trucks that are still waiting: 3"),
      ("Firm only", "Firm overtakings of trucks that are still waiting: 0"),
    ] {
      tab.click(choice)
      expect tab.is_visible("Overtaking at the port: {choice}") and tab.is_visible(caution)
      expect tab.title() == "Evidence: {choice}"
      for told in [tab.screen(), last_sheet(tab).join("\n")] {
        expect told.contains("3 of 6 overtakings are firm, allowing 1 minute either way")
        expect told.contains(
          "stands even if each time that a driver typed is off by up to 1 minute,"
        )
        expect told.contains(caution)
      }
    }

    tab.type("From", "2027-03-01")
    tab.click("Show")
    expect tab.is_visible("Overtaking at the port: Firm only") and tab.texts(css("dd"))[0] == "2"
  })
}

fn worst_hours(tab: BrowserTab) -> Text {
  Text(tab.texts(css(".finding"))[0].cut_text("overtakings. ").1 else panic("no second sentence"))
}

test "two hours that tie are both named" with scenarios, test_tabs {
  play(() => {
    (ids, ama, kofi) = (open_port(), driver("ama"), driver("kofi"))
    for (member, from, to) in [
      (ama, "06:00", "10:00"), (ama, "12:00", "16:00"), (kofi, "07:00", "08:00"),
      (kofi, "13:00", "14:00"), (driver("esi"), "06:50", "10:30"),
    ] {
      report_trip(member, typed(ids.east, ids.cocoa, "02-28 {from}", ended: "02-28 {to}"))
    }

    tab = ama.open_tab("/evidence")
    expect worst_hours(tab) == "The worst hour was from 08:00 to 08:59, with 2."
    tab.click("Firm only")
    expect worst_hours(tab)
      == "The worst hours were from 08:00 to 08:59 and 14:00 to 14:59, with 1 each."
  })
}

test "three hours that tie are named, and four are only counted" with scenarios, test_tabs {
  play(() => {
    (ids, ama, kofi) = (open_port(), driver("ama"), driver("kofi"))
    report_trip(ama, typed(ids.east, ids.cocoa, "02-28 06:00", ended: "02-28 16:00"))
    for hour in ["08", "09", "10"] {
      report_trip(kofi, typed(ids.east, ids.cocoa, "02-28 {hour}:00", ended: "02-28 {hour}:10"))
    }

    tab = ama.open_tab("/evidence")
    expect worst_hours(tab)
      == "The worst hours were from 08:00 to 08:59, 09:00 to 09:59 and 10:00 to 10:59, with 1 each."
    report_trip(kofi, typed(ids.east, ids.cocoa, "02-28 11:00", ended: "02-28 11:10"))
    tab.reload()
    expect worst_hours(tab) == "No one hour was the worst: 4 hours tie, with 1 each."
  })
}

// ## On paper

// Lists these kinds of load, and has Ama report a trip with each.
fn carry_each(names: [Text]) -> TestClient {
  (ids, office, ama) = (open_port(), secretary(), driver("ama"))
  for name in names { office.send(Server.port.add(:loads, name)) }
  for i, load in office.send(Server.port.setup()).loads[3..] {
    report_trip(ama, typed(ids.east, load.id, "03-01 02:{10 + i}", ended: "03-01 02:{10 + i}"))
  }

  ama
}

test "the printout has every column of who passed whom, with ten kinds of load"
    with scenarios, test_tabs {
  play(() => {
    tab = printout(carry_each(List.filled_by(10, i => "Transit cargo {i}")))
    expect tab.count(css(".heat")) == 100
    expect_to_fit_the_paper(tab)
  })
}

test "nothing runs off the paper, however many loads there are and however long their names"
    with scenarios, test_tabs {
  set_time_limit(2m)
  (count, word) = (each(1, 5, 6, 31), each("Reefer ", "W"))
  play(() => {
    names: List<Text> = List.filled_by(count, i => "{10 + i}{word.repeat(38)[..38]}")
    ama = carry_each(names)
    secretary().send(Server.port.add(:gates, names[0]))
    tab = printout(ama)
    expect tab.count(css(".heat")) == count * count
    expect_to_fit_the_paper(tab)
  })
}

test "the hours' counts don't run into each other on paper" with scenarios, test_tabs {
  set_time_limit(2m)
  play(() => {
    (ids, yaw) = (open_port(), driver("yaw"))
    for i in 0..25 {
      report_trip(driver("stuck{i}"), typed(ids.east, ids.cocoa, "03-01 01:00"))
    }

    for hour in ["02", "03"] {
      for minute in 10..50 {
        at: Text = "03-01 {hour}:{minute}"
        report_trip(yaw, typed(ids.east, ids.reefer, at, ended: at))
      }
    }

    tab = printout(yaw)
    expect tab.texts(css(".hours .count"))[2..4] == ["1,000", "1,000"]
    expect not tab.overflows_horizontally(css(".hours li"))
  })
}

// Brings the kinds of load up to sixteen, and has a truck of each pass Kofi's.
fn pass_with_sixteen_loads() -> TestClient {
  (ids, office, ama) = (open_port(), secretary(), driver("ama"))
  for i in 4..=16 { office.send(Server.port.add(:loads, "Load {i}")) }
  report_trip(driver("kofi"), typed(ids.east, ids.cocoa, "02-28 01:00", "02-28 20:00", :gave_up))
  for i, load in office.send(Server.port.setup()).loads {
    hour = (2 + i).zero_pad(2)
    report_trip(ama, typed(ids.east, load.id, "02-28 {hour}:00", ended: "02-28 {hour}:50"))
  }

  ama
}

test "sixteen kinds of load each have a look of their own, wherever they're shown"
    with scenarios, test_tabs {
  play(() => {
    tab = pass_with_sixteen_loads().open_tab("/line?day=2027-02-28")
    for kind in 0..16 {
      expect tab.count(css(".legend .load-{kind}")) == 1
      expect tab.count(css(".truck.load-{kind}:nth-child({kind + 2} of .truck)")) == 1
    }

    expect tab.count(css("figure .trip.gave-up")) == 1
    tab.visit("/evidence")
    tab.set_printing(true)
    for kind in 0..16 {
      expect tab.count(css(".legend .load-{kind}:nth-child({kind + 1})")) == 1
      expect tab.is_visible(css(".hours li:nth-child({kind + 3}) .load-{kind}"))
    }
  })
}
