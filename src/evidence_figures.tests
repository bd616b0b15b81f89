// The figures that the server gives for the evidence, against answers worked out by hand.
import calls { Seen }
import server/scenarios { kill, start, wait }
import ../share/firm { Basis }
import ./evidence { Evidence }
import ./helpers/accounts { driver, invited, secretary, signed_in }
import ./helpers/samples {
  report_five_trips, report_four_trips, report_seven_trips, report_the_night, wait_yesterday,
}
import ./helpers/setup { allow, move_to_lagos, open_port }
import ./helpers/trips {
  case_for, correct_trip, current, evidence_for, get_in, newest, pressed, report_trip,
  say_still_here, typed,
}
import ./main { play }
import ./my_trips
import ./people
import ./reporting
import ./review
import ./totals { Totals }

// Ama's turn was Sunday 23:30, so she lost 390 minutes. Kofi was second in line, so his was 02:15,
// and he has lost 405. Abla was fourth, and gave up before her turn.
test "the night's totals are the ones worked out by hand" with scenarios {
  play(() => {
    found = evidence_for(report_the_night(open_port()))
    expect found.totals == Totals {
      trips: 7,
      trips_passed: 3,
      times_passed: 6,
      times_passed_waiting: 3,
      minutes: 600 + 720 + 90 + 240 + 75 + 120 + 30,
      minutes_lost: 390 + 405,
      typical_wait: 90,
    }

    expect found.loads.map(it => it.passes.by_load) == [[0, 0, 0], [4, 0, 1], [1, 0, 0]]
    expect found.gates.map(it => it.totals.times_passed) == [6, 0]
  })
}

test "a day has only its own overtakings and minutes, but remembers a turn missed the day before"
    with scenarios {
  play(() => {
    ids = open_port()
    ama = report_the_night(ids)
    expect evidence_for(ama, gate_id: ids.east, from: "02-28", to: "02-28").totals
      is Totals { trips: 4, times_passed: 2, minutes: 570, minutes_lost: 30, .. }
    expect evidence_for(ama, gate_id: ids.east, from: "03-01", to: "03-01").totals
      is Totals { trips: 5, times_passed: 4, minutes: 1_275, minutes_lost: 765, .. }
  })
}

test "hours and days are the port's" with scenarios {
  play(() => {
    ama = report_the_night(open_port())
    move_to_lagos(secretary())
    reefers = copy evidence_for(ama, from: "03-01", to: "03-01").loads[1].passes
    expect reefers.by_hour[..4] == [2, 0, 0, 3]
  })
}

// ## Firm overtakings

// The overtakings and the minutes lost, for one day or else for the week.
fn passes_and_loss(basis: Basis, day: Str? = none) -> (Int, Int) {
  totals = evidence_for(secretary(), from: day, to: day, basis: basis).totals
  (totals.times_passed, totals.minutes_lost)
}

test "of three typed overtakings, the allowance says how many are firm" with scenarios {
  play(() => {
    _ = report_four_trips(open_port())
    found = evidence_for(secretary(), basis: :firm)
    expect found.totals
      is Totals { trips: 4, times_passed: 1, trips_passed: 1, minutes_lost: 16, .. }
    expect found.loads.map(it => it.passes.by_load) == [[0, 0, 0], [1, 0, 0], [0, 0, 0]]
    expect found.loads[1].passes.by_hour[11] == 1

    all = evidence_for(secretary()).totals
    expect (all.times_passed, all.minutes_lost) == (3, 180)
    for (minutes, firm) in [(14, (3, 166)), (0, (3, 180)), (16, (0, 0))] {
      allow(minutes)
      expect passes_and_loss(:firm) == firm and evidence_for(secretary()).totals == all
      for basis in Basis.all {
        said = evidence_for(secretary(), basis: basis)
        expect (said.firm_overtakings, said.all_overtakings, said.allowance) == (firm.0, 3, minutes)
      }
    }
  })
}

test "pressed times are exact until they're corrected" with scenarios {
  play(() => {
    (ids, ama, kofi) = (open_port(), driver("ama"), driver("kofi"))
    ama.send(Server.reporting.join(ids.east, ids.cocoa))
    wait(1m)
    kofi.send(Server.reporting.join(ids.east, ids.reefer))
    wait(59m)
    get_in(kofi)
    wait(1m)
    get_in(ama)
    expect passes_and_loss(:firm) == (1, 1)
    correct_trip(ama, newest(ama).id, typed(ids.east, ids.empty, "03-01 09:00", "03-01 10:01"))
    expect passes_and_loss(:firm) == (1, 1)

    wait(59m)
    for (end, firm) in [("10:15", 0), ("10:16", 1), ("10:01", 0)] {
      correct_trip(ama, newest(ama).id, typed(ids.east, ids.empty, "03-01 09:00", "03-01 {end}"))
      expect passes_and_loss(:reported).0 == 1 and passes_and_loss(:firm).0 == firm
      expect pressed(ama) == (true, false)
    }
  })
}

test "a waiting truck is firmly overtaken only up to its last press" with scenarios {
  play(() => {
    (ids, yaw, kofi, esi) = (open_port(), driver("yaw"), driver("kofi"), driver("esi"))
    for member in [copy yaw, copy kofi, copy esi] {
      member.send(Server.reporting.join(ids.east, ids.cocoa))
      wait(10m)
    }

    wait(30m)
    get_in(kofi)
    wait(1h)
    get_in(esi)
    expect passes_and_loss(:reported).0 == 2 and passes_and_loss(:firm) == (0, 0)
    say_still_here(yaw)
    expect passes_and_loss(:firm) == (1, 60)
    wait(1m)
    say_still_here(yaw)
    expect passes_and_loss(:firm) == (2, 61)
    wait(119m)
    kill()
    start([])
    expect passes_and_loss(:firm) == (2, 61) and passes_and_loss(:reported) == (2, 180)
    expect yaw.send(Server.my_trips.present()).current?.standing.firmly_passed_by == 2

    id = current(yaw).id
    correct_trip(yaw, id, typed(ids.east, ids.cocoa, "03-01 09:00", ended: "03-01 10:30"))
    expect passes_and_loss(:reported).0 == 1 and passes_and_loss(:firm) == (1, 15)
    correct_trip(yaw, id, typed(ids.east, ids.cocoa, "03-01 09:00"))
    expect passes_and_loss(:reported).0 == 2 and passes_and_loss(:firm) == (0, 0)
  })
}

test "the end of a long wait is typed, though it came from the button" with scenarios {
  play(() => {
    ids = open_port()
    (yaw, kofi) = (driver("yaw"), driver("kofi"))
    wait(21h)
    yaw.send(Server.reporting.join(ids.east, ids.cocoa))
    wait(29h)
    expect secretary().send(Server.review.week(none)).overdue.map(it => it.presses.still_here)
      == [none]
    kofi.send(Server.reporting.join(ids.east, ids.reefer))
    wait(50m)
    get_in(kofi)
    wait(10m)
    yaw.send(Server.reporting.finish(Seen.of(current(yaw)), true, confirmed: 30 * 60))
    expect pressed(yaw) == (true, false) and passes_and_loss(:reported).0 == 1
    for (minutes, firm) in [(15, 0), (10, 0), (9, 1)] {
      allow(minutes)
      expect passes_and_loss(:firm).0 == firm
    }
  })
}

test "firm time lost runs on into the next day, until the passing trip is set aside"
    with scenarios {
  play(() => {
    (ids, kofi) = (open_port(), driver("kofi"))
    report_trip(driver("ama"), typed(ids.east, ids.cocoa, "02-27 22:00", "02-28 03:00", :gave_up))
    report_trip(kofi, typed(ids.east, ids.reefer, "02-27 22:40", ended: "02-27 23:00"))
    expect passes_and_loss(:firm, "02-27") == (1, 60)
      and passes_and_loss(:firm, "02-28") == (0, 165)
    secretary().send(Server.review.set_aside(case_for(newest(kofi).id), "Seen at home"))
    expect passes_and_loss(:firm, "02-27") == (0, 0) and passes_and_loss(:firm, "02-28") == (0, 0)
  })
}

// ## The numbers of drivers

// The trips, their drivers, the trucks overtaken and their drivers.
fn headcount(found: Evidence) -> (Int, Int, Int, Int) {
  drivers = found.drivers else panic("the secretary is told")
  (found.totals.trips, drivers.all, found.totals.trips_passed, drivers.passed)
}

test "a driver counts once, and under Firm only is overtaken only if firmly" with scenarios {
  play(() => {
    _ = report_five_trips(open_port())
    expect headcount(evidence_for(secretary())) == (5, 3, 3, 2)
    expect headcount(evidence_for(secretary(), basis: :firm)) == (5, 3, 2, 1)
  })
}

test "a driver counts once across gates and loads" with scenarios {
  play(() => {
    ids = open_port()
    _ = report_seven_trips(ids)
    expect headcount(evidence_for(secretary(), gate_id: ids.west)) == (2, 2, 1, 1)
    expect headcount(evidence_for(secretary())) == (7, 4, 4, 2)
  })
}

test "a trip that's set aside adds no driver, but its driver's others do" with scenarios {
  play(() => {
    _ = report_seven_trips(open_port())
    (office, esis) = (secretary(), newest(signed_in("esi")).id)
    office.send(Server.review.set_aside(case_for(esis), "Seen at home"))
    expect headcount(evidence_for(secretary())) == (6, 3, 3, 1)
    office.send(Server.review.count_again(case_for(esis)))
    expect headcount(evidence_for(secretary())) == (7, 4, 4, 2)

    amas_first = copy signed_in("ama").send(Server.my_trips.history(1)).trips[2].truck.id
    office.send(Server.review.set_aside(case_for(amas_first), "Seen at home"))
    expect headcount(evidence_for(secretary())) == (6, 4, 3, 2)
  })
}

test "a namesake is another driver, and a disabled account and a secretary count" with scenarios {
  play(() => {
    (ids, office) = (open_port(), secretary())
    ama_id = report_seven_trips(ids)
    wait_yesterday(invited("kofi2", called: "kofi").0, ids.west, ids.cocoa, "20:00", "21:00")
    office.send(Server.people.set_disabled(ama_id, true))
    expect headcount(evidence_for(secretary())) == (8, 5, 4, 2)
    wait_yesterday(office, ids.west, ids.cocoa, "19:30", "22:00")
    expect headcount(evidence_for(secretary())) == (9, 6, 5, 3)
  })
}

test "a driver counts on each day in line, and as overtaken on the day that it happened"
    with scenarios {
  play(() => {
    ids = open_port()
    report_trip(driver("yaw"), typed(ids.east, ids.cocoa, "02-27 22:00", ended: "02-28 03:00"))
    report_trip(driver("kofi"), typed(ids.east, ids.cocoa, "02-27 22:40", ended: "02-27 23:00"))
    expect headcount(evidence_for(secretary(), from: "02-27", to: "02-27")) == (2, 2, 1, 1)
    expect headcount(evidence_for(secretary(), from: "02-28", to: "02-28")) == (1, 1, 0, 0)
    expect headcount(evidence_for(secretary(), from: "02-27", to: "02-28")) == (2, 2, 1, 1)
    expect headcount(evidence_for(secretary(), from: "03-01", to: "03-01")) == (0, 0, 0, 0)
  })
}
