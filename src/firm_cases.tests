// The cases from the ticket on firm overtakings. Scenes start on Monday 1 March 2027, at 09:00 GMT.
import calls { Seen }
import server/scenarios { kill, start, wait }
import ../share/firm { Basis }
import ./helpers/accounts { driver, secretary }
import ./helpers/samples { report_four_trips }
import ./helpers/setup { allow, open_port }
import ./helpers/trips {
  case_for, correct_trip, current, evidence_for, get_in, newest, pressed, report_trip,
  say_still_here, typed,
}
import ./main { play }
import ./my_trips
import ./reporting
import ./review
import ./totals { Totals }

// The overtakings and the minutes lost, for one day or else for the week.
fn passes_and_loss(basis: Basis, day: Str? = none) -> (Int, Int) {
  totals = evidence_for(secretary(), from: day, to: day, basis: basis).totals
  (totals.times_passed, totals.minutes_lost)
}

test "of three typed overtakings, the allowance says how many are firm" with scenarios {
  play(() => {
    _ = report_four_trips(open_port())
    found = evidence_for(secretary(), basis: :firm)
    expect found.totals
      is Totals { trips: 4, times_passed: 1, trips_passed: 1, minutes_lost: 16, .. }
    expect found.loads.map(it => it.passes.by_load) == [[0, 0, 0], [1, 0, 0], [0, 0, 0]]
    expect found.loads[1].passes.by_hour[11] == 1

    all = evidence_for(secretary()).totals
    expect (all.times_passed, all.minutes_lost) == (3, 180)
    for (minutes, firm) in [(14, (3, 166)), (0, (3, 180)), (16, (0, 0))] {
      allow(minutes)
      expect passes_and_loss(:firm) == firm and evidence_for(secretary()).totals == all
      for basis in Basis.all {
        said = evidence_for(secretary(), basis: basis)
        expect (said.firm_overtakings, said.all_overtakings, said.allowance) == (firm.0, 3, minutes)
      }
    }
  })
}

test "pressed times are exact until they're corrected" with scenarios {
  play(() => {
    (ids, ama, kofi) = (open_port(), driver("ama"), driver("kofi"))
    ama.send(Server.reporting.join(ids.east, ids.cocoa))
    wait(1m)
    kofi.send(Server.reporting.join(ids.east, ids.reefer))
    wait(59m)
    get_in(kofi)
    wait(1m)
    get_in(ama)
    expect passes_and_loss(:firm) == (1, 1)
    correct_trip(ama, newest(ama).id, typed(ids.east, ids.empty, "03-01 09:00", "03-01 10:01"))
    expect passes_and_loss(:firm) == (1, 1)

    wait(59m)
    for (end, firm) in [("10:15", 0), ("10:16", 1), ("10:01", 0)] {
      correct_trip(ama, newest(ama).id, typed(ids.east, ids.empty, "03-01 09:00", "03-01 {end}"))
      expect passes_and_loss(:reported).0 == 1 and passes_and_loss(:firm).0 == firm
      expect pressed(ama) == (true, false)
    }
  })
}

test "a waiting truck is firmly overtaken only up to its last press" with scenarios {
  play(() => {
    (ids, yaw, kofi, esi) = (open_port(), driver("yaw"), driver("kofi"), driver("esi"))
    for member in [copy yaw, copy kofi, copy esi] {
      member.send(Server.reporting.join(ids.east, ids.cocoa))
      wait(10m)
    }

    wait(30m)
    get_in(kofi)
    wait(1h)
    get_in(esi)
    expect passes_and_loss(:reported).0 == 2 and passes_and_loss(:firm) == (0, 0)
    say_still_here(yaw)
    expect passes_and_loss(:firm) == (1, 60)
    wait(1m)
    say_still_here(yaw)
    expect passes_and_loss(:firm) == (2, 61)
    wait(119m)
    kill()
    start([])
    expect passes_and_loss(:firm) == (2, 61) and passes_and_loss(:reported) == (2, 180)
    expect yaw.send(Server.my_trips.present()).current?.standing.firmly_passed_by == 2

    id = current(yaw).id
    correct_trip(yaw, id, typed(ids.east, ids.cocoa, "03-01 09:00", ended: "03-01 10:30"))
    expect passes_and_loss(:reported).0 == 1 and passes_and_loss(:firm) == (1, 15)
    correct_trip(yaw, id, typed(ids.east, ids.cocoa, "03-01 09:00"))
    expect passes_and_loss(:reported).0 == 2 and passes_and_loss(:firm) == (0, 0)
  })
}

test "the end of a long wait is typed, though it came from the button" with scenarios {
  play(() => {
    ids = open_port()
    (yaw, kofi) = (driver("yaw"), driver("kofi"))
    wait(21h)
    yaw.send(Server.reporting.join(ids.east, ids.cocoa))
    wait(29h)
    expect secretary().send(Server.review.week(none)).overdue.map(it => it.presses.still_here)
      == [none]
    kofi.send(Server.reporting.join(ids.east, ids.reefer))
    wait(50m)
    get_in(kofi)
    wait(10m)
    yaw.send(Server.reporting.finish(Seen.of(current(yaw)), true, confirmed: 30 * 60))
    expect pressed(yaw) == (true, false) and passes_and_loss(:reported).0 == 1
    for (minutes, firm) in [(15, 0), (10, 0), (9, 1)] {
      allow(minutes)
      expect passes_and_loss(:firm).0 == firm
    }
  })
}

test "firm time lost runs on into the next day, until the passing trip is set aside"
    with scenarios {
  play(() => {
    (ids, kofi) = (open_port(), driver("kofi"))
    report_trip(driver("ama"), typed(ids.east, ids.cocoa, "02-27 22:00", "02-28 03:00", :gave_up))
    report_trip(kofi, typed(ids.east, ids.reefer, "02-27 22:40", ended: "02-27 23:00"))
    expect passes_and_loss(:firm, "02-27") == (1, 60)
      and passes_and_loss(:firm, "02-28") == (0, 165)
    secretary().send(Server.review.set_aside(case_for(newest(kofi).id), "Seen at home"))
    expect passes_and_loss(:firm, "02-27") == (0, 0) and passes_and_loss(:firm, "02-28") == (0, 0)
  })
}
