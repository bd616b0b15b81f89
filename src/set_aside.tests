// Setting a trip aside, and counting it again.
import calls { Seen }
import test_tabs { css }
import server/scenarios { TestClient, wait }
import ../share/overtaking { Truck }
import ./evidence { Evidence }
import ./helpers/accounts { driver, secretary, signed_in }
import ./helpers/samples { report_the_night }
import ./helpers/setup { Ids, open_port }
import ./helpers/trips {
  case_for, correct_trip, current, evidence_for, get_in, newest, report_trip, typed,
}
import ./lines
import ./main { play }
import ./report
import ./reporting
import ./review
import ./totals { Totals }

test "a forgotten trip is pointed out, set aside with a reason, and counted again"
    with scenarios, test_tabs {
  play(() => {
    ama = report_the_night(open_port())
    wait(13h)
    tab = secretary().open_tab("/office/trips")
    expect tab.texts(css("#overdue :is(a, small, span)"))
      == ["kofi", "kofi@example.com", "25 h at East Gate"]
    tab.click(css("#overdue a"))
    tab.type("Why shouldn't it count?", "Seen at home")
    tab.click("Set it aside")

    tab.visit("/evidence")
    expect tab.is_visible("in 6 trips by 5 drivers") and tab.texts(css("dd"))[0] == "3"
    expect tab.is_visible("Trips that the secretary set aside as doubtful: 1")
    expect ama.send(Server.lines.on_day(none, none))?.trucks.size == 4
    expect signed_in("kofi")
      .open_tab("/", browser: "kofi's")
      .is_visible("Set aside by the secretary: Seen at home")

    tab.back()
    tab.click("Count it again")
    found = evidence_for(ama)
    expect found.totals.times_passed == 6 and found.set_aside == 0
  })
}

test "a driver can't bring a trip back by correcting it, or decide on any trip" with scenarios {
  play(() => {
    ids = open_port()
    (ama, kofi) = (report_the_night(ids), signed_in("kofi"))
    id = current(kofi).id
    expect ama.send(Server.review.set_aside(case_for(id), "Rival")) fails e and e.kind is :forbidden
    secretary().send(Server.review.set_aside(case_for(id), "Seen at home"))
    correct_trip(kofi, id, typed(ids.east, ids.cocoa, "02-28 21:00", ended: "03-01 08:00"))
    expect kofi.send(Server.review.count_again(case_for(id))) fails e and e.kind is :forbidden
    expect evidence_for(ama).totals.trips == 6
    expect ama.send(Server.review.one(id)) fails e and e.kind is :forbidden
    expect ama.send(Server.review.week(none)) fails e and e.kind is :forbidden
    expect ama.send(Server.review.to_check(1)) fails e and e.kind is :forbidden
  })
}

test "the buttons still work on a trip that's set aside, and don't bring it back"
    with scenarios, test_tabs {
  set_time_limit(2m)
  play(() => {
    (ids, ama) = (open_port(), driver("ama"))
    ama.send(Server.reporting.join(ids.east, ids.cocoa))
    wait(10m)
    secretary().send(Server.review.set_aside(case_for(current(ama).id), "Seen at home"))
    wait(20m)
    tab = ama.open_tab("/")
    tab.click("I'm still here")
    expect tab.is_visible("You last pressed it on Mon 1 Mar, 09:30.")
    wait(30m)
    tab.click("I've just got in")
    expect tab.is_visible("Waited 1 h at East Gate")
      and tab.is_visible("Start pressed · End pressed")
    expect tab.is_visible("Set aside by the secretary: Seen at home")
    tab.click("Evidence")
    expect tab.is_visible("No trips count for these days. The secretary set aside 1 as doubtful.")
  })
}

// Ama reports a wait at East Gate this morning, and the secretary sets it aside.
fn set_aside_trip(ids: Ids) -> (TestClient, Truck, report.Report) {
  (ama, times) = (driver("ama"), typed(ids.east, ids.cocoa, "03-01 02:00", ended: "03-01 08:00"))
  report_trip(ama, times)
  truck = newest(ama)
  secretary().send(Server.review.set_aside(case_for(truck.id), "Seen at home"))
  (ama, truck, times)
}

test "a driver can't bring a trip back by deleting it and typing it again"
    with scenarios, test_tabs {
  play(() => {
    ids = open_port()
    (ama, truck, times) = set_aside_trip(ids)
    expect ama.send(Server.reporting.delete(Seen.of(truck))) fails e
      and e.message == "The secretary has set this trip aside, so it can't be deleted."
    expect report_trip(ama, times) fails e and e.message.contains("in line at East Gate then")
    expect evidence_for(ama, ids.east)
      is Evidence { totals: Totals { trips: 0, .. }, set_aside: 1, .. }

    tab = ama.open_tab("/trips/{truck.id}/correct")
    expect tab.is_visible("Save trip") and not tab.is_visible("Delete")
    tab.visit("/evidence")
    expect tab.is_visible("No trips count for these days. The secretary set aside 1 as doubtful.")
    tab.close()
    secretary().send(Server.review.count_again(case_for(truck.id)))
    ama.send(Server.reporting.delete(Seen.of(truck)))
    expect evidence_for(ama, ids.east)
      is Evidence { totals: Totals { trips: 0, .. }, set_aside: 0, .. }
  })
}

test "a driver can't bring a trip back by moving it away and typing it again" with scenarios {
  play(() => {
    ids = open_port()
    (ama, truck, times) = set_aside_trip(ids)
    for joined in ["02-03 02:00", "02-03 03:00"] {
      correct_trip(ama, truck.id, typed(ids.west, ids.cocoa, joined, ended: "02-03 08:00"))
    }

    secretary().send(Server.review.set_aside(case_for(truck.id), "Still not seen"))
    expect report_trip(ama, times) fails e and e.message.contains("has set aside your trip")
    report_trip(ama, typed(ids.east, ids.cocoa, "02-28 02:00", ended: "02-28 08:00"))
    expect correct_trip(ama, newest(ama).id, times) fails e
      and e.message.contains("has set aside your trip")
    expect evidence_for(ama, ids.east)
      is Evidence { totals: Totals { trips: 1, .. }, set_aside: 1, .. }

    // The trip itself can be moved back, and counts where it is once the secretary says so.
    correct_trip(ama, truck.id, times)
    correct_trip(ama, truck.id, report.Report { ..times, gate_id: ids.west })
    secretary().send(Server.review.count_again(case_for(truck.id)))
    for gate_id in [ids.east, ids.west] {
      found = evidence_for(ama, gate_id)
      expect found.totals.trips == 1 and found.set_aside == 0
    }
  })
}

test "each day that loses an overnight trip says that one was set aside" with scenarios, test_tabs {
  play(() => {
    (ids, ama) = (open_port(), driver("ama"))
    report_trip(ama, typed(ids.east, ids.cocoa, "02-27 23:00", ended: "02-28 08:00"))
    secretary().send(Server.review.set_aside(case_for(newest(ama).id), "Seen at home"))
    for (day, count) in [("02-26", 0), ("02-27", 1), ("02-28", 1), ("03-01", 0)] {
      expect evidence_for(ama, from: day, to: day).set_aside == count
    }

    expect ama.open_tab("/evidence?from=2027-02-28&to=2027-02-28")
      .is_visible("No trips count for these days. The secretary set aside 1 as doubtful.")
  })
}

test "a trip that was still waiting is counted as set aside up to the day of that decision"
    with scenarios {
  play(() => {
    (ids, ama) = (open_port(), driver("ama"))
    report_trip(ama, typed(ids.east, ids.cocoa, "02-27 23:00"))
    secretary().send(Server.review.set_aside(case_for(current(ama).id), "Forgotten"))
    wait(24h)
    secretary().send(Server.review.set_aside(case_for(current(ama).id), "Still forgotten"))
    for (day, count) in [("02-27", 1), ("02-28", 1), ("03-01", 1), ("03-02", 0)] {
      expect evidence_for(ama, from: day, to: day).set_aside == count
    }
  })
}

test "a trip isn't set aside if its driver has ended it since the secretary looked" with scenarios {
  play(() => {
    (_, kofi) = (report_the_night(open_port()), signed_in("kofi"))
    seen = case_for(current(kofi).id)
    get_in(kofi)
    expect secretary().send(Server.review.set_aside(seen, "Forgotten")) fails e
      and e.code == "changed_elsewhere"
  })
}
