// "To check", the office's list of the trips that count but look doubtful.
import calls { Seen }
import tasks
import test_tabs { BrowserTab, css }
import server/scenarios { kill, start, TestClient, wait }
import ../share/clock { Minute, PortClock }
import ../share/overtaking { FewMinutes, Sketch, Stay, Truck, trucks_of }
import ./evidence { Evidence }
import ./helpers/accounts { driver, secretary }
import ./helpers/samples { overtakings_in_twelve_days, report_ten_trucks }
import ./helpers/setup { Ids, open_port }
import ./helpers/trips {
  case_for, correct_trip, current, date, evidence_for, length_of, newest, report_long, report_trip,
  typed,
}
import ./lines
import ./main { play }
import ./report
import ./reporting
import ./review { Doubtful, Reason }
import ./totals { Totals }

// Each entry's driver, address and reasons.
fn listed(tab: BrowserTab) -> List<Text> { tab.texts(css("#to-check :is(a, .email, .concern)")) }

fn office_list() -> List<Text> {
  tab = secretary().open_tab("/office/trips")
  entries = listed(tab)
  tab.close()
  entries
}

// Ama says that she waited while the ten trucks came and went.
fn report_ten_days(ids: Ids) -> TestClient {
  ama = driver("ama")
  report_ten_trucks(ids)
  report_long(ama, typed(ids.east, ids.cocoa, "02-18 06:00", ended: "02-28 12:00"))
  ama
}

test "the office points out a long wait, even one that joined before its seven days"
    with scenarios, test_tabs {
  play(() => {
    _ = report_ten_days(open_port())
    expect office_list()
      == ["ama", "ama@example.com", "A long wait: 246 hours (10 days and 6 hours)"]
    expect overtakings_in_twelve_days() == 10
  })
}

// Each number picks one of the trips so far.
type Step =
  | report(Sketch, Bool)
  | correct(FewMinutes, Sketch)
  | set_aside(FewMinutes)
  | count_again(FewMinutes)
  | mark(FewMinutes)

// What the test knows of a trip. `aside` is what it said when it was set aside.
data Known { truck: Truck, is_kofis: Bool, aside: Stay? = none, is_marked: Bool = false }

fn should_be_listed(trip: Known, trips: [Known]) -> Bool {
  stay = trip.truck.stay
  is_long = (stay.ended() else stay.joined) > stay.joined + 24 * 60
  overlaps = trips.any(
    other => other.is_kofis == trip.is_kofis
      and other.aside is some(aside)
      and not is_over_by(stay, aside.joined)
      and not is_over_by(aside, stay.joined)
  )
  trip.aside is none and not trip.is_marked and (is_long or overlaps)
}

fn is_over_by(stay: Stay, minute: Minute) -> Bool { stay.ended() is some(end) and end <= minute }

// Each of a sketch's minutes is four hours here, counted from 24 February.
fn truck_from(sketch: Sketch, ids: Ids) -> Truck {
  first = PortClock.gmt.start_of(date("02-24"))
  Truck {
    ..trucks_of([sketch], first, step: 240)[0],
    gate_id: if sketch.is_west { ids.west } else { ids.east },
    load_id: if sketch.is_reefer { ids.reefer } else { ids.cocoa },
  }
}

fn take_step(edit trips: List<Known>, step: Step, ids: Ids, people: [TestClient]) {
  office = people[2]
  if step is :report(sketch, is_kofis) {
    truck = truck_from(sketch, ids)
    times = report.report_of(truck, :gmt)
    people[if is_kofis { 1 } else { 0 }].send(Server.reporting.add(times, length_of(times)))
    saved = office.send(Server.review.week(none)).trips.map(it => it.case.truck.id)
    id = saved.first_where(it => trips.all(known => known.truck.id != it)) else panic("not saved")
    return trips.push(Known { truck: Truck { ..truck, id }, is_kofis })
  }

  if trips.is_empty() { return }
  match step {
    :report(_, _) => {}
    :correct(pick, sketch) => {
      edit trip = trips[pick % trips.size]
      truck = Truck { ..truck_from(sketch, ids), id: trip.truck.id }
      (was, times) = (report.report_of(trip.truck, :gmt), report.report_of(truck, :gmt))
      _ = people[if trip.is_kofis { 1 } else { 0 }].send(
        Server.reporting.correct(truck.id, calls.Edit.of(was, times), length_of(times))
      )
      if Truck { ..trip.truck, load_id: truck.load_id } != truck { trip.is_marked = false }
      trip.truck = truck
    }
    :set_aside(pick) => {
      edit trip = trips[pick % trips.size]
      office.send(Server.review.set_aside(case_for(trip.truck.id), "Seen at home"))
      trip.aside = trip.aside else trip.truck.stay
    }
    :count_again(pick) => {
      edit trip = trips[pick % trips.size]
      office.send(Server.review.count_again(case_for(trip.truck.id)))
      trip.aside = none
    }
    :mark(pick) => {
      entries = office.send(Server.review.to_check(1)).entries
      if entries.is_empty() { return }
      shown = entries[pick % entries.size].doubtful
      office.send(Server.review.looks_right(Seen.of(shown)))
      for edit trip in trips {
        if trip.truck.id == shown.case.truck.id { trip.is_marked = true }
      }
    }
  }
}

test "whatever has been done to the trips, the office lists just those that need checking" (
  aside: Sketch,
  steps: [Step; 19],
) with scenarios, test_tabs {
  set_time_limit(3m)
  play(() => {
    (ids, people) = (open_port(), [driver("ama"), driver("kofi"), secretary()])
    var trips = List<Known>()

    // Kofi starts with a trip that's set aside and moved away, which chance would seldom arrange.
    away = Sketch { ..aside, joined: 0, wait: 0, fate: :enters }
    for step in [Step.report(aside, true), Step.set_aside(0), Step.correct(0, away)] {
      take_step(edit trips, step, ids, people)
    }

    for step in steps {
      take_step(edit trips, step, ids, people) catch refusal {
        expect refusal.message.contains("in line at") or refusal.message.contains("set aside your")
      }
    }

    expected = trips
      .filter(it => should_be_listed(it, trips))
      .sorted_by(it => (-it.truck.stay.joined, it.truck.id[..]))
    tab = people[2].open_tab("/office/trips")
    expect tab.count(css("#to-check li")) == expected.size
    for place, trip in expected {
      link = css("#to-check li:nth-child({place + 1}) a")
      expect tab.attribute(link, "href") == "/office/trips/{trip.truck.id}"
    }
  })
}

test "a wait of just 24 hours isn't listed, and one of a minute more is, however it ended"
    with scenarios, test_tabs {
  outcome = each(report.Outcome.entered, report.Outcome.gave_up)
  play(() => {
    ids = open_port()
    report_trip(driver("ama"), typed(ids.east, ids.cocoa, "02-26 06:00", "02-27 06:00", outcome))
    report_long(driver("kofi"), typed(ids.east, ids.cocoa, "02-26 06:00", "02-27 06:01", outcome))
    expect office_list()
      == ["kofi", "kofi@example.com", "A long wait: 24 hours and 1 minute (1 day and 1 minute)"]
  })
}

test "a trip that ends after 30 hours moves from the overdue to those to check, and stays there"
    with scenarios, test_tabs {
  play(() => {
    (ids, yaw) = (open_port(), driver("yaw"))
    report_trip(yaw, typed(ids.east, ids.cocoa, "02-28 03:00"))
    tab = secretary().open_tab("/office/trips")
    expect tab.texts(css("#overdue a")) == ["yaw"] and listed(tab) == []
    yaw.send(Server.reporting.finish(Seen.of(current(yaw)), true, confirmed: 1_800))
    wait(5s)
    expect not tab.is_visible("Waiting for over a day") and listed(tab)[0] == "yaw"
    tab.close()
    wait(2_400h)
    expect office_list()[0] == "yaw"
  })
}

fn report_21_long_waits(ids: Ids) {
  for (name, hour) in [("ama", "06"), ("kofi", "07"), ("yaw", "08")] {
    member = driver(name)
    for day in 10..24 by 2 {
      report_long(member, typed(ids.east, ids.cocoa, "02-{day} {hour}:00", "02-{day + 1} 12:00"))
    }
  }
}

test "a long list goes on over pages" with scenarios, test_tabs {
  play(() => {
    report_21_long_waits(open_port())
    tab = secretary().open_tab("/office/trips")
    expect tab.has_text(css("main"), "21 trips look doubtful")
      and tab.count(css("#to-check li")) == 20
    tab.click("Next page")
    expect listed(tab) == ["ama", "ama@example.com", "A long wait: 30 hours (1 day and 6 hours)"]
    expect tab.is_visible("East Gate · Joined Wed 10 Feb, 06:00 · Got in Thu 11 Feb, 12:00")
  })
}

test "marking the last page's only entry shows the page before it" with scenarios, test_tabs {
  play(() => {
    report_21_long_waits(open_port())
    tab = secretary().open_tab("/office/trips")
    tab.click("Next page")
    tab.click("Looks right: ama@example.com, Wed 10 Feb, 06:00")
    expect tab.has_text(css("main"), "20 trips look doubtful")
    expect tab.count(css("#to-check li")) == 20 and not tab.is_visible("Next page")
  })
}

test "a set-aside wait that's typed again counts, and is listed with the secretary's reason"
    with scenarios, test_tabs {
  play(() => {
    (ids, kofi) = (open_port(), driver("kofi"))
    report_trip(kofi, typed(ids.east, ids.cocoa, "02-28 06:00", ended: "02-28 15:00"))
    id = newest(kofi).id
    secretary().send(Server.review.set_aside(case_for(id), "Not seen in line"))
    correct_trip(kofi, id, typed(ids.east, ids.cocoa, "02-24 06:00", ended: "02-24 15:00"))
    again = typed(ids.west, ids.cocoa, "02-28 06:01", ended: "02-28 15:00")
    report_trip(kofi, again)
    expect evidence_for(kofi, ids.west)
      is Evidence { totals: Totals { trips: 1, .. }, set_aside: 0, .. }

    report_trip(kofi, typed(ids.east, ids.cocoa, "02-28 03:00", ended: "02-28 06:00"))
    report_trip(kofi, typed(ids.east, ids.cocoa, "02-28 15:00", ended: "02-28 18:00"))
    report_trip(driver("ama"), again)
    expect office_list()
      == ["kofi", "kofi@example.com", "Overlaps their trip that was set aside: Not seen in line"]
    secretary().send(Server.review.count_again(case_for(id)))
    expect office_list() == []
  })
}

test "a trip is listed once with all its reasons, even while it's waiting, until it's set aside"
    with scenarios, test_tabs {
  play(() => {
    (ids, kofi) = (open_port(), driver("kofi"))
    for (day, reason) in [("27", "Seen at home"), ("28", "Not seen in line")] {
      report_trip(kofi, typed(ids.east, ids.cocoa, "02-{day} 10:00", ended: "02-{day} 15:00"))
      id = newest(kofi).id
      secretary().send(Server.review.set_aside(case_for(id), Reason.of(reason) else panic("blank")))
      correct_trip(kofi, id, typed(ids.east, ids.cocoa, "02-20 10:{day}", ended: "02-20 10:{day}"))
    }

    report_trip(kofi, typed(ids.east, ids.cocoa, "02-27 09:00"))
    overlapping: List<Text> = [
      "Overlaps their trip that was set aside: Not seen in line",
      "Overlaps their trip that was set aside: Seen at home",
      "kofi",
      "kofi@example.com",
    ]

    expect office_list().sorted() == overlapping
    kofi.send(Server.reporting.finish(Seen.of(current(kofi)), true, confirmed: 2_880))
    entry = office_list().sorted()
    expect entry[0] == "A long wait: 48 hours (2 days)" and entry[1..] == overlapping
    secretary().send(Server.review.set_aside(case_for(newest(kofi).id), "Again"))
    expect office_list() == []
  })
}

fn first_listed() -> Seen<Doubtful> {
  Seen.of(secretary().send(Server.review.to_check(1)).entries[0].doubtful)
}

test "a trip that looks right leaves the list, until its driver changes a time"
    with scenarios, test_tabs {
  play(() => {
    ids = open_port()
    (ama, tab) = (report_ten_days(ids), secretary().open_tab("/office/trips"))
    (stale, drawing) = (first_listed(), Server.lines.on_day(ids.east, date("02-28")))
    drawn = ama.send(drawing)
    expect ama.send(Server.review.looks_right(stale)) fails e and e.kind is :forbidden
    tab.click("Looks right: ama@example.com, Thu 18 Feb, 06:00")
    expect tab.is_visible("No trip needs checking.") and ama.send(drawing) == drawn
    tab.close()
    kill()
    start([])
    expect office_list() == [] and overtakings_in_twelve_days() == 10

    phone = ama.open_tab("/trips/{newest(ama).id}/correct", browser: "ama's")
    phone.type("Load", ids.empty)
    phone.click("Save trip")
    expect newest(ama).load_id == ids.empty and office_list() == []

    phone.click("Edit the trip of Thu 18 Feb, 06:00")
    phone.type("Time you got in", "12:01")
    phone.click("Save trip")
    phone.click("No, go back")
    expect phone.value("Time you got in") == "12:01" and office_list() == []
    phone.click("Save trip")
    phone.click("Yes, save it")
    expect secretary().send(Server.review.looks_right(stale)) fails e
      and e.code == "changed_elsewhere"
    expect office_list()[0] == "ama"
  })
}

test "a trip that's corrected just as it's marked stays on the list" with scenarios {
  play(() => {
    (ids, ama, office) = (open_port(), driver("ama"), secretary())
    times = typed(ids.east, ids.cocoa, "02-18 06:00", ended: "02-28 12:00")
    later = typed(ids.east, ids.cocoa, "02-18 06:00", ended: "02-28 12:01")
    report_long(ama, times)
    marking = Server.review.looks_right(first_listed())
    correcting =
      Server.reporting.correct(newest(ama).id, calls.Edit.of(times, later), length_of(later))
    _ = simulate(only: [], () => {
      tasks.map_index(2, i => if i == 0 {
        ama.post_call(correcting)
      } else {
        office.post_call(marking)
      })
    })

    expect office.send(Server.review.to_check(1)).entries.map(it => it.doubtful.concerns.long_wait)
      == [length_of(later)]
  })
}
