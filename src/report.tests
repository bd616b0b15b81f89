// Trips that are typed in after the fact, and corrections.
import calls { Edit, Seen }
import test_tabs { BrowserTab, css, open_blank_tab }
import server/scenarios { TestClient, move_clock, wait }
import ./helpers/accounts { driver, secretary, sign_in_by_form }
import ./helpers/pages { open_form }
import ./helpers/samples { overtakings_in_twelve_days, report_ten_trucks }
import ./helpers/setup { move_to_lagos, open_port, retire }
import ./helpers/trips { correct_trip, current, get_in, newest, report_long, report_trip, typed }
import ./main { play }
import ./reporting

test "a driver reports an overnight wait, mends the day, corrects it and deletes it"
    with scenarios, test_tabs {
  play(() => {
    (ids, tab) = (open_port(), driver("ama").open_tab("/"))
    tab.click("Report an earlier trip")
    tab.type("Gate", ids.east)
    tab.type("Load", ids.reefer)
    tab.type("Time you joined", "08:30")
    tab.type("Time you got in", "04:10")
    tab.click("Save trip")
    expect tab.is_visible("Your wait can't end before you joined. Was it the next day?")
    tab.type("Day you joined", "2027-02-28")
    tab.type("Day you got in", "2027-03-01")
    tab.click("Save trip")
    expect tab.is_visible("Waited 19 h 40 min at East Gate")
    expect tab.is_visible("Joined Sun 28 Feb, 08:30 · Reefer")

    tab.click("Edit the trip of Sun 28 Feb, 08:30")
    tab.type("What happened?", "gave_up")
    tab.type("Time you left", "04:30")
    tab.click("Save trip")
    expect tab.is_visible("Gave up after 20 h at East Gate")

    tab.click("Edit the trip of Sun 28 Feb, 08:30")
    tab.click("Delete")
    tab.click("Delete it")
    expect tab.address() == "/" and tab.count(css("li.trip")) == 0
    expect not tab.has_text(css("body"), "isn't one of your trips")
  })
}

test "times are the port's, whatever the phone's zone is" with scenarios, test_tabs {
  play(() => {
    (ids, _, tab) = (open_port(), driver("ama"), open_blank_tab())
    move_to_lagos(secretary())
    tab.set_time_zone("America/New_York")
    tab.visit("/trips/new")
    sign_in_by_form(tab, "ama", "a-password")
    tab.type("Gate", ids.east)
    tab.type("Load", ids.cocoa)
    tab.type("Time you joined", "09:45")
    tab.type("What happened?", "waiting")
    tab.click("Save trip")
    expect tab.texts(css("[role=timer]")) == ["15 min"]
    expect tab.is_visible("Joined Mon 1 Mar, 09:45 · Cocoa")
  })
}

test "times that can't be true are refused, with the reason" with scenarios {
  play(() => {
    (ids, ama) = (open_port(), driver("ama"))
    report_trip(ama, typed(ids.west, ids.cocoa, "02-27 10:00", ended: "02-27 14:00"))
    cases: List<(Text, Text?, Text)> = [
      ("03-01 09:01", none, "joined hasn't come yet"),
      ("03-01 08:00", "03-01 09:01", "ended hasn't come yet"),
      ("03-01 08:00", "03-01 07:59", "can't end before you joined"),
      ("01-30 08:59", "01-30 12:00", "within 30 days"),
      ("02-27 13:59", "02-27 18:00", "in line at West Gate then"),
      ("02-26 08:00", none, "in line at West Gate then"),
    ]

    for (joined, ended, reason) in cases {
      expect report_trip(
        ama,
        typed(ids.east, ids.cocoa, joined, ended: ended.map(it => it[..])),
      ) fails e and e.message.contains(reason)
    }

    no_end = Report { ..typed(ids.east, ids.cocoa, "03-01 08:00"), outcome: :entered }
    expect report_trip(ama, no_end) fails e and e.message.contains("Enter the day and the time")
    report_trip(ama, typed(ids.east, ids.cocoa, "01-30 09:00", ended: "01-30 12:00"))
    report_long(ama, typed(ids.east, ids.cocoa, "02-27 14:00", ended: "03-01 09:00"))
  })
}

test "an old trip at a retired gate can be corrected, but not moved onto another trip"
    with scenarios {
  play(() => {
    (ids, ama) = (open_port(), driver("ama"))
    report_trip(ama, typed(ids.east, ids.cocoa, "01-30 09:00", ended: "01-30 12:00"))
    id = newest(ama).id
    report_trip(ama, typed(ids.west, ids.cocoa, "01-30 15:00", ended: "01-30 16:00"))
    retire(:gates, ids.east)
    wait(1h)
    correct_trip(ama, id, typed(ids.east, ids.empty, "01-30 09:00", ended: "01-30 13:00"))
    expect correct_trip(
      ama,
      id,
      typed(ids.east, ids.empty, "01-30 09:00", ended: "01-30 15:01"),
    ) fails e and e.message.contains("in line at West Gate then")
    expect correct_trip(
      ama,
      id,
      typed(ids.east, ids.empty, "01-01 09:00", ended: "01-30 13:00"),
    ) fails e and e.message.contains("within 30 days")
    moved = typed(ids.east, ids.cocoa, "01-30 15:00", ended: "01-30 16:00")
    expect correct_trip(ama, newest(ama).id, moved) fails e
      and e.message.contains("takes no new trips")
  })
}

test "an old screen can't undo getting in, or delete a trip that has changed" with scenarios {
  play(() => {
    (ids, ama) = (open_port(), driver("ama"))
    waiting = typed(ids.east, ids.cocoa, "03-01 06:00")
    report_trip(ama, waiting)
    seen = current(ama)
    get_in(ama)
    stale = Edit.of(waiting, Report { ..waiting, load_id: ids.empty })
    expect ama.send(Server.reporting.correct(seen.id, stale)) fails e
      and e.code == "changed_elsewhere"
    expect ama.send(Server.reporting.delete(Seen.of(seen))) fails e
      and e.code == "changed_elsewhere"
  })
}

test "not even the secretary can correct or delete someone else's trip" with scenarios {
  play(() => {
    (ids, ama) = (open_port(), driver("ama"))
    waiting = typed(ids.east, ids.cocoa, "03-01 06:00")
    report_trip(ama, waiting)
    (seen, change) = (current(ama), Edit.of(waiting, Report { ..waiting, load_id: ids.empty }))
    for other in [driver("kofi"), secretary()] {
      expect other.send(Server.reporting.to_correct(seen.id)) fails e and e.kind is :not_found
      expect other.send(Server.reporting.correct(seen.id, change)) fails e and e.kind is :not_found
      expect other.send(Server.reporting.delete(Seen.of(seen))) fails e and e.kind is :not_found
    }
  })
}

test "a driver's list has only their own trips, newest first, ten to a page"
    with scenarios, test_tabs {
  play(() => {
    (ids, ama) = (open_port(), driver("ama"))
    report_trip(driver("kofi"), typed(ids.west, ids.cocoa, "02-27 06:00", ended: "02-27 09:00"))
    for day in reverse 10..=20 {
      report_trip(ama, typed(ids.east, ids.cocoa, "02-{day} 06:00", ended: "02-{day} 06:{day}"))
    }

    tab = ama.open_tab("/")
    expect tab.texts(css("li strong"))
      == [20, 19, 18, 17, 16, 15, 14, 13, 12, 11].map(wait => "Waited {wait} min at East Gate")
    tab.visit("/?page=2")
    expect tab.texts(css("li strong")) == ["Waited 10 min at East Gate"]
  })
}

test "a page of a driver's list that doesn't exist gives the nearest one"
    with scenarios, test_tabs {
  play(() => {
    (ids, ama) = (open_port(), driver("ama"))
    for day in 10..=20 {
      report_trip(ama, typed(ids.east, ids.cocoa, "02-{day} 06:00", ended: "02-{day} 06:{day}"))
    }

    tab = ama.open_tab("/?page=9")
    expect tab.texts(css("li strong")) == ["Waited 10 min at East Gate"]
    expect tab.is_visible("Joined Wed 10 Feb, 06:00 · Cocoa")
    tab.visit("/?page=0")
    expect tab.texts(css("li strong"))
      == [20, 19, 18, 17, 16, 15, 14, 13, 12, 11].map(wait => "Waited {wait} min at East Gate")
  })
}

// ## The last day

test "a driver who changes only the day of joining reports a wait on that day"
    with scenarios, test_tabs {
  play(() => {
    ids = open_port()
    report_ten_trucks(ids)
    tab = open_form(driver("ama"), ids, "06:00", "09:00")
    tab.type("Day you joined", "2027-02-18")
    tab.click("Save trip")
    expect overtakings_in_twelve_days() == 0
    expect tab.is_visible("Waited 3 h at East Gate")
    expect secretary().open_tab("/office/trips").is_visible("No trip needs checking.")
  })
}

// Something that a driver does in the form. Each number is a day in February.
type FormDay = Int where 20 <= it <= 23
type FormStep = set_joining(FormDay) | set_last(FormDay) | set_joining_while_waiting(FormDay)

test "the last day is the one that the driver set, or else the day of joining" (
  steps: [FormStep; 6],
) with scenarios, test_tabs {
  set_time_limit(2m)
  play(() => {
    tab = open_form(driver("ama"), open_port(), "06:00", "09:00")
    var joining: Text = "2027-03-01", chosen: Text? = none
    for step in steps {
      match step {
        :set_joining(day) => {
          joining = "2027-02-{day}"
          tab.type("Day you joined", joining)
        }
        :set_joining_while_waiting(day) => {
          joining = "2027-02-{day}"
          tab.type("What happened?", "waiting")
          tab.type("Day you joined", joining)
          tab.type("What happened?", "entered")
        }
        :set_last(day) => {
          // A browser tells the page nothing if the day that's picked is already there.
          if tab.value("Day you got in") == "2027-02-{day}" { continue }
          chosen = "2027-02-{day}"
          tab.type("Day you got in", "2027-02-{day}")
        }
      }

      expect tab.value("Day you joined") == joining
      expect tab.value("Day you got in") == (chosen else joining)
    }
  })
}

test "a reload puts back both days, whether the last one followed or was set"
    with scenarios, test_tabs {
  chosen: Str? = each(none, some("2027-02-21"), some("2027-03-01"))
  play(() => {
    tab = open_form(driver("ama"), open_port(), "06:00", "09:00")
    tab.type("Day you joined", "2027-02-20")
    if chosen is some(day) { tab.type("Day you got in", day) }
    tab.reload()
    expect tab.value("Day you joined") == "2027-02-20" and tab.value("Time you joined") == "06:00"
    expect tab.value("Day you got in") == (chosen else "2027-02-20")
    tab.type("Day you joined", "2027-02-19")
    expect tab.value("Day you got in") == (chosen else "2027-02-19")
  })
}

test "the last day still follows in a form that was opened before midnight"
    with scenarios, test_tabs {
  play(() => {
    (_, ama) = (open_port(), driver("ama"))
    wait(14h + 58m)
    tab = ama.open_tab("/trips/new")
    wait(5m)
    expect tab.value("Day you got in") == "2027-03-02"
    tab.type("Day you joined", "2027-02-18")
    expect tab.value("Day you got in") == "2027-02-18"
  })
}

// ## A form that's put back

fn days_in(tab: BrowserTab) -> List<Text> {
  ["Day you joined", "Day you got in"].map(label => tab.value(label))
}

// The phone is in a pocket meanwhile.
fn put_away(tab: BrowserTab, time: Duration) {
  tab.hide()
  wait(time)
  tab.show()
}

test "a form that's reloaded the next day saves its trip on the day that it had"
    with scenarios, test_tabs {
  set_time_limit(2m)
  had_no_signal = each(false, true)
  play(() => {
    (ids, ama) = (open_port(), driver("ama"))
    report_trip(driver("kofi"), typed(ids.east, ids.cocoa, "03-01 07:00", ended: "03-01 08:00"))
    wait(9h)
    tab = open_form(ama, ids, "06:00", "10:00")
    if had_no_signal {
      tab.set_network(:offline)
      tab.click("Save trip")
      wait(1m)
      tab.set_network(:ok)
    }

    put_away(tab, 17h)
    tab.reload()
    expect days_in(tab) == ["2027-03-01", "2027-03-01"]
    tab.click("Save trip")
    expect tab.is_visible("Joined Mon 1 Mar, 06:00 · Cocoa")
    expect tab.has_text(css("li.trip"), "Passed by 1 truck,")
  })
}

test "a typed day outlasts a reload the next day, and a form that was only opened moves on"
    with scenarios, test_tabs {
  set_time_limit(2m)
  is_filled_in = each(true, false)
  play(() => {
    (ids, ama) = (open_port(), driver("ama"))
    wait(9h)
    tab = if is_filled_in {
      open_form(ama, ids, "06:00", "10:00")
    } else {
      ama.open_tab("/trips/new")
    }

    if is_filled_in { tab.type("Day you joined", "2027-02-28") }
    put_away(tab, 17h)
    tab.reload()
    day: Text = if is_filled_in { "2027-02-28" } else { "2027-03-02" }
    expect days_in(tab) == [copy day, day]
  })
}

// Each way of leaving a form and coming back to it.
type Comeback = staying | reloading | going_back | following_a_link | opening_a_new_tab
type Entry = nothing | times | first_day(FormDay) | last_day(FormDay) | save_with_no_signal

fn enter(tab: BrowserTab, entry: Entry) {
  match entry {
    :nothing => {}
    :times => {
      tab.type("Time you joined", "06:10")
      tab.type("Time you got in", "08:10")
    }
    :first_day(day) => tab.type("Day you joined", "2027-02-{day}")
    :last_day(day) => tab.type("Day you got in", "2027-02-{day}")
    :save_with_no_signal => {
      tab.set_network(:offline, optional: true)
      tab.click("Save trip")
      wait(40s)
      tab.set_network(:ok)
    }
  }
}

// Moving the server's date is much quicker than waiting.
fn come_back(member: TestClient, tab: BrowserTab, way: Comeback, after: Duration) -> BrowserTab {
  address = tab.address()
  if way is :going_back | :following_a_link { tab.click("My trips") }
  tab.hide()
  move_clock(after)
  if way is :opening_a_new_tab {
    tab.close()
    return member.open_tab(address)
  }

  tab.show()
  if way is :reloading { tab.reload() }
  if way is :going_back { tab.back() }
  if way is :following_a_link { tab.click(css("a[href='{address}']")) }
  copy tab
}

fn days_and_times(tab: BrowserTab) -> List<Text> {
  days_in(tab) + ["Time you joined", "Time you got in"].map(label => tab.value(label))
}

test "a form comes back with the days and times that it was left with, or on today if untouched" (
  visits: [(Entry, Comeback, Bool); 4],
) with scenarios, test_tabs {
  set_time_limit(3m)
  play(() => {
    (ids, ama) = (open_port(), driver("ama"))
    var tab = ama.open_tab("/trips/new"), today = 1, is_begun = false
    for (entry, way, is_next_day) in visits {
      if entry is not :nothing {
        tab.type("Gate", ids.east)
        tab.type("Load", ids.cocoa)
        is_begun = true
      }

      enter(tab, entry)
      as_left = days_and_times(tab)
      tab = come_back(ama, tab, way, after: if is_next_day { 24h } else { 1m })
      if is_next_day { today += 1 }
      untouched: List<Text> = ["2027-03-0{today}", "2027-03-0{today}", "", ""]
      expect days_and_times(tab) == if is_begun { as_left } else { untouched }
    }
  })
}

test "a correction that's put back the next day has the days that it was left with"
    with scenarios, test_tabs {
  (entry, way) =
    (each(Entry.nothing, Entry.last_day(21)), each(Comeback.reloading, Comeback.opening_a_new_tab))
  play(() => {
    (ids, ama) = (open_port(), driver("ama"))
    report_trip(ama, typed(ids.east, ids.cocoa, "02-20 06:00", ended: "02-20 08:00"))
    tab = ama.open_tab("/trips/{newest(ama).id}/correct")
    enter(tab, :times)
    enter(tab, entry)
    as_left = days_and_times(tab)
    expect days_and_times(come_back(ama, tab, way, after: 20h)) == as_left
  })
}

test "a second tab starts on today, and can take over the first's form with its days"
    with scenarios, test_tabs {
  set_time_limit(2m)
  play(() => {
    (ids, ama) = (open_port(), driver("ama"))
    put_away(open_form(ama, ids, "06:00", "08:00"), 20h)
    tab = ama.open_tab("/trips/new")
    expect days_and_times(tab) == ["2027-03-02", "2027-03-02", "", ""]
    tab.click("Continue here")
    expect days_and_times(tab) == ["2027-03-01", "2027-03-01", "06:00", "08:00"]
  })
}

type Finish = saving | canceling | discarding | signing_out

test "once a form is done with, the next starts afresh on today" with scenarios, test_tabs {
  set_time_limit(2m)
  finish = each(Finish.all)
  play(() => {
    tab = open_form(driver("ama"), open_port(), "06:00", "08:00")
    tab.type("Day you joined", "2027-02-28")
    tab.type("Day you got in", "2027-03-01")
    tab.type("Time you got in", "05:00")
    put_away(tab, 20h)
    tab.reload()
    match finish {
      :saving => tab.click("Save trip")
      :canceling => tab.click("Cancel")
      :discarding => tab.click("Discard")
      :signing_out => {
        tab.click("Your account")
        tab.click("Sign out")
        sign_in_by_form(tab, "ama", "a-password")
      }
    }

    if finish is not :discarding { tab.click("Report an earlier trip") }
    expect days_and_times(tab) == ["2027-03-02", "2027-03-02", "", ""]
    tab.type("Day you joined", "2027-02-20")
    expect days_in(tab) == ["2027-02-20", "2027-02-20"]
  })
}
