import tasks
import test_tabs { BrowserTab, css }
import server/scenarios { TestClient, anonymous, becomes_true, kill, start, wait }
import ../share/confirming
import ./helpers/accounts { driver, joined }
import ./helpers/pages { is_asked, join_by_page, open_form }
import ./helpers/samples { overtakings_in_twelve_days, report_ten_trucks }
import ./helpers/setup { open_port, retire }
import ./helpers/trips { current, get_in, newest, report_long, report_trip, trip_count, typed }
import ./main { play }
import ./my_trips
import ./report

test "a driver joins a line, watches a truck pass, and gets in" with scenarios, test_tabs {
  set_time_limit(2m)
  play(() => {
    (ids, ama, kofi, yaw) = (open_port(), driver("ama"), driver("kofi"), driver("yaw"))
    tab = ama.open_tab("/")
    join_by_page(tab, "East Gate", "Cocoa")
    expect tab.is_visible("You're in line at East Gate")
    expect tab.is_visible("Joined Mon 1 Mar, 09:00 · Cocoa")
    tab.hide()

    wait(10m)
    kofi.send(Server.reporting.join(ids.east, ids.reefer))
    yaw.send(Server.reporting.join(ids.west, ids.reefer))
    expect kofi.open_tab("/", browser: "kofi's").texts(css("dd")) == ["1", "0", "0 firmly", "0 min"]
    wait(5m)
    for other in [kofi, yaw] { get_in(other) }
    wait(7m)
    tab.show()
    expect becomes_true(5s, () => tab.texts(css("dd")) == ["0", "1", "0 firmly", "7 min"])
    expect tab.texts(css("[role=timer]")) == ["22 min"]

    tab.click("I've just got in")
    expect tab.is_visible("Waited 22 min at East Gate")
    expect tab.is_visible("Passed by 1 truck, 1 firmly, costing about 7 min in all")
    expect tab.is_visible("0 waiting · last in took 22 min")
    expect tab.is_visible("0 waiting · last in took 5 min")
  })
}

test "a driver gives up, after being asked" with scenarios, test_tabs {
  play(() => {
    (ids, ama) = (open_port(), driver("ama"))
    ama.send(Server.reporting.join(ids.west, ids.empty))
    wait(90m)
    expect driver("kofi").open_tab("/", browser: "kofi's").is_visible("1 waiting")
    tab = ama.open_tab("/")
    tab.click("I gave up")
    tab.click("Yes, I've left")
    expect tab.is_visible("Gave up after 1 h 30 min at West Gate")
      and tab.is_visible("Nobody passed you")
  })
}

test "a truck that has just got in is no longer ahead" with scenarios {
  play(() => {
    (ids, ama, kofi) = (open_port(), driver("ama"), driver("kofi"))
    ama.send(Server.reporting.join(ids.east, ids.cocoa))
    wait(1m)
    kofi.send(Server.reporting.join(ids.east, ids.cocoa))
    expect kofi.send(Server.my_trips.present()).ahead == 1
    get_in(ama)
    expect kofi.send(Server.my_trips.present()).ahead == 0
  })
}

test "a retired gate or load isn't offered" with scenarios, test_tabs {
  play(() => {
    ids = open_port()
    retire(:gates, ids.east)
    retire(:loads, ids.reefer)
    tab = driver("ama").open_tab("/")
    expect tab.count(css("input[name=gate_id]")) == 1 and tab.is_visible("West Gate")
    expect tab.texts(css("form .load-name")) == ["Cocoa", "Empty"]
    tab.click("Report an earlier trip")
    expect tab.texts(css(".pair option")) == ["Choose…", "West Gate", "Choose…", "Cocoa", "Empty"]
  })
}

test "after a day in line, a driver is asked if they forgot to say that they got in"
    with scenarios, test_tabs {
  play(() => {
    (ids, ama) = (open_port(), driver("ama"))
    ama.send(Server.reporting.join(ids.west, ids.empty))
    wait(24h)
    tab = ama.open_tab("/")
    expect not tab.has_text(css("main"), "Still there?")
    wait(2m)
    expect tab.has_text(css("main"), "Still there?")
  })
}

test "with no gates, only the secretary is offered the list" with scenarios, test_tabs {
  play(() => {
    tab = driver("ama").open_tab("/")
    expect tab.is_visible("There's no line to join yet") and not tab.is_visible("List them now")
  })
}

test "a trip is saved once, whatever the network does" with scenarios, test_tabs {
  play(() => {
    (_, ama) = (open_port(), driver("ama"))
    tab = ama.open_tab("/")
    tab.set_network(each(:lost_request(1), :lost_reply(1), :repeat(5s)))
    join_by_page(tab, "East Gate", "Cocoa")
    wait(45s)
    expect trip_count(ama) == 1 and tab.is_visible("You're in line at East Gate")
    expect not tab.has_text(css("body"), "already in line")
  })
}

test "a trip outlasts a crash, and isn't saved twice" with scenarios {
  play(() => {
    (ids, ama) = (open_port(), driver("ama"))
    same_call = ama.with_header("idempotency-key", "first-trip")
    _ = simulate(() => same_call.post_call(Server.reporting.join(ids.east, ids.cocoa)))
    same_call.send(Server.reporting.join(ids.east, ids.cocoa))
    kill()
    start([])
    expect trip_count(ama) == 1 and current(ama).gate_id == ids.east
  })
}

test "when drivers each join two lines at once, each ends up in one" with scenarios {
  play(() => {
    simulate(only: [], () => {
      (ids, drivers) = (open_port(), ["ama", "kofi", "yaw"].map(name => driver(name)))
      replies = tasks.map_index(6, i => {
        drivers[i / 2].post_call(
          Server.reporting.join(if i % 2 == 0 { ids.east } else { ids.west }, ids.cocoa)
        )
      })

      expect replies.count(reply => reply.status() == 200) == 3
      expect replies.count(reply => reply.contains("already in line")) == 3
      expect drivers.all(member => trip_count(member) == 1)
    })
  })
}

test "a second press from an old screen doesn't move the time that a truck got in" with scenarios {
  play(() => {
    (ids, ama) = (open_port(), driver("ama"))
    ama.send(Server.reporting.join(ids.east, ids.cocoa))
    seen = current(ama)
    get_in(ama)
    wait(1h)
    expect ama.send(Server.reporting.finish(Seen.of(seen), each(true, false))) fails e
      and e.message == "That trip has already ended."
  })
}

test "a retired gate or load takes no new trips, but a truck in line can finish" with scenarios {
  play(() => {
    (ids, ama, kofi) = (open_port(), driver("ama"), driver("kofi"))
    ama.send(Server.reporting.join(ids.east, ids.cocoa))
    retire(:gates, ids.east)
    retire(:loads, ids.cocoa)
    expect kofi.send(Server.reporting.join(ids.east, ids.empty)) fails e
      and e.message == "East Gate takes no new trips."
    expect kofi.send(Server.reporting.join(ids.west, ids.cocoa)) fails e
      and e.message == "Cocoa takes no new trips."
    expect kofi.send(Server.reporting.join("north", ids.empty)) fails e
      and e.message == "Choose a gate."
    get_in(ama)
  })
}

test "a stranger can't join a line, and nobody can end another's trip" with scenarios {
  play(() => {
    (ids, ama) = (open_port(), driver("ama"))
    joining = Server.reporting.join(ids.east, ids.cocoa)
    expect anonymous().send(joining) fails e and e.kind is :signed_out
    expect joined("mal").send(joining) fails e and e.kind is :forbidden
    ama.send(joining)
    expect driver("kofi").send(Server.reporting.finish(Seen.of(current(ama)), true)) fails e
      and e.kind is :not_found
  })
}

// ## Long waits

test "a typed wait of ten days is saved only once its driver confirms it"
    with scenarios, test_tabs {
  play(() => {
    (ids, ama) = (open_port(), driver("ama"))
    report_ten_trucks(ids)
    tab = open_form(ama, ids, "06:00", "12:00")
    tab.type("Day you joined", "2027-02-18")
    tab.type("Day you got in", "2027-02-28")
    as_left = tab.screen()
    tab.click("Save trip")
    expect trip_count(ama) == 0
    expect is_asked(tab, "246 hours (10 days and 6 hours)")
    tab.click("No, go back")
    expect trip_count(ama) == 0 and tab.screen() == as_left

    tab.click("Save trip")
    tab.click("Yes, save it")
    expect tab.is_visible("Waited 246 h at East Gate") and overtakings_in_twelve_days() == 10
  })
}

test "a driver who presses that they got in after 30 hours stays in line unless they confirm"
    with scenarios, test_tabs {
  play(() => {
    (ids, yaw) = (open_port(), driver("yaw"))
    report_trip(yaw, typed(ids.east, ids.cocoa, "02-28 03:00"))
    tab = yaw.open_tab("/")
    tab.click("I've just got in")
    expect is_asked(tab, "30 hours (1 day and 6 hours)")
    tab.click("No, go back")
    expect current(yaw).stay.ending is :waiting and not tab.has_text(css("body"), "is saved")

    tab.click("I've just got in")
    tab.click("Yes, save it")
    expect tab.is_visible("Waited 30 h at East Gate")
  })
}

// Each way in which a driver can save the end of a wait.
type Way = typing | correcting_start | correcting_end | editing_while_in_line | pressing

// Gets ready to save a wait that ends now, and returns the button that's left to press.
fn about_to_save(
  ama: TestClient,
  way: Way,
  joined_at: Str,
  outcome: report.Outcome,
) -> (BrowserTab, Text) {
  ids = open_port()
  (start, end): (Text, Str?) = match way {
    :typing => ("02-20 06:00", "02-20 07:00")
    :correcting_start => ("02-28 12:00", "03-01 09:00")
    :correcting_end => ("02-28 {joined_at}", "02-28 12:00")
    :editing_while_in_line | :pressing => ("02-28 {joined_at}", none)
  }

  report_trip(ama, typed(ids.east, ids.cocoa, start, ended: end))
  tab = match way {
    :typing => open_form(ama, ids, joined_at, "09:00")
    :correcting_start | :correcting_end => ama.open_tab("/trips/{newest(ama).id}/correct")
    :editing_while_in_line => ama.open_tab("/trips/{current(ama).id}/correct")
    :pressing => ama.open_tab("/")
  }

  if way is :pressing {
    if outcome is :entered { return (tab, "I've just got in") }
    tab.click("I gave up")
    return (tab, "Yes, I've left")
  }

  tab.type("What happened?", "entered")
  tab.type("Day you joined", "2027-02-28")
  tab.type("Time you joined", joined_at)
  tab.type("Day you got in", "2027-03-01")
  tab.type("Time you got in", "09:00")
  tab.type("What happened?", outcome.name)
  (tab, "Save trip")
}

test "however a wait is saved, its driver is asked first just when it's over 24 hours"
    with scenarios, test_tabs {
  set_time_limit(2m)
  (way, outcome) = (each(Way.all), each(report.Outcome.entered, report.Outcome.gave_up))
  is_long = each(false, true)
  play(() => {
    ama = driver("ama")
    (tab, button) = about_to_save(ama, way, if is_long { "08:59" } else { "09:00" }, outcome)
    before = ama.send(Server.my_trips.history(1))
    tab.click(button)
    expect is_asked(tab, "24 hours and 1 minute (1 day and 1 minute)") == is_long
    if is_long {
      expect ama.send(Server.my_trips.history(1)) == before
      tab.click("Yes, save it")
    }

    stay = newest(ama).stay
    expect stay.ended() == stay.joined + (if is_long { 1_441 } else { 1_440 })
    expect (stay.entered() is not none) == (outcome is :entered)
  })
}

// All that lies over the screen.
fn messages(tab: BrowserTab) -> List<Text> {
  tab.screen().lines().filter_map(line => {
    (text, button) = line.cut_text(" [Dismiss")
    button.map(_ => Text(text))
  })
}

test "a confirmed long wait, and its correction, are only said to be saved"
    with scenarios, test_tabs {
  play(() => {
    tab = open_form(driver("ama"), open_port(), "06:00", "08:00")
    tab.type("Day you joined", "2027-02-26")
    tab.type("Day you got in", "2027-02-27")
    tab.click("Save trip")
    tab.click("Yes, save it")
    expect messages(tab) == ["Your trip is saved."]
    wait(1m)
    tab.click("Edit the trip of Fri 26 Feb, 06:00")
    expect messages(tab) == []

    tab.type("Time you got in", "09:00")
    tab.click("Save trip")
    tab.click("No, go back")
    expect tab.value("Time you got in") == "09:00"
    tab.click("Save trip")
    tab.click("Yes, save it")
    expect messages(tab) == ["Your correction is saved."]
      and tab.is_visible("Waited 27 h at East Gate")
  })
}

test "a driver who declines a long wait and changes it is asked afresh, if it's still long"
    with scenarios, test_tabs {
  is_still_long = each(true, false)
  play(() => {
    ama = driver("ama")
    tab = open_form(ama, open_port(), "06:00", "08:00")
    tab.type("Day you joined", "2027-02-26")
    tab.type("Day you got in", "2027-02-27")
    tab.click("Save trip")
    tab.click("No, go back")
    tab.type("Time you got in", if is_still_long { "09:00" } else { "05:00" })
    tab.click("Save trip")
    if is_still_long {
      expect is_asked(tab, "27 hours (1 day and 3 hours)")
      tab.press("escape")
      expect trip_count(ama) == 0 and tab.value("Time you got in") == "09:00"
    } else {
      expect tab.is_visible("Waited 23 h at East Gate")
    }

    expect tab.count(css("dialog"), showing: "Did you really wait") == 0
  })
}

// What may come between a driver's first press and the one that saves.
type Detour = declining | losing_the_signal | losing_a_reply

test "however a wait comes to be saved, the page says that and nothing else" (
  way: Way,
  is_long: Bool,
  detours: [Detour?; 2],
) with scenarios, test_tabs {
  set_time_limit(2m)
  play(() => {
    ama = driver("ama")
    (tab, button) = about_to_save(ama, way, if is_long { "08:00" } else { "10:00" }, :entered)
    for detour in detours.filter_map(it => it) {
      if detour is :declining and is_long {
        tab.click(button)
        tab.click("No, go back")
      } else if detour is :losing_the_signal and way is not :pressing {
        tab.set_network(:offline)
        tab.click(button)
        wait(40s)
        tab.set_network(:ok)
        wait(10s)
      }
    }

    if is_long { tab.click(button) }
    if detours.has(Detour.losing_a_reply) { tab.set_network(:lost_reply(1)) }
    tab.click(if is_long { "Yes, save it" } else { button })
    expect becomes_true(5s, () => tab.is_visible("Joining a line?"))
    news = match way {
      :typing => "Your trip is saved."
      :pressing => "Your trip is saved. Safe journey!"
      else => "Your correction is saved."
    }

    expect messages(tab) == [Text(news)] and tab.count(css(".form-error")) == 0
    wait(20s)
    tab.click("The line")
    expect messages(tab) == []
  })
}

test "a correction that changes neither time doesn't ask" with scenarios, test_tabs {
  play(() => {
    (ids, ama) = (open_port(), driver("ama"))
    report_long(ama, typed(ids.east, ids.cocoa, "02-18 06:00", ended: "02-28 12:00"))
    tab = ama.open_tab("/trips/{newest(ama).id}/correct")
    tab.type("Gate", ids.west)
    tab.type("Load", ids.empty)
    tab.type("What happened?", "gave_up")
    tab.click("Save trip")
    expect tab.is_visible("Gave up after 246 h at West Gate")
  })
}

test "what's saved is the length that the driver was told, however late they answer"
    with scenarios, test_tabs {
  play(() => {
    (ids, yaw) = (open_port(), driver("yaw"))
    report_trip(yaw, typed(ids.east, ids.cocoa, "02-28 03:00"))
    for other in [-1, 1_801, 1 << 50] {
      expect yaw.send(
        Server.reporting.finish(Seen.of(current(yaw)), true, confirmed: other)
      ) fails e and confirming.minutes_in(e) == 1_800
    }

    tab = yaw.open_tab("/")
    tab.click("I've just got in")
    wait(5h)
    tab.set_network(:lost_reply(1))
    tab.click("Yes, save it")
    wait(45s)
    expect tab.is_visible("Waited 30 h at East Gate") and trip_count(yaw) == 1
  })
}
