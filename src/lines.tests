// These use the night that's set out in helpers/samples.tests.
import tasks
import test_tabs { BrowserTab, css }
import server/scenarios { becomes_true, wait }
import ../share/firm { plainly_firm_at, Pressing, timed_trucks_of, with_leeway }
import ../share/overtaking { convoys_of, FewMinutes, Sketch, trucks_of }
import ../share/turns { missed_turn }
import ./helpers/accounts { driver }
import ./helpers/samples { report_four_trips, report_the_night }
import ./helpers/setup { allow, open_port }
import ./helpers/trips { get_in, report_trip, typed }
import ./main { play }
import ./reporting
import ./state { saved_trucks }

// Where a truck's line begins and ends, in pixels. `number` counts from 1, in the order they
// joined.
fn ends_of(tab: BrowserTab, number: Int) -> (F64, F64) {
  target = css("g:nth-child({number} of .truck) .trip")
  (pixels(tab, target, "y1"), pixels(tab, target, "y2"))
}

fn pixels(tab: BrowserTab, target: Str, name: Str) -> F64 {
  (tab.attribute(target, name) else "").to_float() else panic("not drawn")
}

fn hour_mark(tab: BrowserTab, label: Str) -> F64 {
  pixels(tab, css(".mark text[text-anchor=end]", text: label), "y")
}

test "the drawing's lines meet the right hours, and cross where trucks passed"
    with scenarios, test_tabs {
  play(() => {
    tab = report_the_night(open_port()).open_tab("/line")
    expect tab.is_visible("The line at East Gate") and tab.is_visible("1 March 2027")
    expect tab.texts(css("dd")) == ["5", "4", "2 firm", "12 h 45 min", "60% of the day's waiting"]

    // They're Ama, Kofi, Abla, Esi and Femi. Yaw got in yesterday.
    ends = [1, 2, 3, 4, 5].map(number => ends_of(tab, number))
    expect [0, 1, 2].map(color => tab.count(css(".truck.load-{color}"))) == [2, 1, 2]
    expect tab.count(css(".truck")) == 5
    expect ends[0] == (hour_mark(tab, "20:00"), hour_mark(tab, "06:00"))
    expect ends[4] == (hour_mark(tab, "04:00"), hour_mark(tab, "06:00"))
    expect ends.map(passed => ends.count(it => it.0 > passed.0 and it.1 < passed.1))
      == [2, 3, 1, 0, 0]

    // Two of those six crossings are Abla's, who gave up, so they have no dot.
    expect tab.count(css("figure .overtaking")) == 4
    expect tab.count(css("figure .waiting")) == 1 and tab.count(css("figure .gave-up")) == 1
    expect tab.count(css(".mine")) == 1 and tab.count(css(".mine:nth-child(1 of .truck)")) == 1
  })
}

test "an earlier day is drawn as it stood at midnight" with scenarios, test_tabs {
  play(() => {
    tab = report_the_night(open_port()).open_tab("/line?day=9999-01-01")
    expect tab.is_disabled("Day after")
    tab.click("Day before")
    expect tab.texts(css("dd")) == ["4", "2", "1 firm", "30 min", "5% of the day's waiting"]
    expect tab.count(css("figure .overtaking")) == 2 and tab.count(css("figure .waiting")) == 3
    tab.click("West Gate")
    expect tab.is_visible("Nobody has reported waiting here on this day.")
  })
}

test "a driver follows their trip into the drawing, and reads its story" with scenarios, test_tabs {
  play(() => {
    tab = report_the_night(open_port()).open_tab("/")
    tab.click("Waited 10 h at East Gate")
    expect tab.texts(css("aside section li")).join("|")
      == "Joined Sun 28 Feb, 20:00|Got in Mon 1 Mar, 06:00|Waited 10 h|Passed by 2 trucks, 2 firmly (1 on this day, 1 firmly)|Lost about 6 h 30 min"
    expect tab.count(css("figure .overtaking")) == 1 and tab.count(css(".faded")) == 3

    // Esi joined 300 minutes after her, and got in 225 minutes sooner.
    expect tab.attribute(css("figure .overtaking"), "cx") == "57.14%"

    tab.fire_event(css("g:nth-child(4 of .truck)"), "click")
    expect tab.is_visible("Passed 3 trucks itself") and not tab.is_visible("Yours")
    tab.click("Close")
    expect tab.count(css(".faded")) == 0
  })
}

test "the drawing tells the one firm dot from the other two" with scenarios, test_tabs {
  play(() => {
    tab = report_four_trips(open_port()).open_tab("/")
    expect tab.is_visible("Passed by 3 trucks, 1 firmly, costing about 3 h in all")
    tab.click("Waited 6 h at East Gate")
    expect tab.is_visible("Passed by 3 trucks, 1 firmly") and tab.is_visible("1 firm")
    expect tab.count(css("figure .overtaking")) == 3 and tab.count(css("figure .firm")) == 1

    // The second reefer joined 31 minutes later, and got in 31 minutes sooner.
    expect tab.attribute(css("figure .firm"), "cx") == "50.00%"
    expect tab.texts(css(".key li"))[..2] == [
      "A firm overtaking, even if typed times are 15 minutes off",
      "An overtaking that isn't firm",
    ]

    allow(14)
    expect becomes_true(5s, () => tab.count(css("figure .firm")) == 3 and tab.is_visible("3 firm"))
  })
}

// The page is sent 64 trucks' bits in each number, which is more than JavaScript's own can hold.
test "the right dots are firm when there are over 64 trucks" with scenarios, test_tabs {
  set_time_limit(2m)
  play(() => {
    (ids, ama) = (open_port(), driver("ama"))
    report_trip(driver("kofi"), typed(ids.east, ids.cocoa, "03-01 02:00", ended: "03-01 08:00"))
    for minute in 25..100 {
      at: Text = "03-01 0{2 + minute / 60}:{(minute % 60).zero_pad(2)}"
      report_trip(ama, typed(ids.east, ids.reefer, at, ended: at))
    }

    // The six that joined by 02:30 aren't firm.
    tab = ama.open_tab("/line")
    expect tab.count(css("figure .overtaking")) == 75 and tab.count(css("figure .firm")) == 69
    expect tab.count(css("figure .overtaking:nth-child(n + 7 of .overtaking).firm")) == 69
  })
}

test "a crossing appears on an open screen as the passing truck gets in" with scenarios, test_tabs {
  play(() => {
    (ids, ama, kofi) = (open_port(), driver("ama"), driver("kofi"))
    ama.send(Server.reporting.join(ids.west, ids.cocoa))
    wait(1m)
    kofi.send(Server.reporting.join(ids.west, ids.reefer))
    tab = ama.open_tab("/line")
    expect tab.count(css(".truck")) == 2 and tab.count(css("figure .overtaking")) == 0
    get_in(kofi)
    expect becomes_true(5s, () => tab.count(css("figure .overtaking")) == 1)
  })
}

test "with no gates, the screen says so" with scenarios, test_tabs {
  play(() => {
    expect driver("ama").open_tab("/line").is_visible("The secretary hasn't listed any gates yet.")
  })
}

// Each of a sketch's minutes is four hours here, so trips reach into other days.
test "a drawn truck's time lost covers its whole trip" (sketches: List<Sketch>, start: FewMinutes) {
  (trucks, now) = (trucks_of(sketches, step: 240), 24 * 240)
  (db, me) = saved_trucks(trucks, _ => false)
  period = Period { first: start * 240, last: start * 240 + 1_439 }
  for it in draw(db, me, "east", period, now).trucks {
    truck = Truck { ..it.truck, leeway: none }  // as it is in `trucks`
    end = truck.stay.ended() else now
    expect it.standing.minutes_lost == end - (missed_turn(truck, trucks) else end)
  }
}

test "a day's firm passers and counts match trying every pair" (
  sketches: List<(Sketch, Pressing)>,
  start: FewMinutes,
) {
  trucks = timed_trucks_of(sketches, 15, step: 15)
  ((db, me), period) =
    (saved_trucks(trucks, _ => false), Period { first: start * 15, last: start * 15 + 119 })
  Drawing { trucks: drawn, firm_overtakings, .. } = draw(db, me, "east", period, 24 * 15)
  expect firm_overtakings == drawn.sum(it => it.firm_passers.count())
  for it in drawn {
    expect it.standing.firmly_passed_by
      == trucks.count(other => plainly_firm_at(other, it.truck) is not none)
    for i, other in drawn {
      expect it.firm_passers.has(i)
        == (plainly_firm_at(other.truck, it.truck) is some(at) and period.has(at))
    }
  }
}

test "a day's line needs memory for each trip, and only a bit for each pair of trucks" (
  sketches: [Sketch; 4],
) {
  trucks = convoys_of(sketches).map(it => with_leeway(it, 0, 0, still_here: 60))
  ((db, me), period) = (saved_trucks(trucks, _ => false), Period { first: 0, last: 1_439 })
  drawing = tasks.isolated(
    limits: tasks.Limits { memory: trucks.size * 4_000 },
    () => draw(db, me, "east", period, 60),
  )
  expect drawing.trucks.size == trucks.count(it => it.gate_id == "east")
}
