import calls { Seen }
import test_tabs { css }
import server/scenarios { TestClient, wait }
import ./main { play }
import ./people { driver, secretary }
import ./port { open_port }
import ./report { correct_trip, newest, report_trip, typed }
import ./reporting { current, get_in }
import ./my_trips

// Scenes start on Monday 1 March 2027, just after 09:00 GMT.

// Whether the two times of the trip that ended last are pressed.
pub fn pressed(member: TestClient) -> (Bool, Bool) {
  presses = member.send(Server.my_trips.history(1)).trips[0].presses
  (presses.joined, presses.ended)
}

test "a time is pressed if it came from a button, and typed if it came from the form"
    with scenarios {
  play(() => {
    (ids, ama) = (open_port(), driver("ama"))
    report_trip(ama, typed(ids.east, ids.cocoa, "03-01 07:00", ended: "03-01 08:00"))
    expect pressed(ama) == (false, false)
    report_trip(ama, typed(ids.east, ids.cocoa, "03-01 08:00"))
    get_in(ama)
    expect pressed(ama) == (false, true)
    for got_in in [true, false] {
      ama.send(Server.reporting.join(ids.east, ids.cocoa))
      wait(5m)
      ama.send(Server.reporting.finish(Seen.of(current(ama)), got_in))
      expect pressed(ama) == (true, true)
    }

    // Typing the present minute isn't pressing.
    report_trip(ama, typed(ids.east, ids.cocoa, "03-01 09:10"))
    correct_trip(ama, current(ama).id, typed(ids.east, ids.cocoa, "03-01 09:10", "03-01 09:10"))
    expect pressed(ama) == (false, false)
  })
}

test "a correction makes just what it changes typed, and putting it back doesn't undo that"
    with scenarios {
  (joined, ended, outcome, expected) = each(
    ("03-01 09:00", "03-01 10:00", report.Outcome.entered, (true, true)),
    ("03-01 08:59", "03-01 10:00", report.Outcome.entered, (false, true)),
    ("03-01 09:00", "03-01 09:59", report.Outcome.entered, (true, false)),
    ("03-01 09:00", "03-01 10:00", report.Outcome.gave_up, (true, false)),
  )
  play(() => {
    (ids, ama) = (open_port(), driver("ama"))
    ama.send(Server.reporting.join(ids.east, ids.cocoa))
    wait(1h)
    get_in(ama)
    correct_trip(ama, newest(ama).id, typed(ids.west, ids.empty, joined, ended, outcome))
    expect pressed(ama) == expected
    correct_trip(ama, newest(ama).id, typed(ids.east, ids.cocoa, "03-01 09:00", "03-01 10:00"))
    expect pressed(ama) == expected
  })
}

test "an end is typed if the driver chose it by confirming a length, or if the wait is long"
    with scenarios {
  (waited, confirmed, is_pressed): (Int, Int?, Bool) = each(
    (1_440, none, true),
    (1_441, some(1_441), false),
    (1_800, some(1_440), false),
    (60, some(30), false),
  )
  play(() => {
    (ids, ama) = (open_port(), driver("ama"))
    ama.send(Server.reporting.join(ids.east, ids.cocoa))
    wait(1m * waited)
    ama.send(Server.reporting.finish(Seen.of(current(ama)), true, confirmed))
    expect pressed(ama) == (true, is_pressed)
  })
}

test "a pressed end is typed once an earlier time of joining makes the wait long" {
  (short, long) =
    (Stay { joined: 60, ending: :entered(1_500) }, Stay { joined: 59, ending: :entered(1_500) })
  expect Presses { joined: true, ended: true }.after_correction(short, long) == Presses {}
}

test "a trip's driver and the secretary see which times are pressed" with scenarios, test_tabs {
  play(() => {
    (ids, ama) = (open_port(), driver("ama"))
    report_trip(ama, typed(ids.east, ids.cocoa, "03-01 08:00"))
    get_in(ama)
    ama.send(Server.reporting.join(ids.east, ids.cocoa))
    (first, second) = ("Start typed · End pressed", "Start pressed")
    tab = ama.open_tab("/")
    expect tab.texts(css(".presses")) == [second, first]
    tab.click("Edit the trip of Mon 1 Mar, 08:00")
    expect tab.is_visible("{first}. A time that you change counts as typed from then on.")
    expect secretary()
      .open_tab("/office/trips/{newest(ama).id}", browser: "office")
      .is_visible(first)
  })
}
