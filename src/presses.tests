import calls { Seen }
import tasks
import test_tabs { css }
import server/scenarios { TestClient, kill, start, wait }
import ./helpers/accounts { driver, secretary }
import ./helpers/setup { open_port }
import ./helpers/trips {
  case_for, correct_trip, current, get_in, newest, pressed, report_trip, say_still_here, typed,
}
import ./main { play }
import ./my_trips
import ./report
import ./reporting
import ./review

test "a time is pressed if it came from a button, and typed if it came from the form"
    with scenarios {
  play(() => {
    (ids, ama) = (open_port(), driver("ama"))
    report_trip(ama, typed(ids.east, ids.cocoa, "03-01 07:00", ended: "03-01 08:00"))
    expect pressed(ama) == (false, false)
    report_trip(ama, typed(ids.east, ids.cocoa, "03-01 08:00"))
    get_in(ama)
    expect pressed(ama) == (false, true)
    for got_in in [true, false] {
      ama.send(Server.reporting.join(ids.east, ids.cocoa))
      wait(5m)
      ama.send(Server.reporting.finish(Seen.of(current(ama)), got_in))
      expect pressed(ama) == (true, true)
    }

    // Typing the present minute isn't pressing.
    report_trip(ama, typed(ids.east, ids.cocoa, "03-01 09:10"))
    correct_trip(ama, current(ama).id, typed(ids.east, ids.cocoa, "03-01 09:10", "03-01 09:10"))
    expect pressed(ama) == (false, false)
  })
}

test "a correction makes just what it changes typed, and putting it back doesn't undo that"
    with scenarios {
  (joined, ended, outcome, expected) = each(
    ("03-01 09:00", "03-01 10:00", report.Outcome.entered, (true, true)),
    ("03-01 08:59", "03-01 10:00", report.Outcome.entered, (false, true)),
    ("03-01 09:00", "03-01 09:59", report.Outcome.entered, (true, false)),
    ("03-01 09:00", "03-01 10:00", report.Outcome.gave_up, (true, false)),
  )
  play(() => {
    (ids, ama) = (open_port(), driver("ama"))
    ama.send(Server.reporting.join(ids.east, ids.cocoa))
    wait(1h)
    get_in(ama)
    correct_trip(ama, newest(ama).id, typed(ids.west, ids.empty, joined, ended, outcome))
    expect pressed(ama) == expected
    correct_trip(ama, newest(ama).id, typed(ids.east, ids.cocoa, "03-01 09:00", "03-01 10:00"))
    expect pressed(ama) == expected
  })
}

test "an end is typed if the driver chose it by confirming a length, or if the wait is long"
    with scenarios {
  (waited, confirmed, is_pressed): (Int, Int?, Bool) = each(
    (1_440, none, true),
    (1_441, some(1_441), false),
    (1_800, some(1_440), false),
    (60, some(30), false),
  )
  play(() => {
    (ids, ama) = (open_port(), driver("ama"))
    ama.send(Server.reporting.join(ids.east, ids.cocoa))
    wait(1m * waited)
    ama.send(Server.reporting.finish(Seen.of(current(ama)), true, confirmed))
    expect pressed(ama) == (true, is_pressed)
  })
}

test "a pressed end is typed once an earlier time of joining makes the wait long" {
  (short, long) =
    (Stay { joined: 60, ending: :entered(1_500) }, Stay { joined: 59, ending: :entered(1_500) })
  expect Presses { joined: true, ended: true }.after_correction(short, long) == Presses {}
}

test "a trip's driver and the secretary see which times are pressed" with scenarios, test_tabs {
  play(() => {
    (ids, ama) = (open_port(), driver("ama"))
    report_trip(ama, typed(ids.east, ids.cocoa, "03-01 08:00"))
    get_in(ama)
    ama.send(Server.reporting.join(ids.east, ids.cocoa))
    (first, second) = ("Start typed · End pressed", "Start pressed")
    tab = ama.open_tab("/")
    expect tab.texts(css(".presses")) == [second, first]
    tab.click("Edit the trip of Mon 1 Mar, 08:00")
    expect tab.is_visible("{first}. A time that you change counts as typed from then on.")
    expect secretary()
      .open_tab("/office/trips/{newest(ama).id}", browser: "office")
      .is_visible(first)
  })
}

// ## "I'm still here"

fn last_press(member: TestClient) -> Minute? {
  member.send(Server.my_trips.present()).current?.presses.still_here
}

test "a waiting driver says that they're still here, and sees when they last did"
    with scenarios, test_tabs {
  play(() => {
    (ids, yaw) = (open_port(), driver("yaw"))
    yaw.send(Server.reporting.join(ids.east, ids.cocoa))
    tab = yaw.open_tab("/")
    expect tab.has_text(css(".still-here"), "You haven't pressed it yet.")
    for shown in ["09:02", "09:04"] {
      wait(2m)
      tab.click("I'm still here")
      expect tab.is_visible("You last pressed it on Mon 1 Mar, {shown}.")
    }

    tab.click("I've just got in")
    expect tab.is_visible("Waited 4 min at East Gate") and not tab.is_visible("I'm still here")
  })
}

test "the press outlasts a restart and a correction, and is forgotten once the trip ends"
    with scenarios {
  is_ended_by_button = each(true, false)
  play(() => {
    (ids, yaw) = (open_port(), driver("yaw"))
    report_trip(yaw, typed(ids.east, ids.cocoa, "03-01 08:00"))
    say_still_here(yaw)
    (id, now) = (current(yaw).id, yaw.send(Server.my_trips.present()).now)
    wait(5m)
    kill()
    start([])
    waiting = typed(ids.west, ids.empty, "03-01 07:00")
    correct_trip(yaw, id, waiting)
    expect last_press(yaw) == now

    if is_ended_by_button {
      get_in(yaw)
    } else {
      correct_trip(yaw, id, typed(ids.west, ids.empty, "03-01 07:00", "03-01 09:02", :gave_up))
    }

    expect yaw.send(Server.reporting.still_here(id)) fails e
      and e.message == "That trip has already ended."
    correct_trip(yaw, id, waiting)
    expect last_press(yaw) is none
  })
}

test "only its driver can say so, which changes no time or mark and stops no decision"
    with scenarios {
  play(() => {
    (ids, yaw, office) = (open_port(), driver("yaw"), secretary())
    report_trip(yaw, typed(ids.east, ids.cocoa, "03-01 06:00", ended: "03-01 08:00"))
    office.send(Server.review.set_aside(case_for(newest(yaw).id), "Seen at home"))
    correct_trip(yaw, newest(yaw).id, typed(ids.east, ids.cocoa, "03-01 06:00", "03-01 06:30"))
    report_trip(yaw, typed(ids.east, ids.cocoa, "03-01 07:00"))
    office.send(
      Server.review.looks_right(Seen.of(office.send(Server.review.to_check(1)).entries[0].doubtful))
    )
    (truck, case) = (current(yaw), case_for(current(yaw).id))
    for other in [driver("kofi"), copy office] {
      expect other.send(Server.reporting.still_here(truck.id)) fails e and e.kind is :not_found
    }

    expect last_press(yaw) is none
    say_still_here(yaw)
    expect current(yaw) == truck and office.send(Server.review.to_check(1)).total == 0
    office.send(Server.review.set_aside(case, "Seen at home again"))
  })
}

test "a press that races the end of its trip is never kept" with scenarios {
  play(() => {
    simulate(only: [], () => {
      (ids, yaw) = (open_port(), driver("yaw"))
      yaw.send(Server.reporting.join(ids.east, ids.cocoa))
      truck = current(yaw)
      replies = tasks.map_index(3, i => {
        if i == 1 {
          yaw.post_call(Server.reporting.finish(Seen.of(truck), true))
        } else {
          yaw.post_call(Server.reporting.still_here(truck.id))
        }
      })

      expect replies[1].status() == 200
      expect replies.all(reply => reply.status() == 200 or reply.contains("already ended"))
      expect yaw.send(Server.my_trips.history(1)).trips[0].presses
        == Presses { joined: true, ended: true }
    })
  })
}

test "the office shows the last press of each truck that has waited for over a day"
    with scenarios, test_tabs {
  play(() => {
    (ids, ama, yaw) = (open_port(), driver("ama"), driver("yaw"))
    report_trip(ama, typed(ids.east, ids.cocoa, "02-28 06:00"))
    report_trip(yaw, typed(ids.west, ids.cocoa, "02-28 06:00"))
    say_still_here(yaw)
    wait(1h)
    expect secretary().open_tab("/office/trips").texts(css("#overdue :is(a, .still-here)")) == [
      "ama",
      "Has never said “I'm still here”",
      "yaw",
      "Last said “I'm still here” on Mon 1 Mar, 09:00",
    ]
  })
}
