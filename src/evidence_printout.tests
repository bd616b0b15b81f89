// The evidence on paper.
import test_tabs { css }
import server/scenarios { TestClient }
import ./helpers/accounts { driver, secretary }
import ./helpers/pages { expect_to_fit_the_paper, printout }
import ./helpers/samples { report_seven_trips }
import ./helpers/setup { open_port }
import ./helpers/trips { report_trip, typed }
import ./main { play }
import ./port

// Lists these kinds of load, and has Ama report a trip with each.
fn carry_each(names: [Text]) -> TestClient {
  (ids, office, ama) = (open_port(), secretary(), driver("ama"))
  for name in names { office.send(Server.port.add(:loads, name)) }
  for i, load in office.send(Server.port.setup()).loads[3..] {
    report_trip(ama, typed(ids.east, load.id, "03-01 02:{10 + i}", ended: "03-01 02:{10 + i}"))
  }

  ama
}

test "the printout has every column of who passed whom, with ten kinds of load"
    with scenarios, test_tabs {
  play(() => {
    tab = printout(carry_each(List.filled_by(10, i => "Transit cargo {i}")))
    expect tab.count(css(".heat")) == 100
    expect_to_fit_the_paper(tab)
  })
}

test "nothing runs off the paper, however many loads there are and however long their names"
    with scenarios, test_tabs {
  set_time_limit(2m)
  (count, word) = (each(1, 5, 6, 31), each("Reefer ", "W"))
  play(() => {
    names: List<Text> = List.filled_by(count, i => "{10 + i}{word.repeat(38)[..38]}")
    ama = carry_each(names)
    secretary().send(Server.port.add(:gates, names[0]))
    tab = printout(ama)
    expect tab.count(css(".heat")) == count * count
    expect_to_fit_the_paper(tab)
  })
}

test "the hours' counts don't run into each other on paper" with scenarios, test_tabs {
  set_time_limit(2m)
  play(() => {
    (ids, yaw) = (open_port(), driver("yaw"))
    for i in 0..25 {
      report_trip(driver("stuck{i}"), typed(ids.east, ids.cocoa, "03-01 01:00"))
    }

    for hour in ["02", "03"] {
      for minute in 10..50 {
        at: Text = "03-01 {hour}:{minute}"
        report_trip(yaw, typed(ids.east, ids.reefer, at, ended: at))
      }
    }

    tab = printout(yaw)
    expect tab.texts(css(".hours .count"))[2..4] == ["1,000", "1,000"]
    expect not tab.overflows_horizontally(css(".hours li"))
  })
}

test "the secretary's printout fits on the paper with its drivers" with scenarios, test_tabs {
  set_time_limit(2m)
  play(() => {
    _ = report_seven_trips(open_port())
    tab = printout(secretary())
    expect tab.is_visible("in 7 trips by 4 drivers")
    expect tab.is_visible("with 2 drivers, in 57% of the trips")
    expect_to_fit_the_paper(tab)
  })
}
