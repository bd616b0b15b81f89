// What the office tells the secretary of who made each trip.
import test_tabs { BrowserTab, css }
import server/scenarios { wait }
import ./helpers/accounts { invited, secretary, signed_in }
import ./helpers/samples { report_the_night }
import ./helpers/setup { Ids, open_port }
import ./helpers/trips { current, date, report_trip, typed }
import ./main { play }

test "the secretary sees who made each trip, a week at a time" with scenarios, test_tabs {
  play(() => {
    _ = report_the_night(open_port())
    tab = secretary().open_tab("/office/trips")
    expect tab.texts(css("a.row-link")) == ["yaw", "femi", "esi", "abla", "yaw", "kofi", "ama"]
    expect tab.texts(css("tbody tr:nth-child(4) td"))
      .join("|")
      .contains("abla abla@example.com|Gave up|East Gate|Empty|Sun 28 Feb, 23:00|4 h")
    expect not tab.is_visible("Waiting for over a day")
    tab.click("Earlier")
    expect tab.is_visible("The seven days to 22 February 2027")
      and tab.count(css("a.row-link")) == 0

    // Sunday's four trips are in the week that ends on Saturday, and not in the next day's.
    tab.close()
    wait(168h)
    for (day, count) in [("03-06", 7), ("03-07", 3)] {
      expect secretary().send(Server.review.week(date(day))).trips.size == count
    }
  })
}

// Two drivers who are both called Kofi Mensah have been in line since Saturday. Returns their
// trips' ids.
fn report_namesakes(ids: Ids) -> List<Text> {
  ["elder", "younger"].map(mailbox => {
    (kofi, _) = invited(mailbox, called: "Kofi Mensah")
    report_trip(kofi, typed(ids.east, ids.cocoa, "02-27 01:00"))
    current(kofi).id
  })
}

test "the secretary can tell which of two namesakes made a trip" with scenarios, test_tabs {
  play(() => {
    trip_ids = report_namesakes(open_port())
    tab = secretary().open_tab("/office/trips/{trip_ids[1]}")
    expect tab.has_text(css("main"), "younger@example.com")
    expect not tab.has_text(css("main"), "elder@example.com")
  })
}

test "the office never names a driver without their address, which nobody else has"
    with scenarios, test_tabs {
  play(() => {
    trip_ids = report_namesakes(open_port())
    tab = secretary().open_tab("/office/trips")
    expect_addresses(tab)
    tab.visit("/office/trips/{trip_ids[0]}")
    expect_addresses(tab)
    tab.visit("/office/people")
    expect_addresses(tab)
    tab.click("Make elder@example.com a secretary")
    expect tab.has_text(css("dialog"), "elder@example.com")
  })
}

fn expect_addresses(tab: BrowserTab) {
  after_names = tab.texts(css("main"))[0].split_text("Kofi Mensah").list().map(it => Text(it))[1..]
  expect not after_names.is_empty()
  expect after_names.filter(text => not text.contains("er@example.com")) == []
}

test "only the secretary can go from a drawn line to its driver" with scenarios, test_tabs {
  play(() => {
    ama = report_the_night(open_port())
    address: Text = "/line?trip={current(signed_in("kofi")).id}"
    tab = secretary().open_tab(address)
    tab.click("Who made this trip?")
    expect tab.is_visible("kofi at East Gate") and tab.is_visible("Joined Sun 28 Feb, 21:00")

    other = ama.open_tab(address, browser: "ama's")
    expect other.is_visible("Passed by 3 trucks, 0 firmly (2 on this day, 0 firmly)")
      and not other.is_visible("Who made this trip?")
    other.visit(tab.address())
    expect not other.received_text().contains("kofi")
  })
}
