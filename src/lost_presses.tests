// Presses that don't get through.
import calls { Seen }
import tasks
import test_server { every_time }
import test_tabs { BrowserTab, css }
import server/scenarios { TestClient, kill, move_clock, start, wait }
import ../share/clock { Minute }
import ../share/confirming
import ./evidence { Evidence }
import ./helpers/accounts { driver, secretary, sign_in_by_form }
import ./helpers/pages { is_asked, join_by_page }
import ./helpers/setup { move_to_lagos, open_port, retire }
import ./helpers/trips { current, evidence_for, get_in, pressed, report_trip, trip_count, typed }
import ./main { play }
import ./my_trips
import ./reporting
import ./totals { Totals }

fn headings(tab: BrowserTab) -> List<Text> { tab.texts(css(".lost-press h2")) }

test "a driver who got in with no signal saves that minute, or drops it and presses again"
    with scenarios, test_tabs {
  set_time_limit(2m)
  is_saved = each(true, false)
  play(() => {
    (ids, ama, kofi) = (open_port(), driver("ama"), driver("kofi"))
    ama.send(Server.reporting.join(ids.east, ids.cocoa))
    wait(5m)
    kofi.send(Server.reporting.join(ids.east, ids.cocoa))
    wait(25m)
    tab = ama.open_tab("/")
    tab.set_network(:offline)
    tab.click("I've just got in")
    wait(10m)
    expect headings(tab) == ["09:30 isn't saved"]
    expect tab.is_disabled("I've just got in") and tab.is_disabled("I gave up")
    get_in(kofi)
    wait(5m)
    tab.click("Save 09:30")
    wait(5m)
    expect headings(tab) == ["09:30 isn't saved"]

    tab.set_network(:ok)
    if is_saved {
      tab.click("Save 09:30")
      expect tab.is_visible("Waited 30 min at East Gate")
      expect pressed(ama) == (true, false)
      expect evidence_for(ama) is Evidence { all_overtakings: 0, firm_overtakings: 0, .. }
    } else {
      tab.click("Drop it")
      tab.click("I've just got in")
      expect tab.is_visible("Waited 50 min at East Gate")
      expect pressed(ama) == (true, true)
      expect evidence_for(ama) is Evidence { all_overtakings: 1, firm_overtakings: 1, .. }
    }

    expect headings(tab) == []
  })
}

test "a driver who joined with no signal saves that minute, with the gate and load"
    with scenarios, test_tabs {
  set_time_limit(2m)
  play(() => {
    (ids, ama, kofi) = (open_port(), driver("ama"), driver("kofi"))
    tab = ama.open_tab("/")
    tab.set_network(:offline)
    join_by_page(tab, "East Gate", "Cocoa")
    wait(5m)
    expect headings(tab) == ["09:00 isn't saved"] and tab.is_disabled("I've just joined the line")
    kofi.send(Server.reporting.join(ids.east, ids.cocoa))
    tab.click("West Gate")
    tab.set_network(:ok)
    wait(15m)
    tab.click("Save 09:00")
    expect tab.is_visible("You're in line at East Gate")
    expect tab.is_visible("Joined Mon 1 Mar, 09:00 · Cocoa") and tab.is_visible("Start typed")

    wait(40m)
    tab.click("I've just got in")
    wait(30m)
    get_in(kofi)
    expect trip_count(ama) == 1
    expect evidence_for(ama) is Evidence { all_overtakings: 0, firm_overtakings: 0, .. }
  })
}

test "a driver who gave up with no signal keeps the minute that they said they'd left"
    with scenarios, test_tabs {
  set_time_limit(2m)
  play(() => {
    (ids, ama) = (open_port(), driver("ama"))
    ama.send(Server.reporting.join(ids.east, ids.cocoa))
    wait(30m)
    tab = ama.open_tab("/")
    tab.set_network(:offline)
    tab.click("I gave up")
    wait(2m)
    tab.click("Yes, I've left")
    wait(8m)
    expect headings(tab) == ["09:32 isn't saved"]

    tab.set_network(:ok)
    tab.click("Save 09:32")
    expect tab.is_visible("Gave up after 32 min at East Gate")
    expect tab.is_visible("Start pressed · End typed")
  })
}

test "a minute that's saved after midnight counts on the day that it was pressed"
    with scenarios, test_tabs {
  set_time_limit(2m)
  play(() => {
    (ids, ama, kofi) = (open_port(), driver("ama"), driver("kofi"))
    wait(14h)
    kofi.send(Server.reporting.join(ids.east, ids.cocoa))
    wait(10m)
    ama.send(Server.reporting.join(ids.east, ids.cocoa))
    wait(48m)
    tab = ama.open_tab("/")
    tab.set_network(:offline)
    tab.click("I've just got in")
    wait(12m)
    tab.set_network(:ok)
    tab.click("Save 23:58")
    expect tab.is_visible("Waited 48 min at East Gate")

    monday = evidence_for(ama, from: "03-01", to: "03-01")
    expect monday.totals is Totals { times_passed: 1, minutes_lost: 2, .. }
    expect monday.loads[0].passes.by_hour[23] == 1
    expect evidence_for(ama, from: "03-02", to: "03-02").totals
      is Totals { times_passed: 0, minutes_lost: 10, .. }
  })
}

// ## Any press, in any outage

table Button | label: Str {
  join       | "I've just joined the line"
  get_in     | "I've just got in"
  give_up    | "I gave up"
}

fn press(tab: BrowserTab, button: Button) {
  if button is :join { return join_by_page(tab, "East Gate", "Cocoa") }
  tab.click(button.label)
  if button is :give_up { tab.click("Yes, I've left") }
}

// On a dead line the phone thinks that it has a signal.
type Outage = no_signal | dead_line | no_replies | server_down

fn begin(outage: Outage, tab: BrowserTab) {
  match outage {
    :no_signal => tab.set_network(:offline)
    :dead_line => tab.set_network(:lost_request(every_time), only: "/_calls/")
    :no_replies => tab.set_network(:lost_reply(every_time), only: "/_calls/")
    :server_down => kill()
  }
}

fn end(outage: Outage, tab: BrowserTab) {
  if outage is :server_down { start([]) } else { tab.set_network(:ok) }
}

fn now(member: TestClient) -> Minute { member.send(Server.my_trips.present()).now }

// The time that's saved for the button, if any, and whether it's pressed.
fn saved_time(member: TestClient, button: Button) -> (Minute, Bool)? {
  if button is :join {
    own = try member.send(Server.my_trips.present()).current
    return (own.truck.stay.joined, own.presses.joined)
  }

  own = copy try member.send(Server.my_trips.history(1)).trips.first()
  expect (own.truck.stay.ending is :entered(_)) == (button is :get_in)
  (try own.truck.stay.ended(), own.presses.ended)
}

type Seconds = Int where 0 <= it <= 150
type PhoneError = Int where -20_000 <= it <= 20_000  // in seconds

const save_button = ".lost-press button.primary"

// The driver does whatever the page offers, and presses again if it offers nothing.
test "the minute that's saved is that of the first press, unless its driver dropped it" (
  button: Button,
  outage: Outage,
  phone_error: PhoneError,
  pause: Seconds,
  saves_too_soon: Bool,
  drops_it: Bool,
) with scenarios, test_tabs {
  set_time_limit(2m)
  play(() => {
    // The wait is for the server's clock to catch up with its last change, if it was put back.
    move_clock(1s * phone_error)
    wait(1s * max(0, -phone_error), jumps: 1)
    (ids, ama) = (open_port(), driver("ama"))
    if button is not :join { ama.send(Server.reporting.join(ids.east, ids.cocoa)) }
    tab = ama.open_tab("/")
    tab.set_frame_rate(1)
    wait(1s * pause)
    first = now(ama)
    begin(outage, tab)
    press(tab, button)
    wait(1m)
    if saves_too_soon and tab.is_visible(css(save_button)) { tab.click(css(save_button)) }
    wait(1m)
    end(outage, tab)
    wait(20s)

    var expected = (first, outage is :no_replies)
    if tab.is_visible(css(save_button)) and drops_it {
      tab.click("Drop it")
      expected = (now(ama), true)
    } else if tab.is_visible(css(save_button)) {
      tab.click(css(save_button))
    }

    if saved_time(ama, button) is none { press(tab, button) }
    expect saved_time(ama, button) == expected and trip_count(ama) == 1
    expect headings(tab) == [] and not tab.has_text(css("body"), "may not")
  })
}

test "a press whose reply was lost stays as it was saved, whatever its driver chooses"
    with scenarios, test_tabs {
  set_time_limit(2m)
  (choice, is_back) = (each("Save 09:00", "Drop it"), each(false, true))
  play(() => {
    (_, ama) = (open_port(), driver("ama"))
    (tab, first) = (ama.open_tab("/"), now(ama))
    begin(:no_replies, tab)
    press(tab, :join)
    wait(2m)
    expect headings(tab) == ["09:00 may not be saved"]
    if is_back { end(:no_replies, tab) }
    tab.click(choice)
    wait(40s)
    end(:no_replies, tab)
    wait(20s)
    expect saved_time(ama, :join) == (first, true) and trip_count(ama) == 1
    expect headings(tab) == [] and not tab.has_text(css("body"), "already in line")

    // Neither of the next two presses is taken for another try at that one.
    press(tab, :get_in)
    wait(1m)
    press(tab, :join)
    expect saved_time(ama, :join) == (now(ama), true) and trip_count(ama) == 2
  })
}

test "a kept minute that ends a long wait is saved only once it's confirmed"
    with scenarios, test_tabs {
  set_time_limit(2m)
  was_asked_first = each(false, true)
  play(() => {
    (ids, yaw) = (open_port(), driver("yaw"))
    report_trip(yaw, typed(ids.east, ids.cocoa, "02-28 03:00"))
    tab = yaw.open_tab("/")
    if was_asked_first {
      tab.click("I've just got in")
      wait(3m)
    }

    tab.set_network(:offline)
    tab.click(if was_asked_first { "Yes, save it" } else { "I've just got in" })
    wait(2m)
    tab.set_network(:ok)
    for answer in ["No, go back", "Yes, save it"] {
      expect headings(tab) == ["09:00 isn't saved"]
      tab.click("Save 09:00")
      expect is_asked(tab, "30 hours (1 day and 6 hours)") and saved_time(yaw, :get_in) is none
      tab.click(answer)
    }

    expect tab.is_visible("Waited 30 h at East Gate") and headings(tab) == []
    expect tab.is_visible("Your time is saved.") and not tab.has_text(css("body"), "may not")
  })
}

test "a kept minute is by the port's clock, and outlasts other screens and a refusal"
    with scenarios, test_tabs {
  play(() => {
    (ids, ama) = (open_port(), driver("ama"))
    move_to_lagos(secretary())
    tab = ama.open_tab("/")
    tab.set_network(:offline)
    press(tab, :join)
    wait(40s)
    retire(:gates, ids.east)
    tab.set_network(:ok)
    for screen in ["The line", "My trips", "Save 10:00"] { tab.click(screen) }
    expect tab.is_visible("East Gate takes no new trips.")
    expect tab.texts(css(".lost-press :is(h2, p)"))[..2] == [
      "10:00 isn't saved",
      "You pressed “I've just joined the line” for East Gate with Cocoa on Mon 1 Mar, 10:00, by the port's clock. It didn't get through.",
    ]
  })
}

test "a press that's refused isn't kept, but one that finds the session over is"
    with scenarios, test_tabs {
  play(() => {
    (ids, ama) = (open_port(), driver("ama"))
    ama.send(Server.reporting.join(ids.east, ids.cocoa))
    get_in(ama)
    tab = ama.open_tab("/")
    press(tab, :join)
    expect tab.has_text(css("form"), "on another trip") and headings(tab) == []

    wait(1m)
    expect ama.post("/_calls/sign_out", "").status() == 204
    tab.click("I've just joined the line")
    wait(5m)
    sign_in_by_form(tab, "ama", "a-password")
    tab.click("Save 09:01")
    expect tab.is_visible("Joined Mon 1 Mar, 09:01 · Cocoa")
  })
}

test "a press is kept even if it waits behind an unanswered one" with scenarios, test_tabs {
  play(() => {
    (ids, ama) = (open_port(), driver("ama"))
    ama.send(Server.reporting.join(ids.east, ids.cocoa))
    tab = ama.open_tab("/")
    begin(:dead_line, tab)
    tab.click("I'm still here")
    wait(each(5s, 45s))
    tab.click("I've just got in")
    expect tab.is_disabled("I gave up")
    wait(2m)
    expect headings(tab) == ["09:00 isn't saved"]
    end(:dead_line, tab)
    wait(20s)
    tab.click("Save 09:00")
    expect tab.is_visible("Waited 0 min at East Gate") and pressed(ama) == (true, false)
  })
}

test "a save that doesn't get through turns the choice off, and is told of until the screen is left"
    with scenarios, test_tabs {
  set_time_limit(2m)
  play(() => {
    (_, tab) = (open_port(), driver("ama").open_tab("/"))
    warning = "Saving didn't get through either."
    tab.set_network(:offline)
    press(tab, :join)
    wait(40s)
    for _ in 0..2 {
      tab.click("Save 09:00")
      expect tab.is_disabled("Drop it") and not tab.is_visible(warning)
      wait(40s)
      expect not tab.is_disabled("Drop it") and tab.is_visible(warning)
    }

    tab.set_network(:ok)
    for screen in ["The line", "My trips"] { tab.click(screen) }
    expect headings(tab) == ["09:00 isn't saved"] and not tab.is_visible(warning)
  })
}

test "a phone shows the kept minute without scrolling" with scenarios, test_tabs {
  set_time_limit(2m)
  play(() => {
    (ids, ama) = (open_port(), driver("ama"))
    ama.send(Server.reporting.join(ids.east, ids.cocoa))
    tab = ama.open_tab("/")
    tab.resize(360, 560)
    tab.set_network(:offline)
    press(tab, :give_up)
    wait(40s)
    expect 0.0 <= tab.bounding_box(css(".lost-press h2")).y <= 300.0
    expect not tab.overflows_horizontally(css("html"))
  })
}

// ## Whatever a page sends

test "a minute that a page sends is typed, even if it's the present one" with scenarios {
  play(() => {
    (ids, ama) = (open_port(), driver("ama"))
    ama.send(Server.reporting.join_at(ids.east, ids.cocoa, now(ama)))
    ama.send(Server.reporting.finish_at(current(ama).id, each(true, false), now(ama)))
    expect pressed(ama) == (false, false)
  })
}

test "a minute that a page sends meets the usual refusals" with scenarios {
  play(() => {
    (ids, ama) = (open_port(), driver("ama"))
    present = now(ama)
    retire(:gates, ids.west)
    for (gate_id, joined, reason) in [
      (ids.east, present + 1, "joined hasn't come yet"),
      (ids.east, present - 30 * 1_440 - 1, "within 30 days"),
      (ids.east, Int.min_value(), "within 30 days"),
      (ids.west, present, "takes no new trips"),
    ] {
      expect ama.send(Server.reporting.join_at(gate_id, ids.cocoa, joined)) fails e
        and e.message.contains(reason)
    }

    ama.send(Server.reporting.join_at(ids.east, ids.cocoa, present - 1_500))
    id = current(ama).id
    for (ended, reason) in [
      (present + 1, "ended hasn't come yet"),
      (present - 1_501, "can't end before you joined"),
      (Int.min_value(), "can't end before you joined"),
    ] {
      expect ama.send(Server.reporting.finish_at(id, true, ended)) fails e
        and e.message.contains(reason)
    }

    finishing = Server.reporting.finish_at(id, true, present - 59)
    expect ama.send(finishing) fails e and confirming.minutes_in(e) == 1_441
    expect driver("kofi").send(finishing) fails e and e.kind is :not_found
  })
}

test "saving a minute leaves a press that got through in it or the next, and is refused otherwise"
    with scenarios {
  (earlier, is_same_press) = each((0, true), (1, true), (2, false))
  play(() => {
    (ids, ama) = (open_port(), driver("ama"))
    ama.send(Server.reporting.join(ids.east, ids.cocoa))
    (id, joined) = (current(ama).id, now(ama))
    joining = ama.post_call(Server.reporting.join_at(ids.east, ids.cocoa, joined - earlier))
    expect ama.send(Server.reporting.join_at(ids.west, ids.cocoa, joined)) fails e
      and e.message.contains("already in line")
    expect saved_time(ama, :join) == (joined, true)

    wait(5m)
    get_in(ama)
    ending = ama.post_call(Server.reporting.finish_at(id, true, joined + 5 - earlier))
    expect ama.send(Server.reporting.finish_at(id, false, joined + 5)) fails e
      and e.message == "That trip has already ended."
    expect saved_time(ama, :get_in) == (joined + 5, true) and trip_count(ama) == 1
    for reply in [joining, ending] { expect (reply.status() == 200) == is_same_press }
  })
}

test "if a press races the saving of its minute, just one of them is saved" with scenarios {
  play(() => {
    simulate(only: [], () => {
      (ids, ama) = (open_port(), driver("ama"))
      present = now(ama)
      joins = tasks.map_index(2, i => {
        if i == 0 {
          ama.post_call(Server.reporting.join(ids.east, ids.cocoa))
        } else {
          ama.post_call(Server.reporting.join_at(ids.east, ids.cocoa, present))
        }
      })

      truck = current(ama)
      ends = tasks.map_index(2, i => {
        if i == 0 {
          ama.post_call(Server.reporting.finish(Seen.of(truck), true))
        } else {
          ama.post_call(Server.reporting.finish_at(truck.id, true, present))
        }
      })

      expect joins[1].status() == 200 and ends[1].status() == 200
      expect trip_count(ama) == 1
      expect pressed(ama) == (joins[0].status() == 200, ends[0].status() == 200)
    })
  })
}
