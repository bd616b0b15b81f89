// Presses that don't get through. Scenes start on Monday 1 March 2027, just after 09:00 GMT.
import test_tabs { BrowserTab, css }
import server/scenarios { TestClient, wait }
import ./evidence
import ./main { play }
import ./people { driver }
import ./port { open_port }
import ./presses { pressed }
import ./reporting { get_in, join_by_page, trip_count }

// All of the overtakings, and the firm ones.
fn overtakings(member: TestClient) -> (Int, Int) {
  found = member.send(Server.evidence.report(none, none, none))
  (found.all_overtakings, found.firm_overtakings)
}

fn headings(tab: BrowserTab) -> List<Text> { tab.texts(css(".lost-press h2")) }

test "a driver who got in with no signal saves that minute, or drops it and presses again"
    with scenarios, test_tabs {
  set_time_limit(2m)
  is_saved = each(true, false)
  play(() => {
    (ids, ama, kofi) = (open_port(), driver("ama"), driver("kofi"))
    ama.send(Server.reporting.join(ids.east, ids.cocoa))
    wait(5m)
    kofi.send(Server.reporting.join(ids.east, ids.cocoa))
    wait(25m)
    tab = ama.open_tab("/")
    tab.set_network(:offline)
    tab.click("I've just got in")
    wait(10m)
    expect headings(tab) == ["09:30 isn't saved"]
    expect tab.is_disabled("I've just got in") and tab.is_disabled("I gave up")
    get_in(kofi)
    wait(5m)
    tab.click("Save 09:30")
    wait(5m)
    expect headings(tab) == ["09:30 isn't saved"]

    tab.set_network(:ok)
    if is_saved {
      tab.click("Save 09:30")
      expect tab.is_visible("Waited 30 min at East Gate")
      expect pressed(ama) == (true, false) and overtakings(ama) == (0, 0)
    } else {
      tab.click("Drop it")
      tab.click("I've just got in")
      expect tab.is_visible("Waited 50 min at East Gate")
      expect pressed(ama) == (true, true) and overtakings(ama) == (1, 1)
    }

    expect headings(tab) == []
  })
}

test "a driver who joined with no signal saves that minute, with the gate and load"
    with scenarios, test_tabs {
  set_time_limit(2m)
  play(() => {
    (ids, ama, kofi) = (open_port(), driver("ama"), driver("kofi"))
    tab = ama.open_tab("/")
    tab.set_network(:offline)
    join_by_page(tab, "East Gate", "Cocoa")
    wait(5m)
    expect headings(tab) == ["09:00 isn't saved"] and tab.is_disabled("I've just joined the line")
    kofi.send(Server.reporting.join(ids.east, ids.cocoa))
    tab.click("West Gate")
    tab.set_network(:ok)
    wait(15m)
    tab.click("Save 09:00")
    expect tab.is_visible("You're in line at East Gate")
    expect tab.is_visible("Joined Mon 1 Mar, 09:00 · Cocoa") and tab.is_visible("Start typed")

    wait(40m)
    tab.click("I've just got in")
    wait(30m)
    get_in(kofi)
    expect trip_count(ama) == 1 and overtakings(ama) == (0, 0)
  })
}
