import test_tabs { css }
import unicode
import server/scenarios
import server/store
import ./helpers/accounts { driver, secretary }
import ./helpers/setup { allowance, change_as, move_to_lagos, open_port }
import ./main { play }

test "the secretary sets the allowance, which is 15 at first and outlasts a change of clock"
    with scenarios, test_tabs {
  play(() => {
    (tab, label) = (secretary().open_tab("/office/setup"), "Minutes that a typed time may be off")
    expect tab.value(label) == "15"
    for wrong in ["61", "-1"] {
      tab.type(label, wrong)
      tab.click("Save the allowance")
      expect tab.is_visible("Enter a whole number of minutes from 0 to 60.") and allowance() == 15
    }

    for minutes in [0, 60] {
      tab.type(label, "{minutes}")
      tab.click("Save the allowance")
      expect allowance() == minutes
    }

    move_to_lagos(secretary())
    expect allowance() == 60
  })
}

test "an allowance is refused if it's out of range, or from a driver" with scenarios {
  play(() => {
    office = secretary().with_header("idempotency-key", "an-allowance")
    for (minutes, status) in [("61", 400), ("-1", 400), ("14.5", 400), ("14", 200)] {
      body: Text = "\{\"typed\": \{\"was\": 15, \"now\": {minutes}}}"
      expect office.post("/_calls/port/set_allowance", body).status() == status
    }

    expect driver("kofi").send(Server.port.set_allowance(Edit.of(14, 20))) fails e
      and e.kind is :forbidden
    expect allowance() == 14
  })
}

test "the secretary sets up the port" with scenarios, test_tabs {
  play(() => {
    tab = secretary().open_tab("/office/setup")
    tab.type("New gate", "Eats Gate")
    tab.click("Add gate")
    tab.type("New kind of load", "Cocoa")
    tab.click("Add kind of load")
    tab.click("Change Eats Gate")
    tab.type("Name", "East Gate")
    tab.click("Takes no new trips")
    tab.click("Save")
    tab.type("Port's name", "Apapa")
    tab.type(css("select"), "wat")
    tab.click("Save the port")
    expect tab.texts(css("li p")) == ["East Gate", "Cocoa"] and tab.is_visible("Retired")

    seen = driver("kofi").send(Server.port.setup())
    expect seen.port == About { name: "Apapa", clock: :wat }
    expect seen.gates.map(it => "{it.name} {it.is_retired}") == ["East Gate true"]
    expect seen.loads.map(it => "{it.name} {it.is_retired}") == ["Cocoa false"]
  })
}

test "a name can't be listed twice, by adding or by renaming" with scenarios {
  play(() => {
    (ids, office) = (open_port(), secretary())
    taken = "“East Gate” is already on the list."
    expect office.send(Server.port.add(:gates, " east GATE")) fails e and e.message == taken
    expect change_as(office, :gates, ids.west, it => { it.name = "East Gate" }) fails e
      and e.message == taken
  })
}

test "a driver can't set up the port, or open that screen" with scenarios, test_tabs {
  play(() => {
    (ids, kofi) = (open_port(), driver("kofi"))
    expect kofi.send(Server.port.add(:gates, "Back door")) fails e and e.kind is :forbidden
    expect change_as(kofi, :loads, ids.cocoa, it => { it.name = "Gold" }) fails e
      and e.kind is :forbidden
    expect move_to_lagos(kofi) fails e and e.kind is :forbidden
    expect not kofi.open_tab("/office/setup").is_visible("Add gate")
  })
}

test "a name with two spaces isn't a new name" with scenarios {
  play(() => {
    (ids, office) = (open_port(), secretary())
    taken = "“East Gate” is already on the list."
    expect office.send(Server.port.add(:gates, "east  gate")) fails e and e.message == taken
    expect change_as(office, :gates, ids.west, it => { it.name = "East  Gate" }) fails e
      and e.message == taken
    office.send(Server.port.add(:gates, "EastGate"))
  })
}

// A phone's keyboard, or a paste, may give any of these.
table Space | text: Str {
  plain     | " "
  no_break  | "\u{a0}"
  tab       | "\t"
}

type FewSpaces = Int where 1 <= it <= 3

// How one word is typed, and the gap that follows it.
data Typing { is_upper: Bool, space: Space, spaces: FewSpaces }

fn spelled(typings: [Typing; 3]) -> Label {
  var name = ""
  for i, word in ["côte", "nord", "b"] {
    name.add(if typings[i].is_upper { unicode.upper(word) } else { Text(word) })
    name.add(typings[i].space.text.repeat(typings[i].spaces))
  }

  Label.of(name) else panic("it's short enough")
}

test "the same words are one name, whatever their capitals and the spaces between them" (
  list: ListName,
  first: [Typing; 3],
  second: [Typing; 3],
) with scenarios {
  play(() => {
    (ids, office) = (open_port(), secretary())
    office.send(Server.port.add(list, spelled(first)))
    taken: Text = "“{spelled(first)}” is already on the list."
    expect office.send(Server.port.add(list, spelled(second))) fails e and e.message == taken
    other_id = if list is :gates { ids.west } else { ids.cocoa }
    expect change_as(office, list, other_id, it => { it.name = spelled(second) }) fails e
      and e.message == taken

    // It can be respelled itself.
    Setup { gates, loads, .. } = office.send(Server.port.setup())
    own_id = if list is :gates { gates[2].id } else { loads[3].id }
    change_as(office, list, own_id, it => { it.name = spelled(second) })
  })
}

test "each of a pair that's already listed can keep its name, or take a free one" {
  var gates: Listings = store.Table()
  gates.insert("1", Listing { name: "East Gate" })
  gates.insert("2", Listing { name: "East  Gate" })
  for (id, name) in [("1", "East Gate"), ("2", "East  Gate"), ("2", "Old East Gate")] {
    check_name_is_free(gates, id, name)
  }

  for (id, name) in [("1", "East  Gate"), ("2", "East Gate"), ("3", "East   Gate")] {
    expect check_name_is_free(gates, id, name) fails e and e.message.contains("already on")
  }
}
