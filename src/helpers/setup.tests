// Sets up the port for a scene.
import calls { Edit }
import server/scenarios { TestClient }
import ../../share/firm { Allowance }
import ../port { About, Listed, ListName, Setup }
import ./accounts { secretary }

// The ids of what `open_port` lists.
pub data Ids { east: Text, west: Text, cocoa: Text, reefer: Text, empty: Text }

// Has the secretary list two gates and three kinds of load.
pub fn open_port() -> Ids {
  office = secretary()
  if office.send(Server.port.setup()).gates.is_empty() {
    for name in ["East Gate", "West Gate"] { office.send(Server.port.add(:gates, name)) }
    for name in ["Cocoa", "Reefer", "Empty"] { office.send(Server.port.add(:loads, name)) }
  }

  Setup { gates, loads, .. } = office.send(Server.port.setup())
  Ids {
    east: gates[0].id,
    west: gates[1].id,
    cocoa: loads[0].id,
    reefer: loads[1].id,
    empty: loads[2].id,
  }
}

// Has `caller` rename a gate or a kind of load, or retire it.
pub fn change_as(caller: TestClient, list: ListName, id: Str, make_edit: fn(edit Listed)) {
  Setup { gates, loads, .. } = caller.send(Server.port.setup())
  saved = copy ((gates + loads).first_where(it => it.id == id) else panic("not listed"))
  var typed = copy saved
  make_edit(edit typed)
  _ = caller.send(Server.port.change(list, id, Edit.of(saved, typed)))
}

pub fn retire(list: ListName, id: Str) {
  change_as(secretary(), list, id, it => { it.is_retired = true })
}

pub fn move_to_lagos(caller: TestClient) {
  saved = caller.send(Server.port.setup()).port
  _ = caller.send(Server.port.describe(Edit.of(saved, About { name: "Apapa", clock: :wat })))
}

pub fn allow(minutes: Allowance) {
  _ = secretary().send(Server.port.set_allowance(Edit.of(allowance(), minutes)))
}

pub fn allowance() -> Allowance { secretary().send(Server.port.setup()).allowance }
