pub fn truck(
  joined: Minute,
  ending: Ending,
  gate_id: Str = "east",
  load_id: Str = "cocoa",
) -> Truck {
  Truck { id: "{joined}", gate_id, load_id, stay: Stay { joined, ending } }
}

// Generated trips use so few minutes that ties are common.
pub type FewMinutes = Int where 0 <= it <= 12
pub type Fate = waits | enters | gives_up
pub data Sketch { joined: FewMinutes, wait: FewMinutes, fate: Fate, is_west: Bool, is_reefer: Bool }

// `step` is how many real minutes each of a sketch's stands for.
pub fn trucks_of(sketches: [Sketch], start: Minute = 0, step: Int = 1) -> List<Truck> {
  var trucks = List<Truck>()
  for i, sketch in sketches {
    joined = start + sketch.joined * step
    ending: Ending = match sketch.fate {
      :waits => :waiting
      :enters => :entered(joined + sketch.wait * step)
      :gives_up => :gave_up(joined + sketch.wait * step)
    }

    trucks.push(Truck {
      id: "{i}",
      gate_id: if sketch.is_west { "west" } else { "east" },
      load_id: if sketch.is_reefer { "reefer" } else { "cocoa" },
      stay: Stay { joined, ending },
    })
  }

  trucks
}

// Fifty trucks for each sketch. Beside them, 150 trucks pass 150 others at the east gate.
pub fn convoys_of(sketches: [Sketch]) -> List<Truck> {
  stuck = Sketch { joined: 0, wait: 0, fate: :waits, is_west: false, is_reefer: false }
  passing = Sketch { ..stuck, joined: 6, fate: :enters }
  drawn = sketches.flat_map(sketch => List.filled(50, sketch))
  trucks_of(List.filled(150, stuck) + drawn + List.filled(150, passing))
}

test "a truck overtakes by joining later and getting in earlier" {
  first = truck(10, :entered(50))
  expect overtakes(truck(11, :entered(49)), first)
  expect not overtakes(truck(11, :entered(51)), first)
  expect not overtakes(truck(9, :entered(49)), first)
}

test "a tie at either end isn't an overtaking" {
  first = truck(10, :entered(50))
  expect not overtakes(truck(10, :entered(20)), first)
  expect not overtakes(truck(20, :entered(50)), first)
}

test "another gate is another line" {
  expect not overtakes(truck(11, :entered(49), gate_id: "west"), truck(10, :entered(50)))
}

test "a truck that's still waiting can be overtaken, but overtakes nobody" {
  expect overtakes(truck(11, :entered(9_000)), truck(10, :waiting))
  expect not overtakes(truck(11, :waiting), truck(10, each(Ending.waiting, Ending.entered(50))))
}

test "a truck that gives up can be overtaken until it does, and overtakes nobody" {
  expect overtakes(truck(11, :entered(29)), truck(10, :gave_up(30)))
  expect not overtakes(truck(11, :entered(30)), truck(10, :gave_up(30)))
  expect not overtakes(truck(11, :gave_up(20)), truck(10, :entered(50)))
}

test "a driver's next trip may begin as the last one ends, and no sooner" {
  first = truck(10, :entered(50)).stay
  expect are_apart(first, truck(50, :waiting).stay) and are_apart(truck(50, :waiting).stay, first)
  expect not are_apart(first, truck(each(5, 10, 49), :waiting).stay)
  expect not are_apart(truck(10, :entered(10)).stay, truck(10, :entered(10)).stay)
}
