import ./overtaking { Sketch, truck, trucks_of }

fn turns(line: [Truck]) -> List<Minute?> { line.map(it => missed_turn(it, line)) }

test "one truck that jumps the line sets each of the others back by one opening" {
  line = [truck(0, :entered(70)), truck(10, :entered(100)), truck(20, :entered(60))]
  expect turns(line) == [some(60), some(70), none]
}

test "a waiting truck has missed no turn while enough trucks are still ahead of it" {
  line = [truck(0, :waiting), truck(10, :waiting), truck(20, :entered(60))]
  expect turns(line) == [some(60), none, none]
}

test "a truck that's passed once and passes once is back in its own place" {
  line = [truck(0, :entered(80)), truck(10, :entered(70)), truck(20, :entered(60))]
  expect turns(line) == [some(60), none, none]
}

test "a truck that gives up may have missed its turn, and keeps its place for those behind" {
  line = [truck(0, :gave_up(65)), truck(10, :entered(70)), truck(20, :entered(60))]
  expect turns(line) == [some(60), none, none]
}

// Runs the whole day again, giving the gate's openings to the trucks in the order that they joined.
fn replayed_turn(asked: Truck, line: [Truck]) -> Minute? {
  at_gate = line.filter(it => it.gate_id == asked.gate_id)
  in_order = at_gate.sorted_by(it => (it.stay.joined, it.stay.ended() else 1_000))
  openings = at_gate.filter_map(it => it.stay.entered()).sorted()
  turn = try openings.get(try in_order.find(asked))
  if turn < (asked.stay.ended() else 1_000) { turn } else { none }
}

test "the estimate is what a fair gate would have done, if nobody gives up" (
  sketches: List<Sketch>,
) {
  line = trucks_of(sketches.filter(it => it.fate is not :gives_up))
  for asked in line {
    (estimate, fair) = (missed_turn(asked, line), replayed_turn(asked, line))
    has_twin = line.count(it => it.stay == asked.stay and it.gate_id == asked.gate_id) > 1
    if has_twin {
      // The replay has to put one of them first, and the estimate gives that to neither.
      expect (estimate else 1_000) >= (fair else 1_000)
    } else {
      expect estimate == fair
    }
  }
}
