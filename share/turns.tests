import ./overtaking { Sketch, truck, trucks_of }

fn turns(line: [Truck]) -> List<Minute?> { line.map(it => missed_turn(it, line)) }

test "one truck that jumps the line sets each of the others back by one opening" {
  line = [truck(0, :entered(70)), truck(10, :entered(100)), truck(20, :entered(60))]
  expect turns(line) == [some(60), some(70), none]
}

test "a waiting truck has missed no turn while enough trucks are still ahead of it" {
  line = [truck(0, :waiting), truck(10, :waiting), truck(20, :entered(60))]
  expect turns(line) == [some(60), none, none]
}

test "a truck that's passed once and passes once is back in its own place" {
  line = [truck(0, :entered(80)), truck(10, :entered(70)), truck(20, :entered(60))]
  expect turns(line) == [some(60), none, none]
}

test "a truck that gives up may have missed its turn, and keeps its place for those behind" {
  line = [truck(0, :gave_up(65)), truck(10, :entered(70)), truck(20, :entered(60))]
  expect turns(line) == [some(60), none, none]
}

// Runs the whole day again, giving the gate's openings to the trucks in the order that they joined.
fn replayed_turn(asked: Truck, line: [Truck]) -> Minute? {
  at_gate = line.filter(it => it.gate_id == asked.gate_id)
  in_order = at_gate.sorted_by(it => (it.stay.joined, it.stay.ended() else 1_000))
  openings = at_gate.filter_map(it => it.stay.entered()).sorted()
  turn = try openings.get(try in_order.find(asked))
  if turn < (asked.stay.ended() else 1_000) { turn } else { none }
}

test "the estimate is what a fair gate would have done, if nobody gives up" (
  sketches: List<Sketch>,
) {
  line = trucks_of(sketches.filter(it => it.fate is not :gives_up))
  for asked in line {
    (estimate, fair) = (missed_turn(asked, line), replayed_turn(asked, line))
    has_twin = line.count(it => it.stay == asked.stay and it.gate_id == asked.gate_id) > 1
    if has_twin {
      // The replay has to put one of them first, and the estimate gives that to neither.
      expect (estimate else 1_000) >= (fair else 1_000)
    } else {
      expect estimate == fair
    }
  }
}

// Plays the gate's openings after `start` again, giving each to whichever of the trucks in line
// joined first. One that gave up leaves when it really did, unless it has had its turn by then.
// Returns when `asked` gets in, if that's before its real wait ended.
fn fair_turn(asked: Truck, line: [Truck], start: Minute) -> Minute? {
  at_gate = line.filter(it => it.gate_id == asked.gate_id)
  var outside = at_gate
    .filter(it => it == asked or (it.stay.ended() else 1_000) > start)
    .sorted_by(it => (it.stay.joined, it.stay.ended() else 1_000))
  for opening in at_gate.filter_map(it => it.stay.entered()).filter(it => it > start).sorted() {
    if opening >= (asked.stay.ended() else 1_000) { return none }
    outside.retain(it => not (it.stay.ending is :gave_up(left) and left <= opening))
    if outside[0].stay.joined > opening { continue }
    if outside[0] == asked { return opening }
    _ = outside.remove(0)
  }

  none
}

test "trucks that give up make the estimate err low, beside a gate that's fair once a truck joins" (
  sketches: List<Sketch>,
) {
  line = trucks_of(sketches)
  for asked in line {
    (estimate, fair) = (missed_turn(asked, line), fair_turn(asked, line, asked.stay.joined))
    expect (estimate else 1_000) >= (fair else 1_000)

    has_twin = line.count(
      it => it.stay.joined == asked.stay.joined
        and it.stay.ended() == asked.stay.ended()
        and it.gate_id == asked.gate_id
    ) > 1
    has_quitter_ahead = line.any(
      it => it != asked
        and it.gate_id == asked.gate_id
        and it.stay.joined <= asked.stay.joined
        and it.stay.ending is :gave_up(left)
        and left > asked.stay.joined
    )
    if not has_twin and not has_quitter_ahead { expect estimate == fair }
  }
}

test "a truck behind one that gives up loses more than the estimate says" {
  line = [truck(0, :gave_up(30)), truck(10, :entered(70)), truck(20, :entered(60))]
  expect missed_turn(line[1], line) is none and fair_turn(line[1], line, 10) == 60
}

// The first truck was passed, and left. Had it got in, the second would still have been in line at
// minute 25, and the third would have got in no sooner than it did.
test "the estimate can be higher than beside a gate that had been fair all day" {
  line = [
    truck(0, :gave_up(20)), truck(5, :entered(10)), truck(25, :entered(40)),
    truck(26, :entered(30)),
  ]
  expect missed_turn(line[2], line) == 30 and fair_turn(line[2], line, 25) == 30
  expect fair_turn(line[2], line, -1) is none
}
