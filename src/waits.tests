import ../share/overtaking { FewMinutes, Sketch, truck, trucks_of }

test "a wait, and what was lost of it, are cut off at the period's ends" {
  line = [truck(0, :entered(100)), truck(10, :entered(40))]
  (early, late) = (Period { first: 0, last: 39 }, Period { first: 40, last: 69 })
  expect wait_of(line[0], line, early, 500)
    is Wait { times_passed: 0, minutes: 40, minutes_lost: 0, .. }
  expect wait_of(line[0], line, late, 500)
    is Wait { times_passed: 1, minutes: 30, minutes_lost: 30, .. }
}

test "a truck that's still waiting has waited until now" {
  line = [truck(0, :waiting), truck(10, :entered(40))]
  expect wait_of(line[0], line, Period { first: 0, last: 1_439 }, 55)
    is Wait { minutes: 55, minutes_lost: 15, .. }
}

fn sums(line: [Truck], first: Minute, last: Minute) -> [Int; 3] {
  waits = waits_in(line, Period { first, last }, 30)
  [waits.sum(it => it.times_passed), waits.sum(it => it.minutes), waits.sum(it => it.minutes_lost)]
}

test "two periods add up to the one that they make" (sketches: List<Sketch>, cut: FewMinutes) {
  line = trucks_of(sketches)
  (early, late, whole) = (sums(line, 0, cut), sums(line, cut + 1, 30), sums(line, 0, 30))
  for i in 0..3 { expect early[i] + late[i] == whole[i] }
}

// The sketches are repeated along the day, so that there are several batches.
test "working in batches changes nothing" (sketches: List<Sketch>, first: FewMinutes) {
  few = sketches[..min(sketches.size, 12)]
  var line = List<Truck>()
  for round in 0..16 { line.append(trucks_of(few, start: round * 7)) }

  period = Period { first, last: 100 + first }
  plain = line
    .filter(it => it.stay.joined <= period.last and (it.stay.ended() else 999) >= first)
    .sorted_by(it => it.stay.joined)
    .map(it => wait_of(it, line, period, 140))
  expect waits_in(line, period, 140) == plain
}
