import ../share/overtaking { FewMinutes, Sketch, Truck, trucks_of }
import ./waits { waits_in }

// Counts straight from the brief's words, with none of the code's helpers.
fn plain_count(trucks: [Truck], period: Period, is_wanted: fn(Truck, Truck, Int) -> Bool) -> Int {
  var count = 0
  for passer in trucks {
    :entered(entry) = passer.stay.ending else continue
    for passed in trucks {
      was_outside = match passed.stay.ending {
        :waiting => true
        :entered(end) | :gave_up(end) => entry < end
      }

      is_overtaking =
        was_outside and passer.stay.joined > passed.stay.joined and passer.gate_id == passed.gate_id
      if is_overtaking
          and period.first <= entry <= period.last
          and is_wanted(passer, passed, entry) {
        count += 1
      }
    }
  }

  count
}

test "the totals by load and by hour match a plain count" (
  sketches: List<Sketch>,
  first: FewMinutes,
  clock: PortClock,
) {
  (trucks, loads) = (trucks_of(sketches, step: 90), ["reefer", "cocoa"].map(name => Text(name)))
  period = Period { first: first * 90, last: first * 90 + 1_439 }
  waits = waits_in(trucks, period, 9_000)
  expect totals_of(waits, period, :reported).times_passed
    == plain_count(trucks, period, (_, _, _) => true)

  for i, passes in passes_by_load(trucks, period, loads, clock, :reported) {
    own = trucks.filter(it => it.load_id == loads[i]).map(it => it.id)
    for j, count in passes.by_load {
      expect count == plain_count(
        trucks,
        period,
        (passer, passed, _) => own.has(passer.id) and passed.load_id == loads[j],
      )
    }

    for hour, count in passes.by_hour {
      expect count == plain_count(
        trucks,
        period,
        (passer, _, entry) => own.has(passer.id) and (entry + clock.offset) / 60 % 24 == hour,
      )
    }
  }
}

test "the median is the middle wait, or halfway between the two middle ones" {
  expect median([]) is none and median([9, 1, 4]) == 4 and median([10, 1, 20, 90]) == 15
}
