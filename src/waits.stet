// What happened to each truck within a period. A wait is cut off at the period's ends, and each
// overtaking belongs to one minute, so days add up to weeks.
import ../share/clock { Minute, Period }
import ../share/firm { Basis, firmly_overtakes, surely_until }
import ../share/overtaking { overtakes, Truck }
import ../share/turns { missed_turn }

// It doesn't list its passers, since a busy season has millions of overtakings.
pub data Wait {
  truck: Truck,
  times_passed: Int,
  firmly_passed: Int,
  minutes: Int,
  minutes_lost: Int,
  firmly_lost: Int,
}

pub fn Wait.passed(self, basis: Basis) -> Int {
  if basis is :firm { @firmly_passed } else { @times_passed }
}

pub fn Wait.lost(self, basis: Basis) -> Int {
  if basis is :firm { @firmly_lost } else { @minutes_lost }
}

// It counts just those of `trucks` that overtook it in the period, each once. What it lost is
// part of its wait, and is nothing if none of them ever overtook it. The same goes for the firm
// ones.
pub spec fn Wait.is_true_to(self, trucks: [Truck], period: Period) -> Bool {
  @times_passed == trucks.count(other => other.overtakes_within(@truck, period))
    and @firmly_passed == trucks.count(
      other => other.overtakes_within(@truck, period) and firmly_overtakes(other, @truck)
    )
    and 0 <= @firmly_lost <= @minutes_lost <= @minutes
    and (@minutes_lost == 0 or any other in trucks { overtakes(other, @truck) })
    and (@firmly_lost == 0 or any other in trucks { firmly_overtakes(other, @truck) })
}

// `line` has to have every truck that waited beside this one, up to the period's end.
pub fn wait_of(truck: Truck, line: [Truck], period: Period, now: Minute) -> Wait {
  claim result.truck == truck and result.is_true_to(line, period)

  end = truck.stay.ended() else now
  turn = missed_turn(truck, line) else end
  firm_entries = line.filter_map(other => if firmly_overtakes(other, truck) {
    other.stay.entered()
  } else {
    none
  })

  firmly_lost = if firm_entries.min() is some(first) and surely_until(truck) is some(until) {
    period.minutes_between(max(turn, first), min(end, Int(until)))
  } else {
    0
  }

  Wait {
    truck,
    times_passed: line.count(other => other.overtakes_within(truck, period)),
    firmly_passed: firm_entries.count(entry => period.has(entry)),
    minutes: period.minutes_between(truck.stay.joined, end),
    minutes_lost: period.minutes_between(turn, end),
    firmly_lost,
  }
}

// Trucks that joined at about the same time have much the same neighbors. Finding those once for
// each batch saves comparing every truck in a season with every other.
pub const batch_size = 64

pub fn neighbors_of(batch: [Truck], line: [Truck], period: Period) -> List<Truck> {
  span = span_of(batch, period.last)
  line.filter(other => other.stay.touches(span))
}

// One for each truck that was in the line during the period, in the order that they joined.
pub fn waits_in(line: [Truck], period: Period, now: Minute) -> List<Wait> {
  claim is_permutation(
    result.map(wait => wait.truck),
    line.filter(truck => truck.stay.touches(period)),
  )
  claim every wait in result { wait.is_true_to(line, period) }

  present = line.filter(truck => truck.stay.touches(period)).sorted_by(truck => truck.stay.joined)
  var waits = List<Wait>()
  for batch in present.chunks(batch_size) {
    invariant waits.map(wait => wait.truck) + _rest.remaining().flat_map(part => part) == present

    waits.append(waits_of(batch, line, period, now))
  }

  waits
}

fn waits_of(batch: [Truck], line: [Truck], period: Period, now: Minute) -> List<Wait> {
  claim result.map(wait => wait.truck) == batch
  claim every wait in result { wait.is_true_to(line, period) }

  neighbors = neighbors_of(batch, line, period)
  prove every truck in batch {
    neighbors.count(
      other => other.overtakes_within(truck, period) and firmly_overtakes(other, truck)
    )
      == line.count(
        other => other.overtakes_within(truck, period) and firmly_overtakes(other, truck)
      )
  }

  prove every truck in batch {
    neighbors.count(other => other.overtakes_within(truck, period))
      == line.count(other => other.overtakes_within(truck, period))
  }

  batch.map(truck => wait_of(truck, neighbors, period, now))
}

// From when the first of these trucks joined until the last had gone. One that's still waiting is
// there until `horizon`.
pub fn span_of(trucks: [Truck], horizon: Minute) -> Period {
  claim every truck in trucks {
    result.first <= truck.stay.joined and (truck.stay.ended() else horizon) <= result.last
  }

  claim result.first == horizon or any truck in trucks { result.first == truck.stay.joined }

  Period {
    first: trucks.map(truck => truck.stay.joined).min() else horizon,
    last: trucks.map(truck => truck.stay.ended() else horizon).max() else horizon,
  }
}
