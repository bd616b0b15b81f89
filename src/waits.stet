// What happened to each truck within a period. A wait is cut off at the period's ends, and each
// overtaking belongs to one minute, so days add up to weeks.
import ../share/clock { Minute, Period }
import ../share/overtaking { overtakes, Truck }
import ../share/turns { missed_turn }

pub data Wait { truck: Truck, passers: List<Truck>, minutes: Int, minutes_lost: Int }

// `line` has to have every truck that waited beside this one, up to the period's end.
pub fn wait_of(truck: Truck, line: [Truck], period: Period, now: Minute) -> Wait {
  // Each truck that overtook it in the period is listed once, and no other is.
  claim result.passers == line.filter(other => {
    overtakes(other, truck)
      and other.stay.ending is :entered(at)
      and period.first <= at <= period.last
  })

  claim 0 <= result.minutes_lost <= result.minutes
  claim if line.count(other => overtakes(other, truck)) == 0 { result.minutes_lost == 0 }

  end = truck.stay.ended() else now
  Wait {
    truck,
    passers: line.filter(other => other.overtakes_within(truck, period)),
    minutes: period.minutes_between(truck.stay.joined, end),
    minutes_lost: period.minutes_between(missed_turn(truck, line) else end, end),
  }
}

// Trucks that joined at about the same time have much the same neighbors. Finding those once for
// each batch saves comparing every truck in a season with every other.
const batch_size = 64

// One for each truck that was in the line during the period, in the order that they joined.
pub fn waits_in(line: [Truck], period: Period, now: Minute) -> List<Wait> {
  present = line.filter(truck => truck.stay.touches(period)).sorted_by(truck => truck.stay.joined)
  var waits = List<Wait>()
  for batch in present.chunks(batch_size) {
    span = span_of(batch, period.last)
    neighbors = line.filter(other => other.stay.touches(span))
    for truck in batch { waits.push(wait_of(truck, neighbors, period, now)) }
  }

  waits
}

// From when the first of these trucks joined until the last had gone. One that's still waiting is
// there until `horizon`.
pub fn span_of(trucks: [Truck], horizon: Minute) -> Period {
  Period {
    first: trucks.map(truck => truck.stay.joined).min() else horizon,
    last: trucks.map(truck => truck.stay.ended() else horizon).max() else horizon,
  }
}
