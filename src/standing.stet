// How one truck fared against the others in its line.
import ../share/clock { Minute }
import ../share/overtaking { overtakes, Truck }
import ../share/turns { missed_turn }

// These cover its whole trip so far, whichever days that spans.
pub data Standing { passed_by: Int, passed: Int, minutes_lost: Int }

// `line` has to have every truck that waited beside this one.
pub fn standing(truck: Truck, line: [Truck], now: Minute) -> Standing {
  claim if result.passed_by == 0 { result.minutes_lost == 0 }
  claim if truck.stay.joined <= now {
    result.minutes_lost <= (truck.stay.ended() else now) - truck.stay.joined
  }

  end = truck.stay.ended() else now
  Standing {
    passed_by: line.count(other => overtakes(other, truck)),
    passed: line.count(other => overtakes(truck, other)),
    minutes_lost: end - (missed_turn(truck, line) else end),
  }
}
