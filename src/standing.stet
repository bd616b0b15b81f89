// How one truck fared against the others in its line.
import ../share/clock { Minute, Period }
import ../share/firm { firmly_overtakes }
import ../share/overtaking { have_happened, overtakes, Truck }
import ../share/turns { missed_turn }

// These cover its whole trip so far, whichever days that spans.
pub data Standing { passed_by: Int, firmly_passed_by: Int, passed: Int, minutes_lost: Int }

// Its counts are of just those `trucks` that overtook this one, did so firmly, and that it
// overtook.
pub spec fn Standing.is_true_to(self, truck: Truck, trucks: [Truck]) -> Bool {
  @passed_by == trucks.count(other => overtakes(other, truck))
    and @firmly_passed_by == trucks.count(other => firmly_overtakes(other, truck))
    and @passed == trucks.count(other => overtakes(truck, other))
}

// `line` has to have every truck that waited beside this one.
pub fn standing(truck: Truck, line: [Truck], now: Minute) -> Standing {
  claim result.is_true_to(truck, line)
  claim result.firmly_passed_by <= result.passed_by
  claim if result.passed_by == 0 { result.minutes_lost == 0 }
  claim if truck.stay.joined <= now {
    result.minutes_lost <= (truck.stay.ended() else now) - truck.stay.joined
  }

  end = truck.stay.ended() else now
  Standing {
    passed_by: line.count(other => overtakes(other, truck)),
    firmly_passed_by: line.count(other => firmly_overtakes(other, truck)),
    passed: line.count(other => overtakes(truck, other)),
    minutes_lost: end - (missed_turn(truck, line) else end),
  }
}

// A gate's line for the length of a truck's trip has all the trucks that it passed or was passed
// by.
pub proof fn trip_is_enough(
  truck: Truck,
  trucks: [Truck],
  span: Period,
  line: [Truck],
  now: Minute,
) {
  require is_permutation(
    line,
    trucks.filter(other => other.gate_id == truck.gate_id and other.stay.touches(span)),
  )
  require span.first <= truck.stay.joined and (truck.stay.ended() else now) <= span.last
  require truck.stay.ending is not :waiting or have_happened(trucks, now)
  claim line.count(other => overtakes(other, truck))
    == trucks.count(other => overtakes(other, truck))
  claim line.count(other => firmly_overtakes(other, truck))
    == trucks.count(other => firmly_overtakes(other, truck))
  claim line.count(other => overtakes(truck, other))
    == trucks.count(other => overtakes(truck, other))

  prove every other in trucks {
    if overtakes(other, truck) or overtakes(truck, other) {
      other.gate_id == truck.gate_id and other.stay.touches(span)
    }
  }
}
