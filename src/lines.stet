// One gate's line on one day, for drawing. It says which trips are the caller's, and no more.
import bitset { BitSet }
import calls
import time
import server/backend { Now, User }
import ../share/clock { Minute, minute_of, Period }
import ../share/firm { firmly_overtakes }
import ../share/overtaking { have_happened, Truck }
import ./counting { Heading, Scope }
import ./standing { Standing, standing }
import ./state { Member, State }
import ./totals { Totals, totals_of }
import ./waits { span_of, Wait, waits_in }

// `firm_passers` has the indexes, among the line's trucks, of those that firmly overtook it that
// day. The page can't work that out, since it isn't told which times were pressed.
pub data Drawn { truck: Truck, standing: Standing, firm_passers: BitSet, is_mine: Bool }

// `trucks` has those that were in the line at any time that day, in the order that they joined.
pub data Line {
  gate_id: Text,
  day: time.Date,
  today: time.Date,
  now: Minute,
  period: Period,
  trucks: List<Drawn>,
  totals: Totals,
  firm_overtakings: Int,
}

// It's none if no gate has been listed. A day that hasn't come yet gives today.
export query on_day(user: User, db: State, at: Now, gate: Text?, day: time.Date?) -> Line? {
  claim if succeeds { state.is_let_in(user) }
  claim if state.is_let_in(user) and gate is some(id) and db.gates.row(id) is not none {
    succeeds and result is not none
  }

  claim if succeeds and result is some(line) {
    (gate is none or gate == line.gate_id) and line.period == db.port.clock.days(line.day, line.day)
  }

  claim if succeeds and result is some(line) and have_happened(db.counted(), line.now) {
    Drawing {
      trucks: line.trucks,
      totals: line.totals,
      firm_overtakings: line.firm_overtakings,
    }.is_true_to(Scope { trucks: db.counted(), gate_ids: [line.gate_id], period: line.period })
  }

  (me, clock, now) = (state.member(user), db.port.clock, minute_of(at))
  gate_id = if gate is some(id) { id } else { try usual_gate(db, me) }
  if not db.gates.has(gate_id) { fail calls.not_found("There's no such gate.") }
  (shown, today) = (clock.nearest_day(day, now), clock.day_of(now))
  period = clock.days(shown, shown)
  Drawing { trucks, totals, firm_overtakings } = take draw(db, me, gate_id, period, now)
  Line { gate_id, day: shown, today, now, period, trucks, totals, firm_overtakings }
}

// The part of a Line that's worked out from the trips.
data Drawing { trucks: List<Drawn>, totals: Totals, firm_overtakings: Int }

// Each trip that counts and was in the line is drawn once, with its own figures, and no other is.
spec fn Drawing.is_true_to(self, scope: Scope) -> Bool {
  is_permutation(@trucks.map(it => it.truck), scope.present())
    and (every it in @trucks { it.standing.is_true_to(it.truck, scope.trucks) })
    and @totals.trips == @trucks.size
    and @totals.times_passed == scope.overtakings(Heading { basis: :reported })
    and @firm_overtakings == scope.overtakings(Heading { basis: :firm })
    and every it in @trucks {
      every i, other in @trucks {
        it.firm_passers.has(i)
          == (other.truck.overtakes_within(it.truck, scope.period)
            and firmly_overtakes(other.truck, it.truck))
      }
    }
}

fn draw(db: State, me: Member, gate_id: Text, period: Period, now: Minute) -> Drawing {
  claim if have_happened(db.counted(), now) {
    result.is_true_to(Scope { trucks: db.counted(), gate_ids: [gate_id], period })
  }

  // A truck's standing covers its whole trip, which may reach into other days.
  present = db.line(me, gate_id, period)
  span = span_of(present, now)
  line = db.line(me, gate_id, span)
  waits = waits_in(line, period, now)
  own_ids = Set.of(db.own_trips(me).map(((id, _)) => id))
  trucks = waits.map(wait => Drawn {
    truck: wait.truck,
    standing: standing(wait.truck, line, now),
    firm_passers: firm_passers_of(wait.truck, waits, period),
    is_mine: own_ids.has(wait.truck.id),
  })

  spec scope = Scope { trucks: db.counted(), gate_ids: [gate_id], period }
  prove every truck in scope.trucks {
    if truck.gate_id == gate_id and truck.stay.touches(period) { present.has(truck) }
  }

  prove if have_happened(scope.trucks, now) { scope.has_waits(waits) } by {
    counting.line_is_enough(scope.trucks, gate_id, period, span, line, waits)
  }

  prove if have_happened(scope.trucks, now) {
    waits.sum(wait => wait.times_passed) == scope.overtakings(Heading { basis: :reported })
      and waits.sum(wait => wait.firmly_passed) == scope.overtakings(Heading { basis: :firm })
  } by {
    counting.waits_count_each_overtaking(scope, waits, none, :reported)
    counting.waits_count_each_overtaking(scope, waits, none, :firm)
  }

  prove trucks.map(it => it.truck) == waits.map(it => it.truck)
  prove every it in trucks {
    if have_happened(scope.trucks, now) { it.standing.is_true_to(it.truck, scope.trucks) }
  } by {
    prove scope.present().has(it.truck)
    prove present.has(it.truck)
    standing.trip_is_enough(it.truck, scope.trucks, span, line, now)
  }

  Drawing {
    trucks,
    totals: totals_of(waits, period, :reported),
    firm_overtakings: waits.sum(wait => wait.firmly_passed),
  }
}

fn firm_passers_of(truck: Truck, waits: [Wait], period: Period) -> BitSet {
  claim every i, other in waits {
    result.has(i)
      == (other.truck.overtakes_within(truck, period) and firmly_overtakes(other.truck, truck))
  }

  var found = BitSet.new()
  for at, other in waits {
    invariant every i, done in waits {
      found.has(i)
        == (i < at
          and done.truck.overtakes_within(truck, period)
          and firmly_overtakes(done.truck, truck))
    }

    if other.truck.overtakes_within(truck, period) and firmly_overtakes(other.truck, truck) {
      found.add(at)
    }
  }

  found
}

// Where the member last joined, or else the first gate that's in use.
fn usual_gate(db: State, me: Member) -> Text? {
  if db.own_trips(me).max_by(((_, trip)) => trip.stay.joined) is some((_, trip)) {
    return trip.gate_id
  }

  db.gates.all().to_list().min_by(((_, gate)) => gate.is_retired).map(((id, _)) => id)
}
