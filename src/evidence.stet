// The totals that the association takes to the port. Nothing here is about any one trip.
import calls
import time
import server/backend { Now, User }
import ../share/clock { Minute, minute_of, Period, PortClock }
import ../share/firm { Allowance, Basis }
import ./counting { Heading, pairs, Scope, share_of }
import ./roles { Role }
import ./state { Member, State }
import ./totals { Passes, passes_by_load, Totals, totals_of }
import ./waits { span_of, Wait, waits_in }

pub data LoadTotals { key id: Text, totals: Totals, passes: Passes }
pub data GateTotals { key id: Text, totals: Totals }

// How many different drivers made the trips, and how many of them had a truck overtaken.
pub data Drivers { all: Int, passed: Int }

// `loads` has every kind, in the order that they're listed. The figures count the overtakings
// that `basis` says, apart from `all_overtakings` and `firm_overtakings`.
pub data Evidence {
  from: time.Date,
  to: time.Date,
  now: Minute,
  basis: Basis,
  allowance: Allowance,
  all_overtakings: Int,
  firm_overtakings: Int,
  totals: Totals,
  drivers: Drivers?,  // only for the secretary
  loads: List<LoadTotals>,
  gates: List<GateTotals>,
  set_aside: Int,
  overdue: Int,  // how many of the trips may be forgotten
}

const usual_days = 7
const most_days = 92

// With no gate, it covers them all. The result says which days it covers, since it leaves out the
// future, and the start of a period that's too long.
export query report(
  user: User,
  db: State,
  at: Now,
  gate_id: Text?,
  from: time.Date?,
  to: time.Date?,
  basis: Basis = :reported,
) -> Evidence {
  claim succeeds
    == (state.is_let_in(user) and if gate_id is some(id) { db.gates.row(id) is not none })
  claim if succeeds {
    result.basis == basis and result.allowance == db.port.allowance
  }

  claim if succeeds { result.lists_all(db, gate_id) }
  claim if succeeds { result.counts_each_trip_once(db) }
  claim if succeeds { result.counts_each_set_aside_trip(db) }
  claim if succeeds { result.counts_each_overtaking_once(db) }
  claim if succeeds { result.adds_up() }
  claim if succeeds {
    result.now == minute_of(at) and result.overdue == result.scope(db).overdue(result.now)
  }

  claim if succeeds { 0 <= result.totals.minutes_lost <= result.totals.minutes }
  claim if succeeds {
    (result.drivers is not none) == (user.role >= Role.secretary.rank())
  }

  claim if succeeds { result.counts_each_driver_once(db) }
  claim if succeeds and result.drivers is some(told) {
    told.all <= result.totals.trips
      and told.passed <= told.all
      and told.passed <= result.totals.trips_passed
  }

  (me, clock, now) = (state.member(user), db.port.clock, minute_of(at))
  if gate_id is some(id) and not db.gates.has(id) { fail calls.not_found("There's no such gate.") }
  (first_day, last_day) = days_covered(from, to, today: clock.day_of(now))
  period = clock.days(first_day, last_day)
  gate_ids: List<Text> = if gate_id is some(id) { [id] } else { db.gates.all().keys() }
  (gates, waits) = by_gate(db, me, gate_ids, period, now, basis)
  loads = by_load(waits, db.loads.all().keys(), db.port.clock, period, basis)

  spec scope = Scope { trucks: db.counted(), gate_ids, period }
  spec trucks = waits.map(wait => wait.truck)
  prove every heading: Heading {
    pairs(trucks, trucks, period, heading) == scope.overtakings(heading)
  } by {
    counting.present_are_enough(scope, trucks, heading)
  }

  prove every load in loads {
    load.totals.times_passed == scope.overtakings(Heading { basis, passed_load: load.id })
  } by {
    counting.waits_count_each_overtaking(scope, waits, load.id, basis)
  }

  proof counting.waits_count_each_overtaking(scope, waits, none, :reported)
  proof counting.waits_count_each_overtaking(scope, waits, none, :firm)

  (totals, drivers) = (totals_of(waits, period, basis), drivers_of(db, me, waits, basis))
  prove totals.times_passed == scope.overtakings(Heading { basis })
  prove totals.trips == scope.present().size
  prove totals.trips_passed == scope.overtaken(basis).size by {
    counting.waits_find_the_overtaken(scope, waits, basis)
  }

  prove gates.map(gate => gate.id) == gate_ids
  found = Evidence {
    from: first_day,
    to: last_day,
    now,
    basis,
    allowance: db.port.allowance,
    all_overtakings: waits.sum(wait => wait.times_passed),
    firm_overtakings: waits.sum(wait => wait.firmly_passed),
    totals,
    drivers,
    loads,
    set_aside: gates.sum(gate => db.count_set_aside(me, gate.id, period)),
    overdue: count_overdue(waits, now),
    gates,
  }

  prove identical(found.scope(db), scope)
  found
}

// It has every kind of load, and every gate or else the one that was asked for.
spec fn Evidence.lists_all(self, db: State, gate_id: Text?) -> Bool {
  @loads.map(load => load.id) == db.loads.entries().map(row => row.0)
    and @gates.map(gate => gate.id)
      == if gate_id is some(id) { [id] } else { db.gates.entries().map(row => row.0) }
}

spec fn Evidence.scope(self, db: State) -> Scope {
  Scope {
    trucks: db.counted(),
    gate_ids: @gates.map(gate => gate.id),
    period: db.port.clock.days(@from, @to),
  }
}

// Both the trips that were in line, and those of them that were overtaken.
spec fn Evidence.counts_each_trip_once(self, db: State) -> Bool {
  @totals.trips == @scope(db).present().size
    and @totals.trips_passed == @scope(db).overtaken(@basis).size
}

spec fn Evidence.counts_each_set_aside_trip(self, db: State) -> Bool {
  period = @scope(db).period
  @set_aside == @gates.sum(gate => db.set_aside_at(gate.id, period))
}

// Each count is what trying every pair of trips would give, among those that aren't set aside.
spec fn Evidence.counts_each_overtaking_once(self, db: State) -> Bool {
  (clock, basis, scope) = (db.port.clock, @basis, @scope(db))
  @all_overtakings == scope.overtakings(Heading { basis: :reported })
    and @firm_overtakings == scope.overtakings(Heading { basis: :firm })
    and @totals.times_passed == scope.overtakings(Heading { basis })
    and (every gate in @gates {
      gate.totals.times_passed
        == Scope { ..scope, gate_ids: [gate.id] }.overtakings(Heading { basis })
    })
    and every load in @loads {
      load.totals.times_passed == scope.overtakings(Heading { basis, passed_load: load.id })
        and load.passes.by_hour.size == 24
        and load.passes.by_load.size == @loads.size
        and (every hour, count in load.passes.by_hour {
          count == scope.overtakings(Heading { basis, passer_load: load.id, hour: (clock, hour) })
        })
        and every j, passed in @loads {
          load.passes.by_load[j]
            == scope.overtakings(Heading { basis, passer_load: load.id, passed_load: passed.id })
        }
    }
}

// Each number of drivers goes by the same trips as the number beside it.
spec fn Evidence.counts_each_driver_once(self, db: State) -> Bool {
  if @drivers is some(drivers) { drivers.are_true_to(db, @scope(db), @basis) }
}

spec fn Drivers.are_true_to(self, db: State, scope: Scope, basis: Basis) -> Bool {
  opaque

  db.has_drivers(scope.present(), @all) and db.has_drivers(scope.overtaken(basis), @passed)
}

// The port can add up any of the tables, and get the number in the headline.
spec fn Evidence.adds_up(self) -> Bool {
  total = @totals.times_passed
  @gates.sum(gate => gate.totals.times_passed) == total
    and @loads.sum(load => load.totals.times_passed) == total
    and @loads.sum(load => load.passes.by_hour.sum()) == total
    and @loads.sum(load => load.passes.by_load.sum()) == total
}

fn days_covered(from: time.Date?, to: time.Date?, today: time.Date) -> (time.Date, time.Date) {
  end = (to else today).day_number()
  start = from?.day_number() else end - usual_days + 1
  last = max(start, end).clamp(0, today.day_number())
  first = min(start, end).clamp(last - most_days + 1, last)
  (time.Date.from_day_number(first), time.Date.from_day_number(last))
}

fn count_overdue(waits: [Wait], now: Minute) -> Int {
  claim every scope: Scope {
    if scope.has_waits(waits) { result == scope.overdue(now) }
  }

  waits.map(wait => wait.truck).count(truck => truck.stay.is_overdue(now))
}

// It's none unless the secretary is asking.
fn drivers_of(db: State, me: Member, waits: [Wait], basis: Basis) -> Drivers? {
  claim (result is not none) == me.is_secretary
  claim if result is some(drivers) {
    drivers.passed <= drivers.all <= waits.size
      and drivers.passed <= waits.count(wait => wait.passed(basis) > 0)
  }

  claim every scope: Scope {
    if result is some(drivers) and scope.has_waits(waits) { drivers.are_true_to(db, scope, basis) }
  }

  trucks = waits.map(wait => wait.truck)
  overtaken = waits.filter(wait => wait.passed(basis) > 0).map(wait => wait.truck)
  (all, passed) = (try db.count_drivers(me, trucks), try db.count_drivers(me, overtaken))
  proof state.fewer_drivers(db, overtaken, passed, trucks, all)
  prove every scope: Scope {
    if scope.has_waits(waits) { Drivers { all, passed }.are_true_to(db, scope, basis) }
  } by {
    if scope.has_waits(waits) {
      counting.waits_find_the_overtaken(scope, waits, basis)
      state.same_drivers(db, trucks, scope.present(), all)
      state.same_drivers(db, overtaken, scope.overtaken(basis), passed)
    }
  }

  Drivers { all, passed }
}

// Each gate's totals, and the waits at all of them.
fn by_gate(
  db: State,
  me: Member,
  gate_ids: [Text],
  period: Period,
  now: Minute,
  basis: Basis,
) -> (List<GateTotals>, List<Wait>) {
  proved require gate_ids.all_distinct(id => id)
  claim result.0.map(gate => gate.id) == gate_ids
  claim Scope { trucks: db.counted(), gate_ids, period }.has_waits(result.1)
  claim every gate in result.0 {
    gate.totals.times_passed
      == Scope { trucks: db.counted(), gate_ids: [gate.id], period }.overtakings(Heading { basis })
  }

  claim result.0.sum(gate => gate.totals.times_passed) == result.1.sum(wait => wait.passed(basis))

  var waits = List<Wait>(), gates = List<GateTotals>()
  for done, id in gate_ids {
    invariant Scope { trucks: db.counted(), gate_ids: gate_ids[..done], period }.has_waits(waits)

    at_gate = waits_at(db, me, id, period, now)
    proof counting.waits_count_each_overtaking(
      Scope { trucks: db.counted(), gate_ids: [id], period },
      at_gate,
      none,
      basis,
    )
    proof counting.gates_join(
      Scope { trucks: db.counted(), gate_ids: gate_ids[..done], period },
      waits,
      id,
      at_gate,
    )
    gates.push(GateTotals { id, totals: totals_of(at_gate, period, basis) })
    waits.append(at_gate)
  }

  (gates, waits)
}

// A truck's turn depends on all that has happened since it joined, which may be before the period.
fn waits_at(db: State, me: Member, gate_id: Text, period: Period, now: Minute) -> List<Wait> {
  claim Scope { trucks: db.counted(), gate_ids: [gate_id], period }.has_waits(result)

  at_start = db.line(me, gate_id, Period { first: period.first, last: period.first })
  span = Period { first: span_of(at_start, period.first).first, last: period.last }
  line = db.line(me, gate_id, span)
  waits = waits_in(line, period, now)
  proof counting.line_is_enough(db.counted(), gate_id, period, span, line, waits)
  waits
}

fn by_load(
  waits: [Wait],
  ids: [Text],
  clock: PortClock,
  period: Period,
  basis: Basis,
) -> List<LoadTotals> {
  proved require ids.all_distinct(id => id)
  spec trucks = waits.map(wait => wait.truck)
  claim result.map(load => load.id) == ids
  claim every load in result {
    load.totals.times_passed == waits.sum(wait => share_of(wait, load.id, basis))
      and load.passes.by_hour.size == 24
      and load.passes.by_load.size == result.size
      and (every hour, count in load.passes.by_hour {
        count == pairs(trucks, trucks, period, Heading {
          basis,
          passer_load: load.id,
          hour: (clock, hour),
        })
      })
      and every j, passed in result {
        load.passes.by_load[j] == pairs(trucks, trucks, period, Heading {
          basis,
          passer_load: load.id,
          passed_load: passed.id,
        })
      }
  }

  claim result.sum(load => load.totals.times_passed) == waits.sum(wait => wait.passed(basis))
  claim result.sum(load => load.passes.by_hour.sum())
    == pairs(trucks, trucks, period, Heading { basis })
  claim result.sum(load => load.passes.by_load.sum())
    == pairs(trucks, trucks, period, Heading { basis })

  passes = passes_by_load(waits.map(wait => wait.truck), period, ids, clock, basis)
  loads = List.filled_by(ids.size, i => LoadTotals {
    id: ids[i],
    totals: totals_of(waits.filter(wait => wait.truck.load_id == ids[i]), period, basis),
    passes: passes[i],
  })

  prove every load in loads {
    load.totals.times_passed == waits.sum(wait => share_of(wait, load.id, basis))
  }

  proof counting.loads_share_out(waits, ids, basis)
  loads
}
