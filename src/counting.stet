// What each count of overtakings has to come to, written plainly. The claims about totals compare
// the code with this, so it mustn't use the code that adds them up.
import ../share/clock { Minute, Period, PortClock }
import ../share/firm { Basis, firmly_overtakes }
import ../share/overtaking { Truck }
import ./waits { Wait }

// The gates and the time that some figures cover, and every trip that counts anywhere.
pub spec data Scope { trucks: List<Truck>, gate_ids: List<Text>, period: Period }

// Which overtakings a figure is about. A part that's none leaves none out.
pub spec data Heading {
  basis: Basis,
  passer_load: Text? = none,
  passed_load: Text? = none,
  hour: (PortClock, Int)? = none,  // in which the passing truck got in
}

pub spec fn Heading.covers(self, passer: Truck, passed: Truck) -> Bool {
  (@basis is :reported or firmly_overtakes(passer, passed))
    and (@passer_load is none or @passer_load == passer.load_id)
    and (@passed_load is none or @passed_load == passed.load_id)
    and if @hour is some((clock, hour)) {
      passer.stay.ending is :entered(entry) and clock.hour_of(entry) == hour
    } else {
      true
    }
}

// Tries every pair of trucks, so each overtaking is counted exactly once.
pub spec fn Scope.overtakings(self, heading: Heading) -> Int {
  @trucks.sum(passed => @passers_of(passed, heading))
}

spec fn Scope.passers_of(self, passed: Truck, heading: Heading) -> Int {
  if not @gate_ids.has(passed.gate_id) { return 0 }
  passers_among(@trucks, passed, @period, heading)
}

pub spec fn passers_among(trucks: [Truck], passed: Truck, period: Period, heading: Heading) -> Int {
  trucks.count(passer => passer.overtakes_within(passed, period) and heading.covers(passer, passed))
}

// The trucks that were in one of its lines at some time in the period.
pub spec fn Scope.present(self) -> List<Truck> {
  @trucks.filter(truck => @gate_ids.has(truck.gate_id) and truck.stay.touches(@period))
}

// Those of them that were overtaken at least once in the period.
pub spec fn Scope.overtaken(self, basis: Basis) -> List<Truck> {
  @present().filter(truck => @passers_of(truck, Heading { basis }) > 0)
}

// Those of them that are still waiting, more than 24 hours after they joined.
pub spec fn Scope.overdue(self, now: Minute) -> Int {
  @present().count(truck => truck.stay.ending is :waiting and truck.stay.joined + 24 * 60 < now)
}

// Whether there's one wait for each truck that was present, and it's right.
pub spec fn Scope.has_waits(self, waits: [Wait]) -> Bool {
  is_permutation(waits.map(wait => wait.truck), @present())
    and every wait in waits { wait.is_true_to(@trucks, @period) }
}

// How many times one of `passers` overtook one of `passed` in the period, under the heading.
pub spec fn pairs(passers: [Truck], passed: [Truck], period: Period, heading: Heading) -> Int {
  passed.sum(truck => passers_among(passers, truck, period, heading))
}

// No count of firm overtakings is more than its counterpart, under any heading.
pub proof fn firm_are_fewer(scope: Scope, heading: Heading) {
  claim scope.overtakings(Heading { ..heading, basis: :firm })
    <= scope.overtakings(Heading { ..heading, basis: :reported })
}

// ## Lemmas

// Both trucks in an overtaking were present.
pub proof fn present_are_enough(scope: Scope, present: [Truck], heading: Heading) {
  require is_permutation(present, scope.present())
  claim pairs(present, present, scope.period, heading) == scope.overtakings(heading)

  prove every passed in present {
    passers_among(present, passed, scope.period, heading) == scope.passers_of(passed, heading)
  } by {
    prove scope.present().has(passed)
    permutation_filter(
      present,
      scope.present(),
      passer => passer.overtakes_within(passed, scope.period) and heading.covers(passer, passed),
    )
    filter_twice(
      scope.trucks,
      truck => scope.gate_ids.has(truck.gate_id) and truck.stay.touches(scope.period),
      passer => passer.overtakes_within(passed, scope.period) and heading.covers(passer, passed),
      passer => passer.overtakes_within(passed, scope.period) and heading.covers(passer, passed),
    )
  }

  only_present_are_passed(scope, present, heading)
}

proof fn only_present_are_passed(scope: Scope, present: [Truck], heading: Heading) {
  require is_permutation(present, scope.present())
  claim present.sum(truck => scope.passers_of(truck, heading)) == scope.overtakings(heading)

  prove every truck in scope.trucks {
    truck.stay.touches(scope.period) or scope.passers_of(truck, heading) == 0
  }
}

// With no load, this is about all the waits.
pub proof fn waits_count_each_overtaking(
  scope: Scope,
  waits: [Wait],
  load_id: Text?,
  basis: Basis,
) {
  require scope.has_waits(waits)
  claim waits.sum(wait => share_of(wait, load_id, basis))
    == scope.overtakings(Heading { basis, passed_load: load_id })

  heading = Heading { basis, passed_load: load_id }
  prove every wait in waits {
    share_of(wait, load_id, basis) == scope.passers_of(wait.truck, heading)
  } by {
    prove scope.present().has(wait.truck)
  }

  only_present_are_passed(scope, waits.map(wait => wait.truck), heading)
}

pub proof fn waits_find_the_overtaken(scope: Scope, waits: [Wait], basis: Basis) {
  require scope.has_waits(waits)
  claim is_permutation(
    waits.filter(wait => wait.passed(basis) > 0).map(wait => wait.truck),
    scope.overtaken(basis),
  )

  prove every wait in waits {
    wait.passed(basis) == scope.passers_of(wait.truck, Heading { basis })
  } by {
    prove scope.present().has(wait.truck)
  }
}

// Waits that were worked out from one gate's line are right about all the trips, if that line's
// `span` takes in each truck that was present.
pub proof fn line_is_enough(
  trucks: [Truck],
  gate_id: Text,
  period: Period,
  span: Period,
  line: [Truck],
  waits: [Wait],
) {
  require is_permutation(
    line,
    trucks.filter(truck => truck.gate_id == gate_id and truck.stay.touches(span)),
  )
  require every truck in trucks {
    if truck.gate_id == gate_id and truck.stay.touches(period) { truck.stay.touches(span) }
  }

  require is_permutation(
    waits.map(wait => wait.truck),
    line.filter(truck => truck.stay.touches(period)),
  )
  require every wait in waits { wait.is_true_to(line, period) }
  claim Scope { trucks, gate_ids: [gate_id], period }.has_waits(waits)

  wide = trucks.filter(truck => truck.gate_id == gate_id and truck.stay.touches(span))
  scope = Scope { trucks, gate_ids: [gate_id], period }
  filter_twice(
    trucks,
    truck => truck.gate_id == gate_id and truck.stay.touches(span),
    truck => truck.stay.touches(period),
    truck => scope.gate_ids.has(truck.gate_id) and truck.stay.touches(period),
  )
  prove is_permutation(waits.map(wait => wait.truck), scope.present())
  prove every wait in waits { wait.is_true_to(trucks, period) } by {
    prove scope.present().has(wait.truck)
    permutation_filter(line, wide, other => other.overtakes_within(wait.truck, period))
    filter_twice(
      trucks,
      truck => truck.gate_id == gate_id and truck.stay.touches(span),
      other => other.overtakes_within(wait.truck, period),
      other => other.overtakes_within(wait.truck, period),
    )
    permutation_filter(
      line,
      wide,
      other => other.overtakes_within(wait.truck, period) and firmly_overtakes(other, wait.truck),
    )
    filter_twice(
      trucks,
      truck => truck.gate_id == gate_id and truck.stay.touches(span),
      other => other.overtakes_within(wait.truck, period) and firmly_overtakes(other, wait.truck),
      other => other.overtakes_within(wait.truck, period) and firmly_overtakes(other, wait.truck),
    )
  }
}

proof fn filter_twice(
  trucks: [Truck],
  first: fn(Truck) -> Bool,
  second: fn(Truck) -> Bool,
  both: fn(Truck) -> Bool,
) {
  require every truck in trucks { both(truck) == (first(truck) and second(truck)) }
  claim identical(trucks.filter(first).filter(second), trucks.filter(both))
}

pub proof fn gates_join(scope: Scope, waits: [Wait], gate_id: Text, more: [Wait]) {
  require scope.has_waits(waits) and not scope.gate_ids.has(gate_id)
  require Scope { ..scope, gate_ids: [gate_id] }.has_waits(more)
  claim Scope { ..scope, gate_ids: scope.gate_ids + [gate_id] }.has_waits(waits + more)

  (one, both) = (
    Scope { ..scope, gate_ids: [gate_id] },
    Scope { ..scope, gate_ids: scope.gate_ids + [gate_id] },
  )
  prove is_permutation(scope.present() + one.present(), both.present())
}

pub proof fn loads_share_out(waits: [Wait], load_ids: [Text], basis: Basis) {
  require load_ids.all_distinct(id => id)
    and every wait in waits { load_ids.has(wait.truck.load_id) }
  claim load_ids.sum(id => waits.sum(wait => share_of(wait, id, basis)))
    == waits.sum(wait => wait.passed(basis))

  sum_by_rows_or_columns(
    load_ids,
    waits,
    (id, wait) => share_of(wait, id, basis),
    id => waits.sum(wait => share_of(wait, id, basis)),
    wait => wait.passed(basis),
  )
}

pub spec fn share_of(wait: Wait, load_id: Text?, basis: Basis) -> Int {
  if load_id is none or load_id == wait.truck.load_id { wait.passed(basis) } else { 0 }
}
