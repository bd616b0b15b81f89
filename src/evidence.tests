// The functions behind the evidence, against plain models that share none of their adding up.
import tasks
import ../share/firm { plainly_firm_at, plainly_sure_until, Pressing, timed_trucks_of, with_leeway }
import ../share/overtaking { convoys_of, FewMinutes, overtakes, Sketch, Truck, trucks_of }
import ../share/turns { missed_turn }
import ./helpers/trips { date }
import ./state { give_trip, office_member, saved_trucks }

fn covered(from: Str?, to: Str?) -> Text {
  (first, last) = days_covered(from.map(it => date(it)), to.map(it => date(it)), date("03-01"))
  "{first} {last}"
}

test "any two dates give a period that has happened, and isn't too long" {
  expect covered(none, none) == "2027-02-23 2027-03-01"
  expect covered("2027-02-20", "2027-02-10") == "2027-02-10 2027-02-20"
  expect covered("2027-02-20", "9999-12-31") == "2027-02-20 2027-03-01"
  expect covered("9999-01-01", "9999-12-31") == "2027-03-01 2027-03-01"
  expect covered("0001-01-01", none) == "2026-11-30 2027-03-01"
  expect covered(none, "0000-01-01") == "1969-10-02 1970-01-01"
}

// Works each truck out against all the others, with no indexes, spans or batches.
fn plain_totals(trucks: [Truck], first: Int, last: Int, now: Int) -> Totals {
  var totals = Totals {
    trips: 0,
    trips_passed: 0,
    times_passed: 0,
    times_passed_waiting: 0,
    minutes: 0,
    minutes_lost: 0,
    typical_wait: none,
  }

  var whole_waits = List<Int>()
  for truck in trucks {
    (joined, end) = (truck.stay.joined, truck.stay.ended() else now)
    if joined > last or end < first { continue }
    passers = trucks.count(
      other => overtakes(other, truck)
        and other.stay.ending is :entered(entry)
        and first <= entry <= last
    )
    totals.trips += 1
    totals.times_passed += passers
    if passers > 0 { totals.trips_passed += 1 }
    if truck.stay.ending is :waiting { totals.times_passed_waiting += passers }
    if truck.stay.ending is :entered(_) and end <= last { whole_waits.push(end - joined) }

    turn = missed_turn(truck, trucks) else end
    for minute in first..=last {
      if joined <= minute < end { totals.minutes += 1 }
      if turn <= minute < end { totals.minutes_lost += 1 }
    }
  }

  whole_waits.sort()
  while whole_waits.size > 2 { whole_waits = whole_waits[1..whole_waits.size - 1] }
  if not whole_waits.is_empty() { totals.typical_wait = whole_waits.sum() / whole_waits.size }
  totals
}

// Each of a sketch's minutes is four hours here, so waits begin days before the period.
test "the minutes and the other totals match a plain count of the trips that aren't set aside" (
  sketches: List<Sketch>,
  start: FewMinutes,
) {
  trucks = trucks_of(sketches, step: 240)
  (db, me) = saved_trucks(trucks, i => i % 4 == 3)
  counted = trucks.filter(it => (it.id.to_int() else 0) % 4 != 3)
  (period, now) = (Period { first: start * 240, last: start * 240 + 1_439 }, 24 * 240)
  (gates, waits) = by_gate(db, me, ["east", "west"], period, now, :reported)
  expect totals_of(waits, period, :reported)
    == plain_totals(counted, period.first, period.last, now)
  for gate in gates {
    expect gate.totals
      == plain_totals(counted.filter(it => it.gate_id == gate.id), period.first, period.last, now)
  }
}

// Goes through the period a minute at a time. What isn't about overtakings comes from `all`.
fn plain_firm_totals(all: Totals, trucks: [Truck], period: Period) -> Totals {
  var totals = Totals {
    ..all,
    trips_passed: 0,
    times_passed: 0,
    times_passed_waiting: 0,
    minutes_lost: 0,
  }

  for truck in trucks {
    entries = trucks.filter_map(other => plainly_firm_at(other, truck))
    passers = entries.count(entry => period.first <= entry <= period.last)
    totals.times_passed += passers
    if passers > 0 { totals.trips_passed += 1 }
    if truck.stay.ending is :waiting { totals.times_passed_waiting += passers }

    turn = missed_turn(truck, trucks) else continue
    for minute in period.first..=period.last {
      if turn <= minute < plainly_sure_until(truck) and entries.any(entry => entry <= minute) {
        totals.minutes_lost += 1
      }
    }
  }

  totals
}

// Each of a sketch's minutes is five here, so an allowance of a few of them often ends on a tie.
test "the firm totals match a plain count, and the others don't depend on what's pressed" (
  sketches: List<(Sketch, Pressing)>,
  start: FewMinutes,
  slack: FewMinutes,
) {
  allowance = Allowance(slack % 4 * 5)
  trucks = timed_trucks_of(sketches, allowance, step: 5)
  var (db, me) = saved_trucks(trucks, i => i % 4 == 3)
  db.port.allowance = allowance
  counted = trucks.filter(it => (it.id.to_int() else 0) % 4 != 3)
  (period, now) = (Period { first: start * 5, last: start * 5 + 39 }, 24 * 5)
  all = plain_totals(
    counted.map(it => Truck { ..it, leeway: none }),
    period.first,
    period.last,
    now,
  )
  for basis in Basis.all {
    (gates, waits) = by_gate(db, me, ["east", "west"], period, now, basis)
    expected = if basis is :firm { plain_firm_totals(all, counted, period) } else { all }
    expect totals_of(waits, period, basis) == expected
    expect expected.minutes_lost <= all.minutes_lost and expected.trips_passed <= all.trips_passed

    loads = by_load(waits, ["cocoa", "reefer"], :gmt, period, basis)
    for parts in [gates.map(it => it.totals), loads.map(it => it.totals)] {
      expect parts.sum(it => it.minutes_lost) == expected.minutes_lost
      expect parts.sum(it => it.times_passed) == expected.times_passed
    }

    expect loads.sum(it => it.passes.by_hour.sum()) == expected.times_passed
  }
}

// Goes through the drivers one at a time. `makers` has the driver of each of `trucks`.
fn plain_drivers(trucks: [Truck], makers: [Int], period: Period, basis: Basis) -> Drivers {
  var drivers = Drivers { all: 0, passed: 0 }
  for maker in 0..=12 {
    var was_there = false, was_passed = false
    for i, truck in trucks {
      if makers[i] != maker { continue }
      if truck.stay.joined <= period.last
          and period.first <= (truck.stay.ended() else period.last) {
        was_there = true
      }

      entries = trucks.filter_map(other => match basis {
        :firm => plainly_firm_at(other, truck)
        :reported => if overtakes(other, truck) { other.stay.entered() } else { none }
      })

      if entries.any(entry => period.first <= entry <= period.last) { was_passed = true }
    }

    if was_there { drivers.all += 1 }
    if was_passed { drivers.passed += 1 }
  }

  drivers
}

test "the numbers of drivers match a plain count" (
  sketches: List<((Sketch, Pressing), FewMinutes)>,
  start: FewMinutes,
  basis: Basis,
  is_east_only: Bool,
) {
  trucks = timed_trucks_of(sketches.map(it => it.0), 15, step: 20)
  var (db, me) = saved_trucks(trucks, i => i % 4 == 3)
  var counted = List<Truck>(), makers = List<Int>()
  for i, (_, maker) in sketches {
    give_trip(edit db, trucks[i].id, "driver {maker}")
    if i % 4 == 3 or is_east_only and trucks[i].gate_id != "east" { continue }
    counted.push(trucks[i])
    makers.push(maker)
  }

  gate_ids: List<Text> = if is_east_only { ["east"] } else { ["east", "west"] }
  period = Period { first: start * 20, last: start * 20 + 159 }
  (_, waits) = by_gate(db, me, gate_ids, period, 24 * 20, basis)
  expect drivers_of(db, office_member(), waits, basis)
    == plain_drivers(counted, makers, period, basis)
  expect drivers_of(db, me, waits, basis) is none
}

test "the evidence needs memory for each trip, and none for each overtaking" (
  sketches: [Sketch; 4],
  basis: Basis,
) {
  trucks = convoys_of(sketches).map(it => with_leeway(it, 0, 0, still_here: 60))
  ((db, me), period) = (saved_trucks(trucks, _ => false), Period { first: 0, last: 1_439 })
  loads = tasks.isolated(limits: tasks.Limits { memory: trucks.size * 4_000 }, () => {
    (_, waits) = by_gate(db, me, ["east", "west"], period, 60, basis)
    by_load(waits, ["cocoa", "reefer"], :gmt, period, basis)
  })

  expect loads.sum(load => load.totals.trips) == trucks.size
}
