// Adds up waits and overtakings, by kind of load and by hour.
import ../share/clock { Period, PortClock }
import ../share/firm { Basis }
import ../share/overtaking { Truck }
import ./counting { Heading, pairs, passers_among }
import ./waits { batch_size, neighbors_of, Wait }

// What a group of trucks went through.
pub data Totals {
  trips: Int,
  trips_passed: Int,  // how many were overtaken at least once
  times_passed: Int,
  times_passed_waiting: Int,  // the part of that which is on trucks that are still waiting
  minutes: Int,
  minutes_lost: Int,
  typical_wait: Int?,  // the median, among those that got in during the period
}

pub fn totals_of(waits: [Wait], period: Period, basis: Basis) -> Totals {
  claim result.trips == waits.size
  claim result.trips_passed == waits.count(wait => wait.passed(basis) > 0)
  claim result.times_passed == waits.sum(wait => wait.passed(basis))
  claim if every wait in waits { 0 <= wait.lost(basis) <= wait.minutes } {
    0 <= result.minutes_lost <= result.minutes
  }

  Totals {
    trips: waits.size,
    trips_passed: waits.count(wait => wait.passed(basis) > 0),
    times_passed: waits.sum(wait => wait.passed(basis)),
    times_passed_waiting: waits.sum(wait => {
      if wait.truck.stay.ending is :waiting { wait.passed(basis) } else { 0 }
    }),
    minutes: waits.sum(wait => wait.minutes),
    minutes_lost: waits.sum(wait => wait.lost(basis)),
    typical_wait: median(waits.filter_map(wait => whole_wait(wait, period))),
  }
}

// For the same waits, the firm figures are no larger, and the rest are no different.
pub proof fn firm_totals_are_part(waits: [Wait], trucks: [Truck], period: Period) {
  require every wait in waits { wait.is_true_to(trucks, period) }

  spec firm = totals_of(waits, period, :firm)
  spec all = totals_of(waits, period, :reported)
  claim (firm.trips, firm.minutes, firm.typical_wait) == (all.trips, all.minutes, all.typical_wait)
  claim firm.trips_passed <= all.trips_passed and firm.times_passed <= all.times_passed
  claim firm.times_passed_waiting <= all.times_passed_waiting
    and firm.minutes_lost <= all.minutes_lost

  prove every wait in waits { wait.firmly_passed <= wait.times_passed }
}

fn whole_wait(wait: Wait, period: Period) -> Int? {
  entry = try wait.truck.stay.entered()
  if period.has(entry) { entry - wait.truck.stay.joined } else { none }
}

fn median(numbers: [Int]) -> Int? {
  if numbers.is_empty() { return none }
  sorted = numbers.sorted()
  (sorted[(sorted.size - 1) / 2] + sorted[sorted.size / 2]) / 2
}

// The overtakings that were made by trucks with one kind of load.
pub data Passes {
  by_hour: List<Int>,  // for each hour of the port's day in which the passing truck got in
  by_load: List<Int>,  // for each kind of load that the passed truck had
}

// The overtakings among these trucks, which is quickest if they're in the order that they joined.
// Both the result and each `by_load` are in the order of `load_ids`.
pub fn passes_by_load(
  trucks: [Truck],
  period: Period,
  load_ids: [Text],
  clock: PortClock,
  basis: Basis,
) -> List<Passes> {
  proved require load_ids.all_distinct(id => id)
  claim fit(result, load_ids)
    and count_pairs(result, trucks, trucks, period, load_ids, clock, basis)
  claim every truck in trucks { load_ids.has(truck.load_id) }

  var passes = load_ids.map(_ => Passes {
    by_hour: List.filled(24, 0),
    by_load: List.filled(load_ids.size, 0),
  })

  spec var done: List<Truck> = []
  for batch in trucks.chunks(batch_size) {
    invariant done + _rest.remaining().flat_map(part => part) == trucks
    invariant fit(passes, load_ids)
      and count_pairs(passes, trucks, done, period, load_ids, clock, basis)
    invariant every truck in done { load_ids.has(truck.load_id) }

    neighbors = neighbors_of(batch, trucks, period)
    for at, passed in batch {
      invariant fit(passes, load_ids)
        and count_pairs(passes, trucks, done + batch[..at], period, load_ids, clock, basis)
      invariant every truck in batch[..at] { load_ids.has(truck.load_id) }

      prove every heading: Heading {
        passers_among(neighbors, passed, period, heading)
          == passers_among(trucks, passed, period, heading)
      }

      prove every heading: Heading {
        pairs(trucks, done + batch[..at + 1], period, heading)
          == pairs(trucks, done + batch[..at], period, heading)
            + passers_among(neighbors, passed, period, heading)
      }

      add_passers(edit passes, neighbors, passed, period, load_ids, clock, basis)
    }

    spec done = done + batch
  }

  passes
}

// Whether there is a count for each hour and each pair of loads.
spec fn fit(passes: [Passes], load_ids: [Text]) -> Bool {
  passes.size == load_ids.size and every made in passes {
    made.by_hour.size == 24 and made.by_load.size == load_ids.size
  }
}

// Whether each count is of just those overtakings of `passed` by `passers` that belong in it.
spec fn count_pairs(
  passes: [Passes],
  passers: [Truck],
  passed: [Truck],
  period: Period,
  load_ids: [Text],
  clock: PortClock,
  basis: Basis,
) -> Bool {
  require fit(passes, load_ids)

  (every i, made in passes {
    every hour in 0..24 {
      made.by_hour[hour] == pairs(passers, passed, period, Heading {
        basis,
        passer_load: load_ids[i],
        hour: (clock, hour),
      })
    }
  })
    and (every i, made in passes {
      every j, id in load_ids {
        made.by_load[j] == pairs(passers, passed, period, Heading {
          basis,
          passer_load: load_ids[i],
          passed_load: id,
        })
      }
    })
    and passes.sum(made => made.by_hour.sum()) == pairs(passers, passed, period, Heading { basis })
    and passes.sum(made => made.by_load.sum()) == pairs(passers, passed, period, Heading { basis })
}

fn add_passers(
  edit passes: List<Passes>,
  others: [Truck],
  passed: Truck,
  period: Period,
  load_ids: [Text],
  clock: PortClock,
  basis: Basis,
) {
  proved require load_ids.all_distinct(id => id) and fit(passes, load_ids)
  claim fit(passes, load_ids) and load_ids.has(passed.load_id)
  claim are_added(passes, old passes, others, passed, period, load_ids, clock, basis)

  passed_load = load_ids.find(passed.load_id) else panic("a trip's load is listed")
  for done, passer in others {
    invariant fit(passes, load_ids)
    invariant are_added(passes, old passes, others[..done], passed, period, load_ids, clock, basis)

    if not passer.overtakes_within(passed, period) or not basis.keeps(passer, passed) { continue }
    entry = passer.stay.entered() else panic("a truck that overtook has got in")
    edit made = passes[load_ids.find(passer.load_id) else panic("a trip's load is listed")]
    made.by_hour[clock.hour_of(entry)] += 1
    made.by_load[passed_load] += 1
  }
}

// Whether each count has gone up by just those passers that belong in it.
spec fn are_added(
  after: [Passes],
  before: [Passes],
  others: [Truck],
  passed: Truck,
  period: Period,
  load_ids: [Text],
  clock: PortClock,
  basis: Basis,
) -> Bool {
  require fit(after, load_ids) and fit(before, load_ids)

  added = passers_among(others, passed, period, Heading { basis })
  (every i, made in after {
    every hour in 0..24 {
      made.by_hour[hour]
        == before[i].by_hour[hour] + passers_among(others, passed, period, Heading {
          basis,
          passer_load: load_ids[i],
          hour: (clock, hour),
        })
    }
  })
    and (every i, made in after {
      every j, id in load_ids {
        made.by_load[j]
          == before[i].by_load[j] + passers_among(others, passed, period, Heading {
            basis,
            passer_load: load_ids[i],
            passed_load: id,
          })
      }
    })
    and after.sum(made => made.by_hour.sum()) == before.sum(made => made.by_hour.sum()) + added
    and after.sum(made => made.by_load.sum()) == before.sum(made => made.by_load.sum()) + added
}
