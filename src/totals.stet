// Adds up waits and overtakings, by kind of load and by hour.
import ../share/clock { Period, PortClock }
import ../share/overtaking { Truck }
import ./counting { Heading, listed }
import ./waits { Wait }

// What a group of trucks went through.
pub data Totals {
  trips: Int,
  trips_passed: Int,  // how many were overtaken at least once
  times_passed: Int,
  times_passed_waiting: Int,  // the part of that which is on trucks that are still waiting
  minutes: Int,
  minutes_lost: Int,
  typical_wait: Int?,  // the median, among those that got in during the period
}

pub fn totals_of(waits: [Wait], period: Period) -> Totals {
  claim result.trips == waits.size
  claim result.times_passed == waits.sum(wait => wait.passers.size)
  claim result.times_passed == listed(waits, Heading {})
  claim if every wait in waits { 0 <= wait.minutes_lost <= wait.minutes } {
    0 <= result.minutes_lost <= result.minutes
  }

  Totals {
    trips: waits.size,
    trips_passed: waits.count(wait => not wait.passers.is_empty()),
    times_passed: waits.sum(wait => wait.passers.size),
    times_passed_waiting: waits.sum(wait => {
      if wait.truck.stay.ending is :waiting { wait.passers.size } else { 0 }
    }),
    minutes: waits.sum(wait => wait.minutes),
    minutes_lost: waits.sum(wait => wait.minutes_lost),
    typical_wait: median(waits.filter_map(wait => whole_wait(wait, period))),
  }
}

fn whole_wait(wait: Wait, period: Period) -> Int? {
  entry = try wait.truck.stay.entered()
  if period.has(entry) { entry - wait.truck.stay.joined } else { none }
}

fn median(numbers: [Int]) -> Int? {
  if numbers.is_empty() { return none }
  sorted = numbers.sorted()
  (sorted[(sorted.size - 1) / 2] + sorted[sorted.size / 2]) / 2
}

// The overtakings that were made by trucks with one kind of load.
pub data Passes {
  by_hour: List<Int>,  // for each hour of the port's day in which the passing truck got in
  by_load: List<Int>,  // for each kind of load that the passed truck had
}

// Both the result and each `by_load` are in the order of `load_ids`.
pub fn passes_by_load(waits: [Wait], load_ids: [Text], clock: PortClock) -> List<Passes> {
  proved require load_ids.all_distinct(id => id)
  claim result.size == load_ids.size
  claim every made in result {
    made.by_hour.size == 24 and made.by_load.size == load_ids.size
  }

  claim every i, made in result {
    every hour in 0..24 {
      made.by_hour[hour] == listed(waits, Heading { passer_load: load_ids[i], hour: (clock, hour) })
    }
  }

  claim every i, made in result {
    every j, id in load_ids {
      made.by_load[j] == listed(waits, Heading { passer_load: load_ids[i], passed_load: id })
    }
  }

  claim result.sum(made => made.by_hour.sum()) == waits.sum(wait => wait.passers.size)
  claim result.sum(made => made.by_load.sum()) == waits.sum(wait => wait.passers.size)
  claim every wait in waits { load_ids.has(wait.truck.load_id) }

  var passes = load_ids.map(_ => Passes {
    by_hour: List.filled(24, 0),
    by_load: List.filled(load_ids.size, 0),
  })

  for done, wait in waits {
    invariant fit(passes, load_ids)
    invariant every i, made in passes {
      every hour in 0..24 {
        made.by_hour[hour]
          == listed(waits[..done], Heading { passer_load: load_ids[i], hour: (clock, hour) })
      }
    }

    invariant every i, made in passes {
      every j, id in load_ids {
        made.by_load[j]
          == listed(waits[..done], Heading { passer_load: load_ids[i], passed_load: id })
      }
    }

    invariant passes.sum(made => made.by_hour.sum()) == waits[..done].sum(it => it.passers.size)
    invariant passes.sum(made => made.by_load.sum()) == waits[..done].sum(it => it.passers.size)

    add_passers(edit passes, wait, load_ids, clock)
  }

  passes
}

// Whether there is a count for each hour and each pair of loads.
spec fn fit(passes: [Passes], load_ids: [Text]) -> Bool {
  passes.size == load_ids.size and every made in passes {
    made.by_hour.size == 24 and made.by_load.size == load_ids.size
  }
}

fn add_passers(edit passes: List<Passes>, wait: Wait, load_ids: [Text], clock: PortClock) {
  proved require load_ids.all_distinct(id => id) and fit(passes, load_ids)
  claim fit(passes, load_ids) and load_ids.has(wait.truck.load_id)
  claim are_added(passes, old passes, wait.passers, wait.truck, load_ids, clock)

  passed_load = load_ids.find(wait.truck.load_id) else panic("a trip's load is listed")
  for done, passer in wait.passers {
    invariant fit(passes, load_ids)
    invariant are_added(passes, old passes, wait.passers[..done], wait.truck, load_ids, clock)

    entry = passer.stay.entered() else panic("a truck that overtook has got in")
    edit made = passes[load_ids.find(passer.load_id) else panic("a trip's load is listed")]
    made.by_hour[clock.hour_of(entry)] += 1
    made.by_load[passed_load] += 1
  }
}

// Whether each count has gone up by just those passers that belong in it.
spec fn are_added(
  after: [Passes],
  before: [Passes],
  passers: [Truck],
  passed: Truck,
  load_ids: [Text],
  clock: PortClock,
) -> Bool {
  require fit(after, load_ids) and fit(before, load_ids)

  (every i, made in after {
    every hour in 0..24 {
      made.by_hour[hour]
        == before[i].by_hour[hour] + passers.count(
          passer => Heading { passer_load: load_ids[i], hour: (clock, hour) }.covers(passer, passed)
        )
    }
  })
    and (every i, made in after {
      every j, id in load_ids {
        made.by_load[j]
          == before[i].by_load[j] + passers.count(
            passer => Heading { passer_load: load_ids[i], passed_load: id }.covers(passer, passed)
          )
      }
    })
    and after.sum(made => made.by_hour.sum())
      == before.sum(made => made.by_hour.sum()) + passers.size
    and after.sum(made => made.by_load.sum())
      == before.sum(made => made.by_load.sum()) + passers.size
}
