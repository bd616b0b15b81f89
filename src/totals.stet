// Adds up waits and overtakings, by kind of load and by hour.
import ../share/clock { Period, PortClock }
import ./waits { Wait }

// What a group of trucks went through.
pub data Totals {
  trips: Int,
  trips_passed: Int,  // how many were overtaken at least once
  times_passed: Int,
  times_passed_waiting: Int,  // the part of that which is on trucks that are still waiting
  minutes: Int,
  minutes_lost: Int,
  typical_wait: Int?,  // the median, among those that got in during the period
}

pub fn totals_of(waits: [Wait], period: Period) -> Totals {
  Totals {
    trips: waits.size,
    trips_passed: waits.count(wait => not wait.passers.is_empty()),
    times_passed: waits.sum(wait => wait.passers.size),
    times_passed_waiting: waits.sum(wait => {
      if wait.truck.stay.ending is :waiting { wait.passers.size } else { 0 }
    }),
    minutes: waits.sum(wait => wait.minutes),
    minutes_lost: waits.sum(wait => wait.minutes_lost),
    typical_wait: median(waits.filter_map(wait => whole_wait(wait, period))),
  }
}

fn whole_wait(wait: Wait, period: Period) -> Int? {
  entry = try wait.truck.stay.entered()
  if period.has(entry) { entry - wait.truck.stay.joined } else { none }
}

fn median(numbers: [Int]) -> Int? {
  if numbers.is_empty() { return none }
  sorted = numbers.sorted()
  (sorted[(sorted.size - 1) / 2] + sorted[sorted.size / 2]) / 2
}

// The overtakings that were made by trucks with one kind of load.
pub data Passes {
  by_hour: List<Int>,  // for each hour of the port's day in which the passing truck got in
  by_load: List<Int>,  // for each kind of load that the passed truck had
}

// Both the result and each `by_load` are in the order of `load_ids`.
pub fn passes_by_load(waits: [Wait], load_ids: [Text], clock: PortClock) -> List<Passes> {
  var passes = load_ids.map(_ => Passes {
    by_hour: List.filled(24, 0),
    by_load: List.filled(load_ids.size, 0),
  })

  for wait in waits {
    passed_load = load_ids.find(wait.truck.load_id) else panic("a trip's load is listed")
    for passer in wait.passers {
      entry = passer.stay.entered() else panic("a truck that overtook has got in")
      edit made = passes[load_ids.find(passer.load_id) else panic("a trip's load is listed")]
      made.by_hour[clock.time_of(entry).hour] += 1
      made.by_load[passed_load] += 1
    }
  }

  passes
}
