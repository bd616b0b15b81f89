// Finds trips by their indexes, and proves that this finds what reading the whole table would.
part of state

spec fn counted_in(trips: Trips, allowance: Allowance) -> List<Truck> {
  trips.entries()
    .filter(((_, trip)) => trip.set_aside is none)
    .map(((id, trip)) => trip.timed_truck(id, allowance))
}

fn line_in(trips: Trips, allowance: Allowance, gate_id: Str, period: Period) -> List<Truck> {
  claim is_permutation(
    result,
    counted_in(trips, allowance)
      .filter(truck => truck.gate_id == gate_id and truck.stay.touches(period)),
  )

  ids = ids_near(trips, gate_id, period)
  var found = List<Truck>()
  for id in ids {
    invariant every truck in found { not _rest.has(truck.id) }

    invariant every done: Text {
      if ids.has(done)
          and not _rest.has(done)
          and trips.row(done) is some(trip)
          and trip.stay.touches(period) {
        found.has(trip.timed_truck(done, allowance))
      }
    }

    trip = trips.get(id) else panic("an index has only saved trips")
    if trip.stay.touches(period) { found.push(trip.timed_truck(id, allowance)) }
  }

  spec wanted = counted_in(trips, allowance)
    .filter(truck => truck.gate_id == gate_id and truck.stay.touches(period))
  proof counted_trucks(trips, allowance)
  prove wanted.all_distinct(truck => truck.id)
  prove every truck in wanted { found.has(truck) }
  proof same_members(found, wanted, truck => truck.id)
  found
}

// The trips that count at a gate, and are still waiting or were there on one of the period's days.
fn ids_near(trips: Trips, gate_id: Str, period: Period) -> Set<Text> {
  claim every id in result { trips.row(id) is some(trip) and trip.counts_at(gate_id) }
  claim every id: Text {
    if trips.row(id) is some(trip) and trip.counts_at(gate_id) and trip.stay.touches(period) {
      result.has(id)
    }
  }

  var ids = trips.all_with_key(it => it.waiting, gate_id).keys()
  for day in utc_day(period.first)..utc_day(period.last) + 1 {
    invariant every id in ids { trips.row(id) is some(trip) and trip.counts_at(gate_id) }
    invariant every id: Text {
      if trips.row(id) is some(trip)
          and trip.counts_at(gate_id)
          and trip.stay.touches(period)
          and (trip.stay.ending is :waiting
            or max(utc_day(trip.stay.joined), utc_day(period.first)) < day) {
        ids.has(id)
      }
    }

    ids.append(trips.all_with_key(it => it.ended, (gate_id, day)).keys())
  }

  Set.of(ids)
}

fn set_aside_in(trips: Trips, gate_id: Str, period: Period) -> Int {
  claim result == trips.entries().count(((_, trip)) => is_set_aside_in(trip, gate_id, period))

  rows = trips.all_with_key(it => it.set_aside, gate_id).to_list()
  spec wanted = trips.entries().filter(((_, trip)) => trip.set_aside?.gate_id == gate_id)
  prove wanted.all_distinct(row => row.0)
  prove every row in wanted { rows.has(row) }
  proof same_members(rows, wanted, row => row.0)
  rows.count(((_, trip)) => trip.set_aside is some(aside) and aside.in_line.overlaps(period))
}

spec fn is_set_aside_in(trip: Trip, gate_id: Str, period: Period) -> Bool {
  trip.set_aside is some(aside)
    and aside.gate_id == gate_id
    and period.first <= period.last
    and aside.in_line.first <= period.last
    and period.first <= aside.in_line.last
    and aside.in_line.first <= aside.in_line.last
}

// Even their order depends on nobody else's trips, which privacy.stet needs.
fn State.trips_of(self, driver_id: Str) -> List<(Text, Trip)> {
  claim identical(result, @trips.entries().filter(((id, _)) => @drivers.row(id) == driver_id))

  ids = @drivers.all_with_key(it => it.driver, driver_id).keys()
  prove ids.strictly_sorted((a, b) => a < b)
  var found = List<(Text, Trip)>()
  for at, id in ids {
    invariant found.strictly_sorted((a, b) => a.0 < b.0)
    invariant every row in found { ids[..at].has(row.0) and @trips.row(row.0) == row.1 }
    invariant every done in ids[..at] {
      if @trips.row(done) is some(trip) { found.has((done, trip)) }
    }

    if @trips.get(id) is some(trip) { found.push((id, trip)) }
  }

  spec wanted = @trips.entries().filter(((id, _)) => @drivers.row(id) == driver_id)
  prove every row in found { wanted.has(row) }
  prove every row in wanted { found.has(row) }
  prove wanted.strictly_sorted((a, b) => a.0 < b.0)
  prove found.strictly_sorted((a, b) => a.0 < b.0)
  proof same_members_sorted(found, wanted, (a, b) => a.0 < b.0)
  found
}

// ## Lemmas

spec fn is_counted(trips: Trips, allowance: Allowance, truck: Truck) -> Bool {
  trips.row(truck.id) is some(trip)
    and trip.set_aside is none
    and truck == trip.timed_truck(truck.id, allowance)
}

proof fn counted_trucks(trips: Trips, allowance: Allowance) {
  claim counted_in(trips, allowance).all_distinct(truck => truck.id)
  claim every truck in counted_in(trips, allowance) { is_counted(trips, allowance, truck) }
  claim every truck: Truck {
    if is_counted(trips, allowance, truck) { counted_in(trips, allowance).has(truck) }
  }
}

proof fn same_members<T: Exact>(a: [T], b: [T], id_of: fn(T) -> Text) {
  require a.all_distinct(id_of) and b.all_distinct(id_of)
  require every item in a { b.count_of(item) > 0 }
  require every item in b { a.count_of(item) > 0 }
  claim is_permutation(a, b)
}
