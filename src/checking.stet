// Finds the doubtful trips, which the secretary is asked to look at under "To check". A doubtful
// trip still counts, unlike one that's set aside.
part of state

// Why a trip should be checked. `long_wait` is in minutes, and `earlier_reasons` has the
// secretary's reason for each set-aside trip that it overlaps.
pub data Concerns { long_wait: Int?, earlier_reasons: List<Text> }

pub data DoubtfulTrip { id: Text, trip: Trip, concerns: Concerns }

spec fn State.needs_checking(self, id: Str) -> Bool {
  @trips.row(id) is some(trip)
    and @drivers.row(id) is not none
    and trip.set_aside is none
    and not trip.looks_right
    and (trip.stay.ended() is some(end) and end - trip.stay.joined > 24 * 60
      or any other_id: Text { @brings_back(id, other_id) })
}

// Whether a trip overlaps the time that another of its driver's had when that was set aside.
spec fn State.brings_back(self, id: Str, other_id: Str) -> Bool {
  @drivers.row(id) is some(driver_id)
    and @drivers.row(other_id) == driver_id
    and @trips.row(id) is some(trip)
    and @trips.row(other_id) is some(other)
    and other.set_aside is some(aside)
    and trip.stay.joined < aside.in_line.last
    and not (trip.stay.ended() is some(end) and end <= aside.in_line.first)
}

// The latest to join comes first.
pub fn State.to_check(self, _secretary: Staff) -> List<DoubtfulTrip> {
  claim every entry in result { @needs_checking(entry.id) }
  claim every id: Text {
    if @needs_checking(id) { result.any(entry => entry.id == id) }
  }

  var found = List<DoubtfulTrip>()
  drivers = @drivers_to_check()
  for driver_id in drivers {
    invariant every entry in found { @needs_checking(entry.id) }
    invariant every id: Text {
      if @needs_checking(id) and @drivers.row(id) is some(maker) and not _rest.has(maker) {
        found.any(entry => entry.id == id)
      }
    }

    found.append(@doubtful_trips_of(driver_id))
  }

  found.sorted_by(entry => (-entry.trip.stay.joined, entry.id[..]))
}

pub fn State.concerns(self, secretary: Staff, id: Str) -> Concerns {
  stay = @any_trip(secretary, id).stay
  concerns_about(stay, asides_in(@trips_of(@driver_of(secretary, id))))
}

// Nobody else's trips need to be read.
fn State.drivers_to_check(self) -> Set<Text> {
  claim every id: Text {
    if @needs_checking(id) and @drivers.row(id) is some(maker) { result.has(maker) }
  }

  ids = @trips.all_with_key(it => it.raises_doubt, true).keys()
  prove every id: Text {
    if @trips.row(id) is some(trip) and trip.raises_doubt() { ids.has(id) }
  }

  var found = Set<Text>()
  for at, id in ids {
    invariant every done in ids[..at] {
      if @drivers.row(done) is some(maker) { found.has(maker) }
    }

    if @drivers.get(id) is some(maker) { found.add(maker) }
  }

  found
}

fn State.doubtful_trips_of(self, driver_id: Str) -> List<DoubtfulTrip> {
  claim every entry in result { @needs_checking(entry.id) }
  claim every id: Text {
    if @needs_checking(id) and @drivers.row(id) == driver_id { result.any(entry => entry.id == id) }
  }

  own = @trips_of(driver_id)
  prove every row in own {
    @trips.row(row.0) == row.1 and @drivers.row(row.0) == driver_id
  }

  prove every id: Text {
    if @trips.row(id) is some(trip) and @drivers.row(id) == driver_id { own.has((id, trip)) }
  }

  asides = asides_in(own)
  var found = List<DoubtfulTrip>()
  for at, (id, trip) in own {
    invariant every entry in found { @needs_checking(entry.id) }
    invariant every done in own[..at] {
      if @needs_checking(done.0) { found.any(entry => entry.id == done.0) }
    }

    if trip.set_aside is not none or trip.looks_right { continue }
    concerns = concerns_about(trip.stay, asides)
    proof overlaps_own(self, driver_id, id, trip, own)
    if concerns.long_wait is not none or not concerns.earlier_reasons.is_empty() {
      found.push(DoubtfulTrip { id, trip, concerns })
    }
  }

  found
}

fn asides_in(trips: [(Text, Trip)]) -> List<SetAside> {
  claim every stay: Stay {
    result.any(aside => aside.overlaps(stay))
      == trips.any(row => row.1.set_aside is some(aside) and aside.overlaps(stay))
  }

  trips.filter_map(((_, trip)) => trip.set_aside)
}

// `asides` are those of the same driver's trips.
fn concerns_about(stay: Stay, asides: [SetAside]) -> Concerns {
  claim result.long_wait == stay.long_wait()
  claim result.earlier_reasons.is_empty() != asides.any(aside => aside.overlaps(stay))

  overlapped = asides.filter(aside => aside.overlaps(stay))
  Concerns { long_wait: stay.long_wait(), earlier_reasons: overlapped.map(it => it.reason) }
}

// One may begin in the minute that the other ends.
fn SetAside.overlaps(self, stay: Stay) -> Bool {
  stay.joined < @in_line.last and stay.outlasts(@in_line.first)
}

// ## Lemmas

proof fn overlaps_own(db: State, driver_id: Str, id: Str, trip: Trip, own: [(Text, Trip)]) {
  require db.trips.row(id) == trip and db.drivers.row(id) == driver_id
  require every row in own {
    db.trips.row(row.0) == row.1 and db.drivers.row(row.0) == driver_id
  }

  require every other_id: Text {
    if db.trips.row(other_id) is some(other) and db.drivers.row(other_id) == driver_id {
      own.has((other_id, other))
    }
  }

  claim (any other_id: Text { db.brings_back(id, other_id) })
    == own.any(row => row.1.set_aside is some(aside) and aside.overlaps(trip.stay))

  prove every row in own {
    db.brings_back(id, row.0) == (row.1.set_aside is some(aside) and aside.overlaps(trip.stay))
  }
}
