// Which of the trips that count the secretary is asked to check.
part of state

// Why a trip should be checked. `long_wait` is in minutes, and `earlier_reasons` has the
// secretary's reason for each set-aside trip that it overlaps.
pub data Concerns { long_wait: Int?, earlier_reasons: List<Text> }

pub data Flagged { id: Text, trip: Trip, concerns: Concerns }

spec fn State.needs_checking(self, id: Str) -> Bool {
  @trips.row(id) is some(trip)
    and @drivers.row(id) is not none
    and trip.set_aside is none
    and not trip.looks_right
    and (trip.stay.ended() is some(end) and end - trip.stay.joined > 24 * 60
      or any other_id: Text { @brings_back(id, other_id) })
}

// Whether a trip overlaps the time that another of its driver's had when that was set aside.
spec fn State.brings_back(self, id: Str, other_id: Str) -> Bool {
  @drivers.row(id) is some(driver_id)
    and @drivers.row(other_id) == driver_id
    and @trips.row(id) is some(trip)
    and @trips.row(other_id) is some(other)
    and other.set_aside is some(doubt)
    and trip.stay.joined < doubt.in_line.last
    and not (trip.stay.ended() is some(end) and end <= doubt.in_line.first)
}

// The latest to join comes first.
pub fn State.to_check(self, _secretary: Staff) -> List<Flagged> {
  claim every entry in result { @needs_checking(entry.id) }
  claim every id: Text {
    if @needs_checking(id) { result.any(entry => entry.id == id) }
  }

  var found = List<Flagged>()
  drivers = @drivers_to_check()
  for driver_id in drivers {
    invariant every entry in found { @needs_checking(entry.id) }
    invariant every id: Text {
      if @needs_checking(id) and @drivers.row(id) is some(maker) and not _rest.has(maker) {
        found.any(entry => entry.id == id)
      }
    }

    found.append(@flagged_of(driver_id))
  }

  found.sorted_by(entry => (-entry.trip.stay.joined, entry.id[..]))
}

pub fn State.concerns(self, secretary: Staff, id: Str) -> Concerns {
  stay = @any_trip(secretary, id).stay
  concerns_about(stay, doubts_in(@trips_of(@driver_of(secretary, id))))
}

// Nobody else's trips need to be read.
fn State.drivers_to_check(self) -> Set<Text> {
  claim every id: Text {
    if @needs_checking(id) and @drivers.row(id) is some(maker) { result.has(maker) }
  }

  Set.of(@trips.all_with_key(it => it.suspect, true).keys().filter_map(id => @drivers.get(id)))
}

fn State.flagged_of(self, driver_id: Str) -> List<Flagged> {
  claim every entry in result { @needs_checking(entry.id) }
  claim every id: Text {
    if @needs_checking(id) and @drivers.row(id) == driver_id { result.any(entry => entry.id == id) }
  }

  own = @trips_of(driver_id)
  doubts = doubts_in(own)
  own
    .filter(((_, trip)) => trip.set_aside is none and not trip.looks_right)
    .map(((id, trip)) => Flagged { id, trip, concerns: concerns_about(trip.stay, doubts) })
    .filter(it => it.concerns.long_wait is not none or not it.concerns.earlier_reasons.is_empty())
}

fn doubts_in(trips: [(Text, Trip)]) -> List<Doubt> {
  trips.filter_map(((_, trip)) => trip.set_aside)
}

// `doubts` are those about the same driver's trips.
fn concerns_about(stay: Stay, doubts: [Doubt]) -> Concerns {
  overlapped =
    doubts.filter(it => stay.joined < it.in_line.last and stay.outlasts(it.in_line.first))
  Concerns { long_wait: stay.long_wait(), earlier_reasons: overlapped.map(it => it.reason) }
}
