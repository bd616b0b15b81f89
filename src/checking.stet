// Which of the trips that count the secretary is asked to check.
part of state

// Why a trip should be checked. `long_wait` is in minutes.
pub data Concerns { long_wait: Int? }

pub data Flagged { id: Text, trip: Trip, concerns: Concerns }

spec fn State.needs_checking(self, id: Str) -> Bool {
  @trips.row(id) is some(trip)
    and trip.set_aside is none
    and (trip.stay.ended() is some(end) and end - trip.stay.joined > 24 * 60
      or any other_id: Text { @brings_back(id, other_id) })
}

// Whether a trip overlaps the time that another of its driver's had when that was set aside.
spec fn State.brings_back(self, id: Str, other_id: Str) -> Bool {
  @drivers.row(id) is some(driver_id)
    and @drivers.row(other_id) == driver_id
    and @trips.row(id) is some(trip)
    and @trips.row(other_id) is some(other)
    and other.set_aside is some(doubt)
    and trip.stay.joined < doubt.in_line.last
    and not (trip.stay.ended() is some(end) and end <= doubt.in_line.first)
}

// The latest to join comes first.
pub fn State.to_check(self, _secretary: Staff) -> List<Flagged> {
  claim every entry in result { @needs_checking(entry.id) }
  claim every id: Text {
    if @needs_checking(id) { result.any(entry => entry.id == id) }
  }

  @trips.all_by(it => it.long)
    .to_list()
    .map(((id, trip)) => Flagged { id, trip, concerns: Concerns { long_wait: trip.stay.long_wait() } })
    .sorted_by(entry => (-entry.trip.stay.joined, entry.id[..]))
}
