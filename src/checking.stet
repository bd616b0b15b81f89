// Which of the trips that count the secretary is asked to check.
part of state

// Why a trip should be checked. `long_wait` is in minutes.
pub data Concerns { long_wait: Int? }

pub data Flagged { id: Text, trip: Trip, concerns: Concerns }

spec fn State.needs_checking(self, id: Str) -> Bool {
  @trips.row(id) is some(trip)
    and trip.set_aside is none
    and trip.stay.ended() is some(end)
    and end - trip.stay.joined > 24 * 60
}

// The latest to join comes first.
pub fn State.to_check(self, _secretary: Staff) -> List<Flagged> {
  claim every entry in result { @needs_checking(entry.id) }
  claim every id: Text {
    if @needs_checking(id) { result.any(entry => entry.id == id) }
  }

  @trips.all_by(it => it.long)
    .to_list()
    .map(((id, trip)) => Flagged { id, trip, concerns: Concerns { long_wait: trip.stay.long_wait() } })
    .sorted_by(entry => (-entry.trip.stay.joined, entry.id[..]))
}
