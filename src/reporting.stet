// How a driver reports a trip, corrects it or deletes it.
import calls { Edit, Seen }
import server/backend { Tx, User }
import ../share/buttons { Button }
import ../share/clock { Minute, minute_of, minutes_per_day }
import ../share/overtaking { are_apart, Stay, Truck }
import ./presses { Presses }
import ./report { Report, report_of, waiting_since }
import ./state { End, Listings, State, Trip }

// "Now" is the server's, so a phone with the wrong time can't put a truck in the wrong place.
// `_nonce` only makes each press a different call. Otherwise the page would take tonight's for
// another try at this morning's, if that one's reply was lost.
export mutation join(edit db: State, edit tx: Tx, gate_id: Text, load_id: Text, _nonce: Int = 0) {
  stay = Stay { joined: minute_of(tx.now), ending: :waiting }
  trip = Trip { gate_id, load_id, stay, presses: Presses { joined: true } }
  check_and_add(edit db, edit tx, trip, confirmed: none)
}

export mutation still_here(edit db: State, edit tx: Tx, id: Text) { db.confirm_waiting(tx, id) }

// Here and below, a long wait is refused until its length in minutes is sent as `confirmed`.
export mutation finish(
  edit db: State,
  edit tx: Tx,
  seen: Seen<Truck>,
  got_in: Bool,
  confirmed: Int? = none,
  _nonce: Int = 0,
) {
  (id, now) = (seen.value.id, minute_of(tx.now))
  truck = db.waiting_trip(state.author(tx), id).truck(id)
  seen.check_unchanged(truck)

  // This only happens if the server's clock has been put back.
  if now < truck.stay.joined { fail calls.invalid("Wait a minute, and try again.") }
  db.end_trip(tx, id, got_in, end_as_confirmed(truck.stay.joined, confirmed, now), confirmed)
}

// A long wait ends when its driver was asked about it, however long they then took to answer. Only
// the length that they confirm says when that was, and they could have made it up, so it's typed.
fn end_as_confirmed(joined: Minute, confirmed: Int?, now: Minute) -> End {
  if confirmed is some(minutes) and 0 <= minutes < now - joined {
    :typed(joined + minutes)
  } else {
    :pressed_now
  }
}

// These two save the minute of a press that didn't get through. Only the page vouches for it, so
// it's typed. If the press did get through, they leave it as it was saved.
export mutation join_at(edit db: State, edit tx: Tx, gate_id: Text, load_id: Text, joined: Minute) {
  if got_through(db, tx, :join(gate_id, load_id), joined) { return }
  trip = Trip { gate_id, load_id, stay: waiting_since(joined, minute_of(tx.now)) }
  check_and_add(edit db, edit tx, trip, confirmed: none)
}

export mutation finish_at(
  edit db: State,
  edit tx: Tx,
  id: Text,
  got_in: Bool,
  end: Minute,
  confirmed: Int? = none,
) {
  if got_through(db, tx, :finish(id, got_in), end) { return }
  db.end_trip(tx, id, got_in, :typed(end), confirmed)
}

fn got_through(db: State, tx: Tx, button: Button, pressed: Minute) -> Bool {
  db.own_trips(state.author(tx)).any(((id, trip)) => button.is_saved_in(trip.truck(id), pressed))
}

export mutation add(edit db: State, edit tx: Tx, typed: Report, confirmed: Int? = none) {
  trip = trip_from(db, tx, typed)
  check_and_add(edit db, edit tx, trip, confirmed)
}

fn check_and_add(edit db: State, edit tx: Tx, trip: Trip, confirmed: Int?) {
  check_trip(db, tx, trip, replaced: none)
  db.add_trip(edit tx, trip, confirmed)
}

pub data Correctable { truck: Truck, report: Report, presses: Presses, may_delete: Bool }

export query to_correct(user: User, db: State, id: Text) -> Correctable {
  claim if succeeds { state.is_let_in(user) }

  trip = db.own_trip(state.member(user), id)
  truck = trip.truck(id)
  Correctable {
    report: report_of(truck, db.port.clock),
    truck,
    presses: trip.presses,
    may_delete: trip.set_aside is none,
  }
}

export mutation correct(
  edit db: State,
  edit tx: Tx,
  id: Text,
  typed: Edit<Report>,
  confirmed: Int? = none,
) -> Report {
  saved = db.own_trip(state.author(tx), id).truck(id)
  trip = trip_from(db, tx, typed.over(report_of(saved, db.port.clock)))
  check_trip(db, tx, trip, replaced: saved)
  db.correct_trip(tx, trip.truck(id), confirmed)
  report_of(trip.truck(id), db.port.clock)
}

export mutation delete(edit db: State, edit tx: Tx, seen: Seen<Truck>) {
  id = seen.value.id
  seen.check_unchanged(db.own_trip(state.author(tx), id).truck(id))
  db.delete_trip(tx, id)
}

fn trip_from(db: State, tx: Tx, typed: Report) -> Trip {
  stay = typed.stay(db.port.clock, minute_of(tx.now))
  Trip { gate_id: typed.gate_id, load_id: typed.load_id, stay }
}

// A mistyped month would otherwise be overtaken by every truck since.
const days_to_report = 30

// A correction may keep what the trip that it replaces had, even if a new trip couldn't have that.
fn check_trip(db: State, tx: Tx, trip: Trip, replaced: Truck?) {
  me = state.author(tx)
  if replaced?.gate_id != trip.gate_id { check_offered(db.gates, trip.gate_id, "gate") }
  if replaced?.load_id != trip.load_id { check_offered(db.loads, trip.load_id, "kind of load") }

  is_too_old = trip.stay.joined < minute_of(tx.now) - days_to_report * minutes_per_day
  if is_too_old and replaced?.stay.joined != trip.stay.joined {
    fail calls.invalid("A trip has to be reported within {days_to_report} days. Check the day.")
  }

  others = db.own_trips(me).filter(((id, _)) => replaced?.id != id)
  check_one_line(db, trip.stay, others)
  if others.any(((_, other)) => other.set_aside?.in_line.first == trip.stay.joined) {
    fail calls.invalid(
      "The secretary has set aside your trip of that time. Correct that one instead."
    )
  }
}

fn check_offered(listings: Listings, id: Str, noun: Str) {
  listing = listings.get(id) else fail calls.invalid("Choose a {noun}.")
  if listing.is_retired { fail calls.invalid("{listing.name} takes no new trips.") }
}

fn check_one_line(db: State, stay: Stay, others: [(Text, Trip)]) {
  for (_, other) in others {
    if are_apart(stay, other.stay) { continue }
    gate = db.gates.get(other.gate_id)?.name else "another gate"
    fail calls.invalid(
      if other.stay.ending is :waiting {
        "You're already in line at {gate}. Say how that trip ended first."
      } else if other.set_aside is not none {
        "You were in line at {gate} then, on a trip that's set aside. Correct that one instead."
      } else {
        "You were in line at {gate} then, on another trip. Correct or delete that one first."
      }
    )
  }
}
