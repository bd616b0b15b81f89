// How a driver reports a trip.
import calls { Seen }
import server/backend { Tx }
import ../share/clock { minute_of }
import ../share/overtaking { are_apart, Stay, Truck }
import ./state { Listings, Member, State, Trip }

// "Now" is the server's, so a phone with the wrong time can't put a truck in the wrong place.
export mutation join(edit db: State, edit tx: Tx, gate_id: Text, load_id: Text) {
  me = state.author(tx)
  stay = Stay { joined: minute_of(tx.now), ending: :waiting }
  check_offered(db.gates, gate_id, "gate")
  check_offered(db.loads, load_id, "kind of load")
  check_one_line(db, me, stay, except: none)
  db.add_trip(edit tx, Trip { gate_id, load_id, stay })
}

export mutation finish(edit db: State, edit tx: Tx, seen: Seen<Truck>, got_in: Bool) {
  (id, now) = (seen.value.id, minute_of(tx.now))
  truck = db.own_trip(state.author(tx), id).truck(id)
  if truck.stay.ending is not :waiting { fail calls.invalid("That trip has already ended.") }
  seen.check_unchanged(truck)

  // This only happens if the server's clock has been put back.
  if now < truck.stay.joined { fail calls.invalid("Wait a minute, and try again.") }
  ending: overtaking.Ending = if got_in { :entered(now) } else { :gave_up(now) }
  db.correct_trip(tx, Truck { ..truck, stay: Stay { joined: truck.stay.joined, ending } })
}

fn check_offered(listings: Listings, id: Str, noun: Str) {
  listing = listings.get(id) else fail calls.invalid("Choose a {noun}.")
  if listing.is_retired { fail calls.invalid("{listing.name} takes no new trips.") }
}

// `except` is the trip that's being corrected, if any.
fn check_one_line(db: State, me: Member, stay: Stay, except: Str?) {
  for (id, other) in db.own_trips(me) {
    if except == id or are_apart(stay, other.stay) { continue }
    gate = db.gates.get(other.gate_id)?.name else "another gate"
    fail calls.invalid(
      if other.stay.ending is :waiting {
        "You're already in line at {gate}. Say how that trip ended first."
      } else {
        "You were in line at {gate} then, on another trip. Correct or delete that one first."
      }
    )
  }
}
