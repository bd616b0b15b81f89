// The rules that every change has to follow, whichever mutation made it. If one is broken, nothing
// is saved. Those with a `proved require` are also proved of every mutation.
part of state

pub State is saved_state.Stored {
  keeps_members = true
  keeps_jobs = true
  staff_role = Role.secretary.rank()  // The lowest rank for an export that takes `Staff`.

  // This only lists the rules, and the functions below say what each one means. A `proved require`
  // can't move into one of those, where it would have to hold of any change at all.
  fn rules(before: State, after: State, edit tx: saved_state.Tx) {
    // A new table won't compile until it's listed here, so that its rules aren't forgotten.
    State { names: _, port: _, gates: _, loads: _, trips: _, drivers: _ } = after
    (is_secretary, now) = (tx.role >= Role.secretary.rank(), minute_of(tx.now))

    tx.guard_rule(
      "only the secretary can set someone else's name",
      is_secretary or only_own_name(before, after, tx),
    )

    kept_setup = tx.keeps_rule(
      "only the secretary sets up the port",
      is_secretary or is_set_up_alike(before, after),
    )
    proved require kept_setup

    kept_listings =
      tx.keeps_rule("a gate or a kind of load is never removed", listings_stay(before, after))
    proved require kept_listings

    tx.guard_rule(
      "a new name for a gate or a kind of load isn't another's",
      new_names_are_free(before.gates, after.gates)
        and new_names_are_free(before.loads, after.loads),
    )

    kept_names = tx.keeps_rule(
      "only a member reports a trip, and only in their own name",
      in_own_name(before, after, tx),
    )
    proved require kept_names

    kept_reports = tx.keeps_rule(
      "only its driver can correct or delete a trip",
      only_own_trips(before, after, tx),
    )
    proved require kept_reports

    kept_counting = tx.keeps_rule(
      "only the secretary sets a trip aside, or counts it again",
      is_secretary or count_as_before(before, after),
    )
    proved require kept_counting

    kept_asides =
      tx.keeps_rule("a trip that's set aside stays on record as it was", asides_stay(before, after))
    proved require kept_asides

    kept_marking =
      tx.keeps_rule("only the secretary marks a trip", is_secretary or no_new_marks(before, after))
    proved require kept_marking

    kept_marks = tx.keeps_rule(
      "a mark stands until the trip's times, outcome or gate change",
      marks_lapse(before, after),
    )
    proved require kept_marks

    kept_to_the_past =
      tx.keeps_rule("no reported time is in the future", none_in_future(before, after, now))
    proved require kept_to_the_past

    kept_presses = tx.keeps_rule(
      "only the server's clock gives a pressed time",
      presses_are_true(before, after, now),
    )
    proved require kept_presses

    kept_sightings = tx.keeps_rule(
      "only a waiting truck is still here, and by the server's clock",
      sightings_are_true(before, after, now),
    )
    proved require kept_sightings

    tx.guard_rule("no driver is in two lines at once", one_line_at_a_time(before, after))

    tx.guard_rule("no driver reports again a trip that's set aside", none_is_retyped(before, after))
  }

  // A release also tests these on the rows that it starts with.
  fn invariants(before: State, after: State, edit checks: saved_state.Checks) {
    State { gates, loads, trips, drivers, .. } = after

    are_listed = trips.all_new_values(before.trips, trip => trip.gate_id, id => gates.has(id))
      and trips.all_new_values(before.trips, trip => trip.load_id, id => loads.has(id))
    kept_listed = checks.keeps_rule("a trip's gate and load are listed", are_listed)
    proved require kept_listed

    have_drivers = trips.all_changes(before.trips, (id, _, _) => trips.has(id) == drivers.has(id))
      and drivers.all_changes(before.drivers, (id, _, _) => trips.has(id) == drivers.has(id))
    checks.guard_rule("each trip has a driver", have_drivers)
  }
}

// ## People's names, and the port

fn only_own_name(before: State, after: State, tx: saved_state.Tx) -> Bool {
  after.names.all_changes(before.names, (member_id, _, _) => member_id == tx.user_id)
}

fn is_set_up_alike(before: State, after: State) -> Bool {
  after.port == before.port
    and after.gates.all_changes(before.gates, (_, _, _) => false)
    and after.loads.all_changes(before.loads, (_, _, _) => false)
}

fn listings_stay(before: State, after: State) -> Bool {
  after.gates.all_changes(before.gates, (_, _, gate) => gate is not none)
    and after.loads.all_changes(before.loads, (_, _, load) => load is not none)
}

fn new_names_are_free(before: Listings, after: Listings) -> Bool {
  after.all_new_values(
    before,
    listing => listing.name,
    name => after.count_by(it => it.name, name_key(name)) == 1,
  )
}

// ## A driver's own trips

fn in_own_name(before: State, after: State, tx: saved_state.Tx) -> Bool {
  after.drivers.all_old_rows(before.drivers, id => id == tx.user_id)
    and after.drivers.all_new_values(
      before.drivers,
      id => id,
      id => id == tx.user_id and tx.role >= Role.driver.rank(),
    )
}

fn only_own_trips(before: State, after: State, tx: saved_state.Tx) -> Bool {
  after.trips.all_changes(before.trips, (id, old_trip, new_trip) => {
    driver_id = if old_trip is none { after.drivers.get(id) } else { before.drivers.get(id) }
    driver_id == tx.user_id or tell_the_same(old_trip, new_trip)
  })
}

// Whether a trip is there both times, with all that its driver reported unchanged.
fn tell_the_same(old_trip: Trip?, new_trip: Trip?) -> Bool {
  old_trip is some(was)
    and new_trip is some(now)
    and Trip { ..was, set_aside: now.set_aside, looks_right: now.looks_right } == now
}

// ## The secretary's decisions

fn count_as_before(before: State, after: State) -> Bool {
  after.trips.all_changes(before.trips, (_, old_trip, new_trip) => {
    new_trip is none or new_trip?.set_aside == old_trip?.set_aside
  })
}

// Otherwise a trip's driver could wipe the secretary's decision out of the evidence.
fn asides_stay(before: State, after: State) -> Bool {
  after.trips.all_changes(before.trips, (_, old_trip, new_trip) => {
    was = old_trip?.set_aside else return true
    trip = new_trip else return false
    aside = trip.set_aside else return true
    aside.gate_id == was.gate_id and aside.in_line == was.in_line
  })
}

fn no_new_marks(before: State, after: State) -> Bool {
  after.trips.all_changes(before.trips, (_, old_trip, new_trip) => {
    new_trip?.looks_right != true or old_trip?.looks_right == true
  })
}

fn marks_lapse(before: State, after: State) -> Bool {
  after.trips.all_changes(before.trips, (_, old_trip, new_trip) => {
    was = old_trip else return true
    trip = new_trip else return true
    not was.looks_right
      or trip.looks_right == (trip.stay == was.stay and trip.gate_id == was.gate_id)
  })
}

// ## What a trip can say

fn none_in_future(before: State, after: State, now: Minute) -> Bool {
  after.trips.all_new_values(
    before.trips,
    trip => trip.stay,
    stay => stay.joined <= now and (stay.ended() else now) <= now,
  )
}

fn presses_are_true(before: State, after: State, now: Minute) -> Bool {
  after.trips.all_changes(before.trips, (_, old_trip, new_trip) => {
    trip = new_trip else return true
    is_pressed_fairly(old_trip, trip, now)
  })
}

// Whether each pressed time was pressed already and hasn't changed, or is new and is the present
// minute. No change leaves a long wait with a pressed end.
fn is_pressed_fairly(old_trip: Trip?, trip: Trip, now: Minute) -> Bool {
  (stay, presses) = (trip.stay, trip.presses)
  was = old_trip else return not presses.ended and (not presses.joined or stay.joined == now)
  is_same_start = was.presses.joined and stay.joined == was.stay.joined
  is_same_end = was.presses.ended and stay.ending == was.stay.ending
  has_just_ended = was.stay.ending is :waiting and stay.ended() == now
  (not presses.joined or is_same_start)
    and (not presses.ended or is_same_end or has_just_ended)
    and not (presses.ended and stay.is_long() and stay != was.stay)
}

fn sightings_are_true(before: State, after: State, now: Minute) -> Bool {
  after.trips.all_changes(before.trips, (_, old_trip, new_trip) => {
    trip = new_trip else return true
    at = trip.presses.still_here else return true
    is_kept = old_trip?.presses.still_here == at
    if trip.stay.ending is :waiting {
      at == now or is_kept
    } else {
      is_kept and old_trip?.stay == trip.stay
    }
  })
}

fn one_line_at_a_time(before: State, after: State) -> Bool {
  after.trips.all_changes(before.trips, (id, _, new_trip) => {
    trip = new_trip else return true
    others = after.trips_of(after.drivers.get(id) else "")
    others.all(((other_id, other)) => other_id == id or are_apart(trip.stay, other.stay))
  })
}

fn none_is_retyped(before: State, after: State) -> Bool {
  after.trips.all_changes(before.trips, (id, _, new_trip) => {
    trip = new_trip else return true
    others = after.trips_of(after.drivers.get(id) else "")
    others.all(
      ((other_id, other)) => other_id == id or other.set_aside?.in_line.first != trip.stay.joined
    )
  })
}
