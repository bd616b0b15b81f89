// Who may see and change which trips. State's `trips` and `drivers` are private, so every query
// and mutation has to come through these functions.
part of state

// Someone whom the secretary has let in. Only this module can make one, so code that needs one
// can't skip the check, or ask as someone else.
pub check Member { pub readonly id: Text, pub readonly is_secretary: Bool }

// The claims go by this, and not by the check below.
pub spec fn is_let_in(user: User) -> Bool { user.role >= Role.driver.rank() }

pub fn member(user: User) -> Member { let_through(user.id, user.role) }

// The member who is making this change.
pub fn author(tx: saved_state.Tx) -> Member { let_through(tx.user_id, tx.role) }

fn let_through(id: Str, rank: Int) -> Member {
  if rank < Role.driver.rank() {
    fail calls.forbidden("The secretary hasn't let you in yet.").with_code("not_let_in")
  }

  Member { id, is_secretary: rank >= Role.secretary.rank() }
}

// ## What every member sees

// Every trip that isn't set aside. The claims about drawings and totals are in terms of this.
pub spec fn State.counted(self) -> List<Truck> { counted_in(@trips, @port.allowance) }

// The trucks that count, and were in a gate's line at some time in the period.
pub fn State.line(self, _member: Member, gate_id: Str, period: Period) -> List<Truck> {
  claim is_permutation(
    result,
    @counted().filter(truck => truck.gate_id == gate_id and truck.stay.touches(period)),
  )

  line_in(@trips, @port.allowance, gate_id, period)
}

// How many trips were set aside that said they were in a gate's line at some time in the period.
pub spec fn State.set_aside_at(self, gate_id: Str, period: Period) -> Int {
  @trips.entries().count(((_, trip)) => is_set_aside_in(trip, gate_id, period))
}

pub fn State.count_set_aside(self, _member: Member, gate_id: Str, period: Period) -> Int {
  claim result == @set_aside_at(gate_id, period)

  set_aside_in(@trips, gate_id, period)
}

// ## A driver's own trips

// By id, including those that are set aside.
pub fn State.own_trips(self, owner: Member) -> List<(Text, Trip)> { @trips_of(owner.id) }

// Someone else's trip gets the same answer as one that doesn't exist.
pub fn State.own_trip(self, owner: Member, id: Str) -> Trip {
  claim succeeds == (@drivers.row(id) == owner.id and @trips.row(id) is not none)

  if @drivers.get(id) == owner.id and @trips.get(id) is some(trip) { return trip }
  fail calls.not_found("That isn't one of your trips. It may have been deleted.")
}

pub fn State.waiting_trip(self, owner: Member, id: Str) -> Trip {
  trip = @own_trip(owner, id)
  if trip.stay.ending is not :waiting { fail calls.invalid("That trip has already ended.") }
  trip
}

// Saves a trip in the name of whoever is making the change.
pub fn State.add_trip(edit self, edit tx: saved_state.Tx, take trip: Trip, confirmed: Int?) {
  claim if succeeds { is_agreed(trip.stay, confirmed) }

  check_confirmed(trip.stay, confirmed)

  // Every driver is sent this, so it leaves out the 14 digits that say when it was made.
  id = Text(tx.new_id()[14..])
  @drivers.insert(id, author(tx).id)
  @trips.insert(id, trip)
}

// When a wait ended. A pressed end has no minute, so that it can only be the server's own.
pub type End = pressed_now | typed(Minute)

pub fn State.end_trip(
  edit self,
  tx: saved_state.Tx,
  id: Str,
  got_in: Bool,
  end: End,
  confirmed: Int?,
) {
  claim if succeeds {
    @trips.row(id) is some(trip) and is_agreed(trip.stay, confirmed)
  }

  (saved, now) = (@waiting_trip(author(tx), id), minute_of(tx.now))
  ended_at = if end is :typed(minute) { minute } else { now }
  stay = waited_until(saved.stay.joined, ended_at, got_in, now)
  check_confirmed(stay, confirmed)
  presses = Presses {
    joined: saved.presses.joined,
    ended: end is :pressed_now and not stay.is_long(),
  }

  @trips.put(id, Trip { ..saved, stay, presses, looks_right: false })
}

pub fn State.correct_trip(edit self, tx: saved_state.Tx, truck: Truck, confirmed: Int?) {
  claim if succeeds and (old @trips).row(truck.id) is some(was) {
    is_agreed(truck.stay, confirmed)
      or was.stay.joined == truck.stay.joined and was.stay.ended() == truck.stay.ended()
  }

  saved = @own_trip(author(tx), truck.id)
  if saved.stay.joined != truck.stay.joined or saved.stay.ended() != truck.stay.ended() {
    check_confirmed(truck.stay, confirmed)
  }

  @trips.put(truck.id, Trip {
    ..saved,
    presses: saved.presses.after_correction(saved.stay, truck.stay),
    gate_id: truck.gate_id,
    load_id: truck.load_id,
    stay: truck.stay,
    looks_right: saved.looks_right and saved.stay == truck.stay and saved.gate_id == truck.gate_id,
  })
}

// `confirmed` is the length, in minutes, that the driver was told and said was right.
fn check_confirmed(stay: Stay, confirmed: Int?) {
  if stay.long_wait() is some(minutes) and confirmed != minutes {
    fail confirming.question(minutes)
  }
}

spec fn is_agreed(stay: Stay, confirmed: Int?) -> Bool {
  end = stay.ended() else return true
  end - stay.joined <= 24 * 60 or confirmed is some(minutes) and minutes == end - stay.joined
}

pub fn State.confirm_waiting(edit self, tx: saved_state.Tx, id: Str) {
  // The press is all that changes.
  claim identical(self, State { ..old self, trips: @trips })
  claim every other: Text {
    match ((old @trips).row(other), @trips.row(other)) {
      (some(was), some(now)) => Trip {
        ..now,
        presses: Presses { ..now.presses, still_here: was.presses.still_here },
      } == was
      (was, now) => was is none and now is none
    }
  }

  var trip = @waiting_trip(author(tx), id)
  trip.presses.still_here = minute_of(tx.now)
  @trips.put(id, trip)
}

pub fn State.delete_trip(edit self, tx: saved_state.Tx, id: Str) {
  if @own_trip(author(tx), id).set_aside is not none {
    fail calls.invalid("The secretary has set this trip aside, so it can't be deleted.")
  }

  @trips.remove(id)
  @drivers.remove(id)
}

// ## The secretary

// Nothing else tells anyone who made a trip that isn't their own.
pub fn State.driver_of(self, _secretary: Staff, id: Str) -> Text {
  @drivers.get(id) else panic("each trip has a driver")
}

// Whether `roll` has the driver of each of these trucks just once, and nobody else.
spec fn State.is_roll_of(self, trucks: [Truck], roll: [Text]) -> Bool {
  roll.all_distinct(id => id)
    and (every truck in trucks { @drivers.row(truck.id) is some(id) and roll.has(id) })
    and every id in roll {
      any truck in trucks { @drivers.row(truck.id) == id }
    }
}

// Whether just that many different drivers made these trucks' trips.
pub spec fn State.has_drivers(self, trucks: [Truck], count: Int) -> Bool {
  opaque

  any roll: List<Text> { @is_roll_of(trucks, roll) and roll.size == count }
}

// How many different drivers made these trucks' trips. Nobody but the secretary is told, since
// "2 trips by 1 driver" names the maker of one trip to whoever recognized the other's truck.
pub fn State.count_drivers(self, asker: Member, trucks: [Truck]) -> Int? {
  claim (result is not none) == asker.is_secretary
  claim if result is some(count) { @has_drivers(trucks, count) and count <= trucks.size }

  if not asker.is_secretary { return none }
  roll = Set.of(trucks.map(truck => @drivers.get(truck.id) else panic("each trip has a driver")))
  prove @is_roll_of(trucks, roll.keys())
  roll.size
}

pub fn State.any_trip(self, _secretary: Staff, id: Str) -> Trip {
  @trips.get(id) else fail calls.not_found("There's no such trip. Its driver may have deleted it.")
}

pub fn State.trips_joined(self, _secretary: Staff, period: Period) -> List<(Text, Trip)> {
  @trips.all_by(it => it.joined).from(period.first).through(period.last).to_list()
}

pub fn State.trips_waiting(self, _secretary: Staff) -> List<(Text, Trip)> {
  @trips.all_by(it => it.waiting).to_list()
}

pub fn State.mark_as_right(edit self, secretary: Staff, id: Str) {
  // All that a drawing or a total goes by stays as it was.
  claim identical(self, State { ..old self, trips: @trips })
  claim every other: Text {
    match ((old @trips).row(other), @trips.row(other)) {
      (some(was), some(now)) => now.truck(other) == was.truck(other)
        and now.set_aside == was.set_aside
        and now.presses == was.presses
      (was, now) => was is none and now is none
    }
  }

  saved = @any_trip(secretary, id)
  @trips.put(id, Trip { ..saved, looks_right: true })
}

// With no reason, the trip counts again.
pub fn State.set_aside(edit self, secretary: Staff, id: Str, reason: Reason?, now: Minute) {
  // No evidence so far loses a trip without saying so, or says so of one that it never had.
  claim if succeeds
      and reason is not none
      and (old @trips).row(id) is some(was)
      and was.set_aside is none {
    every gate_id: Text, period: Period {
      if period.first <= now and (was.stay.ended() else was.stay.joined) <= now {
        (@trips.row(id) is some(trip) and is_set_aside_in(trip, gate_id, period))
          == (was.gate_id == gate_id and was.stay.touches(period))
      }
    }
  }

  claim if succeeds
      and reason is not none
      and (old @trips).row(id) is some(was)
      and was.set_aside is none {
    @trips.row(id)?.set_aside?.in_line.first == was.stay.joined
  }

  saved = @any_trip(secretary, id)
  @trips.put(id, Trip { ..saved, set_aside: reason.map(why => set_aside_for(saved, why, now)) })
}

// A trip that's already set aside only gets a new reason.
fn set_aside_for(trip: Trip, reason: Reason, now: Minute) -> SetAside {
  if trip.set_aside is some(earlier) { return SetAside { ..earlier, reason } }
  first = trip.stay.joined
  in_line = Period { first, last: trip.stay.ended() else max(first, now) }
  SetAside { reason, gate_id: trip.gate_id, in_line }
}

// ## Lemmas

pub proof fn same_drivers(db: State, trucks: [Truck], reordered: [Truck], count: Int) {
  require db.has_drivers(trucks, count) and is_permutation(trucks, reordered)
  claim db.has_drivers(reordered, count)

  prove every truck in trucks { reordered.has(truck) }
  prove every truck in reordered { trucks.has(truck) }
  prove every roll: List<Text> {
    if db.is_roll_of(trucks, roll) { db.is_roll_of(reordered, roll) }
  }
}

// Some of the trucks have no more drivers than all of them do.
pub proof fn fewer_drivers(db: State, part: [Truck], of_part: Int, whole: [Truck], of_whole: Int) {
  require db.has_drivers(part, of_part) and db.has_drivers(whole, of_whole)
  require every truck in part { whole.has(truck) }
  claim of_part <= of_whole

  prove every few: List<Text>, many: List<Text> {
    if db.is_roll_of(part, few) and db.is_roll_of(whole, many) { few.size <= many.size }
  } by {
    if db.is_roll_of(part, few) and db.is_roll_of(whole, many) { pigeonhole(few, id => id, many) }
  }
}
