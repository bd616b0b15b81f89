// The secretary's view of the trips, which is the only one with their drivers' names.
import calls { Seen }
import time
import server/backend { Now, Staff }
import ../share/clock { Minute, minute_of }
import ../share/overtaking { Truck }
import ./account
import ./paging { nearest_page }
import ./presses { Presses }
import ./state { Concerns, database, State, Trip }

pub type Reason = state.Reason

// All that a decision to set a trip aside depends on.
pub data Case { truck: Truck, set_aside: Text? }

// People choose their names, and may share one, so it's the address that says who this is.
pub data Driver { name: Text, email: Text }

pub data NamedTrip { case: Case, presses: Presses, driver: Driver }

// `trips` joined a line on the seven days up to `last_day`. `overdue` are still waiting after more
// than a day, however long ago they joined, and their drivers may have forgotten them.
pub data Week {
  last_day: time.Date,
  today: time.Date,
  now: Minute,
  trips: List<NamedTrip>,
  overdue: List<NamedTrip>,
}

// These queries read the accounts as well, so they can't take `db`.
export query week(staff: Staff, at: Now, until: time.Date?) -> Week {
  db = database.state()
  (clock, now) = (db.port.clock, minute_of(at))
  last_day = clock.nearest_day(until, now)
  first_day = last_day.plus_days(-6) else panic("nearest_day is long after year 0")
  overdue = db.trips_waiting(staff).filter(((_, trip)) => trip.stay.is_overdue(now))
  Week {
    last_day,
    today: clock.day_of(now),
    now,
    trips: db.trips_joined(staff, clock.days(first_day, last_day))
      .map(((id, trip)) => named(db, staff, id, trip)),
    overdue: overdue.map(((id, trip)) => named(db, staff, id, trip)),
  }
}

export query one(staff: Staff, id: Text) -> NamedTrip {
  db = database.state()
  named(db, staff, id, db.any_trip(staff, id))
}

// All that a decision that a doubtful trip looks right depends on.
pub data Doubtful { case: Case, concerns: Concerns }
pub data Entry { doubtful: Doubtful, driver: Driver }

// One page of "To check". `total` counts the entries on all of them.
pub data Checklist { entries: List<Entry>, total: Size, page: Size, page_count: Size }

const page_size = 20

// A page that doesn't exist gives the nearest one.
export query to_check(staff: Staff, page: Int) -> Checklist {
  db = database.state()
  doubtful = db.to_check(staff)
  shown = nearest_page(page, doubtful.size, page_size)
  entries = doubtful[shown.start..shown.end].map(it => {
    NamedTrip { case, driver, .. } = named(db, staff, it.id, it.trip)
    Entry { doubtful: Doubtful { case, concerns: it.concerns }, driver }
  })

  Checklist { entries, total: doubtful.size, page: shown.number, page_count: shown.count }
}

fn named(db: State, staff: Staff, id: Str, trip: Trip) -> NamedTrip {
  driver_id = db.driver_of(staff, id)
  member = database.members().get(driver_id) else panic("an account that was used is never removed")
  driver = Driver { name: account.name_of(db, driver_id), email: member.name }
  NamedTrip { case: case_of(id, trip), presses: trip.presses, driver }
}

fn case_of(id: Str, trip: Trip) -> Case {
  Case { truck: trip.truck(id), set_aside: trip.set_aside?.reason }
}

// Takes a trip out of the drawings and the totals. Its driver is shown the reason.
export mutation set_aside(staff: Staff, edit db: State, at: Now, seen: Seen<Case>, reason: Reason) {
  decide(edit db, staff, at, seen, reason)
}

export mutation count_again(staff: Staff, edit db: State, at: Now, seen: Seen<Case>) {
  decide(edit db, staff, at, seen, none)
}

// Takes a trip out of "To check".
export mutation looks_right(staff: Staff, edit db: State, seen: Seen<Doubtful>) {
  id = seen.value.case.truck.id
  case = case_of(id, db.any_trip(staff, id))
  seen.check_unchanged(Doubtful { case, concerns: db.concerns(staff, id) })
  db.mark_as_right(staff, id)
}

fn decide(edit db: State, staff: Staff, at: Now, seen: Seen<Case>, reason: Reason?) {
  id = seen.value.truck.id
  seen.check_unchanged(case_of(id, db.any_trip(staff, id)))
  db.set_aside(staff, id, reason, minute_of(at))
}
