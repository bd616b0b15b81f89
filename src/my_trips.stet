// What a driver sees of their own trips.
import server/backend { Now, User }
import ../share/clock { Minute, minute_of, minutes_per_day, Period }
import ../share/overtaking { have_happened, Truck }
import ./paging { nearest_page }
import ./presses { Presses }
import ./standing { Standing, standing }
import ./state { Member, State, Trip }

// `set_aside` is the secretary's reason, if the trip doesn't count.
pub data OwnTrip { truck: Truck, presses: Presses, standing: Standing, set_aside: Text? }

// `last_wait` is the minutes waited by the last truck to get in, if one has in the past day.
pub data GateNow { key id: Text, waiting: Int, last_wait: Int? }

// `ahead` counts the trucks that joined before the driver's current trip, and are still waiting.
pub data Present { now: Minute, current: OwnTrip?, ahead: Int, gates: List<GateNow> }

export query present(user: User, db: State, at: Now) -> Present {
  claim succeeds == state.is_let_in(user)
  claim if succeeds and result.current is some(own) and have_happened(db.counted(), result.now) {
    own.standing.is_true_to(own.truck, db.counted())
  }

  (me, now) = (state.member(user), minute_of(at))
  current = db.own_trips(me)
    .first_where(((_, trip)) => trip.stay.ending is :waiting)
    .map(((id, trip)) => describe(db, me, id, trip, now))
  Present {
    now,
    ahead: if current is some(own) { still_ahead(db, me, own.truck, now) } else { 0 },
    current,
    gates: db.gates.all().keys().map(id => gate_now(db, me, id, now)),
  }
}

// `until` is when the trip ended, or now if it hasn't.
fn describe(db: State, me: Member, id: Str, trip: Trip, until: Minute) -> OwnTrip {
  spec covers_the_trip = trip.stay.ended() == until
    or trip.stay.ending is :waiting and have_happened(db.counted(), until)
  claim result.truck == trip.timed_truck(id, db.port.allowance)
  claim if covers_the_trip { result.standing.is_true_to(result.truck, db.counted()) }

  (truck, span) =
    (trip.timed_truck(id, db.port.allowance), Period { first: trip.stay.joined, last: until })
  line = db.line(me, trip.gate_id, span)
  proof if covers_the_trip {
    standing.trip_is_enough(truck, db.counted(), span, line, until)
  }

  OwnTrip {
    standing: standing(truck, line, until),
    truck,
    presses: trip.presses,
    set_aside: trip.set_aside?.reason,
  }
}

fn still_ahead(db: State, me: Member, truck: Truck, now: Minute) -> Int {
  db.line(me, truck.gate_id, Period { first: now, last: now })
    .count(other => other.stay.ending is :waiting and other.stay.joined < truck.stay.joined)
}

fn gate_now(db: State, me: Member, id: Str, now: Minute) -> GateNow {
  stays =
    db.line(me, id, Period { first: now - minutes_per_day, last: now }).map(truck => truck.stay)
  entries = stays.filter_map(stay => stay.entered().map(entry => (entry, entry - stay.joined)))
  GateNow {
    id,
    waiting: stays.count(stay => stay.ending is :waiting),
    last_wait: entries.max().map(((_, wait)) => wait),
  }
}

pub data History { trips: List<OwnTrip>, page: Size, page_count: Size }

const page_size = 10

// The trips that have ended, newest first. A page that doesn't exist gives the nearest one.
export query history(user: User, db: State, page: Int) -> History {
  claim succeeds == state.is_let_in(user)
  claim if succeeds {
    every own in result.trips { own.standing.is_true_to(own.truck, db.counted()) }
  }

  me = state.member(user)
  var ended =
    db.own_trips(me).filter_map(((id, trip)) => trip.stay.ended().map(end => (id, trip, end)))
  ended.sort_by(((_, trip, _)) => -trip.stay.joined)
  shown = nearest_page(page, ended.size, page_size)
  trips = ended[shown.start..shown.end].map(((id, trip, end)) => describe(db, me, id, trip, end))
  History { trips, page: shown.number, page_count: shown.count }
}
