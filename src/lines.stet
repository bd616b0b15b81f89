// One gate's line on one day, for drawing. It says which trips are the caller's, and no more.
import calls
import time
import server/backend { Now, User }
import ../share/clock { Minute, minute_of, Period }
import ../share/overtaking { Truck }
import ./standing { Standing, standing }
import ./state { Member, State }
import ./totals { Totals, totals_of }
import ./waits { span_of, waits_in }

pub data Drawn { truck: Truck, standing: Standing, is_mine: Bool }

// `trucks` has those that were in the line at any time that day, in the order that they joined.
pub data Line {
  gate_id: Text,
  day: time.Date,
  today: time.Date,
  now: Minute,
  period: Period,
  trucks: List<Drawn>,
  totals: Totals,
}

// It's none if no gate has been listed. A day that hasn't come yet gives today.
export query on_day(user: User, db: State, at: Now, gate: Text?, day: time.Date?) -> Line? {
  (me, clock, now) = (state.member(user), db.port.clock, minute_of(at))
  gate_id = if gate is some(id) { id } else { try usual_gate(db, me) }
  if not db.gates.has(gate_id) { fail calls.not_found("There's no such gate.") }
  (shown, today) = (clock.nearest_day(day, now), clock.day_of(now))
  period = clock.days(shown, shown)

  // A truck's standing covers its whole trip, which may reach into other days.
  line = db.line(me, gate_id, span_of(db.line(me, gate_id, period), now))
  waits = waits_in(line, period, now)
  trucks = waits.map(wait => Drawn {
    truck: wait.truck,
    standing: standing(wait.truck, line, now),
    is_mine: db.is_own(me, wait.truck.id),
  })

  Line { gate_id, day: shown, today, now, period, trucks, totals: totals_of(waits, period) }
}

// Where the member last joined, or else the first gate that's in use.
fn usual_gate(db: State, me: Member) -> Text? {
  if db.own_trips(me).max_by(((_, trip)) => trip.stay.joined) is some((_, trip)) {
    return trip.gate_id
  }

  db.gates.all().to_list().min_by(((_, gate)) => gate.is_retired).map(((id, _)) => id)
}
