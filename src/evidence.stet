// The totals that the association takes to the port. Nothing here is about any one trip.
import calls
import time
import server/backend { Now, User }
import ../share/clock { Minute, minute_of, Period }
import ./state { Member, State }
import ./totals { Passes, passes_by_load, Totals, totals_of }
import ./waits { span_of, Wait, waits_in }

pub data LoadTotals { key id: Text, totals: Totals, passes: Passes }
pub data GateTotals { key id: Text, totals: Totals }

// `loads` has every kind, in the order that they're listed.
pub data Evidence {
  from: time.Date,
  to: time.Date,
  now: Minute,
  totals: Totals,
  loads: List<LoadTotals>,
  gates: List<GateTotals>,
  set_aside: Int,
}

const usual_days = 7
const most_days = 92

// With no gate, it covers them all. The result says which days it covers, since it leaves out the
// future, and the start of a period that's too long.
export query report(
  user: User,
  db: State,
  at: Now,
  gate_id: Text?,
  from: time.Date?,
  to: time.Date?,
) -> Evidence {
  (me, clock, now) = (state.member(user), db.port.clock, minute_of(at))
  if gate_id is some(id) and not db.gates.has(id) { fail calls.not_found("There's no such gate.") }
  (first_day, last_day) = days_covered(from, to, today: clock.day_of(now))
  period = clock.days(first_day, last_day)

  var waits = List<Wait>(), gates = List<GateTotals>()
  for id in db.gates.all().keys().filter(it => gate_id is none or gate_id == it) {
    at_gate = waits_at(db, me, id, period, now)
    gates.push(GateTotals { id, totals: totals_of(at_gate, period) })
    waits.append(at_gate)
  }

  Evidence {
    from: first_day,
    to: last_day,
    now,
    totals: totals_of(waits, period),
    loads: by_load(db, waits, period),
    set_aside: gates.sum(gate => db.count_set_aside(me, gate.id, period)),
    gates,
  }
}

fn days_covered(from: time.Date?, to: time.Date?, today: time.Date) -> (time.Date, time.Date) {
  end = (to else today).day_number()
  start = from?.day_number() else end - usual_days + 1
  last = max(start, end).clamp(0, today.day_number())
  first = min(start, end).clamp(last - most_days + 1, last)
  (time.Date.from_day_number(first), time.Date.from_day_number(last))
}

// A truck's turn depends on all that has happened since it joined, which may be before the period.
fn waits_at(db: State, me: Member, gate_id: Str, period: Period, now: Minute) -> List<Wait> {
  at_start = db.line(me, gate_id, Period { first: period.first, last: period.first })
  since = span_of(at_start, period.first).first
  waits_in(db.line(me, gate_id, Period { first: since, last: period.last }), period, now)
}

fn by_load(db: State, waits: [Wait], period: Period) -> List<LoadTotals> {
  ids = db.loads.all().keys()
  passes = passes_by_load(waits, ids, db.port.clock)
  List.filled_by(ids.size, i => LoadTotals {
    id: ids[i],
    totals: totals_of(waits.filter(wait => wait.truck.load_id == ids[i]), period),
    passes: passes[i],
  })
}
