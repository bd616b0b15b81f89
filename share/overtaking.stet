// What counts as one truck overtaking another. Every drawing and every total goes by this.
import json { Json }
import ./clock { Minute, minutes_per_day, Period }
import ./firm { Leeway }

pub type Ending = waiting | entered(Minute) | gave_up(Minute)

// One truck's time in a line.
pub data Stay { joined: Minute, ending: Ending }
  where match ending {
    :waiting => true
    :entered(minute) | :gave_up(minute) => joined <= minute
  }

pub Ending is Json
pub Stay is Json

// A trip as any member may see it, with no driver. The server gives it a `leeway` for counting.
// That's never sent, since it would show other drivers which times were pressed.
pub data Truck { key id: Text, gate_id: Text, load_id: Text, stay: Stay, leeway: Leeway? = none }

pub Truck is Json { skip leeway }

pub fn Stay.entered(self) -> Minute? {
  if @ending is :entered(minute) { minute } else { none }
}

// When it got in or gave up, or none if it's still waiting.
pub fn Stay.ended(self) -> Minute? {
  match @ending {
    :waiting => none
    :entered(minute) | :gave_up(minute) => minute
  }
}

// Whether it ended more than 24 hours after it began.
pub fn Stay.is_long(self) -> Bool {
  @ended() is some(end) and i128(end) - i128(@joined) > minutes_per_day
}

// Whether it's still waiting after more than 24 hours, so that its driver may have forgotten it.
pub fn Stay.is_overdue(self, now: Minute) -> Bool {
  @ending is :waiting and i128(now) - i128(@joined) > minutes_per_day
}

// How many minutes it lasted, if it was long.
pub fn Stay.long_wait(self) -> Int? {
  if @is_long() { @ended().map(end => end - @joined) } else { none }
}

// Whether it was still waiting once that minute was over.
pub fn Stay.outlasts(self, minute: Minute) -> Bool {
  if @ended() is some(end) { minute < end } else { true }
}

// Whether it was in the line at any time in the period.
pub fn Stay.touches(self, period: Period) -> Bool {
  claim result
    == (period.first <= period.last and @joined <= period.last and match @ending {
      :waiting => true
      :entered(end) | :gave_up(end) => period.first <= end
    })

  max(@joined, period.first) <= min(@ended() else period.last, period.last)
}

// No time is saved that's in the future, so this is only false if the server's clock is put back.
pub spec fn have_happened(trucks: [Truck], now: Minute) -> Bool {
  every truck in trucks { (truck.stay.ended() else truck.stay.joined) <= now }
}

pub fn overtakes(passer: Truck, passed: Truck) -> Bool {
  claim result
    == (passer.gate_id == passed.gate_id
      and passer.stay.joined > passed.stay.joined
      and match (passer.stay.ending, passed.stay.ending) {
        (:entered(_), :waiting) => true
        (:entered(sooner), :entered(later)) => sooner < later
        (:entered(sooner), :gave_up(later)) => sooner < later
        else => false
      })

  if passer.stay.joined <= passed.stay.joined { return false }
  entry = passer.stay.entered() else return false
  passed.stay.outlasts(entry) and passer.gate_id == passed.gate_id
}

// An overtaking happens at the minute that the passing truck gets in.
pub fn Truck.overtakes_within(self, passed: Truck, period: Period) -> Bool {
  claim result
    == (overtakes(self, passed)
      and @stay.ending is :entered(at)
      and period.first <= at <= period.last)

  overtakes(self, passed) and @stay.entered() is some(entry) and period.has(entry)
}

// Whether one driver could have made both. The second may begin in the minute that the first ends.
pub fn are_apart(a: Stay, b: Stay) -> Bool {
  (a.joined < b.joined and not a.outlasts(b.joined))
    or (b.joined < a.joined and not b.outlasts(a.joined))
}

// The accusations that would discredit the association if the port found one in its evidence.
pub proof fn nobody_is_wrongly_accused(a: Truck, b: Truck) {
  // Two trucks aren't each blamed for passing the other, and none for passing itself.
  claim not (overtakes(a, b) and overtakes(b, a))

  // A truck that never got in has passed nobody.
  claim if a.stay.ending is not :entered(_) { not overtakes(a, b) }

  // Nobody is passed by a truck that came after they'd gone.
  claim if b.stay.ended() is some(end) and end <= a.stay.joined { not overtakes(a, b) }

  // A driver can't make evidence out of their own trips.
  claim if are_apart(a.stay, b.stay) { not overtakes(a, b) }
}
