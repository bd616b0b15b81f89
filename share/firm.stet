// Which overtakings stand even if drivers misremember their times, or forget to say that they left.
import ./clock { Minute }
import ./overtaking { overtakes, Truck }

// How many minutes a typed time may be off, either way.
pub type Allowance = Int where 0 <= it <= 60, "Enter a whole number of minutes from 0 to 60."

// How far each of a truck's times may be off, and its driver's last "I'm still here".
pub data Leeway { joined: Allowance, ended: Allowance, still_here: Minute? }

// The minute until which it was surely in line, or none if it never was.
pub fn surely_until(truck: Truck) -> i128? {
  leeway = try truck.leeway
  if truck.stay.ended() is some(end) {
    i128(end) - leeway.ended
  } else {
    i128(try leeway.still_here)
  }
}

pub fn firmly_overtakes(passer: Truck, passed: Truck) -> Bool {
  claim result
    == (passer.gate_id == passed.gate_id
      and passer.leeway is some(theirs)
      and passed.leeway is some(ours)
      and passer.stay.joined - theirs.joined > passed.stay.joined + ours.joined
      and passer.stay.ending is :entered(entry)
      and match passed.stay.ending {
        :waiting => ours.still_here is some(seen) and entry + theirs.ended < seen
        :entered(end) | :gave_up(end) => entry + theirs.ended < end - ours.ended
      })

  if not overtakes(passer, passed) { return false }
  theirs = passer.leeway else return false
  ours = passed.leeway else return false
  entry = passer.stay.entered() else return false
  until = surely_until(passed) else return false
  i128(passer.stay.joined) - theirs.joined > i128(passed.stay.joined) + ours.joined
    and i128(entry) + theirs.ended < until
}

// Which overtakings some figures count.
pub table Basis | title: Str {
  reported      | "All overtakings"
  firm          | "Firm only"
}

// Whether it counts this overtaking, given that it is one.
pub fn Basis.keeps(self, passer: Truck, passed: Truck) -> Bool {
  self is :reported or firmly_overtakes(passer, passed)
}
