// What the server's clock vouches for in a trip. Only its driver and the secretary are told.
import ../share/clock { Minute }
import ../share/firm { Allowance, Leeway }
import ../share/overtaking { Stay }

// Which of its times came from a button. Any other is typed. `still_here` is when its driver last
// said so, and is only kept while the truck is waiting.
pub data Presses { joined: Bool = false, ended: Bool = false, still_here: Minute? = none }

// What's left of them once a trip that said `was` says `now`.
pub fn Presses.after_correction(self, was: Stay, now: Stay) -> Presses {
  Presses {
    joined: @joined and now.joined == was.joined,
    ended: @ended and now.ending == was.ending and not now.is_long(),
    still_here: if now.ending is :waiting { @still_here } else { none },
  }
}

pub fn Presses.leeway(self, allowance: Allowance) -> Leeway {
  Leeway {
    joined: if @joined { 0 } else { allowance },
    ended: if @ended { 0 } else { allowance },
    still_here: @still_here,
  }
}

// Whether `real` is what might have happened to a truck that was reported so. One that's still
// waiting may have left at any time, but not before its driver last said that it was there.
pub spec fn Presses.permit(self, reported: Stay, real: Stay, allowance: Allowance) -> Bool {
  is_near(real.joined, reported.joined, @joined, allowance)
    and match (reported.ending, real.ending) {
      (:entered(said), :entered(end)) | (:gave_up(said), :gave_up(end)) =>
        is_near(end, said, @ended, allowance)
      (:waiting, :waiting) => true
      (:waiting, :entered(end)) | (:waiting, :gave_up(end)) => (@still_here else end) <= end
      else => false
    }
}

spec fn is_near(real: Minute, said: Minute, is_pressed: Bool, allowance: Allowance) -> Bool {
  real == said or not is_pressed and said - allowance <= real <= said + allowance
}
