// What the server's clock vouches for in a trip. Only its driver and the secretary are told.
import ../share/clock { Minute }
import ../share/firm { Allowance, Leeway }
import ../share/overtaking { Stay }

// Which of its times came from a button. Any other is typed. `still_here` is when its driver last
// said so, and is only kept while the truck is waiting.
pub data Presses { joined: Bool = false, ended: Bool = false, still_here: Minute? = none }

// What's left of them once a trip that said `was` says `now`.
pub fn Presses.after_correction(self, was: Stay, now: Stay) -> Presses {
  Presses {
    joined: @joined and now.joined == was.joined,
    ended: @ended and now.ending == was.ending and not now.is_long(),
    still_here: if now.ending is :waiting { @still_here } else { none },
  }
}

pub fn Presses.leeway(self, allowance: Allowance) -> Leeway {
  Leeway {
    joined: if @joined { 0 } else { allowance },
    ended: if @ended { 0 } else { allowance },
    still_here: @still_here,
  }
}
