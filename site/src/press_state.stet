// Where the driver's last press has got to, and how that can change. There's only one at a time.
import ../../share/buttons { Button }
import ../../share/clock { Minute }

pub data Press { button: Button, minute: Minute, nonce: Int }

// A press that didn't get through. It may be saved if any try at it went unanswered.
pub data Kept { press: Press, may_be_saved: Bool }

pub type PressState =
  | idle
  | sending(Press)
  | kept(Kept)              // Its driver has to save it or drop it.
  | kept_and_sending(Kept)  // They can't until that call ends.

pub type Event =
  | sent(Press)
  | saved
  | refused
  | failed(press: Press, is_uncertain: Bool)
  | took_too_long
  | forgotten  // It was dropped, or turned out to have got through.

pub fn PressState.kept_press(self) -> Kept? {
  if self is :kept(kept) | :kept_and_sending(kept) { kept } else { none }
}

pub fn PressState.after(self, event: Event) -> PressState {
  match (event, self) {
    (:sent(press), :idle | :sending(_)) => :sending(press)
    (:sent(_), :kept(kept) | :kept_and_sending(kept)) => :kept_and_sending(kept)

    (:saved, _) => :idle

    (:refused, :idle | :sending(_)) => :idle
    (:refused, :kept(kept) | :kept_and_sending(kept)) => :kept(kept)

    (:failed(press, is_uncertain), _) =>
      :kept(Kept { press, may_be_saved: is_uncertain or @kept_press()?.may_be_saved == true })

    (:took_too_long, :sending(press)) => :kept_and_sending(Kept { press, may_be_saved: false })

    (:forgotten, :kept(_)) => :idle
    (:forgotten, :kept_and_sending(kept)) => :sending(kept.press)

    (:took_too_long | :forgotten, _) => self
  }
}
