// Asks a driver to confirm a long wait.
import calls { CallError }
import widgets/dialog
import ../../share/confirming
import ./words

// Returns the minutes to confirm, or none if the driver declines. Any other refusal is passed on.
pub fn ask(refusal: CallError) -> Int? {
  minutes = confirming.minutes_in(refusal) else fail refusal
  is_right = await dialog.confirm(
    "Did you really wait {words.long_length(minutes)}?",
    "If not, correct the days and the times. One wrong wait could cast doubt on all our figures.",
    accept: "Yes, save it",
    decline: "No, go back",
  )
  if is_right { minutes } else { none }
}
