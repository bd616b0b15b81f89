// Asks a driver to confirm a long wait.
import calls { CallError }
import widgets/dialog
import ../../share/confirming
import ./words

fn title(minutes: Int) -> Text { "Did you really wait {words.long_length(minutes)}?" }

const detail =
  "If not, correct the days and the times. One wrong wait could cast doubt on all our figures."

const yes = "Yes, save it"
const no = "No, go back"

// The length that the server wants confirmed. Any other refusal is passed on.
fn minutes_in(refusal: CallError) -> Int { confirming.minutes_in(refusal) else fail refusal }

// For a press. Returns the minutes to confirm, or none if the driver declines.
pub fn ask(refusal: CallError) -> Int? {
  minutes = minutes_in(refusal)
  if await dialog.confirm(title(minutes), detail, accept: yes, decline: no) {
    minutes
  } else {
    none
  }
}

// For a form that's typed in. Yes sends the form again, with `confirmed`. A second call in the
// same submit won't do, since after one refusal the page warns that its text may not be saved.
// The form has to make its own call too, since a closure can't be given `form`.
pub helper form_question() {
  pub var minutes: Int? = none

  pub fn open(refusal: CallError) { @minutes = minutes_in(refusal) }
  pub fn close() { @minutes = none }
}

// This goes inside the form.
pub view Question(question: form_question) {
  length = question.minutes else return

  <dialog.AlertDialog class="confirm" aria-label={title(length)} on.close={question.close()}>
    <h2>{title(length)}</h2>
    <p>{detail}</p>
    <div class="confirm-buttons">
      <button type="button" on.click={question.close()}>{no}</button>
      <button class="primary" name="confirmed" value="{length}">{yes}</button>
    </div>
  </dialog.AlertDialog>
}
