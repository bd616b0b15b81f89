// The day that the form for an earlier trip starts on.
import drafts
import storage
import time

// It's today, unless the form at `path` has a draft. That only goes straight back into a form that
// offers the day that it began with. If this guesses wrong, the draft waits for "Continue here".
pub helper offered_day(path: Str, today: time.Date) {
  live remembered = storage.slot<time.Date?>("day offered", none, shows_notice: false)
  pub live is_begun = drafts.all.any(draft => draft.path == path and fills_the_form(draft))
  pub live day = if @is_begun { @remembered.value else today } else { today }

  task remember {
    run while not @is_begun
    restart on today

    @remembered.set(today)
  }
}

// Whether it's in this tab's form or on its way there, and not just listed above it.
fn fills_the_form(draft: drafts.Summary) -> Bool {
  not draft.can_continue and draft.status is not :elsewhere | :sending_elsewhere | :may_be_saved
}
