// All that decides the two days in the form for an earlier trip. A correction has none of this.
//
// 1. A fresh form offers today for both, and moves on at midnight.
// 2. Once it's begun it has a draft, which only goes straight back into a form that offers the day
//    that the draft began with. So the device remembers that day, and goes on offering it. If it
//    remembers the wrong one, the draft waits for "Continue here".
// 3. The last day follows the day of joining, until the driver sets it.
// 4. A draft that's put back doesn't say whether they did. So the last day also stops following
//    once the two differ, until the form is fresh again.
import drafts
import editing { Draft }
import storage
import time
import ../../src/port { Setup }
import ../../src/report { Report }
import ./report_fields { DayField, ReportFields }

// Rules 1 and 2, for the form at `path`, which presets both its days to `day`.
pub helper offered_day(path: Str, today: time.Date) {
  live remembered = storage.slot<time.Date?>("day offered", none, shows_notice: false)
  pub live is_begun = drafts.all.any(draft => draft.path == path and is_in_this_tab(draft))
  pub live day = if @is_begun { @remembered.value else today } else { today }

  task remember {
    run while not @is_begun
    restart on today

    @remembered.set(today)
  }
}

// Whether the draft is in this tab's form or on its way there, and not just listed above it.
fn is_in_this_tab(draft: drafts.Summary) -> Bool {
  not draft.can_continue and draft.status is not :elsewhere | :sending_elsewhere | :may_be_saved
}

// Rules 3 and 4.
pub view FieldsWithFollowingDay(edit draft: Draft<Report>, setup: Setup, offer: offered_day) {
  var is_following = true

  fn hear_change(field: DayField) {
    if field is :last { @is_following = false }
    if @is_following and @draft.joined_on.value() is some(day) { @draft.ended_on.set(day) }
  }

  task compare_days {
    restart on offer.is_begun, @draft.joined_on.value(), @draft.ended_on.value()

    if not offer.is_begun { @is_following = true }
    if @draft.joined_on.value() is some(first) and @draft.ended_on.value() != first {
      @is_following = false
    }
  }

  <ReportFields draft={edit @draft} setup={setup} on.day={hear_change(value)}/>
}
