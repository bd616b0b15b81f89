// The forms for reporting a trip after the fact, and for correcting one.
import calls
import drafts
import editing { Draft }
import router
import widgets/dialog
import widgets/toasts
import ../../src/port { Listed, Setup }
import ../../src/report { Outcome, Report }
import ../../src/reporting
import ./layout { Field, Shell }
import ./long_wait
import ./offered_day { offered_day }
import ./words

view NewTripScreen() at "/trips/new" in Shell {
  live setup = await Server.port.setup()
  live today = await Server.port.today()
  live offer = offered_day("/trips/new", @today)
  var draft = Draft<Report>.blank().preset((edit new) => {
    new.outcome.set(:entered)
    new.joined_on.set(@offer.day)
    new.ended_on.set(@offer.day)
  })

  var is_last_day_set = false
  var to_confirm: Int? = none

  // No handler runs when a draft is put back, so this goes by the days themselves.
  task notice_last_day {
    restart on @offer.is_begun, @draft.joined_on.value(), @draft.ended_on.value()

    if not @offer.is_begun { @is_last_day_set = false }
    if @draft.joined_on.value() is some(first) and @draft.ended_on.value() != first {
      @is_last_day_set = true
    }
  }

  fn follow_day_of_joining() {
    if not @is_last_day_set and @draft.joined_on.value() is some(day) { @draft.ended_on.set(day) }
  }

  <title>"Report an earlier trip"</title>
  <form
    class="card short-form"
    edits={edit @draft}
    key={1}
    on.submit={
      @to_confirm = none
      await Server.reporting.add(form) catch refusal {
        @to_confirm = long_wait.minutes_in(refusal)
        return
      }
      form.reset()
      go_home("Your trip is saved.")
    }
  >
    <h1>"Report an earlier trip"</h1>
    <drafts.Autosave name="trip"/>
    <ReportFields
      draft={edit @draft}
      setup={@setup}
      on.first_day={follow_day_of_joining()}
      on.last_day={@is_last_day_set = true}
    />
    <footer>
      <button
        type="button"
        on.click={
          form.reset()
          router.push("/")
        }
      >
        "Cancel"
      </button>
      <button class="primary">"Save trip"</button>
    </footer>
    <long_wait.Question minutes={edit @to_confirm}/>
  </form>
}

view CorrectTripScreen(id: Text) at "/trips/{id}/correct" in Shell {
  live setup = await Server.port.setup()
  live saved = await Server.reporting.to_correct(id)
  live decision = calls.deciding_on(@saved.truck)
  var draft = Draft.of(@saved.report)
  var to_confirm: Int? = none

  <title>"Correct your trip"</title>
  <form
    class="card short-form"
    edits={edit @draft}
    key={id}
    on.submit={
      @to_confirm = none
      await Server.reporting.correct(id, form) catch refusal {
        @to_confirm = long_wait.minutes_in(refusal)
        return
      }
      go_home("Your correction is saved.")
    }
  >
    <h1>"Correct your trip"</h1>
    <p class="muted">
      "{words.sources(@saved.truck.stay, @saved.presses)}. A time that you change counts as typed from then on."
    </p>
    <ReportFields draft={edit @draft} setup={@setup} saved={@saved.report}/>
    <footer>
      if @saved.may_delete {
        <button
          type="button"
          class="ghost danger"
          on.click={
            detail = "It will be taken out of the drawings and the evidence."
            if await dialog.confirm(
              "Delete this trip?",
              detail,
              accept: "Delete it",
              is_destructive: true,
            ) {
              await Server.reporting.delete(@decision.seen)
              go_home("Your trip is deleted.")
            }
          }
        >
          "Delete"
        </button>
      }
      <button type="button" on.click={router.push("/")}>"Cancel"</button>
      <button class="primary">"Save trip"</button>
    </footer>
    <long_wait.Question minutes={edit @to_confirm}/>
  </form>
}

action go_home(news: Text) {
  toasts.show(news, kind: :success)
  router.replace("/")
}

view ReportFields(
  edit draft: Draft<Report>,
  setup: Setup,
  saved: Report? = none,
  on.first_day,
  on.last_day,
) {
  live outcome = @draft.outcome.value() else Outcome.entered

  <div class="pair">
    <Choice label="Gate" id={edit @draft.gate_id} list={setup.gates} kept={saved?.gate_id}/>
    <Choice label="Load" id={edit @draft.load_id} list={setup.loads} kept={saved?.load_id}/>
  </div>
  <div class="pair">
    <Field
      label="Day you joined"
      type="date"
      value={edit @draft.joined_on}
      on.input={on.first_day()}
      required
    />
    <Field label="Time you joined" type="time" value={edit @draft.joined_at} required/>
  </div>
  <label>
    "What happened?"
    <select value={edit @draft.outcome}>
      <option value="entered">"I got in"</option>
      <option value="waiting">"I'm still waiting"</option>
      <option value="gave_up">"I gave up and left"</option>
    </select>
  </label>
  if @outcome is not :waiting {
    verb = if @outcome is :entered { "got in" } else { "left" }
    <div class="pair">
      <Field
        label="Day you {verb}"
        type="date"
        value={edit @draft.ended_on}
        on.input={on.last_day()}
        required
      />
      <Field label="Time you {verb}" type="time" value={edit @draft.ended_at} required/>
    </div>
  }
  <small class="muted">"Times are by the port's clock, {setup.port.clock.title}."</small>
}

// `kept` is what the trip already has, which is offered even if it has been retired since.
view Choice(label: Str, edit id: Draft<Text>, list: [Listed], kept: Text?) {
  <div>
    <label>
      {label}
      <select value={edit @id} required>
        <option value="">"Choose…"</option>
        for item in list if not item.is_retired or kept == item.id {
          <option value={item.id}>{item.name}</option>
        }
      </select>
    </label>
  </div>
}
