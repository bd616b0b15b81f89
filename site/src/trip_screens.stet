// The forms for reporting a trip after the fact, and for correcting one.
import calls
import drafts
import editing { Draft }
import router
import widgets/dialog
import widgets/toasts
import ../../src/port
import ../../src/report { Report }
import ../../src/reporting
import ./form_days { FieldsWithFollowingDay, offered_day }
import ./layout { Shell }
import ./long_wait
import ./parts { only_record }
import ./report_fields { ReportFields }
import ./words

view NewTripScreen() at "/trips/new" in Shell {
  live setup = await Server.port.setup()
  live today = await Server.port.today()
  live offer = offered_day("/trips/new", @today)
  var draft = Draft<Report>.blank().preset((edit new) => {
    new.outcome.set(:entered)
    new.joined_on.set(@offer.day)
    new.ended_on.set(@offer.day)
  })

  live question = long_wait.form_question()

  <title>"Report an earlier trip"</title>
  <form
    class="card short-form"
    edits={edit @draft}
    key={only_record}
    on.submit={
      @question.close()
      await Server.reporting.add(form) catch refusal { return @question.open(refusal) }
      form.reset()
      go_home("Your trip is saved.")
    }
  >
    <h1>"Report an earlier trip"</h1>
    <drafts.Autosave name="trip"/>
    <FieldsWithFollowingDay draft={edit @draft} setup={@setup} offer={@offer}/>
    <footer>
      <button
        type="button"
        on.click={
          form.reset()
          router.push("/")
        }
      >
        "Cancel"
      </button>
      <button class="primary">"Save trip"</button>
    </footer>
    <long_wait.Question question={@question}/>
  </form>
}

view CorrectTripScreen(id: Text) at "/trips/{id}/correct" in Shell {
  live setup = await Server.port.setup()
  live saved = await Server.reporting.to_correct(id)
  live decision = calls.deciding_on(@saved.truck)
  var draft = Draft.of(@saved.report)
  live question = long_wait.form_question()

  <title>"Correct your trip"</title>
  <form
    class="card short-form"
    edits={edit @draft}
    key={id}
    on.submit={
      @question.close()
      await Server.reporting.correct(id, form) catch refusal { return @question.open(refusal) }
      go_home("Your correction is saved.")
    }
  >
    <h1>"Correct your trip"</h1>
    <p class="muted">
      "{words.sources(@saved.truck.stay, @saved.presses)}. A time that you change counts as typed from then on."
    </p>
    <ReportFields draft={edit @draft} setup={@setup} saved={@saved.report}/>
    <footer>
      if @saved.may_delete {
        <button
          type="button"
          class="ghost danger"
          on.click={
            detail = "It will be taken out of the drawings and the evidence."
            if await dialog.confirm(
              "Delete this trip?",
              detail,
              accept: "Delete it",
              is_destructive: true,
            ) {
              await Server.reporting.delete(@decision.seen)
              go_home("Your trip is deleted.")
            }
          }
        >
          "Delete"
        </button>
      }
      <button type="button" on.click={router.push("/")}>"Cancel"</button>
      <button class="primary">"Save trip"</button>
    </footer>
    <long_wait.Question question={@question}/>
  </form>
}

action go_home(news: Text) {
  toasts.show(news, kind: :success)
  router.replace("/")
}
