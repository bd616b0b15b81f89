// Keeps the minute of a press that doesn't get through, until its driver saves it or drops it.
// Pressing again instead would give a late time, which would count as exact.
import calls { CallError }
import widgets/toasts
import ../../share/buttons { Button, time_to_try }
import ../../share/overtaking { Truck }
import ../../src/port { Setup }
import ../../src/reporting
import ./long_wait
import ./port_time
import ./press_state { Event, Kept, Press, PressState }
import ./words

pub fn just_now(take button: Button) -> Press {
  Press { button, minute: port_time.now(), nonce: Random.below(1 << 50) }
}

var state = PressState.idle

// Nothing else changes `state`.
fn note(event: Event) { @state = @state.after(event) }

// While this is true, none of the three buttons may be pressed.
pub live is_holding = @state is not :idle

// A call that waits behind an unanswered one is never sent late, but only fails when that one does.
task stop_waiting {
  run while @state is :sending(_)

  await sleep(time_to_try + 1s)
  note(:took_too_long)
}

pub type Outcome = saved | kept | declined

// If the press ends a long wait, its driver is asked, and `call` is made again with the minutes
// that they confirmed. Any other refusal is passed on.
pub fn send(press: Press, call: fn(Int?) fails CallError) -> Outcome {
  await send_once(press, () => await call(none)) catch refusal {
    confirmed = await long_wait.ask(refusal) else return :declined
    await send_once(press, () => await call(confirmed))
  }
}

fn send_once(press: Press, call: fn() fails CallError) -> Outcome {
  note(:sent(press))
  await calls.with_timeout(time_to_try, () => {
    await call() catch error {
      // This answer is about the last try at the same call, which is now sure not to be saved.
      if error.code != "write_canceled" { fail error }
      await call()
    }
  }) catch error {
    if error.kind is :invalid | :forbidden | :not_found {
      note(:refused)
      fail error
    }

    note(:failed(press, is_uncertain: error.kind is :uncertain))
    return :kept
  }

  note(:saved)
  :saved
}

// `trucks` are the driver's own, as the screen has them.
pub view LostPress(setup: Setup, trucks: [Truck]) {
  task forget_once_saved {
    run while @state.kept_press()?.press is some(press)
      and trucks.any(it => press.button.is_saved_in(it, press.minute))

    note(:forgotten)
  }

  if @state.kept_press() is some(kept) {
    <SaveOrDrop kept={kept} is_sending={@state is :kept_and_sending(_)} setup={setup}/>
  }
}

view SaveOrDrop(kept: Kept, is_sending: Bool, setup: Setup) {
  // This is only a message, and goes when the card does.
  var has_failed_again = false

  fn save(press: Press) {
    @has_failed_again = false
    outcome = await send(press, confirmed => await save_as_typed(press, confirmed))
    if outcome is :saved { toasts.show("Your time is saved.", kind: :success) }
    @has_failed_again = outcome is :kept
  }

  press = kept.press
  time = words.clock_time(setup.port.clock, press.minute)

  <form
    class="card lost-press"
    aria-label="Your last press"
    tabindex="-1"
    autofocus
    on.submit={await save(press)}
  >
    <div class="stack" role="alert">
      <h2>
        if kept.may_be_saved { "{time} may not be saved" } else { "{time} isn't saved" }
      </h2>
      <p>
        "You pressed {describe(press.button, setup)} on {words.day_and_time(setup.port.clock, press.minute)}, by the port's clock. "
        if kept.may_be_saved { "No answer came." } else { "It didn't get through." }
      </p>
      <p>"Keep this page open. When you have a signal, save that minute as a typed time."</p>
      if @has_failed_again {
        <p class="form-error">"Saving didn't get through either."</p>
      }
    </div>
    <footer>
      <button type="button" disabled={is_sending} on.click={note(:forgotten)}>"Drop it"</button>
      <button class="primary" disabled={is_sending}>"Save {time}"</button>
    </footer>
  </form>
}

fn save_as_typed(press: Press, confirmed: Int?) {
  match press.button {
    :join(gate_id, load_id) => await Server.reporting.join_at(gate_id, load_id, press.minute)
    :finish(id, got_in) => await Server.reporting.finish_at(id, got_in, press.minute, confirmed)
  }
}

fn describe(button: Button, setup: Setup) -> Text {
  match button {
    :join(gate_id, load_id) => "“I've just joined the line” for {words.name_in(setup.gates, gate_id)} with {words.name_in(setup.loads, load_id)}"
    :finish(_, true) => "“I've just got in”"
    :finish(_, false) => "“I gave up”"
  }
}
