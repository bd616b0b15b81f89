// Keeps the minute of a press that doesn't get through, until its driver saves it or drops it.
// Pressing again instead would give a late time, which would count as exact.
import calls { CallError }
import widgets/toasts
import ../../share/buttons { Button }
import ../../share/clock { Minute }
import ../../share/overtaking { Truck }
import ../../src/port { Setup }
import ../../src/reporting
import ./long_wait
import ./port_time
import ./words

pub data Press { button: Button, minute: Minute, nonce: Int }

pub fn just_now(take button: Button) -> Press {
  Press { button, minute: port_time.now(), nonce: Random.below(1 << 50) }
}

var lost: Press? = none
var may_be_saved = false
var sending: Press? = none

// While this is true, none of the three buttons may be pressed.
pub live is_holding = @sending is not none or @lost is not none

// As long as the page usually tries. Without a limit, it would wait out a dead line in silence.
const time_to_try = 30s

// A call that waits behind an unanswered one is never sent late, but only fails when that one does.
task stop_waiting {
  run while @sending is not none and @lost is none

  await sleep(time_to_try + 1s)
  (@lost, @may_be_saved) = (@sending, false)
}

// Returns false if `call` didn't get through, and the press is then kept. A refusal is passed on.
pub fn send(press: Press, call: fn() fails CallError) -> Bool {
  @sending = copy press
  await calls.with_timeout(time_to_try, () => {
    await call() catch error {
      // This answer is about the last try at the same call, which is now sure not to be saved.
      if error.code != "write_canceled" { fail error }
      await call()
    }
  }) catch error {
    @sending = none
    if error.kind is :invalid | :forbidden | :not_found { fail error }
    @may_be_saved = error.kind is :uncertain or @may_be_saved and @lost is not none
    @lost = copy press
    return false
  }

  @sending = none
  @lost = none
  true
}

// `trucks` are the driver's own, as the screen has them.
pub view LostPress(setup: Setup, trucks: [Truck]) {
  var has_failed_again = false

  task forget_once_saved {
    run while @lost is some(press) and trucks.any(it => press.button.is_saved_in(it, press.minute))

    forget()
  }

  fn forget() { (@lost, @has_failed_again) = (none, false) }

  fn save(press: Press) {
    @has_failed_again = false
    is_saved = await send(press, () => await save_as_typed(press, confirmed: none)) catch refusal {
      minutes = await long_wait.ask(refusal) else return
      await send(press, () => await save_as_typed(press, confirmed: minutes))
    }

    if is_saved { toasts.show("Your time is saved.", kind: :success) }
    @has_failed_again = not is_saved
  }

  if @lost is some(press) {
    time = words.clock_time(setup.port.clock, press.minute)

    <form
      class="card lost-press"
      aria-label="Your last press"
      tabindex="-1"
      autofocus
      on.submit={await save(press)}
    >
      <div class="stack" role="alert">
        <h2>
          if @may_be_saved { "{time} may not be saved" } else { "{time} isn't saved" }
        </h2>
        <p>
          "You pressed {describe(press.button, setup)} on {words.day_and_time(setup.port.clock, press.minute)}, by the port's clock. "
          if @may_be_saved { "No answer came." } else { "It didn't get through." }
        </p>
        <p>"Keep this page open. When you have a signal, save that minute as a typed time."</p>
        if @has_failed_again {
          <p class="form-error">"Saving didn't get through either."</p>
        }
      </div>
      <footer>
        <button type="button" disabled={@sending is not none} on.click={forget()}>"Drop it"</button>
        <button class="primary" disabled={@sending is not none}>"Save {time}"</button>
      </footer>
    </form>
  }
}

fn save_as_typed(press: Press, confirmed: Int?) {
  match press.button {
    :join(gate_id, load_id) => await Server.reporting.join_at(gate_id, load_id, press.minute)
    :finish(id, got_in) => await Server.reporting.finish_at(id, got_in, press.minute, confirmed)
  }
}

fn describe(button: Button, setup: Setup) -> Text {
  match button {
    :join(gate_id, load_id) => "“I've just joined the line” for {words.name_in(setup.gates, gate_id)} with {words.name_in(setup.loads, load_id)}"
    :finish(_, true) => "“I've just got in”"
    :finish(_, false) => "“I gave up”"
  }
}
