// What a driver does from the cab: join a line, say that they're still in it, and say how it ended.
import calls
import icons { Icon }
import widgets/dialog
import widgets/toasts
import ../../src/my_trips { GateNow, OwnTrip, Present }
import ../../src/port { Setup }
import ../../src/reporting
import ./lost_press
import ./parts { LoadName, Stat }
import ./words

pub view JoinForm(setup: Setup, gates: [GateNow]) {
  fn join(gate_id: Text, load_id: Text) {
    press = lost_press.just_now(:join(gate_id, load_id))
    _ = await lost_press.send(
      press,
      _ => await Server.reporting.join(gate_id, load_id, press.nonce),
    )
  }

  <form class="card" on.submit={await join(form)}>
    <h1>"Joining a line?"</h1>
    <fieldset name="gate_id" class="choices">
      <legend>"Which gate?"</legend>
      for gate in setup.gates if not gate.is_retired {
        <label>
          <input type="radio" name="gate_id" value={gate.id} aria-label={gate.name} required/>
          <span>
            {gate.name}
            if gates.first_where(it => it.id == gate.id) is some(news) {
              <small>{summary(news)}</small>
            }
          </span>
        </label>
      }
    </fieldset>
    <fieldset name="load_id" class="choices compact">
      <legend>"What are you carrying?"</legend>
      for load in setup.loads if not load.is_retired {
        <label>
          <input type="radio" name="load_id" value={load.id} required/>
          <LoadName setup={setup} id={load.id}/>
        </label>
      }
    </fieldset>
    <button class="primary big" disabled={lost_press.is_holding}>
      <Icon name={icons.truck}/>"I've just joined the line"
    </button>
  </form>
}

fn summary(gate: GateNow) -> Text {
  waiting: Text = "{gate.waiting} waiting"
  if gate.last_wait is some(minutes) {
    "{waiting} · last in took {words.length(minutes)}"
  } else {
    waiting
  }
}

pub view CurrentTrip(own: OwnTrip, present: Present, setup: Setup) {
  live truck = own.truck
  live decision = calls.deciding_on(@truck)

  fn finish(got_in: Bool) {
    press = lost_press.just_now(:finish(@truck.id, got_in))
    outcome = await lost_press.send(
      press,
      confirmed => await Server.reporting.finish(@decision.seen, got_in, confirmed, press.nonce),
    )
    if outcome is :saved and got_in {
      toasts.show("Your trip is saved. Safe journey!", kind: :success)
    }
  }

  <section class="card stack">
    <div class="timer">
      <h1>"You're in line at {words.name_in(setup.gates, @truck.gate_id)}"</h1>
      <p role="timer">{words.length(present.now - @truck.stay.joined)}</p>
      <p>
        "Joined {words.day_and_time(setup.port.clock, @truck.stay.joined)} · {words.name_in(setup.loads, @truck.load_id)}"
      </p>
      <small class="presses">{words.sources(@truck.stay, own.presses)}</small>
    </div>
    if @truck.stay.is_overdue(present.now) {
      <p class="alert">"Still there? If you got in earlier, press Edit and enter the real time."</p>
    }
    if own.set_aside is some(reason) {
      <p class="alert warning">"Set aside by the secretary: {reason}"</p>
    } else {
      <dl class="stats">
        <Stat label="Ahead of you" value="{present.ahead}"/>
        <Stat
          label="Passed you"
          value="{own.standing.passed_by}"
          note="{own.standing.firmly_passed_by} firmly"
        />
        <Stat label="Time lost" value={words.length(own.standing.minutes_lost)}/>
      </dl>
      <small class="muted">"These count only the trucks whose drivers report here."</small>
    }
    <button
      class="primary big"
      disabled={lost_press.is_holding}
      on.click={await finish(got_in: true)}
    >
      <Icon name={icons.check}/>
      "I've just got in"
    </button>
    <button class="big" on.click={await Server.reporting.still_here(@truck.id)}>
      <Icon name={icons.hand}/>
      "I'm still here"
    </button>
    <small class="muted still-here" role="status">
      if own.presses.still_here is some(at) {
        "You last pressed it on {words.day_and_time(setup.port.clock, at)}."
      } else {
        "You haven't pressed it yet. It shows that you were here when others got in."
      }
    </small>
    <div class="row">
      <a class="button" href="/line?gate={@truck.gate_id}&trip={@truck.id}">"See the line"</a>
      <a class="button" href="/trips/{@truck.id}/correct">"Edit"</a>
      <button
        class="ghost end"
        disabled={lost_press.is_holding}
        on.click={
          detail = "The trucks that passed you until now will still count."
          if await dialog.confirm(
            "Leave the line without getting in?",
            detail,
            accept: "Yes, I've left",
          ) {
            await finish(got_in: false)
          }
        }
      >
        "I gave up"
      </button>
    </div>
  </section>
}
