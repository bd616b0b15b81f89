// One gate's line on one day: the drawing, its totals, and the story of any truck that's picked.
import icons { Icon }
import router
import time
import ../../src/lines { Drawn, Line }
import ../../src/port { Setup }
import ./drawing { Drawing, Key }
import ./layout { Shell }
import ./parts { LoadName, Stat }
import ./truck_card { TruckCard }
import ./words

view LineScreen(
  gate: Text? = none,
  day: time.Date? = none,
  edit trip: Text = "",
) at "/line" in Shell {
  live setup = await Server.port.setup()
  live found = await Server.lines.on_day(gate, day)

  <title>"The line"</title>
  if @found is none {
    <p class="empty">"The secretary hasn't listed any gates yet."</p>
  }

  line = @found else return

  <header>
    <hgroup>
      <h1>"The line at {words.name_in(@setup.gates, line.gate_id)}"</h1>
      <p>{words.long_day(line.day)}</p>
    </hgroup>
    <DayPicker line={line}/>
  </header>
  <nav class="pills" aria-label="Gates">
    for item in @setup.gates {
      <a
        href="/line?gate={item.id}&day={line.day}"
        aria-current={if item.id == line.gate_id { "page" }}
      >
        {item.name}
      </a>
    }
  </nav>
  if line.trucks.is_empty() {
    <p class="empty">"Nobody has reported waiting here on this day."</p>
  } else {
    <Board line={line} setup={@setup} trip={edit @trip}/>
  }
}

action show_day(gate_id: Text, day: time.Date) { router.push("/line?gate={gate_id}&day={day}") }

view DayPicker(line: Line) {
  <div class="row days">
    <button
      class="icon"
      aria-label="Day before"
      on.click={show_day(line.gate_id, line.day.plus_days(-1) else line.day)}
    >
      <Icon name={icons.chevron_left}/>
    </button>
    <input
      type="date"
      aria-label="Day"
      value={line.day}
      max={line.today}
      on.change={if value.year >= 2000 { show_day(line.gate_id, value) }}
    />
    <button
      class="icon"
      aria-label="Day after"
      disabled={line.day == line.today}
      on.click={show_day(line.gate_id, line.day.plus_days(1) else line.day)}
    >
      <Icon name={icons.chevron_right}/>
    </button>
  </div>
}

view Board(line: Line, setup: Setup, edit trip: Text) {
  live picked = line.trucks.first_where(drawn => drawn.truck.id == @trip).map(drawn => copy drawn)

  totals = line.totals

  <dl class="stats">
    <Stat label="Trucks" value="{totals.trips}"/>
    <Stat
      label="Overtakings"
      value={totals.times_passed.with_commas()}
      note="{line.firm_overtakings.with_commas()} firm"
    />
    <Stat
      label="Time lost"
      value={words.length(totals.minutes_lost)}
      note="{words.share(totals.minutes_lost, totals.minutes)} of the day's waiting"
    />
  </dl>
  <div class="board">
    <div class="card">
      <Drawing
        line={line}
        setup={setup}
        picked={@picked?.truck.id}
        on.pick={@trip = if value == @trip { "" } else { value }}
      />
    </div>
    <aside class="stack">
      <p class="legend">
        for load in setup.loads if line.trucks.any(drawn => drawn.truck.load_id == load.id) {
          <LoadName setup={setup} id={load.id}/>
        }
      </p>
      <Key allowance={setup.allowance}/>
      <label class="screen-only">
        "Tap a line, or pick a truck"
        <select value={@picked?.truck.id else ""} on.change={@trip = value}>
          <option value="">"All trucks"</option>
          for drawn in line.trucks key drawn.truck.id {
            <option value={drawn.truck.id}>{choice(drawn, setup)}</option>
          }
        </select>
      </label>
      if @picked is some(drawn) {
        <TruckCard drawn={drawn} line={line} setup={setup} on.close={@trip = ""}/>
      }
      <small class="muted">
        "Keep this drawing within the association. The port could match its times to the gate's log, so give it the Evidence instead."
      </small>
    </aside>
  </div>
}

fn choice(drawn: Drawn, setup: Setup) -> Text {
  joined = words.day_and_time(setup.port.clock, drawn.truck.stay.joined)
  "{joined} · {words.name_in(setup.loads, drawn.truck.load_id)}{if drawn.is_mine { " · yours" } else { "" }}"
}
