// Draws each trip as a line from when it joined to when it got in, with a dot at each overtaking.
import ../../share/clock { Minute, minutes_per_day, PortClock }
import ../../share/overtaking { Truck }
import ../../src/lines { Drawn, Line }
import ../../src/port { Setup }
import ./scales { Dot, dots, Scales }
import ./words

// The scales, stretched over a number of pixels.
data Paper { scales: Scales, height: Int }

fn Paper.new(line: Line) -> Paper {
  scales = Scales(line.trucks.map(drawn => drawn.truck), line.period, line.now)
  Paper { scales, height: (line.trucks.size * 22).clamp(520, 2_400) }
}

fn Paper.pixels_per_minute(self) -> F64 {
  F64(@height) / F64(max(1, @scales.bottom() - @scales.top()))
}

fn Paper.y(self, place: F64) -> Text {
  ((place - F64(@scales.top())) * @pixels_per_minute()).to_fixed(1)
}

fn Paper.y_of(self, place: Int) -> Text { @y(F64(place)) }

// Leaves out hours until the labels have room.
fn Paper.marks(self) -> List<Minute> {
  @scales.marks(
    [1, 2, 3, 6].first_where(hours => F64(hours * 60) * @pixels_per_minute() >= 34.0) else 12
  )
}

// The picked truck and those that it crossed, or none if they should all stand out alike.
fn in_focus(all_dots: [Dot], picked: Text?) -> Set<Text>? {
  id = try picked
  var ids = Set.of([copy id])
  for dot in all_dots {
    if dot.passer_id == id { ids.add(dot.passed_id) }
    if dot.passed_id == id { ids.add(dot.passer_id) }
  }

  ids
}

// The lines are only for a pointer. A keyboard picks a truck from the list beside them.
pub view Drawing(line: Line, setup: Setup, picked: Text?, on.pick: Text) {
  live paper = Paper(line)
  live all_dots = dots(
    line.trucks.map(drawn => drawn.truck),
    line.period,
    line.now,
    (passer, passed) => line.trucks[passed].firm_passers.has(passer),
  )
  live shown_dots =
    @all_dots.filter(dot => picked is none or picked == dot.passer_id or picked == dot.passed_id)
  live focus = in_focus(@all_dots, picked)

  <figure class.crowded={@all_dots.size > 150}>
    <figcaption><span>"Joined the line"</span><span>"Got in"</span></figcaption>
    <svg
      width="100%"
      height={@paper.height}
      role="img"
      aria-label="{words.trucks(line.trucks.size)}, with {@all_dots.size.with_noun("overtaking", "overtakings")}, {line.firm_overtakings} firm"
    >
      <Rulers paper={@paper} clock={setup.port.clock}/>
      for drawn in line.trucks key drawn.truck.id {
        color = words.color_of(setup, drawn.truck.load_id)
        <g
          class="truck load-{color}"
          role="presentation"
          class.mine={drawn.is_mine}
          class.picked={picked == drawn.truck.id}
          class.faded={@focus is some(ids) and not ids.has(drawn.truck.id)}
          on.click={on.pick(drawn.truck.id)}
        >
          <TripLine drawn={drawn} paper={@paper} is_striped={color >= 8}/>
        </g>
      }
      for i, dot in @shown_dots key i {
        <circle
          class="overtaking"
          class.firm={dot.is_firm}
          cx="{(dot.at.across * 100.0).to_fixed(2)}%"
          cy={@paper.y(dot.at.place)}
          r="3.5"
        />
      }
    </svg>
  </figure>
}

// A striped line goes with the stripe that style.css gives the second eight colors.
view TripLine(drawn: Drawn, paper: Paper, is_striped: Bool) {
  (scales, truck) = (paper.scales, drawn.truck)
  (left, right) = (paper.y_of(scales.left(truck)), paper.y_of(scales.right(truck)))
  is_waiting = truck.stay.outlasts(scales.period.last)
  gave_up = not is_waiting and truck.stay.ending is :gave_up(_)

  <line class="reach" x1="0" y1={left} x2="100%" y2={right}/>
  <line
    class="trip"
    class.striped={is_striped}
    class.waiting={is_waiting}
    class.gave-up={gave_up}
    x1="0"
    y1={left}
    x2="100%"
    y2={right}
  />
  if is_striped {
    <line class="stripe" class.dotted={gave_up} x1="0" y1={left} x2="100%" y2={right}/>
  }
  <circle cx="0" cy={left} r="3"/>
  <circle class.open={is_waiting or gave_up} cx="100%" cy={right} r="3"/>
  if drawn.is_mine { <text class="you" x="9" y={left} dy="-6">"You"</text> }
}

view Rulers(paper: Paper, clock: PortClock) {
  scales = paper.scales
  (start, end) = (paper.y_of(scales.start), paper.y_of(scales.end + 1))

  for minute in paper.marks() {
    y = paper.y_of(minute)
    is_midnight = (minute - scales.period.first) % minutes_per_day == 0
    label = if is_midnight {
      words.weekday(clock.day_of(minute))
    } else {
      words.clock_time(clock, minute)
    }
    <g class="mark" class.midnight={is_midnight}>
      <line x1="0" y1={y} x2="100%" y2={y}/>
      <text x="0" dx="-9" y={y} text-anchor="end">{label}</text>
      <text x="100%" dx="9" y={y}>{label}</text>
    </g>
  }
  <line class="scale" x1="0" y1={start} x2="0" y2={end}/>
  <line class="scale" x1="100%" y1={start} x2="100%" y2={end}/>
  if not scales.early.is_empty() {
    <text class="stack-name" x="0" dx="-9" y={paper.y_of(scales.top())} text-anchor="end">
      "Earlier"
    </text>
  }
  if not scales.late.is_empty() {
    y = paper.y_of(scales.bottom())
    <text class="stack-name" x="100%" dx="9" y={y} dy="-4">"Still"</text>
    <text class="stack-name" x="100%" dx="9" y={y} dy="9">"waiting"</text>
  }
}

// What the drawing's marks mean.
pub view Key(allowance: Int) {
  <ul class="key">
    <li>
      <svg width="28" height="10"><circle class="overtaking firm" cx="14" cy="5" r="3.5"/></svg>
      "A firm overtaking, even if typed times are {words.minutes(allowance)} off"
    </li>
    <li>
      <svg width="28" height="10"><circle class="overtaking" cx="14" cy="5" r="3.5"/></svg>
      "An overtaking that isn't firm"
    </li>
    <li>
      <svg width="28" height="10"><line class="trip waiting" x1="0" y1="5" x2="28" y2="5"/></svg>
      "Still waiting"
    </li>
    <li>
      <svg width="28" height="10"><line class="trip gave-up" x1="0" y1="5" x2="28" y2="5"/></svg>
      "Gave up, so passed nobody"
    </li>
  </ul>
}
