// The story of one truck in the drawing.
import icons { Icon }
import ../../src/account
import ../../src/lines { Drawn, Line }
import ../../src/port { Setup }
import ./parts { LoadName }
import ./words

pub view TruckCard(drawn: Drawn, line: Line, setup: Setup, on.close) {
  live me = Server.account.me()

  (truck, standing, clock) = (drawn.truck, drawn.standing, setup.port.clock)
  that_day = line.trucks.count(other => other.truck.overtakes_within(truck, line.period))

  <section class="card" aria-label="The picked truck">
    <div class="row">
      <h2><LoadName setup={setup} id={truck.load_id}/></h2>
      if drawn.is_mine { <span class="badge primary screen-only">"Yours"</span> }
      <button class="icon ghost small end" aria-label="Close" on.click={on.close()}>
        <Icon name={icons.x}/>
      </button>
    </div>
    <ul>
      <li>"Joined {words.day_and_time(clock, truck.stay.joined)}"</li>
      <li>{words.ending(clock, truck.stay)}</li>
      <li>"Waited {words.length((truck.stay.ended() else line.now) - truck.stay.joined)}"</li>
      <li class.passing={standing.passed_by > 0}>
        if standing.passed_by == 0 { "Nobody passed it" } else { "{words.passed_by(standing)}" }
        if that_day < standing.passed_by {
          " ({that_day} on this day, {drawn.firm_passers.count()} firmly)"
        }
      </li>
      if standing.minutes_lost > 0 {
        <li class="passing">"Lost about {words.length(standing.minutes_lost)}"</li>
      }
      if standing.passed > 0 { <li>"Passed {words.trucks(standing.passed)} itself"</li> }
    </ul>
    if @me?.role == :secretary {
      <a class="screen-only" href="/office/trips/{truck.id}">"Who made this trip?"</a>
    }
  </section>
}
