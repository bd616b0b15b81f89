// A driver's first screen: the line that they're in or about to join, and their earlier trips.
import extra/data_table/pagination { Pagination }
import ../../src/account
import ../../src/my_trips { OwnTrip }
import ../../src/port { Setup }
import ./current_trip { CurrentTrip, JoinForm }
import ./layout { Shell }
import ./lost_press { LostPress }
import ./parts { LoadName }
import ./port_time { Timekeeper }
import ./words

view HomeScreen(edit page: Int = 1) at "/" in Shell {
  live setup = await Server.port.setup()
  live me = await Server.account.me()
  live present = await Server.my_trips.present()
  live history = await Server.my_trips.history(@page)
  live is_open =
    @setup.gates.any(it => not it.is_retired) and @setup.loads.any(it => not it.is_retired)
  live own_trips = if @present.current is some(own) {
    @history.trips + [own]
  } else {
    @history.trips
  }

  <title>"Your trips"</title>
  <Timekeeper shown={@present.now}/>
  <LostPress setup={@setup} trucks={@own_trips.map(own => own.truck)}/>
  <div class="home">
    if @present.current is some(own) {
      <CurrentTrip own={own} present={@present} setup={@setup} key={own.truck.id}/>
    } else if @is_open {
      <JoinForm setup={@setup} gates={@present.gates}/>
    } else {
      <div class="empty">
        <h1>"There's no line to join yet"</h1>
        <p>"The secretary has to list a gate and a kind of load first."</p>
        if @me.role is :secretary {
          <a class="button primary" href="/office/setup">"List them now"</a>
        }
      </div>
    }
    <section class="stack">
      <div class="row">
        <h2>"Your earlier trips"</h2>
        if @is_open {
          <a class="button end" href="/trips/new">"Report an earlier trip"</a>
        }
      </div>
      if @history.trips.is_empty() {
        <p class="empty">"They'll be listed here, with how many trucks passed you."</p>
      }
      <ul class="list" aria-label="Your earlier trips">
        for own in @history.trips key own.truck.id { <TripRow own={own} setup={@setup}/> }
      </ul>
      if @history.page_count > 1 {
        <Pagination
          page={@history.page}
          page_count={@history.page_count}
          on.change={@page = value}
        />
      }
    </section>
  </div>
}

view TripRow(own: OwnTrip, setup: Setup) {
  (truck, stay) = (own.truck, own.truck.stay)
  end = stay.ended() else stay.joined
  waited = words.length(end - stay.joined)

  joined = words.day_and_time(setup.port.clock, stay.joined)

  <li class="trip">
    <div>
      <a href="/line?gate={truck.gate_id}&day={setup.port.clock.day_of(end)}&trip={truck.id}">
        <strong>
          if stay.ending is :gave_up(_) { "Gave up after {waited}" } else { "Waited {waited}" }
          " at {words.name_in(setup.gates, truck.gate_id)}"
        </strong>
      </a>
      <small>
        "Joined {joined} · "
        <LoadName setup={setup} id={truck.load_id}/>
      </small>
      <small class="presses">{words.sources(stay, own.presses)}</small>
      <Verdict own={own}/>
    </div>
    <a class="button small" href="/trips/{truck.id}/correct" aria-label="Edit the trip of {joined}">
      "Edit"
    </a>
  </li>
}

view Verdict(own: OwnTrip) {
  if own.set_aside is some(reason) {
    <p class="verdict warning">"Set aside by the secretary: {reason}"</p>
  } else if own.standing.passed_by == 0 {
    <p class="verdict muted">"Nobody passed you"</p>
  } else {
    <p class="verdict passing">
      {words.passed_by(own.standing)}
      if own.standing.minutes_lost > 0 {
        ", costing about {words.length(own.standing.minutes_lost)} in all"
      }
    </p>
  }
}
