// One trip, with its driver, where the secretary sets it aside or counts it again.
import calls
import ../../src/review
import ./layout { Field }
import ./office { Office }
import ./parts { LoadName }
import ./words
import ../../src/port

view CaseScreen(id: Text) at "/office/trips/{id}" in Office {
  live setup = await Server.port.setup()
  live trip = await Server.review.one(id)
  live decision = calls.deciding_on(@trip.case)

  (truck, clock) = (@trip.case.truck, @setup.port.clock)

  <title>"A trip"</title>
  <div class="card stack short-form">
    <hgroup>
      <h2>"{@trip.driver.name} at {words.name_in(@setup.gates, truck.gate_id)}"</h2>
      <p>"{@trip.driver.email} · " <LoadName setup={@setup} id={truck.load_id}/></p>
    </hgroup>
    <ul class="list">
      <li>"Joined {words.day_and_time(clock, truck.stay.joined)}"</li>
      <li>{words.ending(clock, truck.stay)}</li>
      <li>{words.sources(truck.stay, @trip.presses)}</li>
    </ul>
    if @trip.case.set_aside is some(reason) {
      <p class="alert warning">"Set aside: {reason}"</p>
      <button on.click={await Server.review.count_again(@decision.seen)}>"Count it again"</button>
    } else {
      <a href="/line?gate={truck.gate_id}&day={clock.day_of(truck.stay.joined)}&trip={id}">
        "See it in the line"
      </a>
      <form on.submit={await Server.review.set_aside(@decision.seen, form)}>
        <Field label="Why shouldn't it count?" name="reason" required autocomplete="off"/>
        <small class="muted">
          "Only its driver can change the times. They'll see your reason, and the evidence will say how many trips were set aside."
        </small>
        <button>"Set it aside"</button>
      </form>
    }
  </div>
}
