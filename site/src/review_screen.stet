// The secretary's table of who made which trip.
import fields
import time
import extra/data_table { column, DataTable }
import ../../share/clock { Minute }
import ../../src/port { Setup }
import ../../src/review { NamedTrip, Week }
import ./office { Office }
import ./to_check { ToCheck }
import ./words

view ReviewScreen(until: time.Date? = none, edit check_page: Int = 1) at "/office/trips" in Office {
  live setup = await Server.port.setup()
  live week = await Server.review.week(until)
  live checklist = await Server.review.to_check(@check_page)

  <title>"Trips"</title>
  if not @week.overdue.is_empty() { <Overdue week={@week} setup={@setup}/> }
  <ToCheck list={@checklist} setup={@setup} on.turn={@check_page = value}/>
  <section>
    <header>
      <h2>"The seven days to {words.long_day(@week.last_day)}"</h2>
      <div class="row">
        if @week.last_day.plus_days(-7) is some(day) {
          <a class="button" href="/office/trips?until={day}">"Earlier"</a>
        }
        if @week.last_day < @week.today and @week.last_day.plus_days(7) is some(day) {
          <a class="button" href="/office/trips?until={day}">"Later"</a>
        }
      </div>
    </header>
    <TripTable week={@week} setup={@setup}/>
  </section>
}

view Overdue(week: Week, setup: Setup) {
  <section>
    <hgroup>
      <h2>"Waiting for over a day"</h2>
      <p>
        "Ask if they forgot to say that they got in. Until then, each later truck counts as passing them."
      </p>
    </hgroup>
    <ul class="list" id="overdue">
      for trip in week.overdue key trip.case.truck.id {
        truck = trip.case.truck
        <li>
          <div>
            <a href="/office/trips/{truck.id}">{trip.driver.name}</a>
            <small>{trip.driver.email}</small>
            <p class="still-here">
              if trip.presses.still_here is some(at) {
                "Last said “I'm still here” on {words.day_and_time(setup.port.clock, at)}"
              } else {
                "Has never said “I'm still here”"
              }
            </p>
          </div>
          <span class="end">
            "{words.length(week.now - truck.stay.joined)} at {words.name_in(setup.gates, truck.gate_id)}"
          </span>
        </li>
      }
    </ul>
  </section>
}

data Row {
  id: Text,
  driver: Text,
  email: Text,
  gate: Text,
  load: Text,
  joined: Minute,
  waited: Int,
  status: Text,
}

Row is fields.Fields

fn row_of(trip: NamedTrip, setup: Setup, now: Minute) -> Row {
  truck = trip.case.truck
  Row {
    id: truck.id,
    driver: trip.driver.name,
    email: trip.driver.email,
    gate: words.name_in(setup.gates, truck.gate_id),
    load: words.name_in(setup.loads, truck.load_id),
    joined: truck.stay.joined,
    waited: (truck.stay.ended() else now) - truck.stay.joined,
    status: match truck.stay.ending {
      _ if trip.case.set_aside is not none => "Set aside"
      :waiting => "Waiting"
      :entered(_) => "Got in"
      :gave_up(_) => "Gave up"
    },
  }
}

view TripTable(week: Week, setup: Setup) {
  live rows = week.trips.map(trip => row_of(trip, setup, week.now))
  live columns = [
    column("driver", "Driver", also_shows: ["email"]),
    column("status", "Status", filter: true),
    column("gate", "Gate", filter: true),
    column("load", "Load", filter: true),
    column("joined", "Joined", searchable: false),
    column("waited", "Waited", searchable: false),
  ]
  live table = data_table.table(@rows, row => row.id, @columns, default_sort: "-joined")

  <DataTable table={@table} label="Trips" empty="No trips were reported for these days.">
    view cell(row, field) {
      match field {
        "driver" => <div>
          <a class="row-link" href="/office/trips/{row.id}">{row.driver}</a>
          <br/>
          <small class="muted">{row.email}</small>
        </div>
        "status" => <span
          class="badge"
          class.warning={row.status == "Set aside"}
          class.primary={row.status == "Waiting"}
        >
          {row.status}
        </span>
        "joined" => "{words.day_and_time(setup.port.clock, row.joined)}"
        "waited" => "{words.length(row.waited)}"
        else => "{@table.cell_text(row, field)}"
      }
    }
  </DataTable>
}
