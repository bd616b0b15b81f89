// The office's list of the trips that count, but look doubtful.
import calls
import extra/data_table/pagination { Pagination }
import ../../src/port { Setup }
import ../../src/review { Checklist, Entry }
import ./words

pub view ToCheck(list: Checklist, setup: Setup, on.turn: Int) {
  <section>
    <hgroup>
      <h2>"To check"</h2>
      <p>
        if list.total == 0 {
          "No trip needs checking."
        } else {
          "{list.total.with_noun("trip looks", "trips look")} doubtful. Each counts until you open it and set it aside."
        }
      </p>
    </hgroup>
    if list.total > 0 {
      <ul class="list" id="to-check">
        for entry in list.entries key entry.doubtful.case.truck.id {
          <EntryRow entry={entry} setup={setup}/>
        }
      </ul>
    }
    if list.page_count > 1 {
      <Pagination page={list.page} page_count={list.page_count} on.change={on.turn(value)}/>
    }
  </section>
}

view EntryRow(entry: Entry, setup: Setup) {
  live decision = calls.deciding_on(entry.doubtful)

  (truck, concerns, clock) = (entry.doubtful.case.truck, entry.doubtful.concerns, setup.port.clock)
  joined = words.day_and_time(clock, truck.stay.joined)

  <li>
    <div>
      <a href="/office/trips/{truck.id}">{entry.driver.name}</a>
      <small class="email">{entry.driver.email}</small>
      <small>
        "{words.name_in(setup.gates, truck.gate_id)} · Joined {joined} · {words.ending(clock, truck.stay)}"
      </small>
      if concerns.long_wait is some(minutes) {
        <p class="concern warning">"A long wait: {words.long_length(minutes)}"</p>
      }
      for i, reason in concerns.earlier_reasons key i {
        <p class="concern warning">"Overlaps their trip that was set aside: {reason}"</p>
      }
    </div>
    <button
      class="small"
      aria-label="Looks right: {entry.driver.email}, {joined}"
      on.click={await Server.review.looks_right(@decision.seen)}
    >
      "Looks right"
    </button>
  </li>
}
