// The association's evidence for a period, laid out to be printed and handed to the port.
import icons { Icon }
import router
import time
import ../../share/firm { Basis }
import ../../src/account
import ../../src/evidence { Evidence }
import ../../src/port { Setup }
import ./evidence_notes
import ./evidence_sheet
import ./evidence_tables { GateTable, LoadTable, PairTables }
import ./hour_chart { hour_totals, HourChart }
import ./layout { Shell }
import ./parts { Stat }
import ./words

view EvidenceScreen(
  gate: Text? = none,
  from: time.Date? = none,
  to: time.Date? = none,
  edit basis: Basis = :reported,
) at "/evidence" in Shell {
  live setup = await Server.port.setup()
  live me = await Server.account.me()
  live found = await Server.evidence.report(gate, from, to, @basis)
  live scope = words.scope(@setup, gate, @found.from, @found.to)

  <title>"Evidence: {@found.basis.title}"</title>
  <header>
    <hgroup><h1>{evidence_notes.title(@found, @setup)}</h1><p>{@scope}</p></hgroup>
    <div class="row screen-only">
      <button on.click={Files.download(evidence_sheet.file(@found, @setup, @scope))}>
        <Icon name={icons.download}/>"Spreadsheet"
      </button>
      <button class="primary" on.click={Window.print()}><Icon name={icons.printer}/>"Print"</button>
    </div>
  </header>
  <Filters
    setup={@setup}
    gate={gate}
    from={@found.from}
    to={@found.to}
    basis={@basis}
    key={@scope}
  />
  <BasisPicker basis={edit @basis}/>
  if @found.totals.trips == 0 and @found.set_aside > 0 {
    <p class="empty">
      "No trips count for these days. The secretary set aside {@found.set_aside.with_commas()} as doubtful."
    </p>
  } else if @found.totals.trips == 0 {
    <p class="empty">"No trips were reported for these days."</p>
  } else {
    if @found.totals.times_passed > 0 { <Finding found={@found} setup={@setup}/> }
    <Headline found={@found}/>
    if evidence_notes.overdue_warning(@found) is some(warning) {
      <div class="alert warning overdue">
        <p>{warning}</p>
        if @me.role is :secretary {
          <a class="screen-only" href="/office/trips">"Waiting for over a day"</a>
        }
      </div>
    }
    <p class="firm-count">{evidence_notes.firm_count(@found)}</p>
    <section><h2>"By kind of load"</h2><LoadTable found={@found} setup={@setup}/></section>
    <section>
      <hgroup>
        <h2>"By hour"</h2><p>"When the passing truck got in, and what it carried."</p>
      </hgroup>
      <HourChart found={@found} setup={@setup}/>
    </section>
    <section><h2>"Who passed whom"</h2><PairTables found={@found} setup={@setup}/></section>
    if @found.gates.size > 1 {
      <section><h2>"By gate"</h2><GateTable found={@found} setup={@setup}/></section>
    }
    <Method found={@found} setup={@setup}/>
  }
}

action show(basis: Basis, gate: Text?, from: time.Date, to: time.Date) {
  if gate is some(id) {
    router.push("/evidence?gate={id}&from={from}&to={to}&basis={basis.name}")
  } else {
    router.push("/evidence?from={from}&to={to}&basis={basis.name}")
  }
}

view Filters(setup: Setup, gate: Text?, from: time.Date, to: time.Date, basis: Basis) {
  <form class="filters screen-only" on.submit={show(basis, form)}>
    <label>
      "Gate"
      <select name="gate" value={gate else ""}>
        <option value="">"All gates"</option>
        for item in setup.gates { <option value={item.id}>{item.name}</option> }
      </select>
    </label>
    <label>"From" <input name="from" type="date" value={from} required/></label>
    <label>"To" <input name="to" type="date" value={to} required/></label>
    <button>"Show"</button>
    <small class="muted">"Up to 92 days at a time."</small>
  </form>
}

view BasisPicker(edit basis: Basis) {
  <div class="screen-only">
    <div class="segmented" role="group" aria-label="What to count">
      for choice in Basis.all {
        <button aria-pressed={choice == @basis} on.click={@basis = choice}>{choice.title}</button>
      }
    </div>
  </div>
}

// The kind of load and the hours that had the most overtakings.
view Finding(found: Evidence, setup: Setup) {
  load = found.loads.max_by(it => it.passes.by_hour.sum()) else return
  of_trips = words.share(load.totals.trips, found.totals.trips)
  of_passes = words.share(load.passes.by_hour.sum(), found.totals.times_passed)
  counted = if found.basis is :firm { "firm overtakings" } else { "overtakings" }

  <p class="finding">
    <strong>{words.name_in(setup.loads, load.id)}</strong>
    " trucks made {of_trips} of the trips, and {of_passes} of the {counted}. "
    {words.worst_hours(hour_totals(found))}
  </p>
}

view Headline(found: Evidence) {
  (totals, is_firm) = (found.totals, found.basis is :firm)
  by_drivers = found.drivers.map(it => " by {words.drivers(it.all)}") else ""
  with_drivers = found.drivers.map(it => "with {words.drivers(it.passed)}, in ") else ""

  <dl class="stats">
    <Stat
      label={if is_firm { "Firm overtakings" } else { "Overtakings" }}
      value={totals.times_passed.with_commas()}
      note="in {totals.trips.with_noun("trip", "trips")}{by_drivers}"
    />
    <Stat
      label={if is_firm { "Trucks firmly overtaken" } else { "Trucks overtaken" }}
      value={totals.trips_passed.with_commas()}
      note="{with_drivers}{words.share(totals.trips_passed, totals.trips)} of the trips"
    />
    <Stat
      label={if is_firm { "Firm time lost" } else { "Time lost to overtaking" }}
      value={words.length(totals.minutes_lost)}
      note="{words.share(totals.minutes_lost, totals.minutes)} of all the waiting"
    />
    <Stat
      label="Typical wait"
      value={words.length_if_any(totals.typical_wait)}
      note="{words.length(totals.minutes)} waited in all"
    />
  </dl>
}

view Method(found: Evidence, setup: Setup) {
  <section class="method">
    <h2>{evidence_notes.heading}</h2>
    for paragraph in evidence_notes.method(found) { <p>{paragraph}</p> }
    <ul>
      for i, caution in evidence_notes.cautions(found, setup) key i { <li>{caution}</li> }
    </ul>
  </section>
}
