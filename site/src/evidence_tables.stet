// The evidence's tables.
import fields
import extra/data_table { Column, column }
import ../../src/evidence { Evidence, LoadTotals }
import ../../src/port { Setup }
import ../../src/totals { Totals }
import ./parts { LoadName }
import ./words

// The kinds of load that had any trips.
pub fn active_loads(found: Evidence) -> List<LoadTotals> {
  found.loads.filter(load => load.totals.trips > 0)
}

// A line for one kind of load, or for one gate.
data Row { id: Text, name: Text, passes: Int, totals: Totals }
Row is fields.Fields

pub view LoadTable(found: Evidence, setup: Setup) {
  live rows = active_loads(found).map(load => Row {
    id: load.id,
    name: words.name_in(setup.loads, load.id),
    passes: load.passes.by_hour.sum(),
    totals: load.totals,
  })

  live table = data_table.table(
    @rows,
    row => row.id,
    [
      column("name", "Load"),
      column("totals.trips", "Trips"),
      column("passes", "Overtook others"),
      column("totals.times_passed", "Was overtaken"),
      column("totals.typical_wait", "Typical wait"),
      column("totals.minutes_lost", "Time lost"),
    ],
    default_sort: "-passes",
    is_paged: false,
  )

  <data_table.Table table={@table} label="By kind of load" id="by-load">
    view cell(row, field) {
      if field == "name" { <LoadName setup={setup} id={row.id}/> } else { {cell_text(row, field)} }
    }
  </data_table.Table>
}

pub view GateTable(found: Evidence, setup: Setup) {
  live rows = found.gates.map(gate => Row {
    id: gate.id,
    name: words.name_in(setup.gates, gate.id),
    passes: gate.totals.times_passed,
    totals: gate.totals,
  })

  live table = data_table.table(
    @rows,
    row => row.id,
    [
      column("name", "Gate"),
      column("totals.trips", "Trips"),
      column("passes", "Overtakings"),
      column("totals.typical_wait", "Typical wait"),
      column("totals.minutes_lost", "Time lost"),
    ],
    default_sort: "-passes",
    is_paged: false,
  )

  <data_table.Table table={@table} label="By gate" id="by-gate">
    view cell(row, field) { {cell_text(row, field)} }
  </data_table.Table>
}

fn cell_text(row: Row, field: Str) -> Text {
  match field {
    "passes" => row.passes.with_commas()
    "totals.trips" => row.totals.trips.with_commas()
    "totals.times_passed" => row.totals.times_passed.with_commas()
    "totals.typical_wait" => words.length_if_any(row.totals.typical_wait)
    "totals.minutes_lost" => words.length(row.totals.minutes_lost)
    else => row.name
  }
}

// `counts` is in the order of the evidence's loads.
data PairRow { id: Text, counts: List<Int> }
PairRow is fields.Fields

// Paper can't scroll, so any more go in another table.
const columns_per_table = 5

// A row for each kind of load that passed, and a column for each that was passed.
pub view PairTables(found: Evidence, setup: Setup) {
  live ids = active_loads(found).map(load => load.id)

  <div class="stack" id="by-pair">
    for part in 0..@ids.size.ceil_div(columns_per_table) {
      first = part * columns_per_table
      passed_ids = @ids[first..min(first + columns_per_table, @ids.size)]
      <PairTable found={found} setup={setup} passed_ids={passed_ids}/>
    }
  </div>
}

view PairTable(found: Evidence, setup: Setup, passed_ids: [Text]) {
  live rows = active_loads(found).map(load => PairRow { id: load.id, counts: load.passes.by_load })
  live most = @rows.flat_map(row => row.counts).max() else 0
  live table =
    data_table.table(@rows, row => row.id, pair_columns(passed_ids, setup), is_paged: false)

  <data_table.Table table={@table} label="Who passed whom" cards={false} class="pin-first">
    view cell(row, field) {
      if found.loads.find_where(load => load.id == field) is some(at) {
        count = row.counts.get(at) else 0
        <span class="heat" style.--heat="{count * 40 / max(@most, 1)}%">{count.with_commas()}</span>
      } else {
        <LoadName setup={setup} id={row.id}/>
      }
    }
  </data_table.Table>
}

fn pair_columns(passed_ids: [Text], setup: Setup) -> List<Column> {
  var columns: List<Column> = [column("id", "Trucks carrying", sortable: false)]
  for id in passed_ids {
    columns.push(
      column(id, "passed {words.name_in(setup.loads, id)}", numeric: true, has_data: false)
    )
  }

  columns
}
