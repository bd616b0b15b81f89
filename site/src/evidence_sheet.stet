// The evidence as a spreadsheet. It has only totals, since the port could match a single trip's
// times to its own gate log, and so name the driver.
import browser
import csv
import ../../src/evidence { Evidence }
import ../../src/port { Setup }
import ./evidence_notes
import ./evidence_tables { active_loads }
import ./hour_chart { hour_totals }
import ./words

pub fn file(found: Evidence, setup: Setup, scope: Str) -> File {
  var sheet = csv.Writer.for_people(',')
  sheet.write_row([evidence_notes.title(found, setup), Text(scope)])
  if found.totals.trips > 0 { write_counts(edit sheet, found) }
  if evidence_notes.overdue_warning(found) is some(warning) { sheet.write_row([warning]) }
  write_loads(edit sheet, found, setup)
  write_hours(edit sheet, found, setup)
  sheet.write_row([evidence_notes.heading])
  sheet.write_row([evidence_notes.firm_count(found)])
  for note in evidence_notes.method(found) + evidence_notes.cautions(found, setup) {
    sheet.write_row([note])
  }

  // Without the first character, Excel garbles accented letters.
  text: Text = "\u{feff}{sheet.take_text()}"
  prefix = if found.basis is :firm { "firm-" } else { "" }
  File([text], "{prefix}overtaking-{found.from}-to-{found.to}.csv")
}

fn write_counts(edit sheet: csv.Writer, found: Evidence) {
  overtaken = if found.basis is :firm { "firmly overtaken" } else { "overtaken" }
  sheet.write_row(["Trips", "{found.totals.trips}"])
  if found.drivers is some(drivers) { sheet.write_row(["Drivers", "{drivers.all}"]) }
  sheet.write_row(["Trucks {overtaken}", "{found.totals.trips_passed}"])
  if found.drivers is some(drivers) { sheet.write_row(["Drivers {overtaken}", "{drivers.passed}"]) }
}

fn write_loads(edit sheet: csv.Writer, found: Evidence, setup: Setup) {
  sheet.write_row([
    "Load", "Trips", "Overtook others", "Was overtaken", "Minutes waited", "Minutes lost",
  ])
  for load in active_loads(found) {
    totals = load.totals
    sheet.write_cell(words.name_in(setup.loads, load.id))
    for number in [
      totals.trips,
      load.passes.by_hour.sum(),
      totals.times_passed,
      totals.minutes,
      totals.minutes_lost,
    ] {
      sheet.write_cell("{number}")
    }

    sheet.end_row()
  }
}

fn write_hours(edit sheet: csv.Writer, found: Evidence, setup: Setup) {
  loads = active_loads(found)
  for heading in ["Hour", "Overtakings"] { sheet.write_cell(heading) }
  for load in loads { sheet.write_cell("By {words.name_in(setup.loads, load.id)}") }
  sheet.end_row()

  for hour, total in hour_totals(found) {
    sheet.write_cell("{hour}")
    sheet.write_cell("{total}")
    for load in loads { sheet.write_cell("{load.passes.by_hour[hour]}") }
    sheet.end_row()
  }
}
