// What the port has to be told with the figures, whether they're printed or in a spreadsheet.
import ../../src/evidence { Evidence }
import ../../src/port { Setup }
import ./words

pub const heading = "How this was counted"

pub const method: List<Text> = [
  "Drivers reported these times themselves, to the minute. Trucks whose drivers didn't report aren't counted. An overtaking is one truck joining strictly later than another at the same gate, and getting in while that one was still waiting. Ties don't count.",
  "Time lost is an estimate. A truck that was seventh in line should have had the gate's seventh opening, and whatever it waited after that is lost. The typical wait is the median, among trucks that got in.",
]

pub fn cautions(found: Evidence, setup: Setup) -> List<Text> {
  [
    "Overtakings of trucks that are still waiting: {found.totals.times_passed_waiting.with_commas()}",
    "Trips that the secretary set aside as doubtful: {found.set_aside.with_commas()}",
    "Counted on {words.day_and_time(setup.port.clock, found.now)}, {setup.port.clock.title}",
  ]
}
