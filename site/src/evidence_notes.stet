// What the port has to be told with the figures, whether they're printed or in a spreadsheet.
import ../../src/evidence { Evidence }
import ../../src/port { Setup }
import ./words

pub fn title(found: Evidence, setup: Setup) -> Text {
  "Overtaking at {setup.port.name}: {found.basis.title}"
}

// Such as 1 of 3 overtakings is firm, allowing 15 minutes either way on each typed time.
pub fn firm_count(found: Evidence) -> Text {
  (firm, all) =
    (found.firm_overtakings, found.all_overtakings.with_noun("overtaking", "overtakings"))
  verb = if firm == 1 { "is" } else { "are" }
  "{firm.with_commas()} of {all} {verb} firm, allowing {words.minutes(found.allowance)} either way on each typed time."
}

// This is none if no trip may be forgotten.
pub fn overdue_warning(found: Evidence) -> Text? {
  if found.overdue == 0 { return none }
  (verb, they) = if found.overdue == 1 { ("is", "It") } else { ("are", "They") }
  "{found.overdue.with_commas()} of these trips {verb} still waiting more than 24 hours after joining. {they} may be forgotten, and can make time lost too high or too low."
}

pub const heading = "How this was counted"

const usual_method: List<Text> = [
  "Drivers reported these times themselves, to the minute. Trucks whose drivers didn't report aren't counted. An overtaking is one truck joining strictly later than another at the same gate, and getting in while that one was still waiting. Ties don't count.",
  "Time lost is an estimate. A truck that was seventh in line should have had the gate's seventh opening, and whatever it waited after that is lost. The typical wait is the median, among trucks that got in.",
]

pub fn method(found: Evidence) -> List<Text> {
  var paragraphs = copy usual_method
  paragraphs.push(
    "A firm overtaking stands even if each time that a driver typed is off by up to {words.minutes(found.allowance)}, either way. A time that came from pressing a button in the app is taken as exact, unless it ended a wait of over 24 hours. A truck that's still waiting is firmly overtaken only before its driver last pressed “I'm still here”."
  )
  if found.basis is :firm {
    paragraphs.push(
      "These figures count only the firm overtakings. A truck's time lost counts only from when it was first firmly overtaken, and for as long as it was surely in line. The trips and their waits are all counted."
    )
  }

  paragraphs
}

pub fn cautions(found: Evidence, setup: Setup) -> List<Text> {
  counted = if found.basis is :firm { "Firm overtakings" } else { "Overtakings" }
  [
    "{counted} of trucks that are still waiting: {found.totals.times_passed_waiting.with_commas()}",
    "Trips that the secretary set aside as doubtful: {found.set_aside.with_commas()}",
    "Counted on {words.day_and_time(setup.port.clock, found.now)}, {setup.port.clock.title}",
  ]
}
