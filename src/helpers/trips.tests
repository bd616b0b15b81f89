// Reports trips through the server's exports, and reads them back. Every scene starts on Monday
// 1 March 2027, just after 09:00 GMT.
import calls { Edit, Seen }
import time
import server/scenarios { TestClient }
import ../../share/confirming
import ../../share/overtaking { Truck }
import ../../share/firm { Basis }
import ../evidence { Evidence }
import ../my_trips
import ../report { Outcome, Report }
import ../reporting
import ../review { Case }
import ./accounts { secretary }

// A day of 2027 is written as "02-28", and any other in full.
pub fn date(text: Str) -> time.Date {
  (time.Date.parse(text) else time.Date.parse("2027-{text}")) else panic("not a day")
}

// Each time is written as "02-28 06:40". A trip with no end is still waiting.
pub fn typed(
  gate_id: Str,
  load_id: Str,
  joined: Str,
  ended: Str? = none,
  outcome: Outcome = :entered,
) -> Report {
  Report {
    gate_id,
    load_id,
    joined_on: date(joined.cut(' ').0),
    joined_at: time_in(joined),
    outcome: if ended is none { :waiting } else { outcome },
    ended_on: ended.map(text => date(text.cut(' ').0)),
    ended_at: ended.map(text => time_in(text)),
  }
}

fn time_in(text: Str) -> time.TimeOfDay {
  time.TimeOfDay.parse(text.cut(' ').1 else "") else panic("not a time")
}

pub fn report_trip(member: TestClient, report: Report) { member.send(Server.reporting.add(report)) }

// Reports a long wait, and confirms it when asked.
pub fn report_long(member: TestClient, report: Report) {
  expect report_trip(member, report) fails question and confirming.minutes_in(question) is not none
  member.send(Server.reporting.add(report, confirmed: length_of(report)))
}

pub fn length_of(report: Report) -> Int? {
  stay = report.stay(:gmt, Int.max_value())
  stay.ended().map(end => end - stay.joined)
}

pub fn correct_trip(member: TestClient, id: Str, report: Report) {
  saved = member.send(Server.reporting.to_correct(id)).report
  _ = member.send(Server.reporting.correct(id, Edit.of(saved, report)))
}

pub fn get_in(member: TestClient) {
  member.send(Server.reporting.finish(Seen.of(current(member)), true))
}

pub fn say_still_here(member: TestClient) {
  member.send(Server.reporting.still_here(current(member).id))
}

pub fn current(member: TestClient) -> Truck {
  copy (member.send(Server.my_trips.present()).current else panic("not in line")).truck
}

pub fn newest(member: TestClient) -> Truck {
  copy member.send(Server.my_trips.history(1)).trips[0].truck
}

pub fn trip_count(member: TestClient) -> Int {
  waiting = if member.send(Server.my_trips.present()).current is none { 0 } else { 1 }
  waiting + member.send(Server.my_trips.history(1)).trips.size
}

// Whether the two times of the trip that ended last are pressed.
pub fn pressed(member: TestClient) -> (Bool, Bool) {
  presses = member.send(Server.my_trips.history(1)).trips[0].presses
  (presses.joined, presses.ended)
}

pub fn case_for(id: Str) -> Seen<Case> { Seen.of(secretary().send(Server.review.one(id)).case) }

// The evidence as `member` is told it. With no days, it's for the past week.
pub fn evidence_for(
  member: TestClient,
  gate_id: Text? = none,
  from: Str? = none,
  to: Str? = none,
  basis: Basis = :reported,
) -> Evidence {
  (first, last) = (from.map(it => date(it)), to.map(it => date(it)))
  member.send(Server.evidence.report(gate_id, first, last, basis))
}
