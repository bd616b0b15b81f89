// How the page writes times, lengths of time and names.
import locale
import time
import ../../share/clock { Minute, PortClock }
import ../../share/overtaking { Stay }
import ../../src/port { Listed, Setup }
import ../../src/presses { Presses }
import ../../src/standing { Standing }

// Such as 06:40.
pub fn clock_time(clock: PortClock, minute: Minute) -> Text {
  shown = clock.time_of(minute)
  "{shown.hour.zero_pad(2)}:{shown.minute.zero_pad(2)}"
}

pub fn weekday(day: time.Date) -> Text { locale.weekday_name(day.weekday(), short: true) }

// Such as Mon 1 Mar.
pub fn short_day(day: time.Date) -> Text {
  "{weekday(day)} {day.day} {locale.month_name(day.month, short: true)}"
}

pub fn long_day(day: time.Date) -> Text { "{day.day} {locale.month_name(day.month)} {day.year}" }

pub fn day_and_time(clock: PortClock, minute: Minute) -> Text {
  "{short_day(clock.day_of(minute))}, {clock_time(clock, minute)}"
}

pub fn ending(clock: PortClock, stay: Stay) -> Text {
  match stay.ending {
    :waiting => "Still waiting"
    :entered(minute) => "Got in {day_and_time(clock, minute)}"
    :gave_up(minute) => "Gave up {day_and_time(clock, minute)}"
  }
}

// Such as Start pressed · End typed.
pub fn sources(stay: Stay, presses: Presses) -> Text {
  start: Text = "Start {source(presses.joined)}"
  if stay.ending is :waiting { start } else { "{start} · End {source(presses.ended)}" }
}

fn source(is_pressed: Bool) -> Str {
  if is_pressed { "pressed" } else { "typed" }
}

// Such as 3 h 20 min. Drivers count even a wait of days in hours, and a large total needs no
// minutes.
pub fn length(minutes: Int) -> Text {
  if minutes >= 6_000 { return "{((minutes + 30) / 60).with_commas()} h" }
  match (minutes / 60, minutes % 60) {
    (0, rest) => "{rest} min"
    (hours, 0) => "{hours} h"
    (hours, rest) => "{hours} h {rest} min"
  }
}

// Such as 246 hours (10 days and 6 hours), for a wait of over a day.
pub fn long_length(minutes: Int) -> Text {
  (hours, rest) = (minutes / 60, minutes % 60)
  "{spelled_out(0, hours, rest)} ({spelled_out(hours / 24, hours % 24, rest)})"
}

fn spelled_out(days: Int, hours: Int, minutes: Int) -> Text {
  parts = [(days, "day"), (hours, "hour"), (minutes, "minute")]
    .filter(((count, _)) => count > 0)
    .map(((count, unit)) => count.with_noun(unit, "{unit}s"))
  listed(parts)
}

// For up to three parts.
fn listed(parts: [Text]) -> Text {
  if parts is [a, b, c] { "{a}, {b} and {c}" } else { parts.join(" and ") }
}

pub fn length_if_any(minutes: Int?) -> Text { minutes.map(it => length(it)) else "–" }

// To the nearest percent.
pub fn share(part: Int, whole: Int) -> Text {
  if whole == 0 { "0%" } else { "{(part * 200 + whole) / (whole * 2)}%" }
}

// A sentence about the overtakings in each hour of the day.
pub fn worst_hours(by_hour: [Int]) -> Text {
  most = by_hour.max() else panic("a day has hours")
  var worst = List<Text>()
  for hour, count in by_hour {
    if count == most { worst.push("{hour.zero_pad(2)}:00 to {hour.zero_pad(2)}:59") }
  }

  match worst.size {
    1 => "The worst hour was from {worst[0]}, with {most.with_commas()}."
    2 | 3 => "The worst hours were from {listed(worst)}, with {most.with_commas()} each."
    else => "No one hour was the worst: {worst.size} hours tie, with {most.with_commas()} each."
  }
}

// Such as All gates, 23 February 2027 to 1 March 2027.
pub fn scope(setup: Setup, gate_id: Text?, from: time.Date, to: time.Date) -> Text {
  place = if gate_id is some(id) { name_in(setup.gates, id) } else { "All gates" }
  if from == to { "{place}, {long_day(to)}" } else { "{place}, {long_day(from)} to {long_day(to)}" }
}

pub fn minutes(count: Int) -> Text { count.with_noun("minute", "minutes") }

pub fn trucks(count: Int) -> Text { count.with_noun("truck", "trucks") }

pub fn drivers(count: Int) -> Text { count.with_noun("driver", "drivers") }

// Such as Passed by 3 trucks, 1 firmly.
pub fn passed_by(standing: Standing) -> Text {
  "Passed by {trucks(standing.passed_by)}, {standing.firmly_passed_by.with_commas()} firmly"
}

// This is blank for the moment between a new listing's first trip and the list's refresh.
pub fn name_in(list: [Listed], id: Str) -> Text {
  list.first_where(it => it.id == id)?.name else ""
}

// Which of style.css's colors a kind of load has. The list only grows, so that never changes.
pub fn color_of(setup: Setup, load_id: Str) -> Int {
  (setup.loads.find_where(it => it.id == load_id) else 0) % 16
}
