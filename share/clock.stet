// Time as the port keeps it. Drivers report to the minute, so nothing finer is saved or compared.
import time

// Whole minutes since 1970 began, in UTC.
pub type Minute = Int

pub const minutes_per_day = 1_440

pub fn minute_of(moment: Moment) -> Minute {
  // The rule against future times and the code that it judges both call this.
  claim result * 60_000 <= moment.ms() < (result + 1) * 60_000

  moment.ms().floor_div(60_000)
}

// It includes both ends.
pub data Period { first: Minute, last: Minute }

pub fn Period.has(self, minute: Minute) -> Bool { @first <= minute <= @last }

pub fn Period.overlaps(self, other: Period) -> Bool {
  max(@first, other.first) <= min(@last, other.last)
}

// How much of the time from `start` until `end` falls in the period.
pub fn Period.minutes_between(self, start: Minute, end: Minute) -> Int {
  max(0, min(end, @last + 1) - max(start, @first))
}

// The coast from Dakar to Douala keeps one of these two, and neither changes in summer.
pub table PortClock | offset: Int | title: Str {
  gmt               | 0           | "GMT (Dakar, Abidjan, Tema, Lomé)"
  wat               | 60          | "GMT+1 (Cotonou, Lagos, Douala)"
}

pub fn PortClock.start_of(self, day: time.Date) -> Minute {
  day.day_number() * minutes_per_day - @offset
}

pub fn PortClock.days(self, first: time.Date, last: time.Date) -> Period {
  Period { first: @start_of(first), last: @start_of(last) + minutes_per_day - 1 }
}

pub fn PortClock.minute_at(self, day: time.Date, of_day: time.TimeOfDay) -> Minute {
  @start_of(day) + of_day.hour * 60 + of_day.minute
}

pub fn PortClock.day_of(self, minute: Minute) -> time.Date { time.date(@wall_time(minute)) }

// The day that was asked for, or else today. It's never in the future, or before 1970.
pub fn PortClock.nearest_day(self, asked: time.Date?, now: Minute) -> time.Date {
  today = @day_of(now)
  time.Date.from_day_number((asked else today).day_number().clamp(0, today.day_number()))
}

pub fn PortClock.time_of(self, minute: Minute) -> time.TimeOfDay {
  time.time_of_day(@wall_time(minute))
}

// The hour of the port's day, from 0 to 23.
pub fn PortClock.hour_of(self, minute: Minute) -> Int {
  claim result * 60 <= (minute + @offset).floor_mod(minutes_per_day) < (result + 1) * 60

  (minute.floor_mod(minutes_per_day) + @offset) / 60 % 24
}

// The moment at which a clock in UTC shows what the port's shows at `minute`.
fn PortClock.wall_time(self, minute: Minute) -> Moment {
  Moment.checked_from_ms((minute + @offset) * 60_000) else panic("saved times are real ones")
}
