fn moment(text: Str) -> Moment { time.parse(text) else panic("that's a time") }

test "seconds are dropped, and never rounded up" {
  expect minute_of(moment("2027-03-01T09:00:59Z")) == minute_of(moment("2027-03-01T09:00:00Z"))
}

test "half past eleven in Tema is already tomorrow in Lagos" {
  late = minute_of(moment("2027-03-01T23:30:00Z"))
  expect "{PortClock.gmt.day_of(late)}" == "2027-03-01" and PortClock.gmt.time_of(late).hour == 23
  expect "{PortClock.wat.day_of(late)}" == "2027-03-02" and PortClock.wat.time_of(late).hour == 0
}

test "a minute reads back from its day and its time" (clock: PortClock, minute: u32) {
  expect clock.minute_at(clock.day_of(minute / 2), clock.time_of(minute / 2)) == minute / 2
}

test "a minute's hour is the one that's shown for it" (clock: PortClock, minute: u32) {
  expect clock.hour_of(minute / 2) == clock.time_of(minute / 2).hour
}

// The claims about totals take the period from `days`, just as the code does.
test "a day's period has just the minutes that are shown with its date" (
  clock: PortClock,
  minute: u32,
) {
  day = clock.day_of(minute / 2)
  Period { first, last } = clock.days(day, day)
  expect first <= minute / 2 <= last and clock.day_of(first) == day and clock.day_of(last) == day
  expect clock.day_of(first - 1) < day and clock.day_of(last + 1) > day
}
