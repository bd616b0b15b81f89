test "a length of time is in hours and minutes, until it's a hundred hours" {
  expect [0, 59, 60, 200, 5_999].map(length)
    == ["0 min", "59 min", "1 h", "3 h 20 min", "99 h 59 min"]
  expect length(6_029) == "100 h" and length(60_030) == "1,001 h"
}

test "a share is rounded to the nearest percent" {
  expect share(1, 3) == "33%" and share(2, 3) == "67%" and share(0, 0) == "0%"
}

test "a long wait is spelled out to the minute, in hours and in days" {
  expect long_length(2_880) == "48 hours (2 days)"
  expect long_length(14_761) == "246 hours and 1 minute (10 days, 6 hours and 1 minute)"
}
