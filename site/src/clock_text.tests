expect [0, 9, 60, 425].map(show) == ["0:00", "0:09", "1:00", "7:05"]

expect read_limit(" 7 ") == 420
expect read_limit("2:05") == 125
expect read_pace("1:02.5") == Pace { tenths: 625 }
expect read_pace("38.46") == Pace { tenths: 385 }

test "a limit that's unclear or impossible is refused" {
  expect read_limit(each("", "0", "-3", "3.30", "3:5", "3:60", "61", "three", "9".repeat(18)))
    is none
}

test "a reading time that's unclear or impossible is refused" {
  expect read_pace(each("", "0", "9.9", "181", "-40", "40s", "4.0.0", ".")) is none
}

test "whatever the form shows can be typed back in" (limit: Limit, pace: Pace) {
  expect read_limit(show(limit)) == limit
  expect read_pace(show_tenths(pace.tenths)) == pace
}

expect ["0:00", "0", "1", "5:00", "5:01", "0:75", "30", ""].map(read_protected)
  == [0, 0, 60, 300, none, none, none, none]
