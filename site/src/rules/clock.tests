expect time_text(9 * 3600 + 5 * 60 + 7) == "09:05:07"
expect all_day.label() == "00:00–24:00"
expect [0, 45, 120, 3603, 3900].map(length_text) == ["0s", "45s", "2m", "1h 3s", "1h 5m"]

test "hours include their first second and leave out their last" {
  hours = Hours { from: 1, to: 2 }
  expect [59, 60, 119, 120].map(time => hours.has(time)) == [false, true, true, false]
}

test "a time reads back as it was written" (time: Second) {
  expect read_time(time_text(time)) == time
}

test "a time may leave out its minutes and seconds" {
  expect read_minute(" 9 ") == 540
  expect read_minute("9:05") == 545
  expect read_minute("24:00") == 1440
  expect read_minute("9:05:30") is none
}

test "what isn't a time is refused" {
  text = each("", "noon", "9:", "9:5", "9:60", "24:01", "-1", "1:00:00:00", "99999999999999999999")
  expect read_time(text) is none
}

test "hours have to end after they begin" {
  expect read_hours("22", "0:00") == Hours { from: 1320, to: 1440 }
  expect read_hours("9", "9") is none and read_hours("22", "2") is none
}
