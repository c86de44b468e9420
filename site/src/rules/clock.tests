test "times are read on either clock" {
  expect read_time("18:05") == 1085 and read_time("18.05") == 1085 and read_time("6:05PM") == 1085
  expect read_time("9:30") == 570 and read_time("00:00") == 0
  expect read_time("12:10am") == 10 and read_time("12:10pm") == 730
}

test "what isn't a time is refused" {
  expect read_time(each("", "18", "24:00", "18:60", "18:5", "18:055", "13:00pm", "-1:00", "1:é"))
    is none
}

test "a printed time reads back" (time: TimeOfDay) {
  expect read_time(time_text(time)) == time
  expect time_text(time + minutes_a_day) == time_text(time)
}

test "a meeting runs on past midnight, but a slightly earlier time is on the same day" {
  expect place_in_meeting(10, 18 * 60) == 1450
  expect place_in_meeting(17 * 60, 18 * 60) == 1020
  expect place_in_meeting(23 * 60 + 55, 5) == -5
}

test "durations are in hours and minutes" {
  expect [0, 59, 60, 364].map(duration_text) == ["0 min", "59 min", "1 h", "6 h 4 min"]
}
