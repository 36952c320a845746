expect parse_window("7:00 - 19:30") == Window { from: 420, length: 750 }
expect parse_window("18:00-02:00") == Window { from: 1080, length: 480 }
expect parse_window("00:00-24:00") == all_day

test "a window needs two different times of day" {
  text = each("", "7-19", "07:00", "07:00-07:00", "24:00-02:00", "07:60-09:00", "07:00-24:01")
  expect parse_window(text) is none
}

test "a time isn't guessed from too few digits or too many" {
  expect parse_window("{each("7:5", "7:005", "007:05", "7:", ":30")}-19:00") is none
}

expect parse_length("1h30m") == 90 and parse_length("1.5h") == 90 and parse_length("1h 30m") == 90

test "a length is whole minutes, with a unit, and at most a day" {
  expect parse_length(each("", "90", "30s", "-1h", "24h1m", "99999999999999999999h")) is none
}

test "a length reads back as it's shown" (minutes: Minutes) {
  expect parse_length(length_text(minutes)) == minutes
}

expect [45, 60, 65].map(length_text) == ["45m", "1h", "1h05m"]
expect range_text(1290, 1530) == "21:30-01:30+1"

test "a range reads back as it's shown" (from: Time, to: Time) {
  expect parse_range(range_text(from, to)) == (from, to)
}

test "a time has no mark but those that a call sheet could show" {
  expect parse_range("23:00-01:00{each("+", "+0", "+2", "+01", "+1+1", "-1")}") is none
}

// Without its mark, a call at midnight would read as one a whole day earlier.
expect [0, 1439, 1440, 2880].map(at => time_text(at)) == ["00:00", "23:59", "00:00+1", "00:00+2"]
expect [-1440, -30, -1].map(at => time_text(at)) == ["00:00-1", "23:30-1", "23:59-1"]

test "a window covers a scene if it's open in each of its minutes" (
  window: Window,
  start: Time,
  length: Minutes,
) {
  if length == 0 { return }
  var is_open = List.filled(minutes_per_day, false)
  for minute in window.from..window.end() { is_open[minute % minutes_per_day] = true }
  var is_covered = true
  for minute in start..start + length {
    if not is_open[minute % minutes_per_day] { is_covered = false }
  }

  expect window.covers(start, length) == is_covered
}

test "a scene may end just as the light goes" {
  daylight = Window { from: 420, length: 660 }
  expect daylight.covers(1020, 60) and not daylight.covers(1021, 60)
  expect daylight.opposite().covers(1080, 780) and not daylight.opposite().covers(1079, 60)
}
