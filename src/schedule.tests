import ./clock
import ./samples { haircut, shot }

// With no rest for the crew, the actors' own rest shows.
fn broken_rule(shots: [Shot], crew_rest: clock.Minutes = 0) -> BrokenRule? {
  film = Film { ..haircut(), crew_rest }
  _ = approve(film, copy shots) catch rule { return rule }
  none
}

test "a sound schedule is approved, and says what's left out" {
  schedule = approve(haircut(), [shot(1, 1, "16:00-18:00"), shot(2, 1, "19:00-20:00")])
  expect schedule.left_out() == [SceneId(2), SceneId(3)]
}

test "a scene is refused outside its days, hours or light, or if it's cut short" {
  wrong = each(
    shot(1, 1, "07:00-08:59"),
    shot(1, 1, "06:59-08:59"),
    shot(1, 1, "16:01-18:01"),
    shot(3, 1, "17:59-20:59"),
    shot(3, 1, "23:01-02:01"),
    shot(2, 1, "05:59-06:59"),
    shot(4, 1, "22:01-23:01"),
    shot(2, 3, "09:00-10:00"),
    shot(4, 5, "09:00-10:00"),
    shot(2, 6, "09:00-10:00"),
  )
  expect broken_rule([wrong]) == :impossible_time
}

// The film has only four scenes.
expect broken_rule([shot(5, 1, "09:00-10:00")]) == :impossible_time

expect broken_rule([shot(4, 1, "09:00-10:00"), shot(4, 2, "09:00-10:00")]) == :repeated

test "scenes follow each other, with time to move" {
  expect broken_rule([shot(1, 1, "07:00-09:00"), shot(4, 1, "09:00-10:00")]) is none
  expect broken_rule([shot(1, 1, "07:00-09:00"), shot(4, 1, "08:59-09:59")]) == :overlap
  expect broken_rule([shot(1, 1, "07:00-09:00"), shot(2, 1, "09:59-10:59")]) == :overlap
  expect broken_rule([shot(1, 2, "07:00-09:00"), shot(4, 1, "09:00-10:00")]) == :overlap
}

test "the haircut waits for the long hair, even if that's never shot" {
  expect broken_rule([shot(2, 1, "07:00-08:00"), shot(1, 1, "09:00-11:00")]) == :change
  expect broken_rule([shot(2, 1, "07:00-08:00")]) == :change
  expect broken_rule([shot(1, 1, "16:00-18:00"), shot(3, 1, "19:00-22:00")]) == :change
}

test "rest runs from an actor's own wrap, even past midnight" {
  night = [shot(1, 1, "16:00-18:00"), shot(2, 1, "19:00-20:00"), shot(3, 1, "23:00-02:00")]
  expect broken_rule(night[..] + [shot(4, 2, "08:00-09:00")]) is none
  expect broken_rule(night[..] + [shot(4, 2, "07:59-08:59")]) == :rest

  late = [shot(1, 1, "16:00-18:00"), shot(2, 1, "23:30-00:30")]
  expect broken_rule(late[..] + [shot(4, 2, "12:30-13:30")]) is none
  expect broken_rule(late[..] + [shot(4, 2, "12:29-13:29")]) == :rest
}

test "the crew's rest runs from the day's wrap, whoever is in the scenes" {
  night = [shot(1, 1, "16:00-18:00"), shot(2, 1, "19:00-20:00"), shot(3, 1, "23:00-02:00")]
  expect broken_rule(night[..] + [shot(4, 2, "14:00-15:00")], crew_rest: 12 * 60) is none
  expect broken_rule(night[..] + [shot(4, 2, "13:59-14:59")], crew_rest: 12 * 60) == :crew_rest
  expect broken_rule(night[..] + [shot(4, 2, "07:59-08:59")], crew_rest: 5 * 60) == :rest
}

expect broken_rule([shot(1, 1, "07:00-09:00"), shot(4, 1, "18:00-19:00")]) is none
expect broken_rule([shot(1, 1, "07:00-09:00"), shot(4, 1, "18:01-19:01")]) == :long_day

test "nothing new lands on a day that's over" {
  var film = haircut()
  film.calendar.done = 1
  expect approve(film, [shot(4, 1, "09:00-10:00")]) fails :impossible_time
  expect approve(film, [shot(4, 2, "09:00-10:00")]) succeeds
}
