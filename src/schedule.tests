import ./approval { broken_rule }
import ./samples { begun, haircut, shot, with_make_up }

// With no rest for the crew, the actors' own rest shows.
const tireless = Film { ..haircut(), crew_rest: 0 }

test "a sound schedule is approved, and says what's left out" {
  schedule = approve(haircut(), [shot(1, 1, "16:00-18:00"), shot(2, 1, "19:00-20:00")])
  expect schedule.left_out() == [SceneId(2), SceneId(3)]
}

test "a scene is refused outside its days, hours or light, or if it's cut short" {
  wrong = each(
    shot(1, 1, "07:00-08:59"),
    shot(1, 1, "06:59-08:59"),
    shot(1, 1, "16:01-18:01"),
    shot(3, 1, "17:59-20:59"),
    shot(3, 1, "23:01-02:01+1"),
    shot(2, 1, "05:59-06:59"),
    shot(4, 1, "22:01-23:01"),
    shot(2, 3, "09:00-10:00"),
    shot(4, 5, "09:00-10:00"),
    shot(2, 6, "09:00-10:00"),
  )
  expect broken_rule(tireless, [wrong]) == :impossible_time
}

// The film has only four scenes.
expect broken_rule(tireless, [shot(5, 1, "09:00-10:00")]) == :impossible_time

expect approve(Film { ..haircut(), actors: [] }, [shot(4, 1, "09:00-10:00")]) fails :impossible_time

expect broken_rule(tireless, [shot(4, 1, "09:00-10:00"), shot(4, 2, "09:00-10:00")]) == :repeated

test "scenes follow each other, with time to move" {
  expect broken_rule(tireless, [shot(1, 1, "07:00-09:00"), shot(4, 1, "09:00-10:00")]) is none
  expect broken_rule(tireless, [shot(1, 1, "07:00-09:00"), shot(4, 1, "08:59-09:59")]) == :overlap
  expect broken_rule(tireless, [shot(1, 1, "07:00-09:00"), shot(2, 1, "09:59-10:59")]) == :overlap
  expect broken_rule(tireless, [shot(1, 2, "07:00-09:00"), shot(4, 1, "09:00-10:00")]) == :overlap
}

test "the haircut waits for the long hair, even if that's never shot" {
  expect broken_rule(tireless, [shot(2, 1, "07:00-08:00"), shot(1, 1, "09:00-11:00")]) == :change
  expect broken_rule(tireless, [shot(2, 1, "07:00-08:00")]) == :change
  expect broken_rule(tireless, [shot(1, 1, "16:00-18:00"), shot(3, 1, "19:00-22:00")]) == :change
}

test "rest runs from an actor's own wrap, even past midnight" {
  night = [shot(1, 1, "16:00-18:00"), shot(2, 1, "19:00-20:00"), shot(3, 1, "23:00-02:00+1")]
  expect broken_rule(tireless, night[..] + [shot(4, 2, "08:00-09:00")]) is none
  expect broken_rule(tireless, night[..] + [shot(4, 2, "07:59-08:59")]) == :rest

  late = [shot(1, 1, "16:00-18:00"), shot(2, 1, "23:30-00:30+1")]
  expect broken_rule(tireless, late[..] + [shot(4, 2, "12:30-13:30")]) is none
  expect broken_rule(tireless, late[..] + [shot(4, 2, "12:29-13:29")]) == :rest
}

test "the crew's rest runs from the day's wrap, whoever is in the scenes" {
  night = [shot(1, 1, "16:00-18:00"), shot(2, 1, "19:00-20:00"), shot(3, 1, "23:00-02:00+1")]
  expect broken_rule(haircut(), night[..] + [shot(4, 2, "14:00-15:00")]) is none
  expect broken_rule(haircut(), night[..] + [shot(4, 2, "13:59-14:59")]) == :crew_rest
  short_rest = Film { ..haircut(), crew_rest: 5 * 60 }
  expect broken_rule(short_rest, night[..] + [shot(4, 2, "07:59-08:59")]) == :rest
}

expect broken_rule(tireless, [shot(1, 1, "07:00-09:00"), shot(4, 1, "18:00-19:00")]) is none
expect broken_rule(tireless, [shot(1, 1, "07:00-09:00"), shot(4, 1, "18:01-19:01")]) == :long_day

test "nothing new lands on a day that's over" {
  film = begun(1, [])
  expect approve(film, [shot(4, 1, "09:00-10:00")]) fails :record
  expect approve(film, [shot(4, 2, "09:00-10:00")]) succeeds
}

test "what's been shot isn't dropped, moved or shot again" {
  film = begun(1, [shot(4, 1, "09:00-10:00")])
  expect approve(film, []) fails :record
  expect approve(film, [shot(4, 1, "09:00-10:01")]) fails :record
  expect approve(film, [shot(4, 2, "09:00-10:00")]) fails :record
  expect broken_rule(film, film.record + [shot(1, 1, "10:00-12:00")]) == :record
  expect broken_rule(film, film.record + [shot(4, 2, "09:00-10:00")]) == :repeated
}

test "the record may break the rules on length, light, hours, days, moves and rest" {
  film = begun(5, [
    shot(1, 3, "01:00-23:30"),
    shot(2, 3, "23:30-09:00+1"),
    shot(3, 4, "09:00-09:01"),
    shot(4, 5, "00:00-00:30"),
  ])
  expect broken_rule(film, film.record) is none
}

test "a record that can't be true isn't approved" {
  for (record, rule) in [
    ([shot(1, 1, "07:00-09:00"), shot(4, 3, "09:00-10:00")], BrokenRule.record),
    ([shot(1, 1, "07:00-09:00"), shot(4, 1, "09:00-09:00")], BrokenRule.impossible_time),
    ([shot(1, 1, "23:00-02:00+1"), shot(4, 2, "01:59-03:00")], BrokenRule.overlap),
    ([shot(2, 1, "07:00-09:00"), shot(1, 1, "09:00-10:00")], BrokenRule.change),
    ([shot(1, 1, "07:00-09:00"), shot(3, 1, "09:00-10:00")], BrokenRule.change),
  ] {
    expect broken_rule(begun(2, record), record) == rule
  }
}

test "both rests run from the recorded times" {
  film = Film { ..begun(1, [shot(4, 1, "20:00-01:30+1")]), crew_rest: 8 * 60 }
  expect broken_rule(film, film.record + [shot(1, 2, "09:29-11:29")]) == :crew_rest
  long_hair = shot(1, 2, "09:30-11:30")
  expect broken_rule(film, film.record + [long_hair, shot(2, 2, "13:29-14:29")]) == :rest
  expect broken_rule(film, film.record + [long_hair, shot(2, 2, "13:30-14:30")]) is none
}

test "an actor's rest is over before their own make-up, after a planned day or a recorded one" {
  night = [shot(1, 1, "16:00-18:00"), shot(2, 1, "19:00-20:00")]
  film = with_make_up(each(haircut(), begun(1, night)), mara: 5 * 60, jon: 90)
  expect broken_rule(film, night[..] + [shot(4, 2, "09:29-10:29")]) == :rest
  expect broken_rule(film, night[..] + [shot(4, 2, "09:30-10:30")]) is none
}

test "the record needn't have left time for make-up" {
  film = begun(2, [shot(1, 1, "16:00-18:00"), shot(2, 2, "07:00-08:00")])
  expect broken_rule(with_make_up(film, mara: 24 * 60), film.record) is none
}

test "a new scene needs time to move from the last recorded place, and no other" {
  record = [shot(1, 1, "23:00-05:00+1"), shot(2, 1, "05:00+1-06:00+1")]
  var film = Film { ..begun(1, record), rest: 0, crew_rest: 0, move_time: 3 * 60 }
  film.scenes[2].light = :any
  expect broken_rule(film, film.record + [shot(3, 2, "06:00-09:00")]) is none
  expect broken_rule(film, film.record + [shot(4, 2, "08:59-09:59")]) == :overlap
  expect broken_rule(film, film.record + [shot(4, 2, "09:00-10:00")]) is none
}

test "a haircut that was shot too soon has happened, and the long hair can't be shot" {
  film = begun(1, [shot(2, 1, "09:00-10:00")])
  expect broken_rule(film, film.record + [shot(3, 2, "18:00-21:00")]) is none
  expect broken_rule(film, film.record + [shot(1, 2, "09:00-11:00")]) == :change
}
