import random
import ./approval { is_approved }
import ./breakdown { read_film }
import ./film { moment }
import ./samples { begun, haircut_text, shot }

// The sample film with two days done, and a `shot` line in each of these scenes.
fn recorded_text(lines: [(Int, Str)]) -> Text {
  var text = haircut_text.replace("off: 3", "off: 3\ndone: 2")
  for (number, value) in lines {
    (head, some(rest)) = text.cut_text("scene {number}: ") else panic("the sample has the scene")
    text = "{head}scene {number}: {rest.cut('\n').0}\nshot: {value}\n{rest.cut('\n').1 else ""}"
  }

  text
}

// The line that's refused, and why.
fn mistake_in(lines: [(Int, Str)]) -> Text {
  text = recorded_text(lines)
  _ = read_film(text) catch e { return "{text.lines()[e.line - 1]} => {e.message}" }
  "no mistake"
}

test "the record is read in the order shot, and scenes may touch" {
  lines = [(1, "2, 1:00 - 13:30"), (2, "2,13:30-24:00"), (4, "1, 23:00-01:00+1")]
  expect read_film(recorded_text(lines))
    == begun(2, [shot(4, 1, "23:00-01:00+1"), shot(1, 2, "01:00-13:30"), shot(2, 2, "13:30-24:00")])
}

test "a shot needs a day and two times" {
  value =
    each("", "1", "09:00-10:00", "1 09:00-10:00", "0, 09:00-10:00", "1-2, 09:00-10:00", "1, 9-10")
  expect mistake_in([(4, value)]).contains("shot: {value} => shot: expected a day and two times")
}

test "a shot's day has to be over" {
  expect mistake_in([(4, "3, 09:00-10:00")])
    == "shot: 3, 09:00-10:00 => shot: day 3 isn't over, since the film's \"done\" is 2"
  expect read_film(
    recorded_text([(4, "1, 09:00-10:00")]).replace("done: 2", "")
  ) fails blocks.Mistake { line: 35, .. }
}

test "a shot ends after it starts, and the next day isn't guessed" {
  times = each("09:00-09:00", "23:00-01:00", "01:00+1-03:00", "24:00-00:00+1")
  expect mistake_in([(4, "1, {times}")]).starts_with("shot: 1, {times} => shot: has to end after")
}

test "times that may be by the twelve-hour clock are refused, even past midnight" {
  times = each("9:00-5:00", "6:00-11:00", "9:00-1:00+1", "11:00-1:00+1", "1:00+1-03:00+1")
  expect mistake_in([(4, "1, {times}")])
    .starts_with("shot: 1, {times} => shot: \"{times}\" could be a.m. or p.m.; use the 24-hour")
}

test "a shot can't overlap another, or start before an earlier day's wrap" {
  expect mistake_in([(1, "1, 10:59-12:00"), (4, "1, 09:00-11:00")])
    == "shot: 1, 10:59-12:00 => shot: starts before scene 4 of day 1 ends, at 11:00"
  times = each("01:59-04:00", "00:00-00:30")
  expect mistake_in([(1, "2, {times}"), (4, "1, 01:00+1-02:00+1")])
    == "shot: 2, {times} => shot: starts before scene 4 of day 1 ends, at 02:00+1"
}

test "a shot has to be on its own side of a change" {
  scissors = (2, "1, 12:00-13:00")
  expect mistake_in([scissors, (1, "1, 13:00-14:00")])
    == "shot: 1, 13:00-14:00 => shot: has to be before \"haircut\" in scene 2, which was shot earlier"
  too_soon = "shot: has to be after \"haircut\" in scene 2, which hadn't been shot by then"
  expect mistake_in([scissors, (3, "1, 11:00-12:00")]) == "shot: 1, 11:00-12:00 => {too_soon}"
  expect mistake_in([(3, "1, 11:00-12:00")]) == "shot: 1, 11:00-12:00 => {too_soon}"
  expect mistake_in([scissors, (3, "1, 13:00-14:00")]) == "no mistake"
}

// A record that was read but not approved would crash the planner.
test "a record is read just if the check on every run approves it" {
  var rng = random.new(each(0..1000)), record = List<Shot>()
  for scene in [0, 1, 2, 3].filter(_ => rng.chance(0.6)) {
    start = 6 * 60 * rng.below(6)
    end = start + 6 * 60 * rng.between(1, 2)
    record.push(Shot { scene: SceneId(scene), day: rng.between(1, 2), start, end })
  }

  values = record.map(each => "{each.day}, {clock.range_text(each.start, each.end)}")
  text =
    recorded_text(List.filled_by(record.size, at => (Int(record[at].scene) + 1, values[at][..])))
  film = begun(2, record.sorted_by(each => moment(each.day, each.start)))
  if is_approved(film, film.record) {
    expect read_film(text) == film
  } else {
    expect read_film(text) fails blocks.Mistake { .. }
  }
}
