import time

const settings = "film Ferry\ndays: 9\ndaylight: 07:00-18:00\nmove cost: 80\n"

// The mistake in some lines that follow the four above.
fn mistake_in(lines: Str) -> Text {
  _ = read_film(settings + lines) catch e { return "{e.line}: {e.message}" }
  "no mistake"
}

test "reads a film, with names in any case and blocks in any order" {
  film = read_film("""
    scene 12A: Mara waits: again
      place: PIER
      cast: jon, Mara, Jon
      length: 1h30m
      light: Night
    film Ferry
      days: 9
      off: 6-7
      start: 2027-03-01
      hours: 09:00-02:00
      daylight: 07:00-18:00
      longest day: 10h
      rest: 11h
      move time: 45m
      move cost: 80.50
    actor Mara
      rate: 150
    actor Jon
      rate: 0
    place Pier
      days: 2-4, 9
      hours: 20:00-04:00
    """)

  expect film == Film {
    title: "Ferry",
    calendar: Calendar {
      days: 9,
      days_off: [6, 7],
      first_date: time.Date.of(2027, 3, 1),
      hours: Window { from: 540, length: 1020 },
      daylight: Window { from: 420, length: 660 },
    },
    longest_day: 600,
    rest: 660,
    move_time: 45,
    move_cost: 80.50,
    actors: [Actor { name: "Mara", rate: 150 }, Actor { name: "Jon", rate: 0 }],
    places: [Place { name: "Pier", days: [2, 3, 4, 9], hours: Window { from: 1200, length: 480 } }],
    scenes: [
      Scene {
        label: "12A",
        title: "Mara waits: again",
        place: PlaceId(0),
        cast: [ActorId(1), ActorId(0)],
        length: 90,
        light: :night,
      },
    ],
  }
}

test "what's left unsaid has its usual value" {
  film = read_film(settings + "place Pier\nscene 1\nplace: Pier\nlength: 1h")
  expect film.calendar.hours.range_text() == "07:00-23:00"
  expect (film.longest_day, film.rest, film.move_time) == (720, 720, 60)
  expect film.places[0].days == [1, 2, 3, 4, 5, 6, 7, 8, 9]
    and film.places[0].hours == clock.all_day
  expect film.scenes[0].light == :any and film.scenes[0].cast.is_empty()
}

test "a mistake is reported with its line" {
  expect read_film("") fails Mistake { line: 1, message: "expected \"film\" and a title" }
  expect mistake_in("film Other") == "5: film Other is a second film in one file"
  expect mistake_in("actor Mara") == "5: actor Mara needs a \"rate:\" line"
  expect mistake_in("actor Jon, Jr")
    == "5: actor Jon, Jr has a comma, which would split a cast list"
  expect mistake_in("place Pier\nplace pier") == "6: place pier is listed twice"
  expect mistake_in("scene 1\nplace: Pier") == "6: place: there's no \"place Pier\" in the file"
  expect mistake_in("place Pier\nscene 1\nplace: Pier\ncast: Mra")
    == "8: cast: there's no \"actor Mra\" in the file"
  expect mistake_in("place Pier\nscene 1\nplace: Pier\nlength: 0m")
    == "8: length: expected at least 1m, but found \"0m\""
  expect mistake_in("start: 9999-12-30") == "5: start: the shoot would end after 9999"
}

test "a rate is whole cents, and never rounded" {
  rate = each("-1", "1.005", "1000000000.01", "1,50", "$5", "")
  expect mistake_in("actor Mara\nrate: {rate}").starts_with("6: rate: expected an amount")
}

test "days have to be within the shoot" {
  days = each("0", "10", "3-2", "1-10", "1-", "Monday", "99999999999999999999")
  expect mistake_in("off: {days}").starts_with("5: off: expected days from 1 to 9")
}

// A place, and then a scene for each item, which holds that scene's lines about changes.
fn scenes_with(lines: [Str]) -> Text {
  var text = "place Pier\n"
  for index, line in lines {
    text.add("scene {index + 1}\nplace: Pier\nlength: 1h\n{line}\n")
  }

  text
}

test "a change knows the scenes on each side of it" {
  film = read_film(
    settings + scenes_with(["after: haircut", "makes: Haircut\nbefore: haircut", "before: HAIRCUT"])
  )
  expect film.changes
    == [Change { name: "Haircut", made_by: SceneId(1), before: [SceneId(2)], after: [SceneId(0)] }]
  expect film.prerequisites().items.map(ids => ids.map(id => Int(id))) == [[1], [2], []]
}

test "a misspelled change isn't ignored" {
  key = each("before", "after")
  expect mistake_in(scenes_with(["makes: haircut", "{key}: harcut"]))
    == "13: {key}: no scene has \"makes: harcut\""
}

expect mistake_in(scenes_with(["makes: fire", "makes: fire"]))
  == "13: makes: fire can only happen once"

test "changes that go in a circle are refused" {
  expect mistake_in(scenes_with(["makes: fire\nbefore: haircut", "makes: haircut\nbefore: fire"]))
    == "6: the one-way changes go in a circle: scene 1 must follow scene 2 must follow scene 1"
  expect mistake_in(scenes_with(["makes: fire\nafter: fire"]))
    == "6: the one-way changes go in a circle: scene 1 must follow scene 1"
  expect mistake_in(scenes_with(["makes: fire", "before: fire\nafter: fire"])).contains("circle")
}
