import random { Rng }
import time
import ./arbitrary { any_film, with_record }
import ./film { Change, Money }

const settings = "film Ferry\ndays: 9\ndaylight: 07:00-18:00\nmove cost: 80\n"

// The mistake in some lines that follow the four above.
fn mistake_in(lines: Str) -> Text {
  _ = read_film(settings + lines) catch e { return "{e.line}: {e.message}" }
  "no mistake"
}

test "reads a film, with names in any case and blocks in any order" {
  film = read_film("""
    scene 12A: Mara waits: again
      place: PIER
      cast: jon, Mara, Jon
      length: 1h30m
      light: Night
    film Ferry
      days: 9
      off: 6-7
      start: 2027-03-01
      hours: 09:00-02:00
      daylight: 07:00-18:00
      longest day: 10h
      rest: 11h
      crew rest: 9h30m
      move time: 45m
      move cost: 80.50
    actor Mara
      rate: 150
    actor Jon
      rate: 0
    place Pier
      days: 2-4, 9
      hours: 20:00-04:00
    """)

  expect film == Film {
    title: "Ferry",
    calendar: Calendar {
      days: 9,
      days_off: [6, 7],
      first_date: time.Date.of(2027, 3, 1),
      hours: Window { from: 540, length: 1020 },
      daylight: Window { from: 420, length: 660 },
    },
    longest_day: 600,
    rest: 660,
    crew_rest: 570,
    move_time: 45,
    move_cost: 80.50,
    actors: [Actor { name: "Mara", rate: 150 }, Actor { name: "Jon", rate: 0 }],
    places: [Place { name: "Pier", days: [2, 3, 4, 9], hours: Window { from: 1200, length: 480 } }],
    scenes: [
      Scene {
        label: "12A",
        title: "Mara waits: again",
        place: PlaceId(0),
        cast: [ActorId(1), ActorId(0)],
        length: 90,
        light: :night,
      },
    ],
  }
}

test "what's left unsaid has its usual value" {
  film = read_film(settings + "place Pier\nscene 1\nplace: Pier\nlength: 1h")
  expect film.calendar.hours.range_text() == "07:00-23:00"
  expect (film.longest_day, film.rest, film.crew_rest, film.move_time) == (720, 720, 720, 60)
  expect film.places[0].days is none and film.places[0].hours == clock.all_day
  expect film.scenes[0].light == :any and film.scenes[0].cast.is_empty()
}

test "the crew rests as long as the actors, unless it has a line of its own" {
  for (lines, rests) in [
    ("rest: 10h", (600, 600)),
    ("rest: 0m", (0, 0)),
    ("crew rest: 0m", (720, 0)),
    ("Crew Rest: 24h\nrest: 1.5h", (90, 1440)),
  ] {
    film = read_film(settings + lines)
    expect (film.rest, film.crew_rest) == rests
  }
}

test "the crew's rest is refused just as the actors' is" {
  line = each("rest:", "rest: 12", "rest: -1h", "rest: 30s", "rest: 24h1m")
  expect mistake_in(line).starts_with("5: rest: expected a length")
  expect mistake_in("crew {line}") == mistake_in(line).replace("rest", "crew rest")
}

expect mistake_in("crew rest: 8h\ncrew rest: 9h") == "6: crew rest: already given on line 5"

test "an actor's make-up takes from 0m, if it's left out, to 24h" {
  (line, minutes) =
    each(("", 0), ("make-up: 0m", 0), ("Make-Up: 1h30m", 90), ("make-up: 24h", 1440))
  expect read_film("{settings}actor Mara\nrate: 100\n{line}").actors[0].make_up == minutes
}

test "any other make-up is refused at its line" {
  value = each("", "ages", "90", "-1h", "30s", "24h1m")
  expect mistake_in("actor Mara\nrate: 100\nmake-up: {value}")
    == "7: make-up: expected a length such as 45m or 1h30m, up to 24h, but found \"{value}\""
}

test "a mistake is reported with its line" {
  expect read_film("") fails Mistake { line: 1, message: "expected \"film\" and a title" }
  expect mistake_in("film Other") == "5: film Other is a second film in one file"
  expect mistake_in("actor Mara") == "5: actor Mara needs a \"rate:\" line"
  expect mistake_in("actor Jon, Jr")
    == "5: actor Jon, Jr has a comma, which would split a cast list"
  expect mistake_in("place Pier\nplace pier") == "6: place pier is listed twice"
  expect mistake_in("scene 1\nplace: Pier") == "6: place: there's no \"place Pier\" in the file"
  expect mistake_in("place Pier\nscene 1\nplace: Pier\ncast: Mra")
    == "8: cast: there's no \"actor Mra\" in the file"
  expect mistake_in("place Pier\nscene 1\nplace: Pier\nlength: 0m")
    == "8: length: expected at least 1m, but found \"0m\""
  expect mistake_in("start: 9999-12-30") == "5: start: the shoot would end after 9999"
}

test "a rate is whole cents, and never rounded" {
  rate = each("-1", "1.005", "1000000000.01", "1,50", "$5", "")
  expect mistake_in("actor Mara\nrate: {rate}").starts_with("6: rate: expected an amount")
}

// A film with a price on line 5, as its move cost or as an actor's rate.
fn read_price(key: Str, price: Str) -> Money {
  start = "film Ferry\ndays: 9\ndaylight: 07:00-18:00\n\n"
  match key {
    "move cost" => read_film("{start}move cost: {price}").move_cost
    else => read_film("actor Mara\n\n\n\nrate: {price}\n{settings}").actors[0].rate
  }
}

test "any price is read as it's written, unless its dot may mark thousands" (whole: u16, part: u8) {
  key = each("rate", "move cost")
  digits = "{(part % 100).zero_pad(2)}{each("0000", "5000")}"[..each(0..=6)]
  price = "{whole}.{digits}{each("", "e0")}"
  if digits.size > 2 {
    expect read_price(key, price) fails Mistake { line: 5, .. }
  } else {
    expect read_price(key, price).text() == "{whole}.{digits.pad_end(2, '0')}"
  }
}

expect read_price("rate", "1500") == 1500
expect read_price(each("rate", "move cost"), "1.5e3") == 1500
expect read_film(settings + "rest: 1.30h").rest == 78
expect read_film(settings + "rest: 1.500h").rest == 90

test "the limits themselves are allowed" {
  expect mistake_in("actor Mara\nrate: 1000000000") == "no mistake"
  expect mistake_in("start: 9999-12-23") == "no mistake"
  expect mistake_in("start: 9999-12-24") == "5: start: the shoot would end after 9999"
  expect read_film(settings.replace("days: 9", "days: 999")).calendar.days == 999
  expect read_film(settings.replace("days: 9", "days: 1000")) fails Mistake { line: 2, .. }
}

// A plan that paid them all for every day overflowed, and crashed the search.
test "a cast whose pay couldn't be counted is refused" {
  var text = settings.replace("days: 9", "days: 999")
  for number in 1..=92_326 { text.add("actor {number}\nrate: 1000000000\n") }
  expect read_film(text).actors.size == 92_326
  expect read_film(text + "actor Last\nrate: 1000000000") fails Mistake {
    line: 1,
    message: "the prices could add up to more than can be counted",
  }
}

test "days have to be within the shoot" {
  days = each("0", "10", "3-2", "1-10", "1-", "Monday", "99999999999999999999")
  expect mistake_in("off: {days}").starts_with("5: off: expected days from 1 to 9")
}

test "from none to all of the days may be done" {
  expect read_film(settings).calendar.done == 0
  done = each(0, 1, 9)
  expect read_film(settings + "done: {done}").calendar.done == done
}

test "no other number of days is done" {
  done = each("10", "-1", "1.5", "1-3", "", "all", "99999999999999999999")
  expect mistake_in("done: {done}")
    == "5: done: expected a number from 0 to 9, but found \"{done}\""
}

// A place, and then a scene for each item, which holds that scene's lines about changes.
fn scenes_with(lines: [Str]) -> Text {
  var text = "place Pier\n"
  for index, line in lines {
    text.add("scene {index + 1}\nplace: Pier\nlength: 1h\n{line}\n")
  }

  text
}

test "a change knows the scenes on each side of it" {
  film = read_film(
    settings + scenes_with(["after: haircut", "makes: Haircut\nbefore: haircut", "before: HAIRCUT"])
  )
  expect film.changes
    == [Change { name: "Haircut", made_by: SceneId(1), before: [SceneId(2)], after: [SceneId(0)] }]
  expect film.prerequisites().items.map(ids => ids.map(id => Int(id))) == [[1], [2], []]
}

test "every name counts in a line that lists several changes" {
  film = read_film(
    settings + scenes_with([
      "before: haircut, wrecked kitchen",
      "makes: haircut, wrecked kitchen",
      "after: wrecked kitchen, haircut",
    ])
  )
  expect film.changes == ["haircut", "wrecked kitchen"].map(name => {
    Change { name, made_by: SceneId(1), before: [SceneId(0)], after: [SceneId(2)] }
  })
}

test "a change that's named twice in a line counts once" {
  film = read_film(settings + scenes_with(["before: a, A", "makes: a", "after: a, a"]))
  expect film.changes[0].before == [SceneId(0)] and film.changes[0].after == [SceneId(2)]
}

test "a misspelled change isn't ignored" {
  key = each("before", "after")
  names = each("harcut", "haircut, harcut")
  expect mistake_in(scenes_with(["makes: haircut", "{key}: {names}"]))
    == "13: {key}: no scene has \"makes: harcut\""
}

expect mistake_in(scenes_with(["makes: fire", "makes: fire"]))
  == "13: makes: fire can only happen once"

test "changes that go in a circle are refused" {
  expect mistake_in(scenes_with(["makes: fire\nbefore: haircut", "makes: haircut\nbefore: fire"]))
    == "6: the one-way changes go in a circle: scene 1 must follow scene 2 must follow scene 1"
  expect mistake_in(scenes_with(["makes: fire\nafter: fire"]))
    == "6: the one-way changes go in a circle: scene 1 must follow scene 1"
  expect mistake_in(scenes_with(["makes: fire", "before: fire\nafter: fire"])).contains("circle")
}

test "a circle is found through a later name in a line" {
  lines = ["makes: a, b\nafter: d, c", "makes: c\nafter: d, b", "makes: d"]
  expect mistake_in(scenes_with(lines))
    == "6: the one-way changes go in a circle: scene 1 must follow scene 2 must follow scene 1"
}

test "a repeated actor or scene is refused" {
  expect mistake_in("actor Zoé\nrate: 1\nactor ZOÉ\nrate: 2") == "7: actor ZOÉ is listed twice"
  expect mistake_in(scenes_with(["scene 1: Again\nplace: Pier\nlength: 1h"]))
    == "9: scene 1 is listed twice"
}

// Each part is read before those that are listed after it here, wherever it stands in the file.
test "of several mistakes, the one that's reported goes by the order of reading" {
  mistakes = [
    ("film Other", "is a second film"),
    ("actor Mara", "needs a \"rate:\" line"),
    ("place hours: 14:00-17:00", "has a colon in its name"),
    ("place Cafe\ndays: 0", "expected days from 1 to 9"),
    ("scene 1\nplace: Pier", "needs a \"length:\" line"),
    ("scene 2\nplace: Pier\nlength: 1h\nbefore: harcut", "no scene has"),
    ("scene 3\nplace: Pier\nlength: 1h\nmakes: fire\nafter: fire", "go in a circle"),
    ("scene 4\nplace: Pier\nlength: 1h\nshot: 1, 09:00-10:00", "day 1 isn't over"),
  ]
  first = each(0..mistakes.size)
  lines = mistakes[first..].reversed().map(((block, _)) => Text(block)).join("\n")
  expect mistake_in("place Pier\n{lines}").contains(mistakes[first].1)
}

// Each way to write an hour, and the hour that it stands for.
fn written_hours() -> List<(Text, Int)> {
  List.filled_by(10, hour => ("{hour}", Int(hour)))
    + List.filled_by(24, hour => (hour.zero_pad(2), Int(hour)))
}

// A film with a range on line 5, as its daylight, its working hours or a place's hours.
fn read_range(which: Str, range: Str) -> Window {
  start = "film Ferry\ndays: 9\nmove cost: 80\n"
  daylight = "daylight: 07:00-18:00"
  match which {
    "daylight" => read_film("{start}\ndaylight: {range}").calendar.daylight
    "working" => read_film("{start}{daylight}\nhours: {range}").calendar.hours
    else => read_film("place Pier\n\n\n\nhours: {range}\n{start}{daylight}").places[0].hours
  }
}

test "any range is read as it's written, unless it may be by the twelve-hour clock" {
  which = each("daylight", "working", "place")
  dash = each("-", " - ")
  on_dial = "1 2 3 4 5 6 7 8 9 01 02 03 04 05 06 07 08 09 10 11 12".words().list()
  for (first, from) in written_hours() {
    for (last, to) in written_hours() {
      for (opens, closes) in [(0, 0), (0, 59), (59, 0)] {
        range = "{first}:{opens.zero_pad(2)}{dash}{last}:{closes.zero_pad(2)}"
        length = (to * 60 + closes - from * 60 - opens).floor_mod(24 * 60)
        if on_dial.has(first) and on_dial.has(last) and "{first}{last}".size < 4 {
          expect read_range(which, range) fails Mistake { line: 5, message }
            and message.contains("use the 24-hour clock with two digits")
        } else if length == 0 {
          expect read_range(which, range) fails Mistake { line: 5, .. }
        } else {
          expect read_range(which, range) == Window { from: from * 60 + opens, length }
        }
      }
    }
  }
}

fn window_text(window: Window) -> Text {
  end = if window.end() > 24 * 60 { window.end() - 24 * 60 } else { window.end() }
  times = [Int(window.from), end]
  digits = if times.all(at => 1 <= at / 60 <= 12) { 2 } else { 1 }
  times.map(at => "{(at / 60).zero_pad(digits)}:{(at % 60).zero_pad(2)}").join("-")
}

fn days_text(days: [Day]) -> Text { days.map(day => "{day}").join(", ") }

fn any_case(name: Str, edit rng: Rng) -> Text {
  if rng.chance(0.5) { unicode.upper(name) } else { Text(name) }
}

fn block_text(heading: Str, take lines: List<Text>, edit rng: Rng) -> Text {
  rng.shuffle(edit lines)
  "{heading}\n{lines.map(line => "  {line}\n").join("")}"
}

fn settings_text(film: Film, edit rng: Rng) -> Text {
  calendar = film.calendar
  var lines: List<Text> = [
    "days: {calendar.days}",
    "done: {calendar.done}",
    "off: {days_text(calendar.days_off)}",
    "hours: {window_text(calendar.hours)}",
    "daylight: {window_text(calendar.daylight)}",
    "longest day: {film.longest_day}m",
    "rest: {film.rest}m",
    "crew rest: {film.crew_rest}m",
    "move time: {film.move_time}m",
    "move cost: {film.move_cost}",
  ]
  if calendar.first_date is some(date) { lines.push("start: {date}") }
  block_text("film {film.title}", lines, edit rng)
}

fn scene_text(film: Film, id: SceneId, edit rng: Rng) -> Text {
  scene = film.scenes[id]
  cast = scene.cast.map(actor => any_case(film.actors[actor].name, edit rng))
  makes = film.changes.filter(change => change.made_by == id)
  before = film.changes.filter(change => change.before.has(id))
  after = film.changes.filter(change => change.after.has(id))
  var lines: List<Text> = [
    "place: {any_case(film.places[scene.place].name, edit rng)}",
    "cast: {cast.join(", ")}",
    "length: {scene.length}m",
    "light: {any_case(scene.light.name, edit rng)}",
    "makes: {makes.map(change => Text(change.name)).join(", ")}",
    "before: {before.map(change => any_case(change.name, edit rng)).join(", ")}",
    "after: {after.map(change => any_case(change.name, edit rng)).join(",")}",
  ]
  if film.record.first_where(shot => shot.scene == id) is some(shot) {
    lines.push("shot: {shot.day}, {clock.range_text(shot.start, shot.end)}")
  }

  title = if scene.title.is_empty() { "" } else { ": {scene.title}" }
  block_text("scene {scene.label}{title}", lines, edit rng)
}

// Writes a film as README.md says, with the kinds of blocks mixed together.
fn file_text(film: Film, edit rng: Rng) -> Text {
  var piles: List<List<Text>> = [
    [settings_text(film, edit rng)],
    film.actors.map(actor => "actor {actor.name}\nrate: {actor.rate}\nmake-up: {actor.make_up}m\n"),
    film.places.map(place => {
      days_line = place.days.map(days => "days: {days_text(days)}\n") else ""
      "place {place.name}\n{days_line}hours: {window_text(place.hours)}\n"
    }),
    film.scene_ids().map(id => scene_text(film, id, edit rng)),
  ]
  var text = ""
  while piles.any(pile => not pile.is_empty()) {
    edit pile = piles[rng.below(piles.size)]
    if not pile.is_empty() { text.add(pile.remove(0)) }
  }

  text
}

// The check on every run trusts the film as it was read, so it can't notice what's lost here.
test "any film reads back as it was written" (seed: u32, scenes: u8) {
  fresh = any_film(seed, scenes % 20, 12)
  film = each(fresh, with_record(fresh, seed))
  var rng = random.new(seed)
  expect read_film(file_text(film, edit rng)) == film
}

test "wherever a line is begun with a heading's word by mistake, the file is refused" (seed: u32) {
  var rng = random.new(seed)
  lines = file_text(any_film(seed, 3, 12), edit rng).lines().map(line => Text(line))
  kind = each(Kind.all)
  for at, line in lines {
    if not line.has(':') or line.starts_with("scene") { continue }
    var mistyped = copy lines
    mistyped[at] = "{any_case(kind.name, edit rng)} {line}"
    expect read_film(mistyped.join("\n")) fails Mistake { .. }
  }
}

type Reading = film(Film) | refusal(Mistake)

fn reading(text: Str) -> Reading {
  :film(read_film(text) catch e { return :refusal(e) })
}

test "any mix of line breaks gives the same film, or the same refusal" (seed: u32) {
  var rng = random.new(seed)
  film = with_record(any_film(seed, 5, 12), seed)
  var lines = file_text(film, edit rng).lines().map(line => Text(line))
  for extra in ["# Åse… à 5 €", "", "", " ", each("", "oops", "length: soon")] {
    lines.insert(rng.between(0, lines.size), extra)
  }

  breaks = ["\n", "\r\n", "\r", "\u{b}", "\u{c}", "\u{85}", "\u{2028}", "\u{2029}"]
  var mixed = ""
  for line in lines {
    mixed.add(line)

    // An LF straight after a CR would be part of the same break.
    first = if mixed.ends_with("\r") { 1 } else { 0 }
    mixed.add(breaks[rng.between(first, breaks.size - 1)])
  }

  expect reading(mixed) == reading(lines.join("\n"))
}
