// Films and shots for the other modules' tests.
import random { Rng }
import ./arbitrary { any_film }
import ./breakdown
import ./clock { Minutes, Time }
import ./film { Day, DaysDone, Film, SceneId, Shot }

pub const haircut_text = """
  film The Haircut
    days: 5
    off: 3
    start: 2027-03-01
    hours: 06:00-02:00
    daylight: 07:00-18:00
    move cost: 50
  actor Mara
    rate: 100
  actor Jon
    rate: 62.50
  place Flat
  place Pier
    days: 1-4
    hours: 06:00-23:00
  scene 1: Long hair
    place: Pier
    cast: Mara
    length: 2h
    light: day
    before: haircut
  scene 2: Scissors
    place: Flat
    cast: Mara, Jon
    length: 1h
    makes: haircut
  scene 3: Short hair
    place: Flat
    cast: Mara
    length: 3h
    light: night
    after: haircut
  scene 4: Jon alone
    place: Pier
    cast: Jon
    length: 1h
  """

pub fn haircut() -> Film { breakdown.read_film(haircut_text) }

// Reads 07:00 or 01:30+1. It's apart from clock.stet, whose reading the tests compare with it.
fn minute_of(text: Str) -> Time {
  (some(hours), some(minutes)) =
    (text[..2].to_int(), text[3..5].to_int()) else panic("a test gives valid times")
  60 * hours + minutes + if text.ends_with("+1") { 24 * 60 } else { 0 }
}

// A shot of the scene with this number, counting from 1, at times such as "23:00-01:30+1".
pub fn shot(number: Int, day: Day, times: Str) -> Shot {
  (from, some(to)) = times.cut('-') else panic("a test gives two times")
  if minute_of(to) < minute_of(from) { panic("a time past midnight needs its +1") }
  Shot { scene: SceneId(number - 1), day, start: minute_of(from), end: minute_of(to) }
}

// The sample film, with so many days done and these shots on record.
pub fn begun(done: DaysDone, record: [Shot]) -> Film {
  var film = Film { ..haircut(), record: copy record }
  film.calendar.done = done
  film
}

// A sample film in which Mara and Jon need so many minutes of make-up.
pub fn with_make_up(take film: Film, mara: Minutes = 0, jon: Minutes = 0) -> Film {
  film.actors[0].make_up = mara
  film.actors[1].make_up = jon
  film
}

fn one_of(edit rng: Rng, choices: [Str]) -> Text { Text(choices[rng.below(choices.size)]) }

// A film in which the rules often get in each other's way, with hours around the clock.
pub fn awkward_text(seed: Int, scenes: Int, days: Day) -> Text {
  var rng = random.new(seed), make_up_rng = random.stream(seed, 2)
  var settings = """
    film Awkward
    days: {days}
    off: {if rng.chance(0.2) { "{rng.between(1, days)}" } else { "" }}
    hours: {one_of(edit rng, ["07:00-23:00", "05:00-03:00", "00:00-24:00", "14:00-09:00"])}
    daylight: {one_of(edit rng, ["07:00-18:00", "09:00-15:30", "04:00-22:00"])}
    longest day: {one_of(edit rng, ["6h", "10h", "12h", "24h"])}
    rest: {one_of(edit rng, ["0m", "12h", "16h", "24h"])}
    move time: {one_of(edit rng, ["0m", "1h", "3h"])}
    move cost: {one_of(edit rng, ["0", "40", "300"])}

    """
  var text = ""
  for name in ["A", "B", "C"] {
    text.add("actor {name}\nrate: {one_of(edit rng, ["0", "62.50", "100", "250"])}\n")
    if make_up_rng.chance(0.3) {
      text.add("make-up: {one_of(edit make_up_rng, ["30m", "1h30m", "6h", "24h"])}\n")
    }

    text.add("place {name}\n")
    if rng.chance(0.3) {
      text.add("days: {rng.between(1, days)}, {rng.between(1, days)}\n")
    }

    if rng.chance(0.3) {
      text.add("hours: {one_of(edit rng, ["09:00-17:00", "20:00-10:00"])}\n")
    }
  }

  // The first scene makes a change, which some others come before or after.
  for number in 1..=scenes {
    text.add("scene {number}\nplace: {one_of(edit rng, ["A", "B", "C"])}\n")
    text.add("cast: {one_of(edit rng, ["", "A", "B", "C", "A, B", "B, C", "A, B, C"])}\n")
    text.add("length: {one_of(edit rng, ["30m", "1h", "2h", "3h", "4h30m"])}\n")
    text.add("light: {one_of(edit rng, ["day", "night", "any"])}\n")
    key = if number == 1 { "makes" } else { one_of(edit rng, ["before", "after", "", ""]) }
    if not key.is_empty() { text.add("{key}: fire\n") }
  }

  // The crew's rest hides the actors' unless it's shorter, so often there's none.
  crew_rest = one_of(edit rng, ["0m", "0m", "8h", "14h", ""])
  if not crew_rest.is_empty() { settings.add("crew rest: {crew_rest}\n") }
  settings + text
}

pub fn awkward(seed: Int, scenes: Int, days: Day) -> Film {
  breakdown.read_film(awkward_text(seed, scenes, days))
}

// Runs the test that calls it on an awkward film, and again on one with times on any minute.
pub fn each_kind_of_film(seed: Int, scenes: Int, days: Day) -> Film {
  each(awkward(seed, scenes, days), any_film(seed, scenes, days))
}
