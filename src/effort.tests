import random
import ./arbitrary { any_film }
import ./breakdown
import ./drafter { first_draft }
import ./film { Day }

// Hundreds of two-minute shots, which two days can hold.
fn shot_list(days: Int) -> Film {
  var text = "film Shots\ndays: {days}\ndaylight: 07:00-18:00\nmove cost: 0\nplace Studio\n"
  for number in 1..=600 { text.add("scene {number}\nplace: Studio\nlength: 2m\n") }
  breakdown.read_film(text) catch e { panic("{e.message}") }
}

test "spare days don't make the search of a few crowded days any longer" {
  expect usual_steps(shot_list(each(9, 60, 999))) <= usual_steps(shot_list(2))
}

test "days that are over don't count as room, when the search is sized" {
  var film = shot_list(999)
  film.calendar.done = 998
  expect usual_steps(film) <= usual_steps(shot_list(1))
}

// A scene that's added to a day can make the packer time all of that day's scenes again. A billion
// such timings take a few seconds.
test "however crowded its days get, a usual search times a few billion scenes at most" (
  seed: u32,
  days: Day,
) {
  var film = Film { ..any_film(seed, 300, days), changes: [] }
  var rng = random.new(seed)
  long_scenes = each(0, 10, 150)
  for edit scene in film.scenes[long_scenes..] { scene.length = rng.between(1, 3) }

  crowds = first_draft(film).chunks_by(shot => Int(shot.day)).map(day => Int(day.size))
  expect usual_steps(film) * crowds.sum(crowd => crowd * crowd) <= 2_000_000_000
}
