import ./arbitrary { any_film }
import ./samples { awkward, haircut, shot }
import ./schedule { approve }

test "the first draft waits for daylight, the haircut and the dark" {
  expect first_draft(haircut()) == [
    shot(1, 1, "09:00-11:00"),
    shot(4, 1, "11:00-12:00"),
    shot(2, 1, "13:00-14:00"),
    shot(3, 1, "18:00-21:00"),
  ]
}

test "a scene that doesn't fit leaves the day as it was" {
  var film = haircut()
  film.longest_day = 6 * 60
  var packer = Packer.new(film)
  expect packer.add(SceneId(0)) and packer.add(SceneId(1)) and not packer.add(SceneId(2))
  expect packer.shots == [shot(1, 1, "07:00-09:00"), shot(2, 1, "10:00-11:00")]
}

test "after a night shoot, an actor's call waits for the rest to end" {
  var film = haircut()
  film.changes.clear()
  var packer = Packer.new(film)
  expect packer.add(SceneId(2))
  packer.start_day(2)
  expect packer.add(SceneId(3)) and packer.add(SceneId(0))
  expect packer.shots
    == [shot(3, 1, "18:00-21:00"), shot(4, 2, "06:00-07:00"), shot(1, 2, "09:00-11:00")]
}

test "a night scene that's listed first doesn't use up the first draft's day" {
  var film = haircut()
  film.changes.clear()
  film.scenes.swap(0, 2)
  expect first_draft(film).map(each => Int(each.day)) == [1, 1, 1, 1]
}

test "every first draft keeps the rules" (seed: u32, scenes: u8) {
  film = each(awkward(seed, scenes % 25, 5), any_film(seed, scenes % 25, 5))
  _ = approve(film, first_draft(film))
}
