import ./clock
import ./film { Scene }
import ./samples { each_kind_of_film, haircut, shot, with_make_up }
import ./schedule { approve }

test "a scene that doesn't fit leaves the day as it was" {
  var film = haircut()
  film.longest_day = 6 * 60
  var packer = Packer.new(film)
  expect packer.add(SceneId(0)) and packer.add(SceneId(1)) and not packer.add(SceneId(2))
  expect packer.shots == [shot(1, 1, "07:00-09:00"), shot(2, 1, "10:00-11:00")]
}

test "a scene is inserted beside its place's scenes, and ahead of the night if need be" {
  film = Film { ..haircut(), changes: [] }
  var packer = Packer.new(film)
  for index in [2, 0, 3] { expect packer.insert(SceneId(index)) }
  expect packer.shots
    == [shot(1, 1, "09:00-11:00"), shot(4, 1, "11:00-12:00"), shot(3, 1, "18:00-21:00")]
}

test "a day scene is inserted between the change that it needs and the night" {
  var film = haircut()
  film.scenes[3] = Scene { ..film.scenes[2], length: 60, light: :day }
  film.changes[0].after.push(SceneId(3))
  var packer = Packer.new(film)
  for scene in film.scene_ids() { expect packer.insert(scene) }
  expect packer.shots.map(each => Int(each.scene)) == [0, 1, 3, 2]
}

test "inserting a scene keeps the rules, or else changes nothing" (seed: u32) {
  film = each_kind_of_film(seed, 12, 3)
  var packer = Packer.new(film)
  for day in film.calendar.days_left() {
    packer.start_day(day)
    for scene in film.scene_ids() {
      before = copy packer.shots
      if packer.insert(scene) {
        expect approve(film, packer.shots).has_scene(scene) and packer.shots.size == before.size + 1
      } else {
        expect packer.shots == before
      }
    }
  }
}

test "after a night shoot, an actor's call waits for the rest to end" {
  var film = haircut()
  film.crew_rest = 0
  film.changes.clear()
  var packer = Packer.new(film)
  expect packer.add(SceneId(2))
  packer.start_day(2)
  expect packer.add(SceneId(3)) and packer.add(SceneId(0))
  expect packer.shots
    == [shot(3, 1, "18:00-21:00"), shot(4, 2, "06:00-07:00"), shot(1, 2, "09:00-11:00")]
}

// The call for Jon's scene at the pier on a later day, after Mara's night at the flat, which wraps
// at 21:00 on day 1.
fn call_after_night(take film: Film, day: Day) -> Text {
  film.changes.clear()
  var packer = Packer.new(film)
  expect packer.add(SceneId(2))
  for next in 2..=day { packer.start_day(next) }
  expect packer.add(SceneId(3))
  clock.time_text(packer.shots[1].start)
}

test "the call waits for the crew's rest, though the cast differs" {
  expect call_after_night(haircut(), 2) == "09:00"
  expect call_after_night(Film { ..haircut(), crew_rest: 24 * 60 }, 2) == "21:00"
  expect call_after_night(Film { ..haircut(), crew_rest: 24 * 60 }, 4) == "06:00"
}

test "a move overnight is made within the crew's rest, but still takes its time" {
  expect call_after_night(Film { ..haircut(), move_time: 11 * 60 }, 2) == "09:00"
  expect call_after_night(Film { ..haircut(), move_time: 13 * 60 }, 2) == "10:00"
}

test "rest and make-up together can reach across a whole day" {
  var film = with_make_up(Film { ..haircut(), changes: [] }, mara: 24 * 60)
  film.calendar.days_off = [2]
  var packer = Packer.new(film)
  expect packer.add(SceneId(2))
  packer.start_day(3)
  expect packer.add(SceneId(0))
  expect packer.shots == [shot(3, 1, "18:00-21:00"), shot(1, 3, "09:00-11:00")]
}
