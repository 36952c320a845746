import ./approval { has_room_for }
import ./arbitrary { any_film, with_record }
import ./breakdown
import ./drafter
import ./film { Change }
import ./samples { begun, haircut_text, shot }
import ./schedule { approve }

// The list for the sample film, with one piece of its text replaced.
fn list_with(piece: Str, replacement: Str) -> Text {
  film = breakdown.read_film(haircut_text.replace(piece, replacement))
  list(approve(film, drafter.first_draft(film)))
}

test "a scene that doesn't fit holds back the change, and the scenes after that" {
  expect list_with("length: 2h", "length: 11h30m") == """
    NOT FITTING
      1 Long hair   no 11h30m stretch is within working hours 06:00-02:00+1, daylight 07:00-18:00, Pier 06:00-23:00
      2 Scissors    held back, since "haircut" has to wait for 1
      3 Short hair  needs "haircut" from 2, which doesn't fit

    """
}

test "each obstacle is named" {
  expect list_with("length: 3h", "length: 13h")
    == "NOT FITTING\n  3 Short hair  takes 13h, and the longest day is 12h\n"
  expect list_with("length: 3h", "length: 9h").contains("02:00+1, darkness 18:00-07:00+1\n")
  expect list_with("days: 1-4", "days: 3")
    .contains("Jon alone   Pier isn't lent on any shooting day")
  expect list_with("off: 3", "off: 2-5\nlongest day: 6h")
    == "NOT FITTING\n  3 Short hair  no room was found for its 3h\n"
}

test "a scene's days may be over, which is said ahead of what it waits for" {
  expect list_with("off: 3", "done: 4") == """
    NOT FITTING
      1 Long hair   the days when it could be shot are over
      2 Scissors    held back, since "haircut" has to wait for 1
      3 Short hair  needs "haircut" from 2, which doesn't fit
      4 Jon alone   the days when it could be shot are over

    """
  expect list_with("off: 3", "done: 5").count("the days when it could be shot are over") == 4
}

test "being too late for a change comes ahead of any other reason" {
  var film = begun(each(1, 4), [shot(2, 1, "09:00-10:00"), shot(4, 1, "11:00-12:00")])
  film.scenes[0].length = each(2 * 60, 13 * 60)
  expect list(approve(film, drafter.first_draft(film)))
    == "NOT FITTING\n  1 Long hair  too late, since \"haircut\" was shot in 2\n"
}

test "of the changes that it's too late for, the file's first is named, not the first shot" {
  var film = begun(1, [shot(4, 1, "09:00-10:00"), shot(2, 1, "11:00-12:00")])
  film.changes.push(Change { name: "fire", made_by: SceneId(3), before: [SceneId(0)] })
  expect too_late(film, SceneId(0)) == "too late, since \"haircut\" was shot in 2"
}

test "the scenes that are called too late are just the unshot ones that aren't left" (seed: u32) {
  film = with_record(any_film(seed, 12, 5), seed)
  for scene in film.scene_ids().filter(id => not film.was_shot(id)) {
    expect (too_late(film, scene) is none) == film.scenes_left().has(scene)
  }
}

test "a place's night may end on a morning when nothing is shot" {
  var film = samples.haircut()
  film.calendar.hours = clock.Window { from: 6 * 60, length: 10 * 60 }
  film.places[1].hours = clock.Window { from: 18 * 60, length: 15 * 60 }
  film.places[1].days = [2]
  expect own_obstacle(film, film.scenes[3])
    == "the 1h stretches at Pier fall on days when it isn't lent, or nothing is shot"
}

test "a scene may take the whole of the longest day" {
  film = Film { ..samples.haircut(), longest_day: 3 * 60 }
  expect own_obstacle(film, film.scenes[2]) is none
}

test "a scene is called impossible only if it is" (seed: u32) {
  film = any_film(seed, 1, 2)
  expect (own_obstacle(film, film.scenes[0]) is none) == has_room_for(film, [], SceneId(0))
}

test "a scene's days are called over only if they are, and no other reason changes" (seed: u32) {
  fresh = any_film(seed, 1, 2)
  var film = copy fresh
  film.calendar.done = each(1, 2)
  scene = film.scenes[0]
  if has_room_for(fresh, [], SceneId(0)) and not has_room_for(film, [], SceneId(0)) {
    expect own_obstacle(film, scene) == "the days when it could be shot are over"
  } else {
    expect own_obstacle(film, scene) == own_obstacle(fresh, scene)
  }
}

test "a scene is called held back only if it waits for one that doesn't fit" (seed: u32) {
  film = any_film(seed, 12, 3)
  schedule = approve(film, drafter.first_draft(film))
  missing = schedule.left_out()
  for scene in missing {
    is_waiting = film.prerequisites()[scene].any(earlier => missing.has(earlier))
    expect (held_back(schedule, scene) is not none) == is_waiting
  }
}
