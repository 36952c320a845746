// Reads what has been shot from the scenes' `shot` lines, and refuses a record that can't be true.
import ./blocks { Block }
import ./clock
import ./film { DaysDone, Film, SceneId, Shot, gap }
import ./values

// Whether a scene's block has a `shot` line that gives this shot.
spec fn is_written(scenes: [Block], done: DaysDone, shot: Shot) -> Bool {
  scenes.get(Int(shot.scene)) is some(block)
    and block.optional("shot") is some(field)
    and values.shot(field, shot.scene, done) returns given
    and given == shot
}

// The check on every run can't notice a shot that was lost or made up here.
pub spec fn is_as_written(scenes: [Block], done: DaysDone, record: [Shot]) -> Bool {
  (every shot in record { is_written(scenes, done, shot) }) and every index, block in scenes {
    if block.optional("shot") is not none {
      any shot in record { Int(shot.scene) == index }
    }
  }
}

// In the order shot.
pub fn read_record(film: Film, scenes: [Block]) -> List<Shot> {
  claim if succeeds { is_as_written(scenes, film.calendar.done, result) }

  var record = List<Shot>()
  for index, block in scenes {
    field = block.optional("shot") else continue
    record.push(values.shot(field, SceneId(index), film.calendar.done))
  }

  record.sort_by(shot => (Int(shot.day), Int(shot.start)))
  refuse_overlaps(film, scenes, record)
  refuse_broken_changes(film, scenes, record)
  record
}

fn refuse(scenes: [Block], scene: SceneId, message: Str) {
  fail scenes[Int(scene)].required("shot").mistake(message)
}

fn refuse_overlaps(film: Film, scenes: [Block], record: [Shot]) {
  for at in 1..record.size {
    previous = record[at - 1]
    shot = record[at]
    if gap(previous, shot) < 0 {
      other = "scene {film.scenes[previous.scene].label} of day {previous.day}"
      refuse(scenes, shot.scene, "starts before {other} ends, at {clock.time_text(previous.end)}")
    }
  }
}

// A change may have been made too soon, but only for scenes that still haven't been shot.
fn refuse_broken_changes(film: Film, scenes: [Block], record: [Shot]) {
  var position = SideTable<SceneId, Int?>.filled(film.scenes, none)
  for at, shot in record { position[shot.scene] = at }
  for change in film.changes {
    made_at = position[change.made_by] else record.size
    named = "\"{change.name}\" in scene {film.scenes[change.made_by].label}"
    for scene in change.before {
      if position[scene] is some(at) and at > made_at {
        refuse(scenes, scene, "has to be before {named}, which was shot earlier")
      }
    }

    for scene in change.after {
      if position[scene] is some(at) and at <= made_at {
        refuse(scenes, scene, "has to be after {named}, which hadn't been shot by then")
      }
    }
  }
}
