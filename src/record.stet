// Reads what has been shot from the scenes' `shot` lines, and refuses a record that can't be true.
import ./blocks { Block }
import ./clock
import ./film { Film, SceneId, Shot }
import ./packer { moment }
import ./values

// In the order shot.
pub fn read_record(film: Film, scenes: [Block]) -> List<Shot> {
  var record = List<Shot>()
  for index, block in scenes {
    field = block.optional("shot") else continue
    record.push(values.shot(field, SceneId(index), film.calendar.done))
  }

  record.sort_by(shot => (Int(shot.day), Int(shot.start)))
  refuse_overlaps(film, scenes, record)
  refuse_broken_changes(film, scenes, record)
  record
}

fn refuse(scenes: [Block], scene: SceneId, message: Str) {
  fail scenes[Int(scene)].required("shot").mistake(message)
}

fn refuse_overlaps(film: Film, scenes: [Block], record: [Shot]) {
  for at in 1..record.size {
    previous = record[at - 1]
    shot = record[at]
    if moment(shot.day, shot.start) < moment(previous.day, previous.end) {
      other = "scene {film.scenes[previous.scene].label} of day {previous.day}"
      refuse(scenes, shot.scene, "starts before {other} ends, at {clock.time_text(previous.end)}")
    }
  }
}

// A change may have been made too soon, but only for scenes that still haven't been shot.
fn refuse_broken_changes(film: Film, scenes: [Block], record: [Shot]) {
  var position = SideTable<SceneId, Int?>.filled(film.scenes, none)
  for at, shot in record { position[shot.scene] = at }
  for change in film.changes {
    made_at = position[change.made_by] else record.size
    named = "\"{change.name}\" in scene {film.scenes[change.made_by].label}"
    for scene in change.before {
      if position[scene] is some(at) and at > made_at {
        refuse(scenes, scene, "has to be before {named}, which was shot earlier")
      }
    }

    for scene in change.after {
      if position[scene] is some(at) and at <= made_at {
        refuse(scenes, scene, "has to be after {named}, which hadn't been shot by then")
      }
    }
  }
}
