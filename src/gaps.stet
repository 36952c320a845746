// The packer starts each scene as early as it can, which may leave everyone waiting for nightfall.
// This moves each day's scenes later, toward its wrap, as far as the rules allow.
import ./film { ActorId, Film }
import ./openings
import ./packer { moment }
import ./schedule { Shot }

pub fn close(film: Film, take shots: List<Shot>) -> List<Shot> {
  all_openings = openings.of_scenes(film)
  var next_call = SideTable<ActorId, Int?>.filled(film.actors, none)  // on a later day
  var day_end = shots.size  // where the current shot's day ends in `shots`
  for at in reverse 0..max(shots.size - 1, 0) {
    shot = shots[at]
    next = shots[at + 1]
    if next.day != shot.day {
      for later in reverse shots[at + 1..day_end] {
        for actor in film.scenes[later.scene].cast {
          next_call[actor] = moment(later.day, later.start)
        }
      }

      day_end = at + 1
      continue
    }

    scene = film.scenes[shot.scene]
    var end = next.start - film.time_to_move(shot.scene, next.scene)
    for actor in scene.cast {
      if next_call[actor] is some(call) { end = min(end, call - film.rest - moment(shot.day, 0)) }
    }

    start = all_openings[shot.scene].latest(shot.day, end - scene.length)
      else panic("a shot can stay where it is")
    shots[at] = Shot { ..shot, start, end: start + scene.length }
  }

  shots
}
