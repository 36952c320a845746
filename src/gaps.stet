// The packer starts each scene as early as it can, which may leave everyone waiting for nightfall.
// This moves each day's scenes later, to make the day as short as the rules allow. Days that are
// over stay as they were.
import ./film { ActorId, Film, SceneId, Shot, moment }
import ./openings { Openings }

// Goes through the days from last to first, and keeps what the later days need.
type Closer {
  film: read Film,
  openings: SideTable<SceneId, Openings>,
  next_on_set: SideTable<ActorId, Int?>,  // on a later day, by `moment`
  next_shot: Shot? = none,                // the first on a later day
}

// One day's shots, each as late as it can be if the day has to be over by `wrap`.
fn Closer.delayed(self, take shots: List<Shot>, wrap: Int) -> List<Shot> {
  var following = @next_shot
  for edit shot in reverse shots {
    scene = @film.scenes[shot.scene]
    var end = moment(shot.day, 0) + wrap
    if following is some(next) {
      gap = @film.least_gap(shot.scene, next.scene, is_overnight: shot.day < next.day)
      end = min(end, moment(next.day, next.start) - gap)
    }

    for actor in scene.cast {
      if @next_on_set[actor] is some(due) { end = min(end, due - @film.turnaround(actor)) }
    }

    start = @openings[shot.scene].latest(shot.day, end - moment(shot.day, 0) - scene.length)
      else panic("a shot can stay where it is")
    shot = Shot { ..shot, start, end: start + scene.length }
    following = shot
  }

  shots
}

fn call_to_wrap(shots: [Shot]) -> Int { shots[shots.size - 1].end - shots[0].start }

// A later wrap can make a day shorter, as when a scene that was put before dawn moves to the dusk.
fn Closer.close_day(edit self, packed: [Shot]) -> List<Shot> {
  first_wrap = packed[packed.size - 1].end
  var best = @delayed(copy packed, first_wrap)
  for wrap in first_wrap + 1..=@film.calendar.hours.end() {
    later = @delayed(copy packed, wrap)
    if call_to_wrap(later) < call_to_wrap(best) { best = later }
  }

  for shot in reverse best {
    for actor in @film.scenes[shot.scene].cast {
      @next_on_set[actor] = moment(shot.day, shot.start)
    }
  }

  @next_shot = best[0]
  best
}

pub fn close(film: Film, shots: [Shot]) -> List<Shot> {
  var closer = Closer {
    film,
    openings: openings.of_scenes(film),
    next_on_set: SideTable<ActorId, Int?>.filled(film.actors, none),
  }

  var days = shots.chunks_by(shot => Int(shot.day)).map(day => copy day)
  for edit day in reverse days {
    if not film.calendar.is_over(day[0].day) { day = closer.close_day(day) }
  }

  days.flat_map(day => copy day)
}
