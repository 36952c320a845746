// What makes one plan better than another.
import ./film { ActorId, Film, Shot }

// The most important field is first, and less is better.
pub data Score {
  left_out: Int,
  cents: Int,
  days_and_moves: Int,  // paid days and moves, which waste people's time even when they're free
  last_day: Int,
}

pub Score is Ordered

// This is a quick count to steer the search. The printed figures come from cost.stet.
pub fn of(film: Film, shots: [Shot]) -> Score {
  var last_worked = SideTable<ActorId, Int>.filled(film.actors, 0)
  var cents = 0, days_and_moves = 0
  for at, shot in shots {
    if at > 0 and film.is_move(shots[at - 1].scene, shot.scene) {
      cents += film.move_cost.units
      days_and_moves += 1
    }

    for actor in film.scenes[shot.scene].cast {
      new_days = if last_worked[actor] == 0 { 1 } else { shot.day - last_worked[actor] }
      last_worked[actor] = shot.day
      cents += new_days * film.actors[actor].rate.units
      days_and_moves += new_days
    }
  }

  Score {
    left_out: film.scenes.size - shots.size,
    cents,
    days_and_moves,
    last_day: shots.last()?.day else 0,
  }
}
