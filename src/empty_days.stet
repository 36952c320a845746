// No coming day is left empty if the rest of the shoot could simply move up a day.
import ./film { Day, Film, Shot }
import ./schedule { allows_moving_up, keeps_rules }

// The same shots at the same times, with all that follow a day shot one day sooner.
spec fn moved_up(shots: [Shot], day: Day) -> [Shot] {
  shots.map(shot => if shot.day > day { Shot { ..shot, day: shot.day - 1 } } else { shot })
}

spec fn is_skipped(shots: [Shot], day: Day) -> Bool {
  (every shot in shots { shot.day != day }) and (any shot in shots { shot.day > day })
}

spec fn is_wasted(film: Film, shots: [Shot], day: Day) -> Bool {
  day > film.calendar.done and is_skipped(shots, day) and keeps_rules(film, moved_up(shots, day))
}

pub spec fn wastes_no_day(film: Film, shots: [Shot]) -> Bool {
  every day: Day { not is_wasted(film, shots, day) }
}

// Moves the rest of the shoot up, if a day is empty and the rules allow it.
fn without_day(film: Film, shots: [Shot], day: Day) -> List<Shot>? {
  claim if result is none { not is_wasted(film, shots, day) }

  if film.calendar.is_over(day) { return none }
  if shots.any(shot => shot.day == day) or shots.all(shot => shot.day < day) { return none }
  moved = shots.map(shot => if shot.day > day { Shot { ..shot, day: shot.day - 1 } } else { shot })
  if allows_moving_up(film, moved, day) { moved } else { none }
}

// Returns whether any day was dropped. It goes from the film's last day to its first, since
// dropping a day renumbers only those after it. So if a loan lets only one of two go, it's the
// later one.
pub fn drop_wasted(film: Film, edit shots: List<Shot>) -> Bool {
  claim result or (shots == old shots and wastes_no_day(film, shots))

  var has_moved = false
  for day in reverse 1..film.calendar.days + 1 {
    invariant has_moved
      or (shots == old shots and every later: Day {
        if later >= day { not is_wasted(film, shots, later) }
      })

    shots = without_day(film, shots, day) else continue
    has_moved = true
  }

  has_moved
}
