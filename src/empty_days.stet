// No coming day is left empty if the rest of the shoot could simply move up a day.
import ./film { Day, Film, Shot }
import ./schedule { keeps_rules }

// The same shots at the same times, with all that follow a day shot one day sooner.
spec fn moved_up(shots: [Shot], day: Day) -> [Shot] {
  shots.map(shot => if shot.day > day { Shot { ..shot, day: shot.day - 1 } } else { shot })
}

spec fn is_skipped(shots: [Shot], day: Day) -> Bool {
  (every shot in shots { shot.day != day }) and (any shot in shots { shot.day > day })
}

spec fn is_wasted(film: Film, shots: [Shot], day: Day) -> Bool {
  day > film.calendar.done and is_skipped(shots, day) and keeps_rules(film, moved_up(shots, day))
}

pub spec fn wastes_no_day(film: Film, shots: [Shot]) -> Bool {
  every day: Day { not is_wasted(film, shots, day) }
}
