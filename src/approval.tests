// Asks `approve`, the check on every run, what it allows. Tests use it as their model of the rules.
import ./film { Film, SceneId, Shot }
import ./schedule { BrokenRule, approve }

pub fn broken_rule(film: Film, shots: [Shot]) -> BrokenRule? {
  _ = approve(film, copy shots) catch rule { return rule }
  none
}

pub fn is_approved(film: Film, shots: [Shot]) -> Bool { broken_rule(film, shots) is none }

// Whether the rules allow one more scene at any minute, with the other shots staying as they are.
pub fn has_room_for(film: Film, shots: [Shot], scene: SceneId) -> Bool {
  hours = film.calendar.hours
  length = film.scenes[scene].length
  for day in 1..=film.calendar.days {
    for start in hours.from..=hours.end() - length {
      var more = copy shots
      at = shots.count(shot => (shot.day, shot.start) < (day, start))
      more.insert(at, Shot { scene, day, start, end: start + length })
      if is_approved(film, more) { return true }
    }
  }

  false
}
