// The rules of a shoot. Only `approve` can make a Schedule, and only a Schedule can be printed, so
// no mistake in the search can reach a call sheet.
import ./film { ActorId, Calendar, Change, Day, Film, Place, SceneId, Shot, gap }

pub type Schedule { pub readonly film: Film, pub readonly shots: List<Shot> }
  claim record_kept(@film, @shots)
  claim all_possible(@film, @shots)
  claim none_repeated(@shots)
  claim in_order(@film, @shots)
  claim changes_respected(@film, @shots)
  claim actors_rested(@film, @shots)
  claim crew_rested(@film, @shots)
  claim days_short_enough(@film, @shots)

// The minutes from the end of one shot to the start of another.
spec fn time_between(first: Shot, second: Shot) -> Int {
  24 * 60 * (second.day - first.day) + second.start - first.end
}

pub spec fn acts_in(film: Film, actor: ActorId, shot: Shot) -> Bool {
  film.scenes.get(Int(shot.scene)) is some(scene) and scene.cast.has(actor)
}

pub spec fn is_move(film: Film, first: Shot, second: Shot) -> Bool {
  film.scenes.get(Int(first.scene)) is some(from)
    and film.scenes.get(Int(second.scene)) is some(to)
    and from.place != to.place
}

pub spec fn is_new(film: Film, shot: Shot) -> Bool { shot.day > film.calendar.done }

// The shots begin with the record, and it's all that the days which are over have.
spec fn record_kept(film: Film, shots: [Shot]) -> Bool {
  film.record.size <= shots.size and every i in 0..shots.size {
    if i < film.record.size {
      shots[i] == film.record[i] and not is_new(film, shots[i])
    } else {
      is_new(film, shots[i])
    }
  }
}

// By the lender's clock, the whole shot is within hours that open on a day that the place is lent.
// But the small hours of a night shoot belong to its own day, and so does a place that never
// closes.
spec fn is_within_loan(calendar: Calendar, place: Place, shot: Shot) -> Bool {
  days = place.days else return true
  hours = place.hours
  is_in_small_hours = hours.from < calendar.daylight.from and shot.start >= 24 * 60 + hours.from
  if is_in_small_hours or hours.length == 24 * 60 { return days.has(shot.day) }
  any day in days {
    opens = 24 * 60 * (day - shot.day) + hours.from
    opens <= shot.start and shot.end <= opens + hours.length
  }
}

// A scene gets its full length, in working hours, in its light and while its place is lent.
spec fn is_possible(film: Film, shot: Shot) -> Bool {
  scene = film.scenes.get(Int(shot.scene)) else return false
  place = film.places.get(Int(scene.place)) else return false
  calendar = film.calendar
  shot.end == shot.start + scene.length
    and shot.day <= calendar.days
    and not calendar.days_off.has(shot.day)
    and (every actor in scene.cast { Int(actor) < film.actors.size })
    and is_within_loan(calendar, place, shot)
    and calendar.hours.from <= shot.start
    and shot.end <= calendar.hours.from + calendar.hours.length
    and every minute in shot.start..shot.end {
      place.hours.has_minute(minute)
        and (scene.light != :day or calendar.daylight.has_minute(minute))
        and (scene.light != :night or not calendar.daylight.has_minute(minute))
    }
}

// The record is fact, so it's held only to what has to be true of any shot.
spec fn could_be_true(film: Film, shot: Shot) -> Bool {
  Int(shot.scene) < film.scenes.size and shot.day <= film.calendar.days and shot.start < shot.end
}

spec fn all_possible(film: Film, shots: [Shot]) -> Bool {
  every shot in shots {
    if is_new(film, shot) { is_possible(film, shot) } else { could_be_true(film, shot) }
  }
}

spec fn none_repeated(shots: [Shot]) -> Bool {
  every i in 0..shots.size {
    every j in 0..i { shots[j].scene != shots[i].scene }
  }
}

// Each shot ends before any later one in the list starts, with time to move if the place differs.
// The moves up to the last recorded shot have been made, however little time they had.
spec fn in_order(film: Film, shots: [Shot]) -> Bool {
  every i in 0..shots.size {
    every j in 0..i {
      has_to_move = j >= film.record.size - 1 and is_move(film, shots[j], shots[i])
      shots[j].day <= shots[i].day
        and time_between(shots[j], shots[i]) >= if has_to_move { film.move_time } else { 0 }
    }
  }
}

// If `second` is shot at all, then `first` has been shot by then.
spec fn comes_first(shots: [Shot], first: SceneId, second: SceneId) -> Bool {
  every i in 0..shots.size {
    if shots[i].scene == second {
      any j in 0..i { shots[j].scene == first }
    }
  }
}

// Once `last` has been shot, `scene` isn't.
spec fn never_follows(shots: [Shot], scene: SceneId, last: SceneId) -> Bool {
  every i in 0..shots.size {
    every j in 0..=i { not (shots[j].scene == last and shots[i].scene == scene) }
  }
}

// A change waits for each scene that needs the thing intact. One in the record may not have waited,
// and then it's too late for that scene.
spec fn changes_respected(film: Film, shots: [Shot]) -> Bool {
  every change in film.changes {
    (every scene in change.before {
      if any shot in film.record { shot.scene == change.made_by } {
        never_follows(shots, scene, change.made_by)
      } else {
        comes_first(shots, scene, change.made_by)
      }
    }) and (every scene in change.after { comes_first(shots, change.made_by, scene) })
  }
}

// An actor's rest is over before their make-up begins.
spec fn actors_rested(film: Film, shots: [Shot]) -> Bool {
  every first in shots {
    every second in shots {
      every actor: ActorId {
        is_in_both = acts_in(film, actor, first) and acts_in(film, actor, second)
        if first.day < second.day and is_new(film, second) and is_in_both {
          film.actors.get(Int(actor)) is some(person)
            and time_between(first, second) - person.make_up >= film.rest
        }
      }
    }
  }
}

// The crew is at every shot, even one with no cast.
spec fn crew_rested(film: Film, shots: [Shot]) -> Bool {
  every first in shots {
    every second in shots {
      if first.day < second.day and is_new(film, second) {
        time_between(first, second) >= film.crew_rest
      }
    }
  }
}

spec fn days_short_enough(film: Film, shots: [Shot]) -> Bool {
  every first in shots {
    every last in shots {
      if first.day == last.day and is_new(film, last) { last.end - first.start <= film.longest_day }
    }
  }
}

pub spec fn keeps_rules(film: Film, shots: [Shot]) -> Bool {
  record_kept(film, shots)
    and all_possible(film, shots)
    and none_repeated(shots)
    and in_order(film, shots)
    and changes_respected(film, shots)
    and actors_rested(film, shots)
    and crew_rested(film, shots)
    and days_short_enough(film, shots)
}

// The rules above go by a shot's place in the list. These go by the clock, as the crew does.
pub proof fn nobody_is_needed_twice_at_once(schedule: Schedule, one: Shot, other: Shot) {
  require schedule.shots.has(one), schedule.shots.has(other), one != other
  claim time_between(one, other) >= 0 or time_between(other, one) >= 0
}

pub proof fn nothing_is_spoiled_while_needed(schedule: Schedule, change: Change, spoiling: Shot) {
  require schedule.film.changes.has(change)
  require schedule.shots.has(spoiling), spoiling.scene == change.made_by
  claim if is_new(schedule.film, spoiling) {
    every scene in change.before { schedule.has_scene(scene) }
  }

  claim every shot in schedule.shots {
    if change.before.has(shot.scene) { time_between(shot, spoiling) >= 0 }
  }

  claim every shot in schedule.shots {
    if change.after.has(shot.scene) { time_between(spoiling, shot) >= 0 }
  }
}

// Once a day has wrapped, nothing new is shot until the crew has rested, whichever day it's for.
pub proof fn nothing_is_shot_in_the_crews_night(schedule: Schedule, last: Shot, minute: Int) {
  require schedule.shots.has(last)
  require every shot in schedule.shots {
    if shot.day == last.day { shot.end <= last.end }
  }

  require 0 <= minute - (24 * 60 * last.day + last.end) < schedule.film.crew_rest
  claim every shot in schedule.shots {
    if is_new(schedule.film, shot) { not (shot.start <= minute - 24 * 60 * shot.day < shot.end) }
  }
}

// A recorded scene is in the plan just as it was shot, and a day that's over has nothing else.
pub proof fn the_past_is_left_alone(schedule: Schedule, shot: Shot) {
  claim if schedule.film.record.has(shot) { schedule.shots.has(shot) }
  claim if schedule.shots.has(shot) and shot.day <= schedule.film.calendar.done {
    schedule.film.record.has(shot)
  }

  claim every recorded in schedule.film.record {
    if schedule.shots.has(shot) and shot.scene == recorded.scene { shot == recorded }
  }
}

// However the record ended, no new scene starts until the crew and its own cast have rested.
pub proof fn nobody_is_called_early_after_the_record(schedule: Schedule, past: Shot, next: Shot) {
  require schedule.film.record.has(past)
  require schedule.shots.has(next), not schedule.film.record.has(next)
  claim time_between(past, next) >= schedule.film.crew_rest
  claim every actor: ActorId {
    if acts_in(schedule.film, actor, past) and acts_in(schedule.film, actor, next) {
      time_between(past, next) >= schedule.film.rest
    }
  }
}

// Once the hair is cut, the only long-haired scenes in the plan are those that were already shot.
pub proof fn nothing_spoiled_is_planned(schedule: Schedule, change: Change, spoiling: Shot) {
  require schedule.film.changes.has(change)
  require schedule.film.record.has(spoiling), spoiling.scene == change.made_by
  claim every shot in schedule.shots {
    if change.before.has(shot.scene) { schedule.film.record.has(shot) }
  }
}

pub type BrokenRule =
  | record
  | impossible_time
  | repeated
  | overlap
  | change
  | rest
  | crew_rest
  | long_day

pub fn approve(take film: Film, take shots: List<Shot>) -> Schedule {
  // A refusal leaves the user with no plan, so one that keeps the rules always gets through.
  claim succeeds == keeps_rules(old film, old shots)
  claim never panics
  claim terminates
  claim if succeeds { result.film == old film and result.shots == old shots }

  if alters_record(film, shots) { fail BrokenRule.record }
  if not shots.all(shot => can_be_shot(film, shot)) { fail BrokenRule.impossible_time }
  if has_repeat(shots) { fail BrokenRule.repeated }
  if has_overlap(film, shots) { fail BrokenRule.overlap }
  if breaks_change(film, shots) { fail BrokenRule.change }
  if cuts_rest(film, shots) { fail BrokenRule.rest }
  if cuts_crew_rest(film, shots) { fail BrokenRule.crew_rest }
  if has_long_day(film, shots) { fail BrokenRule.long_day }
  Schedule { film, shots }
}

// A day's last wrap, its rest and the next make-up can reach into the third day after it.
const rest_reach = 3

// Whether a plan that kept the rules still does, now that all that followed an empty, coming `day`
// is one day sooner. It's asked for every empty day, so `approve`, which compares each pair of
// shots, would be too slow.
//
// The same scenes are in the same order, so none is repeated and no change is broken. The day was
// empty and isn't over, so no day gets longer and the record is untouched. That leaves each shot's
// new day, and the moves and rests across the day that went. If this let a bad plan through,
// `approve` would still refuse it.
pub fn allows_moving_up(film: Film, moved: [Shot], day: Day) -> Bool {
  claim if keeps_rules(film, moved) { result }

  if not moved.all(shot => can_be_shot(film, shot)) { return false }
  for at in max(film.record.size, 1)..moved.size {
    previous = moved[at - 1]
    shot = moved[at]
    needed = film.least_gap(previous.scene, shot.scene, is_overnight: previous.day < shot.day)
    if gap(previous, shot) < needed { return false }
  }

  not cuts_rest(film, moved.filter(shot => day - rest_reach <= shot.day < day + rest_reach))
}

fn alters_record(film: Film, shots: [Shot]) -> Bool {
  claim result == not record_kept(film, shots)

  recorded = film.record.size
  shots.first_items(recorded) != film.record
    or film.record.any(shot => not film.calendar.is_over(shot.day))
    or shots[recorded..].any(shot => film.calendar.is_over(shot.day))
}

fn can_be_shot(film: Film, shot: Shot) -> Bool {
  claim result
    == if is_new(film, shot) { is_possible(film, shot) } else { could_be_true(film, shot) }

  scene = film.scenes.get(Int(shot.scene)) else return false
  calendar = film.calendar
  if calendar.is_over(shot.day) { return shot.day <= calendar.days and shot.start < shot.end }
  place = film.places.get(Int(scene.place)) else return false
  shot.end - shot.start == scene.length
    and calendar.is_shooting_day(shot.day)
    and scene.cast.all(actor => Int(actor) < film.actors.size)
    and place.is_lent_on(shot.day + calendar.loan_offset(place.hours, shot.start))
    and calendar.hours.from <= shot.start
    and shot.end <= calendar.hours.end()
    and place.hours.covers(shot.start, scene.length)
    and calendar.hours_of(scene.light).covers(shot.start, scene.length)
}

fn has_repeat(shots: [Shot]) -> Bool {
  claim result == not none_repeated(shots)

  for at, shot in shots {
    if shots[..at].any(earlier => earlier.scene == shot.scene) { return true }
  }

  false
}

fn has_overlap(film: Film, shots: [Shot]) -> Bool {
  claim result == not in_order(film, shots)

  for at, shot in shots {
    for position, earlier in shots[..at] {
      has_moved_on = position + 1 < film.record.size
      needed = if has_moved_on { 0 } else { film.time_to_move(earlier.scene, shot.scene) }
      if earlier.day > shot.day or gap(earlier, shot) < needed { return true }
    }
  }

  false
}

fn is_too_early(shots: [Shot], scene: SceneId, prerequisite: SceneId) -> Bool {
  claim result == not comes_first(shots, prerequisite, scene)

  for shot in shots {
    if shot.scene == scene { return true }
    if shot.scene == prerequisite { return false }
  }

  false
}

fn is_too_late(shots: [Shot], scene: SceneId, spoiling: SceneId) -> Bool {
  claim result == not never_follows(shots, scene, spoiling)

  at = shots.find_where(shot => shot.scene == spoiling) else return false
  shots[at..].any(shot => shot.scene == scene)
}

fn breaks_change(film: Film, shots: [Shot]) -> Bool {
  claim result == not changes_respected(film, shots)

  film.changes.any(change => {
    is_spoiled = if film.was_shot(change.made_by) {
      change.before.any(scene => is_too_late(shots, scene, change.made_by))
    } else {
      change.before.any(scene => is_too_early(shots, change.made_by, scene))
    }

    is_spoiled or change.after.any(scene => is_too_early(shots, scene, change.made_by))
  })
}

fn cuts_rest(film: Film, shots: [Shot]) -> Bool {
  proved require all_possible(film, shots)
  claim result == not actors_rested(film, shots)

  longest_turnaround = film.rest + (film.actors.map(actor => actor.make_up).max() else 0)
  for first in shots {
    for second in shots {
      if first.day >= second.day or gap(first, second) >= longest_turnaround { continue }
      if film.calendar.is_over(second.day) { continue }
      cast = film.scenes[first.scene].cast
      for actor in film.scenes[second.scene].cast {
        if cast.has(actor) and gap(first, second) < film.turnaround(actor) { return true }
      }
    }
  }

  false
}

fn cuts_crew_rest(film: Film, shots: [Shot]) -> Bool {
  claim result == not crew_rested(film, shots)

  shots.any(second => {
    not film.calendar.is_over(second.day)
      and shots.any(first => first.day < second.day and gap(first, second) < film.crew_rest)
  })
}

fn has_long_day(film: Film, shots: [Shot]) -> Bool {
  claim result == not days_short_enough(film, shots)

  shots.any(first => {
    not film.calendar.is_over(first.day)
      and shots.any(last => first.day == last.day and last.end - first.start > film.longest_day)
  })
}

pub fn Schedule.has_scene(self, scene: SceneId) -> Bool {
  claim result == any shot in @shots { shot.scene == scene }

  @shots.any(shot => shot.scene == scene)
}

// The scenes that don't fit, in the order of the file.
pub fn Schedule.left_out(self) -> List<SceneId> {
  // Together with `none_repeated`: every scene is shot once or listed once, and never both.
  claim every scene: SceneId {
    result.has(scene) == (Int(scene) < @film.scenes.size and not @has_scene(scene))
  }

  claim every i in 1..result.size { result[i - 1] < result[i] }

  var missing = List<SceneId>()
  for index in 0..@film.scenes.size {
    if not @has_scene(SceneId(index)) { missing.push(SceneId(index)) }
  }

  missing
}
