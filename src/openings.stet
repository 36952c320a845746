// When each scene could be shot if it had the shoot to itself.
import ./clock { Time }
import ./film { Day, DaysDone, Film, Scene, SceneId }

// An unbroken run of minutes, in any of which a scene can start, and the days that it's open on.
// The place doesn't close during a run, so all of it falls under one day's loan.
data Starts { first: Time, last: Time, is_open_on: List<Bool> }

pub type Openings { starts: List<Starts> }

pub fn Openings.new(film: Film, scene: Scene) -> Openings {
  calendar = film.calendar
  place = film.places[scene.place]
  light = calendar.hours_of(scene.light)
  var starts = List<Starts>()
  for start in calendar.hours.from..=calendar.hours.end() - scene.length {
    if not light.covers(start, scene.length) or not place.hours.covers(start, scene.length) {
      continue
    }

    if edit starts.last() is some(run) and run.last == start - 1 {
      run.last = start
    } else {
      offset = calendar.loan_offset(place.hours, start)
      is_open_on = List.filled_by(calendar.days, index => {
        day = Day(index + 1)
        calendar.is_shooting_day(day) and place.is_lent_on(day + offset)
      })

      starts.push(Starts { first: start, last: start, is_open_on })
    }
  }

  Openings { starts }
}

pub fn of_scenes(film: Film) -> SideTable<SceneId, Openings> {
  SideTable<SceneId, Openings>.filled_by(film.scenes, scene => Openings.new(film, scene))
}

fn Starts.has_day(self, day: Day) -> Bool { @is_open_on[day - 1] }

// The first start on a day, at or after a time.
pub fn Openings.earliest(self, day: Day, from: Int) -> Time? {
  for run in @starts {
    if from <= run.last and run.has_day(day) { return max(from, run.first) }
  }

  none
}

// The last start on a day, at or before a time.
pub fn Openings.latest(self, day: Day, until: Int) -> Time? {
  run = try @starts.last_where(each => each.first <= until and each.has_day(day))
  min(until, run.last)
}

pub fn Openings.has_any_day(self) -> Bool { @has_day_after(0) }

pub fn Openings.has_day_after(self, done: DaysDone) -> Bool {
  @starts.any(run => run.is_open_on[done..].has(true))
}

pub fn Openings.has_any_time(self) -> Bool { not @starts.is_empty() }
