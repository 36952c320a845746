// When each scene could be shot if it had the shoot to itself.
import ./clock { Time }
import ./film { Day, Film, Scene, SceneId }

// An unbroken run of minutes, in any of which a scene can start.
data Starts { first: Time, last: Time }

pub type Openings { starts: List<Starts>, is_open_on: List<Bool> }

pub fn Openings.new(film: Film, scene: Scene) -> Openings {
  calendar = film.calendar
  place = film.places[scene.place]
  light = calendar.hours_of(scene.light)
  var starts = List<Starts>()
  for start in calendar.hours.from..=calendar.hours.end() - scene.length {
    if not light.covers(start, scene.length) or not place.hours.covers(start, scene.length) {
      continue
    }

    if edit starts.last() is some(run) and run.last == start - 1 {
      run.last = start
    } else {
      starts.push(Starts { first: start, last: start })
    }
  }

  var is_open_on = List.filled(calendar.days, false)
  for day in place.days { is_open_on[day - 1] = calendar.is_shooting_day(day) }
  Openings { starts, is_open_on }
}

pub fn of_scenes(film: Film) -> SideTable<SceneId, Openings> {
  SideTable<SceneId, Openings>.filled_by(film.scenes, scene => Openings.new(film, scene))
}

pub fn Openings.has_day(self, day: Day) -> Bool { @is_open_on[day - 1] }

// The first start at or after a time.
pub fn Openings.earliest(self, from: Int) -> Time? {
  for run in @starts {
    if from <= run.last { return max(from, run.first) }
  }

  none
}

// The last start at or before a time.
pub fn Openings.latest(self, until: Int) -> Time? {
  run = try @starts.last_where(each => each.first <= until)
  min(until, run.last)
}

pub fn Openings.has_any_day(self) -> Bool { @is_open_on.has(true) }

pub fn Openings.has_any_time(self) -> Bool { not @starts.is_empty() }
