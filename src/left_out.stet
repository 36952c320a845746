// Lists the scenes that don't fit, each with what's in its way.
import ./clock { length_text }
import ./film { Film, Scene, SceneId }
import ./layout
import ./openings { Openings }
import ./schedule { Schedule }

// The windows that a scene has to be inside, all at once.
fn windows(film: Film, scene: Scene) -> Text {
  place = film.places[scene.place]
  var text = "working hours {film.calendar.hours.range_text()}"
  if scene.light != :any {
    light = if scene.light == :day { "daylight" } else { "darkness" }
    text.add(", {light} {film.calendar.hours_of(scene.light).range_text()}")
  }

  if place.hours != clock.all_day { text.add(", {place.name} {place.hours.range_text()}") }
  text
}

// The first change on record that spoiled something which a scene needs intact.
fn too_late(film: Film, id: SceneId) -> Text? {
  change = try film.changes.first_where(each => each.before.has(id) and film.was_shot(each.made_by))
  "too late, since \"{change.name}\" was shot in {film.scenes[change.made_by].label}"
}

// Why a scene couldn't be shot even if there were no others.
fn own_obstacle(film: Film, scene: Scene) -> Text? {
  place = film.places[scene.place]
  openings = Openings.new(film, scene)
  length = length_text(scene.length)
  if scene.length > film.longest_day {
    "takes {length}, and the longest day is {length_text(film.longest_day)}"
  } else if openings.has_day_after(film.calendar.done) {
    none
  } else if openings.has_any_day() {
    "the days when it could be shot are over"
  } else if not film.calendar.shooting_days().any(day => place.is_lent_on(day)) {
    "{place.name} isn't lent on any shooting day"
  } else if not openings.has_any_time() {
    "no {length} stretch is within {windows(film, scene)}"
  } else {
    "the {length} stretches at {place.name} fall on days when it isn't lent, or nothing is shot"
  }
}

// The one-way change that holds a scene back, because a scene that has to come first doesn't fit.
fn held_back(schedule: Schedule, id: SceneId) -> Text? {
  film = schedule.film
  for change in film.changes {
    if change.made_by == id {
      unshot = change.before.filter(scene => not schedule.has_scene(scene))
      if not unshot.is_empty() {
        return "held back, since \"{change.name}\" has to wait for {film.labels(unshot)}"
      }
    }

    if change.after.has(id) and not schedule.has_scene(change.made_by) {
      return "needs \"{change.name}\" from {film.scenes[change.made_by].label}, which doesn't fit"
    }
  }

  none
}

pub fn list(schedule: Schedule) -> Text {
  film = schedule.film
  var rows = List<List<Text>>()
  for id in schedule.left_out() {
    scene = film.scenes[id]
    reason = too_late(film, id)
      else own_obstacle(film, scene)
      else held_back(schedule, id)
      else "no room was found for its {length_text(scene.length)}"
    rows.push([scene.name(), reason])
  }

  "NOT FITTING\n{layout.columns(rows)}"
}
