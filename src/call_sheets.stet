// The sheet for each day: what's shot when, and when each actor is needed.
import time
import ./calls
import ./clock { range_text, time_text }
import ./film { Calendar, Day, Film, Scene, Shot }
import ./layout
import ./schedule { Schedule }

const weekdays = ["Mon", "Tue", "Wed", "Thu", "Fri", "Sat", "Sun"]

fn heading(calendar: Calendar, day: Day) -> Text {
  first = calendar.first_date else return "DAY {day}"
  date = first.plus_days(day - 1) else panic("the last date was checked when it was read")
  month = time.month_names[date.month - 1].first_bytes(3)
  "DAY {day}, {weekdays[date.weekday() - 1]} {date.day} {month} {date.year}"
}

fn place_name(film: Film, shot: Shot) -> Str { film.places[film.scenes[shot.scene].place].name }

fn running_order(film: Film, shots: [Shot]) -> Text {
  var rows: List<List<Text>> = [["Time", "Scene", "Place", "Light", "Cast"]]
  for at, shot in shots {
    if at > 0 and film.is_move(shots[at - 1].scene, shot.scene) {
      leaving = shots[at - 1].end
      rows.push([range_text(leaving, leaving + film.move_time), "(move)", place_name(film, shot)])
    }

    scene = film.scenes[shot.scene]
    rows.push([
      range_text(shot.start, shot.end),
      scene.name(),
      place_name(film, shot),
      scene.light.name,
      scene.cast.map(actor => Text(film.actors[actor].name)).join(", "),
    ])
  }

  layout.columns(rows)
}

fn cast_calls(schedule: Schedule, day: Day) -> Text {
  film = schedule.film
  called = calls.on_day(schedule, day)
  if called.is_empty() { return "" }

  var rows: List<List<Text>> = [["Actor", "Call", "On set", "Wrap", "Scenes"]]
  for call in called {
    rows.push([
      film.actors[call.actor].name,
      time_text(call.time),
      time_text(call.on_set),
      time_text(call.wrap),
      film.labels(call.scenes),
    ])
  }

  // With no make-up, "On set" would only repeat "Call".
  if called.all(call => call.time == call.on_set) {
    for edit row in rows { _ = row.remove(2) }
  }

  "\n{layout.columns(rows)}"
}

// Warns of the day's one-way changes, since there can be no retakes after them.
fn warnings(film: Film, shots: [Shot]) -> Text {
  var text = ""
  for shot in shots {
    for change in film.changes.filter(each => each.made_by == shot.scene) {
      text.add("  ! One-way change in scene {film.scenes[shot.scene].label}: {change.name}.")
      if not change.before.is_empty() {
        text.add(" First be sure of the footage for {film.labels(change.before)}.")
      }

      text.add("\n")
    }
  }

  if text.is_empty() { "" } else { "\n{text}" }
}

// All that's said of a day that's over.
fn what_was_shot(film: Film, day: Day) -> Text {
  scenes = film.record.filter(shot => shot.day == day).map(shot => shot.scene)
  if not scenes.is_empty() { return "shot {film.labels(scenes)}" }
  if film.calendar.is_shooting_day(day) { "nothing shot" } else { "day off" }
}

fn call_sheet(schedule: Schedule, day: Day) -> Text {
  film = schedule.film
  title = heading(film.calendar, day)
  if film.calendar.is_over(day) { return "{title}: {what_was_shot(film, day)}\n" }
  if not film.calendar.is_shooting_day(day) { return "{title}: day off\n" }
  shots = schedule.shots.filter(shot => shot.day == day)
  first = shots.first() else return "{title}: nothing to shoot\n"

  var text =
    "{title}\n  Call {time_text(first.start)}, wrap {time_text(shots[shots.size - 1].end)}."
  text.add(" Daylight {film.calendar.daylight.range_text()}.")
  if schedule.shots.last_where(shot => shot.day < day) is some(previous)
      and film.is_move(previous.scene, first.scene) {
    text.add(" Move from {place_name(film, previous)} before the call.")
  }

  "{text}\n\n{running_order(film, shots)}{cast_calls(schedule, day)}{warnings(film, shots)}"
}

pub fn all_days(schedule: Schedule) -> Text {
  List.filled_by(schedule.film.calendar.days, index => call_sheet(schedule, index + 1)).join("\n")
}
