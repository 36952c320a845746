// Films that are built as values, without the reader. Their times fall on any minute, and they have
// several changes, which a scene may depend on in any number.
import random { Rng }
import time
import ./clock { Time, Window, minutes_per_day }
import ./film {
  Actor, ActorId, Calendar, Change, Day, Film, Light, Money, Place, PlaceId, Scene, SceneId, Shot,
}

fn any_window(edit rng: Rng, shortest: Int) -> Window {
  Window { from: rng.below(minutes_per_day), length: rng.between(shortest, minutes_per_day - 1) }
}

fn some_days(edit rng: Rng, days: Day, chance: F64) -> List<Day> {
  List.filled_by(days, index => Day(index + 1)).filter(_ => rng.chance(chance))
}

fn any_price(edit rng: Rng) -> Money {
  if rng.chance(0.2) { 0 } else { Money.units(rng.below(30_000)) }
}

fn any_calendar(edit rng: Rng, days: Day) -> Calendar {
  Calendar {
    days,
    days_off: some_days(edit rng, days, 0.15),
    first_date: if rng.chance(0.5) { time.Date.of(2028, 2, rng.between(1, 29)) } else { none },
    hours: if rng.chance(0.2) { clock.all_day } else { any_window(edit rng, 8 * 60) },
    daylight: any_window(edit rng, 3 * 60),
  }
}

fn any_place(edit rng: Rng, name: Str, days: Day) -> Place {
  Place {
    name,
    days: if rng.chance(0.2) { none } else { some_days(edit rng, days, 0.8) },
    hours: if rng.chance(0.5) { clock.all_day } else { any_window(edit rng, 6 * 60) },
  }
}

fn any_scene(edit rng: Rng, film: Film, number: Int) -> Scene {
  actors = List.filled_by(film.actors.size, index => ActorId(index))
  Scene {
    label: "{number}A",
    title: if rng.chance(0.5) { "" } else { "Later: part {number}" },
    place: PlaceId(rng.below(film.places.size)),
    cast: rng.sample(actors, rng.between(0, actors.size)),
    length: rng.between(1, 4 * 60),
    light: Light.all[rng.below(Light.all.size)],
  }
}

// The changes follow one shuffled story, so they never go in a circle.
fn any_changes(edit rng: Rng, film: Film) -> List<Change> {
  var story = film.scene_ids(), changes = List<Change>()
  rng.shuffle(edit story)
  for at, made_by in story {
    while rng.chance(0.2) {
      changes.push(Change {
        name: "Big change {changes.size}",
        made_by,
        before: story[..at].filter(_ => rng.chance(0.25)).sorted(),
        after: story[at + 1..].filter(_ => rng.chance(0.25)).sorted(),
      })
    }
  }

  changes.sorted_by(change => Int(change.made_by))
}

pub fn any_film(seed: Int, scenes: Int, days: Day) -> Film {
  var rng = random.new(seed)
  var film = Film {
    title: "Anything",
    calendar: any_calendar(edit rng, days),
    longest_day: rng.between(3 * 60, minutes_per_day),
    rest: rng.between(0, minutes_per_day),
    crew_rest: 0,
    move_time: rng.between(0, 3 * 60),
    move_cost: any_price(edit rng),
  }

  for name in ["Mara", "Old Jon", "Zoé", "Cop #2"] {
    film.actors.push(Actor { name, rate: any_price(edit rng) })
  }

  for name in ["Pier", "Mara", "Café, upstairs"] {
    film.places.push(any_place(edit rng, name, days))
  }

  for number in 1..=scenes { film.scenes.push(any_scene(edit rng, film, number)) }
  film.changes = any_changes(edit rng, film)

  // The crew's rest hides the actors' unless it's shorter, so often there's none.
  if rng.chance(0.6) { film.crew_rest = rng.between(0, minutes_per_day) }
  for edit actor in film.actors {
    longest = if rng.chance(0.2) { minutes_per_day } else { 3 * 60 }
    if rng.chance(0.3) { actor.make_up = rng.between(1, longest) }
  }

  film
}

// Whether a scene could really have been the next to be shot. It may make a change too soon.
fn could_be_next(film: Film, scene: SceneId) -> Bool {
  shot_scenes = film.record.map(shot => shot.scene)
  not shot_scenes.has(scene) and film.changes.all(change => {
    not (if shot_scenes.has(change.made_by) { change.before } else { change.after }).has(scene)
  })
}

// The same film with some days done. Their record could be true, but keeps none of a plan's rules.
// Its times are multiples of `grain` minutes.
pub fn with_record(take film: Film, seed: Int, grain: Int = 1) -> Film {
  var rng = random.stream(seed, 1), scenes = film.scene_ids()
  rng.shuffle(edit scenes)
  film.calendar.done = rng.between(1, film.calendar.days)
  var wrap = 0
  for day in 1..=film.calendar.done {
    wrap = max(wrap - minutes_per_day, 0)
    while rng.chance(0.65) {
      scene = scenes.first_where(id => could_be_next(film, id)) else break
      start = wrap + if rng.chance(0.3) { 0 } else { grain * rng.below(20 * 60 / grain) }
      end = Time.of(start + grain * rng.between(1, 6 * 60 / grain)) else break
      film.record.push(Shot { scene, day, start, end })
      wrap = end
    }
  }

  film
}

// A film that's built around a plan for all of its scenes, and that plan. Each day has ten hours at
// one place, and may end in a night scene. Half of the places are lent only on the plan's days.
pub fn planted(seed: Int, days: Day) -> (Film, List<Shot>) {
  var rng = random.new(seed), plan = List<Shot>()
  hours = Window { from: 7 * 60, length: 16 * 60 }
  daylight = Window { from: 7 * 60, length: 11 * 60 }
  var film = Film {
    title: "Planted",
    calendar: Calendar { days, days_off: [], first_date: none, hours, daylight },
    longest_day: 12 * 60,
    rest: 12 * 60,
    crew_rest: 12 * 60,
    move_time: 60,
    move_cost: 50,
    places: List.filled_by(days.ceil_div(2), at => {
      Place { name: "{at}", days: if at % 2 == 0 { none } else { [] }, hours: clock.all_day }
    }),
  }

  for day in 1..=days {
    place = PlaceId(rng.below(film.places.size))
    if edit film.places[place].days is some(lent) { lent.push(day) }
    var start = 9 * 60
    while start < 19 * 60 {
      is_dark = start == daylight.end()
      end = if is_dark { 19 * 60 } else { min(start + 30 * rng.between(1, 6), daylight.end()) }
      light: Light = if rng.chance(0.6) { :any } else if is_dark { :night } else { :day }
      plan.push(Shot { scene: SceneId(plan.size), day, start, end })
      film.scenes.push(Scene {
        label: "{plan.size}",
        title: "",
        place,
        cast: [],
        length: end - start,
        light,
      })

      start = end
    }
  }

  story = film.scene_ids()
  film.changes = rng.sample(story, 4).map(made_by => Change {
    name: "Change {made_by}",
    made_by,
    before: story.filter(id => id < made_by and rng.chance(0.5)),
    after: story.filter(id => id > made_by and rng.chance(0.5)),
  })

  (film, plan)
}
