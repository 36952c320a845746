// Reads a film from its file, which README.md describes.
import unicode
import ./blocks { Block, Kind, Mistake }
import ./clock { Window }
import ./film { Actor, ActorId, Calendar, Day, Film, Place, PlaceId, Scene, SceneId }
import ./names { Names }
import ./one_way
import ./record
import ./values

const usual_hours = Window { from: 7 * 60, length: 16 * 60 }
const usual_longest_day = 12 * 60
const usual_rest = 12 * 60
const usual_move_time = 60

fn of_kind(all: [Block], kind: Kind) -> List<Block> { all.filter(block => block.kind == kind) }

fn read_calendar(block: Block) -> Calendar {
  days = values.day_count(block.required("days"))
  Calendar {
    days,
    done: block.optional("done").map(field => values.days_done(field, days)) else 0,
    days_off: block.optional("off").map(field => values.days(field, days)) else [],
    first_date: block.optional("start").map(field => values.first_date(field, days)),
    hours: block.optional("hours").map(values.window) else usual_hours,
    daylight: values.window(block.required("daylight")),
  }
}

fn read_settings(films: [Block]) -> Film {
  block = films.first() else fail Mistake { line: 1, message: "expected \"film\" and a title" }
  if films.get(1) is some(second) { fail second.mistake("is a second film in one file") }

  calendar = read_calendar(block)
  longest_day = block.optional("longest day").map(values.length) else usual_longest_day
  rest = block.optional("rest").map(values.minutes) else usual_rest
  Film {
    title: block.name,
    calendar,
    longest_day,
    rest,
    crew_rest: block.optional("crew rest").map(values.minutes) else rest,
    move_time: block.optional("move time").map(values.minutes) else usual_move_time,
    move_cost: values.price(block.required("move cost")),
  }
}

fn read_actor(block: Block) -> Actor {
  if block.name.has(',') {
    fail block.mistake("has a comma, which would split a cast list")
  }

  Actor {
    name: block.name,
    rate: values.price(block.required("rate")),
    make_up: block.optional("make-up").map(values.minutes) else 0,
  }
}

fn read_actors(actors: [Block], edit names: Names) -> List<Actor> {
  actors.map(block => {
    names.add(block.name, block.line)
    read_actor(block)
  })
}

spec fn is_set_at(scene: Block, place: Block) -> Bool {
  scene.optional("place") is some(field)
    and unicode.name_key(field.value) == unicode.name_key(place.name)
}

// A line like `place hours: 14:00-17:00` is never taken for a spare place.
spec fn has_no_stray_place(all: [Block]) -> Bool {
  every place in all {
    if place.kind == :place and place.name.has(':') {
      any scene in all { scene.kind == :scene and is_set_at(scene, place) }
    }
  }
}

// The names in the scenes' `place` lines, which needn't all be places.
fn places_in_use(scenes: [Block]) -> Names {
  claim every place: Block {
    if result.has(place.name) {
      any scene in scenes { is_set_at(scene, place) }
    }
  }

  var used = Names.new(:place)
  for scene in scenes {
    if scene.optional("place") is some(field) { _ = used.include(field.value) }
  }

  used
}

// A place needs no lines of its own, so nothing else shows that `place hours: 14:00-17:00` wasn't
// meant as a heading.
fn refuse_stray_places(all: [Block]) {
  claim if succeeds { has_no_stray_place(all) }

  used = places_in_use(of_kind(all, :scene))
  for place in of_kind(all, :place) {
    if place.name.has(':') and not used.has(place.name) {
      fail place.mistake(
        "has a colon in its name, and no scene is set there; {place.kind.advice()}"
      )
    }
  }
}

spec fn has_twelve_hour(block: Block, key: Str) -> Bool {
  block.optional(key) is some(field) and clock.may_be_twelve_hour(field.value)
}

fn read_place(block: Block, days: Day) -> Place {
  claim if succeeds { not has_twelve_hour(block, "hours") }

  Place {
    name: block.name,
    days: block.optional("days").map(field => values.days(field, days)),
    hours: block.optional("hours").map(values.window) else clock.all_day,
  }
}

fn read_places(places: [Block], days: Day, edit names: Names) -> List<Place> {
  claim if succeeds {
    every block in places { not has_twelve_hour(block, "hours") }
  }

  places.map(block => {
    names.add(block.name, block.line)
    read_place(block, days)
  })
}

fn read_scene(block: Block, actors: Names, places: Names) -> Scene {
  (label, title) = block.name.cut(':')
  place = block.required("place")
  var cast = List<ActorId>()
  if block.optional("cast") is some(field) {
    for name in field.items() { cast.push_unique(ActorId(actors.find(name, field))) }
  }

  Scene {
    label: unicode.trim(label),
    title: unicode.trim(title else ""),
    place: PlaceId(places.find(place.value, place)),
    cast,
    length: values.length(block.required("length")),
    light: block.optional("light").map(values.light) else :any,
  }
}

fn read_scenes(scenes: [Block], actors: Names, places: Names) -> List<Scene> {
  var labels = Names.new(:scene)
  scenes.map(block => {
    scene = read_scene(block, actors, places)
    labels.add(scene.label, block.line)
    scene
  })
}

fn refuse_uncountable_cost(film: Film) {
  if not film.is_cost_in_range() {
    fail Mistake { line: 1, message: "the prices could add up to more than can be counted" }
  }
}

// Refuses changes that no shooting order could respect.
fn refuse_circles(film: Film, scenes: [Block]) {
  _ = film.story_order() catch circle {
    first = circle.nodes[0]
    labels = (circle.nodes + [first]).map(node => film.scenes[SceneId(node)].label)
    fail Mistake {
      line: scenes[first].line,
      message: "the one-way changes go in a circle: scene {labels.join(" must follow scene ")}",
    }
  }
}

spec fn has_no_twelve_hour_range(all: [Block]) -> Bool {
  every block in all {
    (if block.kind is :film | :place { not has_twelve_hour(block, "hours") })
      and (if block.kind == :film { not has_twelve_hour(block, "daylight") })
  }
}

// Only the first mistake is reported, so the order of these steps decides which one that is.
pub fn read_film(text: Str) -> Film {
  claim if succeeds and blocks.split(text) returns found {
    listed = found.filter(each => each.kind == :scene)
    result.scenes.size == listed.size
      and one_way.has_every_change(listed, result.changes)
      and record.is_as_written(listed, result.calendar.done, result.record)
      and has_no_twelve_hour_range(found)
      and has_no_stray_place(found)
  }

  all = blocks.split(text)
  scenes = of_kind(all, :scene)
  var film = read_settings(of_kind(all, :film))
  var actors = Names.new(:actor), places = Names.new(:place)
  film.actors = read_actors(of_kind(all, :actor), edit actors)
  refuse_stray_places(all)
  film.places = read_places(of_kind(all, :place), film.calendar.days, edit places)
  film.scenes = read_scenes(scenes, actors, places)
  refuse_uncountable_cost(film)
  film.changes = one_way.read_changes(scenes)
  refuse_circles(film, scenes)
  film.record = record.read_record(film, scenes)
  film
}
