// Reads a film from its file, which README.md describes.
import unicode
import ./blocks { Block, Field, Kind, Mistake }
import ./clock { Window }
import ./film { Actor, ActorId, Calendar, Day, Film, Place, PlaceId, Scene, SceneId }
import ./one_way
import ./record
import ./values

const usual_hours = Window { from: 7 * 60, length: 16 * 60 }
const usual_longest_day = 12 * 60
const usual_rest = 12 * 60
const usual_move_time = 60

// The position of each actor, place or scene, by its name in any case.
type Names { kind: Kind, positions: Map<Text, Size> = Map() }

fn Names.add(edit self, name: Str, line: Int) {
  key = unicode.name_key(name)
  if @positions.has(key) {
    fail Mistake { line, message: "{@kind.name} {name} is listed twice" }
  }

  @positions[key] = @positions.size
}

fn Names.find(self, name: Str, field: Field) -> Size {
  @positions.get(unicode.name_key(name))
    else fail field.mistake("there's no \"{@kind.name} {name}\" in the file")
}

fn read_calendar(block: Block) -> Calendar {
  days = values.day_count(block.required("days"))
  Calendar {
    days,
    done: block.optional("done").map(field => values.days_done(field, days)) else 0,
    days_off: block.optional("off").map(field => values.days(field, days)) else [],
    first_date: block.optional("start").map(field => values.first_date(field, days)),
    hours: block.optional("hours").map(values.window) else usual_hours,
    daylight: values.window(block.required("daylight")),
  }
}

fn read_settings(all: [Block]) -> Film {
  found = all.filter(block => block.kind == :film)
  block = found.first() else fail Mistake { line: 1, message: "expected \"film\" and a title" }
  if found.get(1) is some(second) { fail second.mistake("is a second film in one file") }

  calendar = read_calendar(block)
  longest_day = block.optional("longest day").map(values.length) else usual_longest_day
  rest = block.optional("rest").map(values.minutes) else usual_rest
  Film {
    title: block.name,
    calendar,
    longest_day,
    rest,
    crew_rest: block.optional("crew rest").map(values.minutes) else rest,
    move_time: block.optional("move time").map(values.minutes) else usual_move_time,
    move_cost: values.price(block.required("move cost")),
  }
}

fn read_actor(block: Block) -> Actor {
  if block.name.has(',') {
    fail block.mistake("has a comma, which would split a cast list")
  }

  Actor {
    name: block.name,
    rate: values.price(block.required("rate")),
    make_up: block.optional("make-up").map(values.minutes) else 0,
  }
}

spec fn is_set_at(scene: Block, place: Block) -> Bool {
  scene.optional("place") is some(field)
    and unicode.name_key(field.value) == unicode.name_key(place.name)
}

fn place_key(scene: Block) -> Text? { unicode.name_key((try scene.optional("place")).value) }

// A place needs no lines of its own, so nothing else shows that `place hours: 14:00-17:00` wasn't
// meant as a heading.
fn refuse_stray_places(places: [Block], scenes: [Block]) {
  claim if succeeds {
    every place in places {
      if place.name.has(':') {
        any scene in scenes { is_set_at(scene, place) }
      }
    }
  }

  used = scenes.map(place_key)
  for place in places {
    if place.name.has(':') and not used.has(unicode.name_key(place.name)) {
      fail place.mistake(
        "has a colon in its name, and no scene is set there; {place.kind.advice()}"
      )
    }
  }
}

fn read_place(block: Block, days: Day) -> Place {
  claim if succeeds { not has_twelve_hour(block, "hours") }

  Place {
    name: block.name,
    days: block.optional("days").map(field => values.days(field, days)),
    hours: block.optional("hours").map(values.window) else clock.all_day,
  }
}

fn read_scene(block: Block, actors: Names, places: Names) -> Scene {
  (label, title) = block.name.cut(':')
  place = block.required("place")
  var cast = List<ActorId>()
  if block.optional("cast") is some(field) {
    for name in field.items() { cast.push_unique(ActorId(actors.find(name, field))) }
  }

  Scene {
    label: unicode.trim(label),
    title: unicode.trim(title else ""),
    place: PlaceId(places.find(place.value, place)),
    cast,
    length: values.length(block.required("length")),
    light: block.optional("light").map(values.light) else :any,
  }
}

// Refuses changes that no shooting order could respect.
fn refuse_circles(film: Film, scenes: [Block]) {
  _ = film.story_order() catch circle {
    first = circle.nodes[0]
    labels = (circle.nodes + [first]).map(node => film.scenes[SceneId(node)].label)
    fail Mistake {
      line: scenes[first].line,
      message: "the one-way changes go in a circle: scene {labels.join(" must follow scene ")}",
    }
  }
}

spec fn has_twelve_hour(block: Block, key: Str) -> Bool {
  block.optional(key) is some(field) and clock.may_be_twelve_hour(field.value)
}

pub fn read_film(text: Str) -> Film {
  claim if succeeds and blocks.split(text) returns found {
    listed = found.filter(each => each.kind == :scene)
    result.scenes.size == listed.size and one_way.has_every_change(listed, result.changes)
  }

  claim if succeeds and blocks.split(text) returns found {
    listed = found.filter(each => each.kind == :scene)
    record.is_as_written(listed, result.calendar.done, result.record)
  }

  claim if succeeds and blocks.split(text) returns found {
    every block in found {
      (if block.kind is :film | :place { not has_twelve_hour(block, "hours") })
        and (if block.kind == :film { not has_twelve_hour(block, "daylight") })
    }
  }

  // A line like `place hours: 14:00-17:00` is never taken for a spare place.
  claim if succeeds and blocks.split(text) returns found {
    every place in found {
      if place.kind == :place and place.name.has(':') {
        any scene in found { scene.kind == :scene and is_set_at(scene, place) }
      }
    }
  }

  all = blocks.split(text)
  var film = read_settings(all)
  var actors = Names { kind: :actor }, places = Names { kind: :place }
  for block in all.filter(each => each.kind == :actor) {
    actors.add(block.name, block.line)
    film.actors.push(read_actor(block))
  }

  place_blocks = all.filter(each => each.kind == :place)
  scenes = all.filter(each => each.kind == :scene)
  refuse_stray_places(place_blocks, scenes)
  for at, block in place_blocks {
    invariant every done in place_blocks[..at] { not has_twelve_hour(done, "hours") }

    places.add(block.name, block.line)
    film.places.push(read_place(block, film.calendar.days))
  }

  var labels = Names { kind: :scene }
  for block in scenes {
    scene = read_scene(block, actors, places)
    labels.add(scene.label, block.line)
    film.scenes.push(scene)
  }

  if not film.is_cost_in_range() {
    fail Mistake { line: 1, message: "the prices could add up to more than can be counted" }
  }

  film.changes = one_way.read_changes(scenes)
  refuse_circles(film, scenes)
  film.record = record.read_record(film, scenes)
  film
}
