// What the director tells us about her film.
import graph { Graph }
import time
import ./clock { Minutes, Time, Window, minutes_per_day }

// These two limits are far beyond any film. With `Film.is_cost_in_range`, they keep the sums of
// money in range.
pub const max_days = 999
pub const max_price = 1_000_000_000

pub type Day = Int where 1 <= it <= max_days
pub type DaysDone = Int where 0 <= it <= max_days
pub type Money = Decimal(2)
pub type Price = Money where 0 <= it <= max_price
pub type Length = Minutes where it > 0

pub type ActorId = index of Film.actors
pub type PlaceId = index of Film.places
pub type SceneId = index of Film.scenes

pub type Light = day | night | any

pub data Actor {
  name: Text,
  rate: Price,
  make_up: Minutes = 0,  // from their call to their first scene of the day
}

// The days and hours are those for which the place is lent. If `days` is none, it's every day.
pub data Place { name: Text, days: List<Day>?, hours: Window }

pub data Scene {
  label: Text,  // its number in the script, such as 12A
  title: Text,
  place: PlaceId,
  cast: List<ActorId>,
  length: Length,
  light: Light,
}

// Something that can't be undone, such as a haircut or a wrecked set.
pub data Change {
  name: Text,
  made_by: SceneId,
  before: List<SceneId> = [],  // the other scenes that need it not to have happened yet
  after: List<SceneId> = [],   // the scenes that need it to have happened
}

// When one scene is shot.
pub data Shot { scene: SceneId, day: Day, start: Time, end: Time }

pub data Calendar {
  days: Day,
  done: DaysDone = 0,  // how many of them are over
  days_off: List<Day>,
  first_date: time.Date?,
  hours: Window,  // from the earliest call to the latest wrap
  daylight: Window,
}

pub data Film {
  title: Text,
  calendar: Calendar,
  longest_day: Length,
  rest: Minutes,  // each actor's
  crew_rest: Minutes,
  move_time: Minutes,
  move_cost: Price,
  actors: List<Actor> = [],
  places: List<Place> = [],
  scenes: List<Scene> = [],
  changes: List<Change> = [],
  record: List<Shot> = [],  // what was shot on the days that are over, in the order shot
}

// Puts the times of all days on one scale.
pub fn moment(day: Day, time: Time) -> Int { day * minutes_per_day + time }

// The minutes from the end of one shot to the start of another, or less than 0 if it starts sooner.
pub fn gap(first: Shot, second: Shot) -> Int {
  moment(second.day, second.start) - moment(first.day, first.end)
}

pub fn Scene.name(self) -> Text {
  if @title.is_empty() { @label } else { "{@label} {@title}" }
}

pub fn Calendar.is_shooting_day(self, day: Day) -> Bool { day <= @days and not @days_off.has(day) }

pub fn Calendar.shooting_days(self) -> List<Day> {
  List.filled_by(@days, index => Day(index + 1)).filter(day => @is_shooting_day(day))
}

pub fn Calendar.is_over(self, day: Day) -> Bool { day <= @done }

// The shooting days that can still be planned.
pub fn Calendar.days_left(self) -> List<Day> { @shooting_days().filter(day => not @is_over(day)) }

// The part of each day that has the light which a scene needs.
pub fn Calendar.hours_of(self, light: Light) -> Window {
  match light {
    :day => @daylight
    :night => @daylight.opposite()
    :any => clock.all_day
  }
}

pub fn Place.is_lent_on(self, day: Int) -> Bool {
  days = @days else return true
  Day.of(day) is some(known) and days.has(known)
}

// Which day's loan covers a time when a place is open: the shooting day's own (0), the day before's
// (-1) or the day after's (1). It's the day on which the place opened, except that one which opens
// in the small hours of a night shoot belongs to that night.
pub fn Calendar.loan_offset(self, hours: Window, at: Time) -> Int {
  if hours.length == minutes_per_day { return 0 }
  if at < hours.from { return -1 }
  if at >= minutes_per_day + hours.from and hours.from >= @daylight.from { 1 } else { 0 }
}

pub fn Film.scene_ids(self) -> List<SceneId> {
  List.filled_by(@scenes.size, index => SceneId(index))
}

pub fn Film.was_shot(self, scene: SceneId) -> Bool { @record.any(shot => shot.scene == scene) }

// The scenes that haven't been shot, except those that need intact something already changed.
pub fn Film.scenes_left(self) -> List<SceneId> {
  var closed = Set.of(@record.map(shot => shot.scene))
  for change in @changes {
    if @was_shot(change.made_by) { closed.extend(change.before) }
  }

  @scene_ids().filter(id => not closed.has(id))
}

pub fn Film.labels(self, ids: [SceneId]) -> Text {
  ids.map(id => Text(@scenes[id].label)).join(", ")
}

pub fn Film.is_move(self, from: SceneId, to: SceneId) -> Bool {
  @scenes[from].place != @scenes[to].place
}

pub fn Film.time_to_move(self, from: SceneId, to: SceneId) -> Minutes {
  if @is_move(from, to) { @move_time } else { 0 }
}

// The least time between one scene and the next. A move overnight is made within the crew's rest.
pub fn Film.least_gap(self, from: SceneId, to: SceneId, is_overnight: Bool) -> Minutes {
  max(@time_to_move(from, to), if is_overnight { @crew_rest } else { 0 })
}

// The least time from an actor's wrap to a scene of theirs on a later day. Make-up isn't rest.
pub fn Film.turnaround(self, actor: ActorId) -> Int { @rest + @actors[actor].make_up }

// Whether the cost could be counted even if everyone were paid for every day, with a move for every
// scene.
pub fn Film.is_cost_in_range(self) -> Bool {
  daily_cents = @actors.sum(actor => i128(actor.rate.units))
  daily_cents * @calendar.days + i128(@move_cost.units) * @scenes.size <= Int.max_value()
}

// For each scene, the scenes that have to be shot before it.
pub fn Film.prerequisites(self) -> SideTable<SceneId, List<SceneId>> {
  var earlier = SideTable<SceneId, List<SceneId>>.filled(@scenes, [])
  for change in @changes {
    earlier[change.made_by].extend(change.before)
    for scene in change.after { earlier[scene].push(change.made_by) }
  }

  earlier
}

// All the scenes, each after those that it waits for. Fails if the changes go in a circle.
pub fn Film.story_order(self) -> List<SceneId> {
  waits_for = Graph.of_lists(@prerequisites().items.map(ids => ids.map(id => Int(id))))
  waits_for.reverse_toposort().map(node => SceneId(node))
}
