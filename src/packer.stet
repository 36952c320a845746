// Times scenes within the rules, one day after another, each as early as it can be. Its caller
// chooses the scenes and their days. `add` and `pack` keep the order that they're given, while
// `insert` also chooses where in the day a scene goes.
// Its shots begin with the record, and it's only offered scenes from `Film.scenes_left`.
import ./film { ActorId, Day, Film, SceneId, Shot, moment }
import ./openings { Openings }
import ./order { Order }

pub type Packer {
  film: read Film,
  days_left: List<Day>,
  openings: SideTable<SceneId, Openings>,
  pub readonly prerequisites: SideTable<SceneId, List<SceneId>>,
  is_shot: SideTable<SceneId, Bool>,
  ready_at: SideTable<ActorId, Int>,  // rested from an earlier day and made up, by `moment`
  day: Day = 1,
  first_today: Size = 0,  // where this day starts in `shots`
  pub readonly shots: List<Shot> = [],
}

pub fn Packer.new(film: Film) -> Packer {
  var packer = Packer {
    film,
    days_left: film.calendar.days_left(),
    openings: openings.of_scenes(film),
    prerequisites: film.prerequisites(),
    is_shot: SideTable<SceneId, Bool>.filled(film.scenes, false),
    ready_at: SideTable<ActorId, Int>.filled(film.actors, 0),
  }

  packer.start_afresh()
  packer
}

// Goes back to the end of the record. The next `start_day` wraps all of its days.
pub fn Packer.start_afresh(edit self) {
  for edit is_shot in @is_shot.items { is_shot = false }
  for edit ready_at in @ready_at.items { ready_at = 0 }
  @shots.clear()
  @shots.extend(@film.record)
  for shot in @film.record { @is_shot[shot.scene] = true }
  @first_today = 0
}

// Starts afresh, and shoots each scene on the day that an order wants, or not at all.
pub fn Packer.pack(edit self, order: Order) {
  @start_afresh()
  for slot, scenes in order.days {
    if scenes.is_empty() { continue }
    @start_day(@days_left[slot])
    for scene in scenes { _ = @add(scene) }
  }
}

pub fn Packer.has_shot(self, scene: SceneId) -> Bool { @is_shot[scene] }

// Whether a day has the light, the hours and the loan that a scene needs.
pub fn Packer.is_open(self, scene: SceneId, day: Day) -> Bool {
  @openings[scene].earliest(day, 0) is not none
}

// Whether a scene is still to be shot, and waits for no other.
pub fn Packer.is_ready(self, scene: SceneId) -> Bool {
  not @is_shot[scene] and @prerequisites[scene].all(earlier => @is_shot[earlier])
}

// Wraps the current day, and goes on to a later one.
pub fn Packer.start_day(edit self, day: Day) {
  for shot in @shots[@first_today..] {
    for actor in @film.scenes[shot.scene].cast {
      @ready_at[actor] = moment(shot.day, shot.end) + @film.turnaround(actor)
    }
  }

  @day = day
  @first_today = @shots.size
}

// Adds a scene to the end of the current day. If there's no way to, it changes nothing.
pub fn Packer.add(edit self, scene: SceneId) -> Bool {
  if not @is_ready(scene) { return false }
  @shots.push(@earliest_shot(scene, @shots.size, 0) else return false)

  call = @shots[@first_today].start
  if not @shorten_day() {
    _ = @shots.pop()
    if not @call_at(call) { panic("the day fitted before this scene was added") }
    return false
  }

  @is_shot[scene] = true
  true
}

// Like `add`, but it may put the scene earlier in the day, to save a move or to catch the light.
pub fn Packer.insert(edit self, scene: SceneId) -> Bool {
  if not @is_ready(scene) { return false }
  shooting = @shots[@first_today..].sum(shot => shot.end - shot.start)
  if shooting + @film.scenes[scene].length > @film.longest_day { return false }

  today = @shots[@first_today..].map(shot => shot.scene)
  for at in likely_positions(@film, today, scene) {
    if @repack_day(today[..at] + [scene] + today[at..]) { return true }
  }

  if not @repack_day(today) { panic("the day fitted before this scene was tried") }
  false
}

// Where to try a scene in a day, best first. There are few, however crowded the day is.
fn likely_positions(film: Film, today: [SceneId], scene: SceneId) -> List<Int> {
  var positions = List<Int>()
  for position in [
    today.find_last_where(other => not film.is_move(other, scene)).map(at => at + 1),
    today.find_where(other => not film.is_move(other, scene)),
    today.find_where(other => film.scenes[other].light == :night),
    today.size,
    0,
  ] {
    if position is some(at) { positions.push_unique(at) }
  }

  positions
}

// Starts the current day again with these scenes, and stops at the first that doesn't fit.
fn Packer.repack_day(edit self, scenes: [SceneId]) -> Bool {
  for shot in @shots[@first_today..] { @is_shot[shot.scene] = false }
  @shots.truncate(@first_today)
  scenes.all(scene => @add(scene))
}

// The earliest shot of a scene today, if it follows the first `position` shots.
fn Packer.earliest_shot(self, id: SceneId, position: Size, call: Int) -> Shot? {
  scene = @film.scenes[id]
  var ready = moment(@day, 0) + call
  if position > 0 {
    previous = @shots[position - 1]
    gap = @film.least_gap(previous.scene, id, is_overnight: previous.day < @day)
    ready = max(ready, moment(previous.day, previous.end) + gap)
  }

  for actor in scene.cast { ready = max(ready, @ready_at[actor]) }
  start = try @openings[id].earliest(@day, ready - moment(@day, 0))
  Shot { scene: id, day: @day, start, end: start + scene.length }
}

// Times today's shots again, with none before `call`. Returns false if one no longer fits.
fn Packer.call_at(edit self, call: Int) -> Bool {
  for at in @first_today..@shots.size {
    @shots[at] = @earliest_shot(@shots[at].scene, at, call) else return false
  }

  true
}

// A day that's too long may be saved by a later call, if it includes a wait, as for nightfall.
fn Packer.shorten_day(edit self) -> Bool {
  loop {
    call = @shots[@shots.size - 1].end - @film.longest_day
    if call <= @shots[@first_today].start { return true }
    if not @has_wait() or not @call_at(call) { return false }
  }
}

// Whether some of today is spent neither shooting nor moving.
fn Packer.has_wait(self) -> Bool {
  for at in @first_today + 1..@shots.size {
    previous = @shots[at - 1]
    shot = @shots[at]
    if shot.start > previous.end + @film.time_to_move(previous.scene, shot.scene) { return true }
  }

  false
}
