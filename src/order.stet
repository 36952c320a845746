// A wish for which scenes to shoot on which day, and the small changes that the search tries on it.
// An order may break any rule, since the packer passes over the scenes that it can't place.
import random { Rng }
import ./film { Film, SceneId, Shot }

// There's a list for each shooting day that's left, and each scene that's left is in one of them.
pub type Order { pub readonly days: List<List<SceneId>>, scene_count: Size }

// Some scenes that are next to each other in one day.
data Run { day: Size, from: Size, to: Size }

// The order of some shots. The scenes that they leave out are dealt out to the ends of the days.
pub fn Order.of(film: Film, shots: [Shot]) -> Order {
  var days = film.calendar.days_left().map(day => {
    shots.filter(shot => shot.day == day).map(shot => shot.scene)
  })

  shot_scenes = Set.of(shots.map(shot => shot.scene))
  left = film.scenes_left()
  for turn, scene in left.filter(id => not shot_scenes.has(id)) {
    days[turn % days.size].push(scene)
  }

  Order { days, scene_count: left.size }
}

// Becomes a copy of another order of the same film, with no new memory.
pub fn Order.copy_from(edit self, other: Order) {
  for at, scenes in other.days {
    @days[at].clear()
    @days[at].extend(scenes)
  }
}

// Moves all the chosen scenes to the end of one day.
pub fn Order.gather(edit self, day: Size, is_chosen: fn(SceneId) -> Bool) {
  chosen = @days.flat_map(scenes => scenes.filter(is_chosen))
  for edit scenes in @days { scenes.retain(scene => not is_chosen(scene)) }
  @days[day].append(chosen)
}

pub fn Order.vary(edit self, film: Film, edit rng: Rng) {
  match rng.below(20) {
    0..=8 => @move_run(@pick_run(film, edit rng), edit rng)
    9..=15 => @swap_runs(@pick_run(film, edit rng), @pick_run(film, edit rng))
    16 => @days.swap(@pick_scene(edit rng).day, rng.below(@days.size))
    17 => {
      scenes = @days.remove(rng.below(@days.size))
      @days.insert(rng.below(@days.size + 1), scenes)
    }
    18 => {
      first = @pick_scene(edit rng).day
      second = rng.below(@days.size)
      @days[min(first, second)..max(first, second) + 1].reverse()
    }
    else => @days[@pick_scene(edit rng).day].reverse()
  }
}

fn Order.pick_scene(self, edit rng: Rng) -> Run {
  var at = rng.below(@scene_count)
  for day, scenes in @days {
    if at < scenes.size { return Run { day, from: at, to: at + 1 } }
    at -= scenes.size
  }

  panic("each scene is in one of the days")
}

// Picks a scene, alone or with its neighbors.
fn Order.pick_run(self, film: Film, edit rng: Rng) -> Run {
  var run = @pick_scene(edit rng)
  scenes = @days[run.day]
  match rng.below(4) {
    0 => {
      while run.from > 0 and not film.is_move(scenes[run.from - 1], scenes[run.from]) {
        run.from -= 1
      }

      while run.to < scenes.size and not film.is_move(scenes[run.from], scenes[run.to]) {
        run.to += 1
      }
    }
    1 => run.to = rng.between(run.to, scenes.size)
    else => {}
  }

  run
}

fn Order.cut(edit self, run: Run) -> List<SceneId> {
  scenes = copy @days[run.day][run.from..run.to]
  @days[run.day].remove_range(run.from, run.to)
  scenes
}

fn Order.paste(edit self, day: Size, at: Size, scenes: [SceneId]) {
  for offset, scene in scenes { @days[day].insert(at + offset, scene) }
}

fn Order.move_run(edit self, run: Run, edit rng: Rng) {
  // If most days are empty, the days in use still get their share of tries.
  day = if rng.below(2) == 0 { @pick_scene(edit rng).day } else { rng.below(@days.size) }
  scenes = @cut(run)
  @paste(day, rng.below(@days[day].size + 1), scenes)
}

fn Order.swap_runs(edit self, first: Run, second: Run) {
  if first.day == second.day {
    @days[first.day].swap(first.from, second.from)
    return
  }

  first_scenes = @cut(first)
  second_scenes = @cut(second)
  @paste(first.day, first.from, second_scenes)
  @paste(second.day, second.from, first_scenes)
}
