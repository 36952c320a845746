// A wish for which scenes to shoot on which day, and the small changes that the search tries on it.
// An order may break any rule, since the packer passes over the scenes that it can't place.
import random { Rng }
import ./film { Film, SceneId, Shot }

// There's a list for each shooting day that's left, and each scene that's left is in one of them.
pub type Order { pub readonly days: List<List<SceneId>>, scene_count: Size }

// A day's position in `Order.days` and `Calendar.days_left`. It isn't the day's number, since it
// starts at 0 and skips the days that are off or over.
pub type Slot = Size

// Some scenes that are next to each other in one day.
data Run { slot: Slot, from: Size, to: Size }

// The ways to vary an order, and how often each is tried. Most of the work is finding each scene's
// day. Moving whole days cuts the actors' waiting, but there are far fewer such changes to try.
table Variation  | odds: Size {
  move_run       | 9
  swap_runs      | 7
  swap_days      | 1
  move_day       | 1
  reverse_days   | 1
  reverse_scenes | 1
}

// How far a run reaches from the scene that was picked. One scene fits most easily, but it takes
// all of a place's scenes to save a move.
table Reach  | odds: Size {
  same_place | 1
  onward     | 1
  alone      | 2
}

// Each case is listed as many times as its odds, so that one draw picks among them.
const variations = Variation.all.flat_map(variation => List.filled(variation.odds, variation))
const reaches = Reach.all.flat_map(reach => List.filled(reach.odds, reach))

// The order of some shots. The scenes that they leave out are dealt out to the ends of the days.
pub fn Order.of(film: Film, shots: [Shot]) -> Order {
  var days = film.calendar.days_left().map(day => {
    shots.filter(shot => shot.day == day).map(shot => shot.scene)
  })

  shot_scenes = Set.of(shots.map(shot => shot.scene))
  left = film.scenes_left()
  for turn, scene in left.filter(id => not shot_scenes.has(id)) {
    days[turn % days.size].push(scene)
  }

  Order { days, scene_count: left.size }
}

// Becomes a copy of another order of the same film, with no new memory.
pub fn Order.copy_from(edit self, other: Order) {
  for slot, scenes in other.days {
    @days[slot].clear()
    @days[slot].extend(scenes)
  }
}

// Moves all the chosen scenes to the end of one day.
pub fn Order.gather(edit self, slot: Slot, is_chosen: fn(SceneId) -> Bool) {
  chosen = @days.flat_map(scenes => scenes.filter(is_chosen))
  for edit scenes in @days { scenes.retain(scene => not is_chosen(scene)) }
  @days[slot].append(chosen)
}

pub fn Order.vary(edit self, film: Film, edit rng: Rng) {
  match variations[rng.below(variations.size)] {
    :move_run => @move_run(@pick_run(film, edit rng), edit rng)
    :swap_runs => @swap_runs(@pick_run(film, edit rng), @pick_run(film, edit rng))
    :swap_days => @days.swap(@pick_scene(edit rng).slot, rng.below(@days.size))
    :move_day => {
      scenes = @days.remove(rng.below(@days.size))
      @days.insert(rng.below(@days.size + 1), scenes)
    }
    :reverse_days => {
      first = @pick_scene(edit rng).slot
      second = rng.below(@days.size)
      @days[min(first, second)..max(first, second) + 1].reverse()
    }
    :reverse_scenes => @days[@pick_scene(edit rng).slot].reverse()
  }
}

fn Order.pick_scene(self, edit rng: Rng) -> Run {
  var at = rng.below(@scene_count)
  for slot, scenes in @days {
    if at < scenes.size { return Run { slot, from: at, to: at + 1 } }
    at -= scenes.size
  }

  panic("each scene is in one of the days")
}

// Picks a scene, alone or with its neighbors.
fn Order.pick_run(self, film: Film, edit rng: Rng) -> Run {
  var run = @pick_scene(edit rng)
  scenes = @days[run.slot]
  match reaches[rng.below(reaches.size)] {
    :same_place => {
      while run.from > 0 and not film.is_move(scenes[run.from - 1], scenes[run.from]) {
        run.from -= 1
      }

      while run.to < scenes.size and not film.is_move(scenes[run.from], scenes[run.to]) {
        run.to += 1
      }
    }
    :onward => run.to = rng.between(run.to, scenes.size)
    :alone => {}
  }

  run
}

fn Order.cut(edit self, run: Run) -> List<SceneId> {
  scenes = copy @days[run.slot][run.from..run.to]
  @days[run.slot].remove_range(run.from, run.to)
  scenes
}

fn Order.paste(edit self, slot: Slot, at: Size, scenes: [SceneId]) {
  for offset, scene in scenes { @days[slot].insert(at + offset, scene) }
}

fn Order.move_run(edit self, run: Run, edit rng: Rng) {
  // If most days are empty, the days in use still get their share of tries.
  slot = if rng.below(2) == 0 { @pick_scene(edit rng).slot } else { rng.below(@days.size) }
  scenes = @cut(run)
  @paste(slot, rng.below(@days[slot].size + 1), scenes)
}

fn Order.swap_runs(edit self, first: Run, second: Run) {
  if first.slot == second.slot {
    @days[first.slot].swap(first.from, second.from)
    return
  }

  first_scenes = @cut(first)
  second_scenes = @cut(second)
  @paste(first.slot, first.from, second_scenes)
  @paste(second.slot, second.from, first_scenes)
}
