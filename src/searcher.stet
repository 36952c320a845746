// The ways in which one searcher can better a plan. Whichever it tries, it keeps the best order
// that it has seen. search.stet says which are tried, in what order and for how long.
import random { Rng }
import ./annealing { Walk }
import ./drafter { Drafter }
import ./film { Film }
import ./order { Order }
import ./packer { Packer }
import ./score { Score }

// Making room is measured in scenes. At first a walk gives one up about once in 150 tries, and by
// the end it weighs only their lengths and moves.
const fitting_temperature = 0.2
const fitting_final_share = 0.05

// An hour spent moving counts against a plan by this much of a scene, since it could hold another.
const hourly_move_penalty = 0.2

// Cutting the cost is measured in cents, but scaled to the film's own prices. These divide the
// lowest price. A paid day or a move, and then a later finish, weigh little enough just to break
// ties, and the walk ends cold enough to notice them.
const day_or_move_divisor = 10.0
const last_day_divisor = 100.0
const final_temperature_divisor = 30.0

// The fine for leaving out a scene, in multiples of the highest price. It starts above what a scene
// is likely to cost, and has a ceiling so that it can soon fall again.
const first_fine = 40.0
const highest_fine = 10000.0

// Every so many steps, the fine rises if the walk has lost scenes, and falls if it hasn't. So the
// walk can pass through plans with fewer scenes, but doesn't stay there.
const steps_per_fine = 100
const fine_rise = 1.02
const fine_fall = 0.98

pub data Found { score: Score, order: Order }

pub type Searcher { film: read Film, packer: Packer, rng: Rng, pub readonly best: Found }

// `start` is copied only once the packer is made. The other way round, the work is the same, but on
// several cores a crowded film took a sixth longer, probably since they then shared cache lines.
pub fn Searcher.new(film: Film, take rng: Rng, start: Found) -> Searcher {
  Searcher { film, packer: Packer.new(film), rng, best: start }
}

// Packs an order and scores it, and remembers it if it's the best so far.
fn Searcher.try_order(edit self, order: Order) -> Score {
  @packer.pack(order)
  found = score.of(@film, @packer.shots)
  if found < @best.score {
    @best.score = found
    @best.order.copy_from(order)
  }

  found
}

// Counts the scenes that were just packed, with a bonus for each hour of them, less the moves.
fn Searcher.fullness(self, hourly_bonus: F64) -> F64 {
  shots = @packer.shots
  var shooting = 0, moving = 0
  for at, shot in shots {
    shooting += shot.end - shot.start
    if at > 0 and shots[at - 1].day == shot.day {
      moving += @film.time_to_move(shots[at - 1].scene, shot.scene)
    }
  }

  F64(shots.size) + (hourly_bonus * F64(shooting) - hourly_move_penalty * F64(moving)) / 60.0
}

// Looks for room for more scenes, at any cost.
pub fn Searcher.fit_more(edit self, steps: Int, hourly_bonus: F64) {
  var walk = Walk.new(@best.order, steps, fitting_temperature, fitting_final_share)
  @packer.pack(@best.order)
  var fullness = @fullness(hourly_bonus)
  for _ in 0..steps {
    if @best.score.left_out == 0 { return }
    walk.propose(@film, edit @rng)
    _ = @try_order(walk.candidate)
    next = @fullness(hourly_bonus)
    if walk.decide(fullness - next, edit @rng) { fullness = next }
  }
}

// Looks for room for more scenes in fresh drafts.
pub fn Searcher.redraft(edit self, drafts: Int) {
  var drafter = Drafter.new(@film)
  for _ in 0..drafts {
    if @best.score.left_out == 0 { return }
    _ = @try_order(Order.of(@film, drafter.draft(edit @rng)))
  }
}

// The lowest and the highest of the rates and the cost of a move, in cents, leaving aside zeros.
fn price_range(film: Film) -> (F64, F64) {
  all = film.actors.map(actor => actor.rate.units) + [film.move_cost.units]
  prices = all.filter(cents => cents > 0)
  (F64(prices.min() else 1), F64(prices.max() else 1))
}

// Lowers the cost. On the way it may leave out scenes, for a fine that rises until they're back.
// `heat` is the first temperature, in multiples of the highest price.
pub fn Searcher.cut_cost(edit self, steps: Int, heat: F64) {
  (lowest, highest) = price_range(@film)
  temperature = heat * highest
  final_temperature = lowest / final_temperature_divisor
  var walk = Walk.new(@best.order, steps, temperature, final_temperature / temperature)
  var now = @best.score, fine = first_fine * highest
  for step in 0..steps {
    walk.propose(@film, edit @rng)
    next = @try_order(walk.candidate)
    rise = fine * F64(next.left_out - now.left_out)
      + F64(next.cents - now.cents)
      + lowest / day_or_move_divisor * F64(next.days_and_moves - now.days_and_moves)
      + lowest / last_day_divisor * F64(next.last_day - now.last_day)
    if walk.decide(rise, edit @rng) { now = next }
    if step % steps_per_fine == 0 {
      fine *= if now.left_out > @best.score.left_out { fine_rise } else { fine_fall }
      fine = fine.clamp(walk.temperature, highest_fine * highest)
    }
  }
}

// Offers the scenes that are left out to each day in turn. In a large film, random changes can miss
// even a day that's empty.
pub fn Searcher.top_up(edit self) {
  var candidate = copy @best.order
  for slot in 0..candidate.days.size {
    if @best.score.left_out == 0 { return }
    candidate.copy_from(@best.order)
    @packer.pack(candidate)
    candidate.gather(slot, scene => not @packer.has_shot(scene))
    _ = @try_order(candidate)
  }
}
