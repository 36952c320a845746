// The ways in which one searcher can better a plan. Whichever it tries, it keeps the best order
// that it has seen. search.stet says which are tried, in what order and for how long.
import random { Rng }
import ./annealing { Walk }
import ./drafter { Drafter }
import ./film { Film }
import ./order { Order }
import ./packer { Packer }
import ./score { Score }

pub data Found { score: Score, order: Order }

pub type Searcher { film: read Film, packer: Packer, rng: Rng, pub readonly best: Found }

pub fn Searcher.new(film: Film, take rng: Rng, take start: Found) -> Searcher {
  Searcher { film, packer: Packer.new(film), rng, best: start }
}

// Packs an order and scores it, and remembers it if it's the best so far.
fn Searcher.try_order(edit self, order: Order) -> Score {
  @packer.pack(order)
  found = score.of(@film, @packer.shots)
  if found < @best.score {
    @best.score = found
    @best.order.copy_from(order)
  }

  found
}

// Counts the scenes that were just packed, with a bonus for each hour of them. The hours spent
// moving count against it, since they could hold another scene.
fn Searcher.fullness(self, hourly_bonus: F64) -> F64 {
  shots = @packer.shots
  var shooting = 0, moving = 0
  for at, shot in shots {
    shooting += shot.end - shot.start
    if at > 0 and shots[at - 1].day == shot.day {
      moving += @film.time_to_move(shots[at - 1].scene, shot.scene)
    }
  }

  F64(shots.size) + (hourly_bonus * F64(shooting) - 0.2 * F64(moving)) / 60.0
}

// Looks for room for more scenes, at any cost.
pub fn Searcher.fit_more(edit self, steps: Int, hourly_bonus: F64) {
  var walk = Walk.new(@best.order, steps, 0.2, 0.05)
  @packer.pack(@best.order)
  var fullness = @fullness(hourly_bonus)
  for _ in 0..steps {
    if @best.score.left_out == 0 { return }
    walk.propose(@film, edit @rng)
    _ = @try_order(walk.candidate)
    next = @fullness(hourly_bonus)
    if walk.decide(fullness - next, edit @rng) { fullness = next }
  }
}

// Looks for room for more scenes in fresh drafts.
pub fn Searcher.redraft(edit self, drafts: Int) {
  var drafter = Drafter.new(@film)
  for _ in 0..drafts {
    if @best.score.left_out == 0 { return }
    _ = @try_order(Order.of(@film, drafter.draft(edit @rng)))
  }
}

// The lowest and the highest of the rates and the cost of a move, in cents, leaving aside zeros.
fn price_range(film: Film) -> (F64, F64) {
  all = film.actors.map(actor => actor.rate.units) + [film.move_cost.units]
  prices = all.filter(cents => cents > 0)
  (F64(prices.min() else 1), F64(prices.max() else 1))
}

// Lowers the cost. On the way it may leave out scenes, for a fine that rises until they're back.
pub fn Searcher.cut_cost(edit self, steps: Int, heat: F64) {
  (lowest, highest) = price_range(@film)
  temperature = heat * highest
  var walk = Walk.new(@best.order, steps, temperature, lowest / 30.0 / temperature)
  var now = @best.score, fine = 40.0 * highest
  for step in 0..steps {
    walk.propose(@film, edit @rng)
    next = @try_order(walk.candidate)
    rise = fine * F64(next.left_out - now.left_out)
      + F64(next.cents - now.cents)
      + lowest / 10.0 * F64(next.days_and_moves - now.days_and_moves)
      + lowest / 100.0 * F64(next.last_day - now.last_day)
    if walk.decide(rise, edit @rng) { now = next }
    if step % 100 == 0 {
      fine *= if now.left_out > @best.score.left_out { 1.02 } else { 0.98 }
      fine = fine.clamp(walk.temperature, 10000.0 * highest)
    }
  }
}

// Offers the scenes that are left out to each day in turn. In a large film, random changes can miss
// even a day that's empty.
pub fn Searcher.top_up(edit self) {
  var candidate = copy @best.order
  for day in 0..candidate.days.size {
    if @best.score.left_out == 0 { return }
    candidate.copy_from(@best.order)
    @packer.pack(candidate)
    candidate.gather(day, scene => not @packer.has_shot(scene))
    _ = @try_order(candidate)
  }
}
