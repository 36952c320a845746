// Looks for the best order, by simulated annealing: it keeps any change that helps, and also some
// that hurt, fewer and fewer as it cools. It first makes room for scenes, and then cuts the cost.
import random { Rng }
import ./drafter { Drafter }
import ./film { Film, Shot }
import ./order { Order }
import ./packer { Packer, first_draft }
import ./score { Score }

// How many searches run side by side. It doesn't depend on the machine, so the plan doesn't either.
const searches = 8

data Found { score: Score, order: Order }

type Search { film: read Film, packer: Packer, rng: Rng, best: Found }

// Packs an order and scores it, and remembers it if it's the best so far.
fn Search.try_order(edit self, order: Order) -> Score {
  @packer.pack(order)
  found = score.of(@film, @packer.shots)
  if found < @best.score {
    @best.score = found
    @best.order.copy_from(order)
  }

  found
}

// Whether to keep a change that made things worse by this much.
fn Search.accepts(edit self, rise: F64, temperature: F64) -> Bool {
  rise <= 0.0 or @rng.float() < (-rise / temperature).exp()
}

// Counts the scenes that were just packed, with a bonus for each hour of them. The hours spent
// moving count against it, since they could hold another scene.
fn Search.fullness(self, hourly_bonus: F64) -> F64 {
  shots = @packer.shots
  var shooting = 0, moving = 0
  for at, shot in shots {
    shooting += shot.end - shot.start
    if at > 0 and shots[at - 1].day == shot.day {
      moving += @film.time_to_move(shots[at - 1].scene, shot.scene)
    }
  }

  F64(shots.size) + (hourly_bonus * F64(shooting) - 0.2 * F64(moving)) / 60.0
}

// Looks for room for more scenes, at any cost.
fn Search.fit_more(edit self, steps: Int, hourly_bonus: F64) {
  var current = copy @best.order, candidate = copy @best.order
  @packer.pack(current)
  var fullness = @fullness(hourly_bonus), temperature = 0.2
  cooling = 0.05.pow(1.0 / F64(steps))
  for _ in 0..steps {
    if @best.score.left_out == 0 { return }
    candidate.copy_from(current)
    candidate.vary(@film, edit @rng)
    _ = @try_order(candidate)
    next = @fullness(hourly_bonus)
    if @accepts(fullness - next, temperature) {
      swap(edit current, edit candidate)
      fullness = next
    }

    temperature *= cooling
  }
}

// Looks for room for more scenes in fresh drafts.
fn Search.redraft(edit self, drafts: Int) {
  var drafter = Drafter.new(@film)
  for _ in 0..drafts {
    if @best.score.left_out == 0 { return }
    _ = @try_order(Order.of(@film, drafter.draft(edit @rng)))
  }
}

// The lowest and the highest of the rates and the cost of a move, in cents, leaving aside zeros.
fn price_range(film: Film) -> (F64, F64) {
  all = film.actors.map(actor => actor.rate.units) + [film.move_cost.units]
  prices = all.filter(cents => cents > 0)
  (F64(prices.min() else 1), F64(prices.max() else 1))
}

// Lowers the cost. On the way it may leave out scenes, for a fine that rises until they're back.
fn Search.cut_cost(edit self, steps: Int, heat: F64) {
  (lowest, highest) = price_range(@film)
  var current = copy @best.order, candidate = copy @best.order, now = @best.score
  var temperature = heat * highest, fine = 40.0 * highest
  cooling = (lowest / 30.0 / temperature).pow(1.0 / F64(steps))
  for step in 0..steps {
    candidate.copy_from(current)
    candidate.vary(@film, edit @rng)
    next = @try_order(candidate)
    rise = fine * F64(next.left_out - now.left_out)
      + F64(next.cents - now.cents)
      + lowest / 10.0 * F64(next.days_and_moves - now.days_and_moves)
      + lowest / 100.0 * F64(next.last_day - now.last_day)
    if @accepts(rise, temperature) {
      swap(edit current, edit candidate)
      now = next
    }

    temperature *= cooling
    if step % 100 == 0 {
      fine *= if now.left_out > @best.score.left_out { 1.02 } else { 0.98 }
      fine = fine.clamp(temperature, 10000.0 * highest)
    }
  }
}

// Offers the scenes that are left out to each day in turn. In a large film, random changes can miss
// even a day that's empty.
fn Search.top_up(edit self) {
  var candidate = copy @best.order
  for day in 0..candidate.days.size {
    if @best.score.left_out == 0 { return }
    candidate.copy_from(@best.order)
    @packer.pack(candidate)
    candidate.gather(day, scene => not @packer.has_shot(scene))
    _ = @try_order(candidate)
  }
}

// Runs all the searches from the same start, and returns the best that any of them found.
fn best_of(film: Film, start: Found, seed: Int, run: pure fn(Int, edit Search)) -> Found {
  var results = List.filled(searches, start)
  results.parallel_each((index, edit result) => {
    var search = Search {
      film,
      packer: Packer.new(film),
      rng: random.stream(seed, index),
      best: start,
    }

    run(index, edit search)
    result = search.best
  })

  results.min_by(result => result.score) else panic("there's at least one search")
}

// If all the scenes can just fit, it helps to favor the long ones, which are the hardest to fit
// later. If they can't, it helps to favor the short ones. So half of the searches do each.
fn hourly_bonus_of(search: Int) -> F64 {
  if search % 2 == 0 { 0.25 } else { -0.15 }
}

// Makes room by small steps, and if that leaves scenes out, tries again from fresh drafts.
fn fit_most(film: Film, start: Found, steps: Int, seed: Int) -> Found {
  fitted = best_of(film, start, seed, (index, edit search) => {
    search.fit_more(steps / 2, hourly_bonus_of(index))
  })

  // A draft offers each scene to each day, so it's as much work as many steps.
  drafts = steps / 2 / (film.scenes_left().size + film.calendar.days_left().size)
  if fitted.score.left_out == 0 or drafts == 0 { return fitted }
  redrafted = best_of(film, start, seed, (index, edit search) => {
    search.redraft(drafts)
    search.fit_more(steps / 8, hourly_bonus_of(index))
  })

  if redrafted.score.left_out < fitted.score.left_out { redrafted } else { fitted }
}

// The best shots that were found, after those on record. They're never worse than the first draft.
pub fn best_shots(film: Film, steps: Int, seed: Int) -> List<Shot> {
  if film.scenes_left().is_empty() or film.calendar.days_left().is_empty() { return film.record }
  draft = first_draft(film)
  start = Found { score: score.of(film, draft), order: Order.of(film, draft) }
  fullest = fit_most(film, start, steps, seed)

  // A hot search roams widely, and a cool one polishes what it was given.
  cheap = best_of(film, fullest, seed, (_, edit search) => search.cut_cost(steps, 1.0))
  cheapest = best_of(film, cheap, seed, (_, edit search) => {
    search.cut_cost(steps / 4, 0.2)
    search.top_up()
  })

  var packer = Packer.new(film)
  packer.pack(cheapest.order)
  packer.shots
}
