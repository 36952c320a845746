// Looks for the best plan, in stages. Each goes on from the best order so far:
// 1. Make a first draft.
// 2. Make room for the scenes that it left out, by small steps, or else from fresh drafts.
// 3. Cut the cost, roaming widely.
// 4. Polish that, and offer each day the scenes that are still left out.
// searcher.stet does the work of each stage, and effort.stet says how many steps a film gets.
import random
import ./film { Film, Shot }
import ./order { Order }
import ./packer { Packer, first_draft }
import ./score
import ./searcher { Found, Searcher }

// How many work side by side. It doesn't depend on the machine, so the plan doesn't either.
const searchers = 8

// Runs all the searchers from the same start, and returns the best that any of them found.
fn best_of(film: Film, start: Found, seed: Int, run: pure fn(Int, edit Searcher)) -> Found {
  var results = List.filled(searchers, start)
  results.parallel_each((index, edit result) => {
    var searcher = Searcher.new(film, random.stream(seed, index), start)
    run(index, edit searcher)
    result = searcher.best
  })

  results.min_by(result => result.score) else panic("there's at least one searcher")
}

// If all the scenes can just fit, it helps to favor the long ones, which are the hardest to fit
// later. If they can't, it helps to favor the short ones. So half of the searchers do each.
fn hourly_bonus_of(index: Int) -> F64 {
  if index % 2 == 0 { 0.25 } else { -0.15 }
}

// Makes room by small steps, and if that leaves scenes out, tries again from fresh drafts.
fn fit_most(film: Film, start: Found, steps: Int, seed: Int) -> Found {
  fitted = best_of(film, start, seed, (index, edit searcher) => {
    searcher.fit_more(steps / 2, hourly_bonus_of(index))
  })

  // A draft offers each scene to each day, so it's as much work as many steps.
  drafts = steps / 2 / (film.scenes_left().size + film.calendar.days_left().size)
  if fitted.score.left_out == 0 or drafts == 0 { return fitted }
  redrafted = best_of(film, start, seed, (index, edit searcher) => {
    searcher.redraft(drafts)
    searcher.fit_more(steps / 8, hourly_bonus_of(index))
  })

  if redrafted.score.left_out < fitted.score.left_out { redrafted } else { fitted }
}

// The best shots that were found, after those on record. They're never worse than the first draft.
pub fn best_shots(film: Film, steps: Int, seed: Int) -> List<Shot> {
  if film.scenes_left().is_empty() or film.calendar.days_left().is_empty() { return film.record }
  draft = first_draft(film)
  start = Found { score: score.of(film, draft), order: Order.of(film, draft) }
  fullest = fit_most(film, start, steps, seed)

  // A hot search roams widely, and a cool one polishes what it was given.
  cheap = best_of(film, fullest, seed, (_, edit searcher) => searcher.cut_cost(steps, 1.0))
  cheapest = best_of(film, cheap, seed, (_, edit searcher) => {
    searcher.cut_cost(steps / 4, 0.2)
    searcher.top_up()
  })

  var packer = Packer.new(film)
  packer.pack(cheapest.order)
  packer.shots
}
