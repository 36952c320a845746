// Looks for the best plan, in stages. Each goes on from the best order so far:
// 1. Make a first draft.
// 2. Make room for the scenes that it left out, by small steps, or else from fresh drafts.
// 3. Cut the cost, roaming widely.
// 4. Polish that, and offer each day the scenes that are still left out.
// searcher.stet does the work of each stage, and effort.stet says how many steps a film gets.
// A change to any number in these modules can change the plan that a seed gives.
import random
import ./drafter { first_draft }
import ./film { Film, Shot }
import ./order { Order }
import ./packer { Packer }
import ./score
import ./searcher { Found, Searcher }

// How many work side by side. It doesn't depend on the machine, so the plan doesn't either.
const searchers = 8

// The hot walk that cuts the cost gets all of a film's steps, and these divide them for the other
// stages. Making room stops once every scene fits, and the last two start from a good plan.
const fitting_divisor = 2
const drafting_divisor = 2
const refitting_divisor = 8
const polishing_divisor = 4

// A hot walk roams widely, since it often accepts another day of the dearest actor. A cool one
// seldom does, and so polishes what it was given.
const hot = 1.0
const cool = 0.2

// What an hour of shooting adds to a scene's worth, while making room. If all the scenes can just
// fit, it helps to favor the long ones, which are the hardest to fit later. If they can't, it helps
// to favor the short ones. So the searchers take these in turn.
const hourly_bonuses = [0.25, -0.15]

// Runs all the searchers from the same start, and returns the best that any of them found.
fn best_of(film: Film, start: Found, seed: Int, run: pure fn(Int, edit Searcher)) -> Found {
  var results = List.filled(searchers, start)
  results.parallel_each((index, edit result) => {
    var searcher = Searcher.new(film, random.stream(seed, index), start)
    run(index, edit searcher)
    result = searcher.best
  })

  results.min_by(result => result.score) else panic("there's at least one searcher")
}

fn hourly_bonus_of(index: Int) -> F64 { hourly_bonuses[index % hourly_bonuses.size] }

// Makes room by small steps, and if that leaves scenes out, tries again from fresh drafts.
fn fit_most(film: Film, start: Found, steps: Int, seed: Int) -> Found {
  fitted = best_of(film, start, seed, (index, edit searcher) => {
    searcher.fit_more(steps / fitting_divisor, hourly_bonus_of(index))
  })

  // A draft offers each scene to each day, so it's as much work as many steps.
  drafts = steps / drafting_divisor / (film.scenes_left().size + film.calendar.days_left().size)
  if fitted.score.left_out == 0 or drafts == 0 { return fitted }
  redrafted = best_of(film, start, seed, (index, edit searcher) => {
    searcher.redraft(drafts)
    searcher.fit_more(steps / refitting_divisor, hourly_bonus_of(index))
  })

  if redrafted.score.left_out < fitted.score.left_out { redrafted } else { fitted }
}

// The best shots that were found, after those on record. They're never worse than the first draft.
pub fn best_shots(film: Film, steps: Int, seed: Int) -> List<Shot> {
  if film.scenes_left().is_empty() or film.calendar.days_left().is_empty() { return film.record }
  draft = first_draft(film)
  start = Found { score: score.of(film, draft), order: Order.of(film, draft) }
  fullest = fit_most(film, start, steps, seed)
  cheap = best_of(film, fullest, seed, (_, edit searcher) => searcher.cut_cost(steps, hot))
  cheapest = best_of(film, cheap, seed, (_, edit searcher) => {
    searcher.cut_cost(steps / polishing_divisor, cool)
    searcher.top_up()
  })

  var packer = Packer.new(film)
  packer.pack(cheapest.order)
  packer.shots
}
