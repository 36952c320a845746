import ./approval { has_room_for }
import ./arbitrary { any_film, planted, with_record }
import ./breakdown
import ./cost
import ./effort { usual_steps }
import ./film { Money }
import ./gaps
import ./samples { awkward, each_kind_of_film, haircut }
import ./schedule { approve }

// The scenes left out, the cost, the paid days and moves, and the last day.
type Outcome = (Int, Money, Int, Int)

// Ranks a plan as NOTES.md does, without score.stet. Fails if the shots break a rule.
fn outcome(film: Film, shots: [Shot]) -> Outcome {
  schedule = approve(film, copy shots)
  bill = cost.bill(schedule)
  paid_days = bill.cast.sum(each => Int(each.paid_days))
  last_day = shots.map(shot => Int(shot.day)).max() else 0
  (schedule.left_out().size, bill.total, paid_days + bill.moves, last_day)
}

// Tries every scene at every half hour after the shots so far, without the packer's help.
fn best_possible(film: Film, edit shots: List<Shot>) -> Outcome? {
  var best = outcome(film, shots) catch _ { return none }
  hours = film.calendar.hours
  for scene in film.scene_ids().filter(id => not shots.any(shot => shot.scene == id)) {
    length = film.scenes[scene].length
    for day in 1..=film.calendar.days {
      for start in hours.from..=hours.end() - length by 30 {
        if shots.last() is some(last) and (day, start) < (last.day, last.end) { continue }
        shots.push(Shot { scene, day, start, end: start + length })
        if best_possible(film, edit shots) is some(found) and found < best { best = found }
        _ = shots.pop()
      }
    }
  }

  best
}

test "a tiny film gets the best plan that there is for the whole shoot, also in a replan" {
  set_time_limit(120s)
  has_record = each(false, true)
  seed = each(0..if has_record { 150 } else { 60 })
  film = if has_record {
    with_record(awkward(seed, 3, 3), seed, grain: 30)
  } else {
    awkward(seed, 3, 2)
  }

  var shots = copy film.record
  expect outcome(film, best_shots(film, 300, 1)) == best_possible(film, edit shots)
}

test "the plan keeps the rules, and is no worse than the first draft" (seed: u32, scenes: u8) {
  film = each_kind_of_film(seed, scenes % 20, 5)
  shots = best_shots(film, 40, seed)
  expect outcome(film, shots) <= outcome(film, first_draft(film))
  expect score.of(film, shots).cents == outcome(film, shots).1.units
}

test "a small film leaves out no scene that could just be added, also in a replan" {
  set_time_limit(120s)
  seed = each(0..40)
  film = each(any_film(seed, 10, 3), with_record(any_film(seed, 10, 4), seed))
  shots = gaps.close(film, best_shots(film, 500, 1))
  for scene in approve(film, shots).left_out() { expect not has_room_for(film, shots, scene) }
}

test "a film that's built around a full plan fits whole, also in a replan" {
  set_time_limit(120s)
  (fresh, plan) = planted(each(0..12), each(9, 30))
  expect outcome(fresh, plan).0 == 0

  var film = fresh
  film.calendar.done = each(0, 2)
  film.record = plan.filter(shot => film.calendar.is_over(shot.day))
  expect outcome(film, best_shots(film, usual_steps(film) / 20, 1)).0 == 0
}

// Each of five places has one day's work, for two actors who overlap with the next place's.
fn relay(rate: Int) -> Film {
  var text =
    "film Relay\ndays: 5\ndaylight: 07:00-19:00\nmove cost: {rate}\nactor 5\nrate: {rate}\n"
  for place in [2, 4, 0, 3, 1] {
    text.add("place {place}\nactor {place}\nrate: {rate}\n")
    for hours in [3, 4, 5] {
      text.add("scene {place}-{hours}\nplace: {place}\ncast: {place}, {place + 1}\n")
      text.add("length: {hours}h\nlight: day\n")
    }
  }

  breakdown.read_film(text) catch e { panic("{e.message}") }
}

test "nobody waits if nobody has to, even if they work for nothing" {
  film = relay(each(100, 0))
  expect score.of(film, first_draft(film)).days_and_moves > 10 + 4
  found = score.of(film, best_shots(film, 5000, 1))
  expect found.left_out == 0 and found.days_and_moves == 10 + 4
}

test "of the days that cost the same, the earliest are used" {
  var film = relay(100)
  film.calendar.days = 9
  expect outcome(film, best_shots(film, 5000, each(1..=3))) == (0, 1400, 10 + 4, 5)
}

test "the same seed gives the same plan" {
  film = awkward(1, 15, 5)
  expect best_shots(film, 200, 7) == best_shots(film, 200, 7)
}

test "with no scenes or no shooting days, nothing is shot" {
  var film = haircut()
  film.calendar.days_off = [1, 2, 3, 4, 5]
  expect best_shots(film, 10, 1).is_empty() and best_shots(awkward(1, 0, 3), 10, 1).is_empty()
}

test "the plan starts on the first shooting day that isn't over" {
  var film = haircut()
  film.calendar.done = 2
  expect best_shots(film, 100, 1).map(each => Int(each.day)) == [4, 4, 4, 4]
  film.calendar.done = 5
  expect best_shots(film, 100, 1).is_empty()
}
