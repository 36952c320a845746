import random
import ./approval { is_approved }
import ./arbitrary { any_film }
import ./clock
import ./drafter { first_draft }
import ./film { Day }
import ./order { Order }
import ./packer { Packer }
import ./samples { awkward, begun, each_kind_of_film, haircut, shot, with_make_up }
import ./schedule { approve }

test "a day's scenes close up toward its night scene, but stay in their light" {
  expect close(haircut(), [
    shot(1, 1, "11:00-13:00"),
    shot(2, 1, "14:00-15:00"),
    shot(3, 1, "20:00-23:00"),
  ]) == [shot(1, 1, "16:00-18:00"), shot(2, 1, "19:00-20:00"), shot(3, 1, "20:00-23:00")]
}

test "the gaps in a day that's over stay open" {
  film = begun(1, [shot(1, 1, "07:00-09:00"), shot(4, 1, "15:00-16:00")])
  expect close(film, film.record + [shot(2, 2, "07:00-08:00"), shot(3, 2, "18:00-21:00")])
    == film.record + [shot(2, 2, "17:00-18:00"), shot(3, 2, "18:00-21:00")]
}

test "a gap stays open if closing it would cut into someone's rest" {
  expect close(Film { ..haircut(), crew_rest: 0 }, [
    shot(2, 1, "14:00-15:00"),
    shot(3, 1, "22:00-01:00+1"),
    shot(4, 2, "06:00-07:00"),
  ])[0] == shot(2, 1, "17:00-18:00")
}

test "a gap stays open if closing it would leave no time for both rest and make-up" {
  film = with_make_up(Film { ..haircut(), crew_rest: 0 }, mara: 3 * 60, jon: 90)
  packed = [shot(2, 1, "14:00-15:00"), shot(3, 1, "22:00-01:00+1"), shot(4, 2, "06:00-07:00")]
  expect close(film, packed)[0] == shot(2, 1, "15:30-16:30")
}

test "a day is made shorter by a later wrap only if the crew can still rest" {
  // Day 1 has two night scenes, on either side of the daylight. No scene has a cast.
  var film = Film { ..haircut(), longest_day: 24 * 60, changes: [] }
  film.scenes[2].length = 60
  film.scenes[0].light = :night
  for edit scene in film.scenes { scene.cast.clear() }
  packed = [shot(3, 1, "06:00-07:00"), shot(1, 1, "18:00-20:00"), shot(4, 2, "10:00-11:00")]
  expect close(film, packed)[..2] == [shot(3, 1, "18:00-19:00"), shot(1, 1, "20:00-22:00")]
  film.crew_rest += 1
  expect close(film, packed)[..2] == packed[..2]
}

test "closing gaps keeps the rules and the days, and no call gets earlier" (seed: u32, scenes: u8) {
  film = each_kind_of_film(seed, scenes % 25, 5)
  draft = first_draft(film)
  closed = approve(film, close(film, draft)).shots
  expect closed.map(shot => (shot.scene, shot.day)) == draft.map(shot => (shot.scene, shot.day))
  for at, moved in closed { expect moved.start >= draft[at].start }
}

test "a wrap moves only to shorten its day, and no earlier scene could be later" (seed: u32) {
  film = any_film(seed, 10, 3)
  draft = first_draft(film)
  closed = close(film, draft)
  for at, moved in closed {
    if closed.get(at + 1)?.day != moved.day {
      was = length_and_wrap(draft.filter(shot => shot.day == moved.day))
      now = length_and_wrap(closed.filter(shot => shot.day == moved.day))
      expect moved == draft[at] or now.0 < was.0
      continue
    }

    var delayed = copy closed
    for delay in 1..=closed[at + 1].start - moved.end {
      delayed[at] = Shot { ..moved, start: moved.start + delay, end: moved.end + delay }
      expect not is_approved(film, delayed)
    }
  }
}

// Times one day's scenes again, each at the first half hour from `call` on that the rules allow.
fn retimed(film: Film, plan: [Shot], day: Day, call: Int) -> List<Shot>? {
  earlier = plan.filter(shot => shot.day < day)
  later = plan.filter(shot => shot.day > day)
  var today = List<Shot>(), start = call
  for shot in plan.filter(each => each.day == day) {
    loop {
      end = try clock.Time.of(start + shot.end - shot.start)
      today.push(Shot { ..shot, start, end })
      if is_approved(film, earlier + today + later) { break }
      _ = today.pop()
      start += 30
    }
  }

  today
}

// How long a day's shots take from call to wrap, and when they wrap.
fn length_and_wrap(shots: [Shot]) -> (Int, Int) {
  wrap = shots[shots.size - 1].end
  (wrap - shots[0].start, wrap)
}

test "no other times for a day's scenes make it shorter, or as short and over sooner" {
  seed = each(0..1000)

  // The order stays as it is, so the changes don't matter. These films keep to half hours.
  film = Film { ..awkward(seed, 7, 3), changes: [] }
  var order = Order.of(film, []), rng = random.new(seed), packer = Packer.new(film)
  for _ in 0..10 { order.vary(film, edit rng) }
  packer.pack(order)
  closed = close(film, packer.shots)
  for day in Set.of(closed.map(shot => shot.day)) {
    // The days before this one are taken as they were packed, since closing them comes second.
    plan = packer.shots.filter(shot => shot.day < day) + closed.filter(shot => shot.day >= day)
    calls = List.filled_by(96, half_hours => half_hours * 30)
    best = calls.filter_map(call => retimed(film, plan, day, call)).map(length_and_wrap).min()
    expect length_and_wrap(closed.filter(shot => shot.day == day)) == best
  }
}
