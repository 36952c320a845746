import random
import ./arbitrary { with_record }
import ./order { Order }
import ./packer { Packer }
import ./samples { begun, each_kind_of_film, haircut, shot, with_make_up }
import ./schedule { approve }
import ./score

fn days_of(shots: [Shot]) -> List<Int> { shots.map(each => Int(each.day)) }

// The sample film, with no day off and no haircut.
fn free_film() -> Film {
  var film = Film { ..haircut(), changes: [] }
  film.calendar.days_off = []
  film
}

test "the shoot moves up as far as a day off, a loan or the days that are over allow" {
  late = [shot(4, 4, "06:00-07:00")]
  var film = free_film()
  expect tighten(film, late) == [shot(4, 1, "06:00-07:00")]
  expect tighten(haircut(), late) == late
  film.calendar.done = 1
  expect days_of(tighten(film, late)) == [2]
  film.places[1].days = [3, 4]
  expect days_of(tighten(film, late)) == [3]
}

test "a day stays empty for the crew's rest from the record, unless it's just long enough" {
  var film = begun(1, [shot(1, 1, "16:00-18:00")])
  film.calendar.days_off = []
  packed = film.record + [shot(4, 3, "06:00-07:00")]
  expect days_of(tighten(film, packed)) == [1, 2]
  film.crew_rest += 1
  expect days_of(tighten(film, packed)) == [1, 3]
}

test "an actor's rest and make-up can keep three days empty" {
  var film = with_make_up(Film { ..free_film(), rest: 24 * 60 }, jon: 24 * 60)
  film.calendar.hours.from = 20 * 60
  film.calendar.done = 1
  film.record = [shot(4, 1, "20:00-21:00+1")]
  expect days_of(tighten(film, film.record + [shot(2, 5, "20:00-21:00")])) == [1, 5]
  expect days_of(tighten(film, film.record + [shot(2, 5, "21:00-22:00")])) == [1, 4]
}

test "a day is dropped if closing the next day's gaps leaves time to rest" {
  var film = Film { ..free_film(), longest_day: 24 * 60 }
  film.scenes[1].light = :night
  packed = [shot(2, 1, "18:00-19:00"), shot(4, 3, "06:00-07:00"), shot(3, 3, "18:00-21:00")]
  expect tighten(film, packed)
    == [shot(2, 1, "18:00-19:00"), shot(4, 2, "16:00-17:00"), shot(3, 2, "18:00-21:00")]
}

test "tightening any plan keeps the rules and the order, and never ranks worse" (seed: u32) {
  fresh = each_kind_of_film(seed, 8, 14)
  film = each(fresh, with_record(fresh, seed))
  if film.calendar.days_left().is_empty() or film.scenes_left().is_empty() { return }
  var order = Order.of(film, []), rng = random.new(seed), packer = Packer.new(film)
  for _ in 0..20 { order.vary(film, edit rng) }
  packer.pack(order)
  tight = approve(film, tighten(film, packer.shots)).shots
  expect tight.map(each => each.scene) == packer.shots.map(each => each.scene)
  expect score.of(film, tight) <= score.of(film, packer.shots)
}
