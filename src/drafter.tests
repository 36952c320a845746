import random
import ./arbitrary { with_record }
import ./breakdown
import ./samples { begun, each_kind_of_film, haircut, shot, with_make_up }
import ./schedule { approve }

test "the first draft waits for daylight, the haircut and the dark" {
  expect first_draft(haircut()) == [
    shot(1, 1, "09:00-11:00"),
    shot(4, 1, "11:00-12:00"),
    shot(2, 1, "13:00-14:00"),
    shot(3, 1, "18:00-21:00"),
  ]
}

test "a night scene that's listed first doesn't use up the first draft's day" {
  var film = haircut()
  film.changes.clear()
  film.scenes.swap(0, 2)
  expect first_draft(film).map(each => Int(each.day)) == [1, 1, 1, 1]
}

test "the first draft goes on from the record, once the crew and each actor have rested" {
  film = Film { ..begun(1, [shot(4, 1, "20:00-01:30+1")]), crew_rest: 8 * 60 }
  expect first_draft(film)[1..]
    == [shot(1, 2, "09:30-11:30"), shot(2, 2, "13:30-14:30"), shot(3, 2, "18:00-21:00")]
}

test "a scene waits for its actor's rest and then their make-up, while other scenes go on" {
  film = Film { ..begun(1, [shot(4, 1, "20:00-01:30+1")]), crew_rest: 8 * 60 }
  expect first_draft(with_make_up(film, mara: 3 * 60, jon: 90))[1..]
    == [shot(1, 2, "09:30-11:30"), shot(2, 2, "15:00-16:00"), shot(3, 2, "18:00-21:00")]
}

test "after a haircut that was shot too soon, only the short hair is planned" {
  film = begun(1, [shot(2, 1, "09:00-10:00"), shot(4, 1, "10:00-11:00")])
  expect first_draft(film)[2..] == [shot(3, 2, "18:00-21:00")]
}

test "every first draft keeps the rules" (seed: u32, scenes: u8) {
  film = each_kind_of_film(seed, scenes % 25, 5)
  _ = approve(film, first_draft(film))
}

test "the scenes that a change waits for go first, if a loan hurries what follows it" {
  film = breakdown.read_film("""
    film Hurry
      days: 4
      daylight: 07:00-18:00
      move cost: 0
    place Flat
    place Pier
      days: 3
    scene Spare
      place: Flat
      length: 10h
    scene Short
      place: Pier
      length: 10h
      after: haircut
    scene Scissors
      place: Flat
      length: 10h
      makes: haircut
    scene Long
      place: Flat
      length: 10h
      before: haircut
    """)
  expect first_draft(film).size == 3
  var drafter = Drafter.new(film), rng = random.new(each(0..5))
  expect film.labels(drafter.draft(edit rng).map(shot => shot.scene))
    == "Long, Scissors, Short, Spare"
}

test "every draft keeps the rules" (seed: u32, scenes: u8) {
  fresh = each_kind_of_film(seed, scenes % 25, 5)
  film = each(fresh, with_record(fresh, seed))
  var drafter = Drafter.new(film), rng = random.new(seed)
  for _ in 0..5 { _ = approve(film, drafter.draft(edit rng)) }
}
