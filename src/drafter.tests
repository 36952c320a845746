import random
import ./arbitrary { any_film, with_record }
import ./breakdown
import ./packer { first_draft }
import ./samples { awkward }
import ./schedule { approve }

test "the scenes that a change waits for go first, if a loan hurries what follows it" {
  film = breakdown.read_film("""
    film Hurry
      days: 4
      daylight: 07:00-18:00
      move cost: 0
    place Flat
    place Pier
      days: 3
    scene Spare
      place: Flat
      length: 10h
    scene Short
      place: Pier
      length: 10h
      after: haircut
    scene Scissors
      place: Flat
      length: 10h
      makes: haircut
    scene Long
      place: Flat
      length: 10h
      before: haircut
    """)
  expect first_draft(film).size == 3
  var drafter = Drafter.new(film), rng = random.new(each(0..5))
  expect film.labels(drafter.draft(edit rng).map(shot => shot.scene))
    == "Long, Scissors, Short, Spare"
}

test "every draft keeps the rules" (seed: u32, scenes: u8) {
  fresh = each(awkward(seed, scenes % 25, 5), any_film(seed, scenes % 25, 5))
  film = each(fresh, with_record(fresh, seed))
  var drafter = Drafter.new(film), rng = random.new(seed)
  for _ in 0..5 { _ = approve(film, drafter.draft(edit rng)) }
}
