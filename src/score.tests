import ./arbitrary { any_film }
import ./cost
import ./drafter { first_draft }
import ./samples { haircut, shot }
import ./schedule { approve }

test "the quick count agrees with the proved bill" (seed: u32, scenes: u8) {
  film = any_film(seed, scenes % 20, 6)
  schedule = approve(film, first_draft(film))
  bill = cost.bill(schedule)
  expect of(film, schedule.shots) == Score {
    left_out: schedule.left_out().size,
    cents: bill.total.units,
    days_and_moves: bill.cast.sum(each => Int(each.paid_days)) + bill.moves,
    last_day: schedule.shots.map(shot => Int(shot.day)).max() else 0,
  }
}

test "one more scene beats any saving" {
  var film = haircut()
  film.actors[1].rate = 1_000_000_000
  first = shot(1, 1, "07:00-09:00")
  expect of(film, [first, shot(4, 4, "09:00-10:00")]) < of(film, [first])
}

test "a cent saved beats fewer days and an earlier finish" {
  cheap = Score { left_out: 0, cents: 100, days_and_moves: 9, last_day: 9 }
  expect cheap < Score { left_out: 0, cents: 101, days_and_moves: 1, last_day: 1 }
}

test "at the same cost, fewer paid days win, and then the earlier finish" {
  var film = haircut()
  film.actors[1].rate = 0
  one_day = [shot(1, 4, "07:00-09:00"), shot(2, 4, "10:00-11:00")]
  jon_waits = [shot(4, 1, "09:00-10:00"), shot(1, 2, "07:00-09:00"), shot(2, 2, "10:00-11:00")]
  expect of(film, [shot(4, 4, "06:00-07:00")][..] + one_day) < of(film, jon_waits)
  expect of(film, [shot(1, 2, "07:00-09:00"), shot(2, 2, "10:00-11:00")]) < of(film, one_day)
}
