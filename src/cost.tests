import ./samples { haircut, shot }
import ./schedule { approve }

test "an actor is paid from first day to last, days off included" {
  shots = [
    shot(1, 1, "07:00-09:00"),
    shot(2, 4, "07:00-08:00"),
    shot(4, 4, "09:00-10:00"),
    shot(3, 5, "18:00-21:00"),
  ]
  expect bill(approve(haircut(), copy shots[..])) == Bill {
    cast: [
      Engagement { days: [:works, :waits, :waits, :works, :works], paid_days: 5, pay: 500 },
      Engagement { days: [:free, :free, :free, :works, :free], paid_days: 1, pay: 62.50 },
    ],
    pay: 562.50,
    moves: 3,
    moving: 150,
    total: 712.50,
  }
}

test "a night past midnight is one day's pay, and an actor with no scenes gets none" {
  found = bill(approve(haircut(), [shot(1, 2, "16:00-18:00"), shot(2, 2, "23:30-00:30+1")]))
  expect found.cast.map(each => each.paid_days) == [1, 1]
  expect bill(approve(haircut(), [shot(4, 1, "09:00-10:00")])).cast[0].pay == 0
  expect bill(approve(haircut(), [])).total == 0
}
