import ./film { Shot }
import ./samples { haircut, shot }
import ./schedule { approve }

test "the chart shows each actor's days and pay" {
  var film = haircut()
  film.actors[0].rate = 1200
  shots: List<Shot> = [
    shot(1, 1, "07:00-09:00"),
    shot(2, 4, "07:00-08:00"),
    shot(3, 5, "18:00-21:00"),
  ]
  bill = cost.bill(approve(film, shots))
  expect who_works(film, bill) == """
    WHO WORKS, WHO WAITS
      Day   1  2  3  4  5  Works  Waits  Paid      Rate       Pay
      Mara  W  -  -  W  W      3      2     5  1,200.00  6,000.00
      Jon   .  .  .  W  .      1      0     1     62.50     62.50

      W works    - waits, and is paid    . isn't paid

    """
  expect totals(film, bill) == """
    COST
      6 paid days, 2 of them waiting  6,062.50
      1 move at 50.00                    50.00
      Total                           6,112.50

    """
}
