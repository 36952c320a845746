// Make-up brings an actor's call forward. rests.tests has what it does to their rest.
import server/scenarios
import ./films { actor, film, place, plan, scene }

with scenarios

test "an actor is called early for make-up, even before the working hours" {
  result = plan([
    film("The Wig", days: 1),
    actor("Mara", "100", "make-up: 1h30m"),
    actor("Jon", "80"),
    place("Flat"),
    scene("1: Breakfast", "Flat", "2h", "Mara, Jon"),
  ])
  expect result.exit_code == 0 and result.stdout == """
    The Wig
    1 of 1 scene in 1 shooting day

    DAY 1
      Call 07:00, wrap 09:00. Daylight 07:00-18:00.

      Time         Scene        Place  Light  Cast
      07:00-09:00  1 Breakfast  Flat   any    Mara, Jon

      Actor  Call   On set  Wrap   Scenes
      Mara   05:30  07:00   09:00  1
      Jon    07:00  07:00   09:00  1

    WHO WORKS, WHO WAITS
      Day   1  Works  Waits  Paid    Rate     Pay
      Mara  W      1      0     1  100.00  100.00
      Jon   W      1      0     1   80.00   80.00

      W works    - waits, and is paid    . isn't paid

    COST
      2 paid days, 0 of them waiting  180.00
      0 moves at 50.00                  0.00
      Total                           180.00

    """
}

test "make-up goes on during other scenes and a move, once for each actor" {
  result = plan([
    film("The Wound", days: 1),
    actor("Mara", "100", "make-up: 45m"),
    actor("Jon", "80", "make-up: 2h"),
    actor("Ilse", "120", "make-up: 30m"),
    place("Flat"),
    place("Pier"),
    scene("1: The vase breaks", "Flat", "3h", "Mara", "makes: broken vase"),
    scene("2: The fight", "Pier", "2h", "Mara, Jon, Ilse", "after: broken vase"),
  ])
  expect result.exit_code == 0 and result.stdout == """
    The Wound
    2 of 2 scenes in 1 shooting day

    DAY 1
      Call 07:00, wrap 13:00. Daylight 07:00-18:00.

      Time         Scene              Place  Light  Cast
      07:00-10:00  1 The vase breaks  Flat   any    Mara
      10:00-11:00  (move)             Pier
      11:00-13:00  2 The fight        Pier   any    Mara, Jon, Ilse

      Actor  Call   On set  Wrap   Scenes
      Mara   06:15  07:00   13:00  1, 2
      Jon    09:00  11:00   13:00  2
      Ilse   10:30  11:00   13:00  2

      ! One-way change in scene 1: broken vase.

    WHO WORKS, WHO WAITS
      Day   1  Works  Waits  Paid    Rate     Pay
      Mara  W      1      0     1  100.00  100.00
      Jon   W      1      0     1   80.00   80.00
      Ilse  W      1      0     1  120.00  120.00

      W works    - waits, and is paid    . isn't paid

    COST
      3 paid days, 0 of them waiting  300.00
      1 move at 50.00                  50.00
      Total                           350.00

    """
}

test "only a day with make-up gets the column \"On set\"" {
  result = plan([
    film("Two Mornings", days: 2),
    actor("Mara", "100", "make-up: 1h"),
    actor("Jon", "80", "make-up: 0m"),
    place("Flat", "days: 1"),
    place("Pier", "days: 2"),
    scene("1: Breakfast", "Flat", "2h", "Mara, Jon"),
    scene("2: Jon alone", "Pier", "3h", "Jon"),
  ])
  expect result.exit_code == 0 and result.stdout == """
    Two Mornings
    2 of 2 scenes in 2 shooting days

    DAY 1
      Call 07:00, wrap 09:00. Daylight 07:00-18:00.

      Time         Scene        Place  Light  Cast
      07:00-09:00  1 Breakfast  Flat   any    Mara, Jon

      Actor  Call   On set  Wrap   Scenes
      Mara   06:00  07:00   09:00  1
      Jon    07:00  07:00   09:00  1

    DAY 2
      Call 07:00, wrap 10:00. Daylight 07:00-18:00. Move from Flat before the call.

      Time         Scene        Place  Light  Cast
      07:00-10:00  2 Jon alone  Pier   any    Jon

      Actor  Call   Wrap   Scenes
      Jon    07:00  10:00  2

    WHO WORKS, WHO WAITS
      Day   1  2  Works  Waits  Paid    Rate     Pay
      Mara  W  .      1      0     1  100.00  100.00
      Jon   W  W      2      0     2   80.00  160.00

      W works    - waits, and is paid    . isn't paid

    COST
      3 paid days, 0 of them waiting  260.00
      1 move at 50.00                  50.00
      Total                           310.00

    """
}

test "a call before midnight belongs to its scene's day, and adds no pay" {
  result = plan([
    film("The Ghost", days: 2, lines: "hours: 00:00-06:00"),
    actor("Ghost", "100", "make-up: 30m"),
    actor("Jon", "80"),
    place("Crypt", "days: 2"),
    scene("1: Midnight", "Crypt", "2h", "Ghost, Jon", "light: night"),
  ])
  expect result.exit_code == 0 and result.stdout == """
    The Ghost
    1 of 1 scene in 1 shooting day

    DAY 1: nothing to shoot

    DAY 2
      Call 00:00, wrap 02:00. Daylight 07:00-18:00.

      Time         Scene       Place  Light  Cast
      00:00-02:00  1 Midnight  Crypt  night  Ghost, Jon

      Actor  Call     On set  Wrap   Scenes
      Ghost  23:30-1  00:00   02:00  1
      Jon    00:00    00:00   02:00  1

    WHO WORKS, WHO WAITS
      Day    1  2  Works  Waits  Paid    Rate     Pay
      Ghost  .  W      1      0     1  100.00  100.00
      Jon    .  W      1      0     1   80.00   80.00

      W works    - waits, and is paid    . isn't paid

    COST
      2 paid days, 0 of them waiting  180.00
      0 moves at 50.00                  0.00
      Total                           180.00

    """
}

test "make-up needs no light or place, and isn't part of the longest day" {
  result = plan([
    film("Dawn to Dusk", days: 1, lines: "longest day: 11h"),
    actor("Mara", "100", "make-up: 3h"),
    place("Pier", "hours: 07:00-18:00"),
    scene("1: The long wait", "Pier", "11h", "Mara", "light: day"),
  ])
  expect result.exit_code == 0 and result.stdout == """
    Dawn to Dusk
    1 of 1 scene in 1 shooting day

    DAY 1
      Call 07:00, wrap 18:00. Daylight 07:00-18:00.

      Time         Scene            Place  Light  Cast
      07:00-18:00  1 The long wait  Pier   day    Mara

      Actor  Call   On set  Wrap   Scenes
      Mara   04:00  07:00   18:00  1

    WHO WORKS, WHO WAITS
      Day   1  Works  Waits  Paid    Rate     Pay
      Mara  W      1      0     1  100.00  100.00

      W works    - waits, and is paid    . isn't paid

    COST
      1 paid day, 0 of them waiting  100.00
      0 moves at 50.00                 0.00
      Total                          100.00

    """
}

test "a day that's over says nothing of make-up" {
  result = plan([
    film("The Second Day", days: 2, lines: "done: 1"),
    actor("Mara", "100", "make-up: 1h30m"),
    place("Flat"),
    place("Cafe", "hours: 14:00-23:00"),
    scene("1: Breakfast", "Flat", "2h", "Mara", "shot: 1, 09:00-11:30"),
    scene("2: Coffee", "Cafe", "2h", "Mara"),
  ])
  expect result.exit_code == 0 and result.stdout == """
    The Second Day
    2 of 2 scenes in 2 shooting days

    DAY 1: shot 1

    DAY 2
      Call 14:00, wrap 16:00. Daylight 07:00-18:00. Move from Flat before the call.

      Time         Scene     Place  Light  Cast
      14:00-16:00  2 Coffee  Cafe   any    Mara

      Actor  Call   On set  Wrap   Scenes
      Mara   12:30  14:00   16:00  2

    WHO WORKS, WHO WAITS
      Day   1  2  Works  Waits  Paid    Rate     Pay
      Mara  W  W      2      0     2  100.00  200.00

      W works    - waits, and is paid    . isn't paid

    COST
      2 paid days, 0 of them waiting  200.00
      1 move at 50.00                  50.00
      Total                           250.00

    """
}
