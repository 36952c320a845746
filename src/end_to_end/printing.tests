// What's printed beside the times: the dates, the pay, and why scenes don't fit.
import server/scenarios
import ./films { actor, film, place, plan, scene }

with scenarios

test "the dates run through a leap day, and a day off between two days' work is paid" {
  result = plan([
    film("Leap Day", days: 3, lines: "off: 2\nstart: 2028-02-28"),
    actor("Mara", "1250.50"),
    place("Flat", "days: 1"),
    place("Pier", "days: 3"),
    scene("1: Leaving", "Flat", "2h", "Mara"),
    scene("2: The boat", "Pier", "3h", "Mara"),
  ])
  expect result.exit_code == 0 and result.stdout == """
    Leap Day
    2 of 2 scenes in 2 shooting days

    DAY 1, Mon 28 Feb 2028
      Call 07:00, wrap 09:00. Daylight 07:00-18:00.

      Time         Scene      Place  Light  Cast
      07:00-09:00  1 Leaving  Flat   any    Mara

      Actor  Call   Wrap   Scenes
      Mara   07:00  09:00  1

    DAY 2, Tue 29 Feb 2028: day off

    DAY 3, Wed 1 Mar 2028
      Call 07:00, wrap 10:00. Daylight 07:00-18:00. Move from Flat before the call.

      Time         Scene       Place  Light  Cast
      07:00-10:00  2 The boat  Pier   any    Mara

      Actor  Call   Wrap   Scenes
      Mara   07:00  10:00  2

    WHO WORKS, WHO WAITS
      Day   1  2  3  Works  Waits  Paid      Rate       Pay
      Mara  W  -  W      2      1     3  1,250.50  3,751.50

      W works    - waits, and is paid    . isn't paid

    COST
      3 paid days, 1 of them waiting  3,751.50
      1 move at 50.00                    50.00
      Total                           3,801.50

    """
}

test "each scene that no day suits is told what's in its way" {
  result = plan([
    film("No Luck", days: 3, lines: "off: 3\nhours: 07:00-17:00"),
    place("Church", "days: 3"),
    place("Cafe", "hours: 14:00-16:00"),
    place("Office", "days: 2\nhours: 18:00-09:00"),
    scene("1: Vows", "Church", "1h"),
    scene("2: Coffee", "Cafe", "2h30m", lines: "light: day"),
    scene("3: The safe", "Office", "2h"),
  ])
  expect result.exit_code == 1 and result.stdout == """
    No Luck
    0 of 3 scenes in 0 shooting days

    DAY 1: nothing to shoot

    DAY 2: nothing to shoot

    DAY 3: day off

    COST
      0 paid days, 0 of them waiting  0.00
      0 moves at 50.00                0.00
      Total                           0.00

    NOT FITTING
      1 Vows      Church isn't lent on any shooting day
      2 Coffee    no 2h30m stretch is within working hours 07:00-17:00, daylight 07:00-18:00, Cafe 14:00-16:00
      3 The safe  the 2h stretches at Office fall on days when it isn't lent, or nothing is shot

    """
}
