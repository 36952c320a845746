// Once the shoot has begun, the plan goes on from the record.
import server/scenarios
import ./films { actor, expect_refusal, film, place, plan, scene }

with scenarios

const mara = actor("Mara", "100")
const jon = actor("Jon", "150")

test "an actor who's already on pay is finished first" {
  result = plan([
    film("On Pay", days: 3, lines: "done: 1"),
    mara,
    jon,
    place("Flat"),
    scene("1: Jon waits", "Flat", "8h", "Jon"),
    scene("2: Mara packs", "Flat", "8h", "Mara"),
    scene("3: Lunch", "Flat", "3h", "Mara", "shot: 1, 12:00-17:00"),
    scene("4: Waking", "Flat", "3h", "Mara", "shot: 1, 09:00-12:00"),
  ])
  expect result.exit_code == 0 and result.stdout == """
    On Pay
    4 of 4 scenes in 3 shooting days

    DAY 1: shot 4, 3

    DAY 2
      Call 07:00, wrap 15:00. Daylight 07:00-18:00.

      Time         Scene         Place  Light  Cast
      07:00-15:00  2 Mara packs  Flat   any    Mara

      Actor  Call   Wrap   Scenes
      Mara   07:00  15:00  2

    DAY 3
      Call 07:00, wrap 15:00. Daylight 07:00-18:00.

      Time         Scene        Place  Light  Cast
      07:00-15:00  1 Jon waits  Flat   any    Jon

      Actor  Call   Wrap   Scenes
      Jon    07:00  15:00  1

    WHO WORKS, WHO WAITS
      Day   1  2  3  Works  Waits  Paid    Rate     Pay
      Mara  W  W  .      2      0     2  100.00  200.00
      Jon   .  .  W      1      0     1  150.00  150.00

      W works    - waits, and is paid    . isn't paid

    COST
      3 paid days, 0 of them waiting  350.00
      0 moves at 50.00                  0.00
      Total                           350.00

    """
}

test "after an overrun, the crew and each actor rest from the recorded wrap" {
  result = plan([
    film("Overrun", days: 2, lines: "done: 1\ncrew rest: 8h"),
    mara,
    jon,
    place("Bar", "hours: 12:00-22:00"),
    place("Pier"),
    scene("1: Last orders", "Bar", "2h", "Mara", "light: day\nshot: 1, 12:30-01:30+1"),
    scene("2: Mara sails", "Pier", "4h", "Mara", "light: day"),
    scene("3: Jon mends nets", "Pier", "4h", "Jon", "light: day"),
  ])
  expect result.exit_code == 0 and result.stdout == """
    Overrun
    3 of 3 scenes in 2 shooting days

    DAY 1: shot 1

    DAY 2
      Call 09:30, wrap 17:30. Daylight 07:00-18:00. Move from Bar before the call.

      Time         Scene             Place  Light  Cast
      09:30-13:30  3 Jon mends nets  Pier   day    Jon
      13:30-17:30  2 Mara sails      Pier   day    Mara

      Actor  Call   Wrap   Scenes
      Mara   13:30  17:30  2
      Jon    09:30  13:30  3

    WHO WORKS, WHO WAITS
      Day   1  2  Works  Waits  Paid    Rate     Pay
      Mara  W  W      2      0     2  100.00  200.00
      Jon   .  W      1      0     1  150.00  150.00

      W works    - waits, and is paid    . isn't paid

    COST
      3 paid days, 0 of them waiting  350.00
      1 move at 50.00                  50.00
      Total                           400.00

    """
}

test "a change that was made too soon has happened, and it's too late for what it spoiled" {
  result = plan([
    film("Too Soon", days: 3, lines: "done: 1"),
    mara,
    jon,
    place("Flat"),
    scene("1: Breakfast", "Flat", "2h", "Mara, Jon", "before: wrecked kitchen, haircut"),
    scene("2: Scissors", "Flat", "2h", "Mara", "makes: haircut\nshot: 1, 10:00-12:00"),
    scene("3: The mirror", "Flat", "2h", "Mara", "after: haircut"),
    scene("4: The quarrel", "Flat", "2h", "Jon", "makes: wrecked kitchen"),
    scene("5: Sweeping up", "Flat", "2h", "Jon", "after: wrecked kitchen"),
  ])
  expect result.exit_code == 1 and result.stdout == """
    Too Soon
    2 of 5 scenes in 2 shooting days

    DAY 1: shot 2

    DAY 2
      Call 07:00, wrap 09:00. Daylight 07:00-18:00.

      Time         Scene         Place  Light  Cast
      07:00-09:00  3 The mirror  Flat   any    Mara

      Actor  Call   Wrap   Scenes
      Mara   07:00  09:00  3

    DAY 3: nothing to shoot

    WHO WORKS, WHO WAITS
      Day   1  2  3  Works  Waits  Paid    Rate     Pay
      Mara  W  W  .      2      0     2  100.00  200.00
      Jon   .  .  .      0      0     0  150.00    0.00

      W works    - waits, and is paid    . isn't paid

    COST
      2 paid days, 0 of them waiting  200.00
      0 moves at 50.00                  0.00
      Total                           200.00

    NOT FITTING
      1 Breakfast    too late, since "haircut" was shot in 2
      4 The quarrel  held back, since "wrecked kitchen" has to wait for 1
      5 Sweeping up  needs "wrecked kitchen" from 4, which doesn't fit

    """
}

test "when every day is done, the plan is the final bill" {
  result = plan([
    film("Final Bill", days: 5, lines: "done: 5\noff: 2-3\nstart: 2027-04-12"),
    mara,
    jon,
    place("Flat"),
    place("Pier"),
    scene("1: Waking", "Flat", "2h", "Mara", "shot: 1, 09:00-11:00"),
    scene("2: Night boat", "Pier", "2h", "Mara, Jon", "light: night\nshot: 3, 00:30+1-03:00+1"),
    scene("3: Jon comes home", "Flat", "2h", "Jon", "shot: 4, 03:00-04:00"),
    scene("4: Gulls", "Pier", "1h", "Mara"),
    scene("5: The long take", "Pier", "13h", "Jon"),
  ])
  expect result.exit_code == 1 and result.stdout == """
    Final Bill
    3 of 5 scenes in 3 shooting days

    DAY 1, Mon 12 Apr 2027: shot 1

    DAY 2, Tue 13 Apr 2027: day off

    DAY 3, Wed 14 Apr 2027: shot 2

    DAY 4, Thu 15 Apr 2027: shot 3

    DAY 5, Fri 16 Apr 2027: nothing shot

    WHO WORKS, WHO WAITS
      Day   1  2  3  4  5  Works  Waits  Paid    Rate     Pay
      Mara  W  -  W  .  .      2      1     3  100.00  300.00
      Jon   .  .  W  W  .      2      0     2  150.00  300.00

      W works    - waits, and is paid    . isn't paid

    COST
      5 paid days, 1 of them waiting  600.00
      2 moves at 50.00                100.00
      Total                           700.00

    NOT FITTING
      4 Gulls          the days when it could be shot are over
      5 The long take  takes 13h, and the longest day is 12h

    """
}

test "a move runs from the recorded wrap, and a place's days may be over" {
  result = plan([
    film("The Van", days: 2, lines: "done: 1\nrest: 0m\nmove time: 3h"),
    mara,
    jon,
    place("Flat"),
    place("Pier"),
    place("Clinic", "days: 1"),
    scene("1: Sleepless", "Flat", "4h", "Mara", "before: haircut\nshot: 1, 23:00-06:00+1"),
    scene("2: Scissors", "Pier", "2h", "Mara", "makes: haircut"),
    scene("3: The diagnosis", "Clinic", "2h", "Jon"),
  ])
  expect result.exit_code == 1 and result.stdout == """
    The Van
    2 of 3 scenes in 2 shooting days

    DAY 1: shot 1

    DAY 2
      Call 09:00, wrap 11:00. Daylight 07:00-18:00. Move from Flat before the call.

      Time         Scene       Place  Light  Cast
      09:00-11:00  2 Scissors  Pier   any    Mara

      Actor  Call   Wrap   Scenes
      Mara   09:00  11:00  2

      ! One-way change in scene 2: haircut. First be sure of the footage for 1.

    WHO WORKS, WHO WAITS
      Day   1  2  Works  Waits  Paid    Rate     Pay
      Mara  W  W      2      0     2  100.00  200.00
      Jon   .  .      0      0     0  150.00    0.00

      W works    - waits, and is paid    . isn't paid

    COST
      2 paid days, 0 of them waiting  200.00
      1 move at 50.00                  50.00
      Total                           250.00

    NOT FITTING
      3 The diagnosis  the days when it could be shot are over

    """
}

// A film with two days done, and two scenes that have these lines.
fn two_scenes(first: Str, second: Str) -> List<Text> {
  [
    film("Untrue", days: 3, lines: "done: 2"),
    place("Flat"),
    scene("1", "Flat", "2h", lines: first),
    scene("2", "Flat", "2h", lines: second),
  ]
}

test "a record that can't be true is refused at its line" {
  expect_refusal(
    two_scenes("shot: 3, 09:00-11:00", ""),
    line: "shot: 3, 09:00-11:00",
    message: "shot: day 3 isn't over, since the film's \"done\" is 2",
  )
  expect_refusal(
    two_scenes("shot: 1, 23:00-02:00+1", "shot: 2, 01:59-04:00"),
    line: "shot: 2, 01:59-04:00",
    message: "shot: starts before scene 1 of day 1 ends, at 02:00+1",
  )
  expect_refusal(
    two_scenes("makes: haircut", "after: haircut\nshot: 1, 09:00-11:00"),
    line: "shot: 1, 09:00-11:00",
    message: "shot: has to be after \"haircut\" in scene 1, which hadn't been shot by then",
  )
}
