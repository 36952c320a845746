// The crew and each actor rest between one day's wrap and their next call.
import server/scenarios { CommandResult }
import ./films { actor, film, place, plan, scene }

with scenarios

// Mara's night at a bar wraps at 23:00, and the next day has a scene that needs daylight.
fn late_and_early(
  rests: Str,
  cast: Str = "Jon",
  length: Str = "4h",
  make_up: Str = "0m",
) -> CommandResult {
  plan([
    film("Late and Early", days: 2, lines: rests),
    actor("Mara", "100", "make-up: {make_up}"),
    actor("Jon", "150"),
    place("Bar", "days: 1\nhours: 19:00-23:00"),
    place("Pier", "days: 2"),
    scene("1: Last orders", "Bar", "4h", "Mara"),
    scene("2: The first boat", "Pier", length, cast, "light: day"),
  ])
}

test "the crew gets its night, and isn't paid or charted" {
  expect late_and_early("") == CommandResult {
    exit_code: 0,
    stdout: """
      Late and Early
      2 of 2 scenes in 2 shooting days

      DAY 1
        Call 19:00, wrap 23:00. Daylight 07:00-18:00.

        Time         Scene          Place  Light  Cast
        19:00-23:00  1 Last orders  Bar    any    Mara

        Actor  Call   Wrap   Scenes
        Mara   19:00  23:00  1

      DAY 2
        Call 11:00, wrap 15:00. Daylight 07:00-18:00. Move from Bar before the call.

        Time         Scene             Place  Light  Cast
        11:00-15:00  2 The first boat  Pier   day    Jon

        Actor  Call   Wrap   Scenes
        Jon    11:00  15:00  2

      WHO WORKS, WHO WAITS
        Day   1  2  Works  Waits  Paid    Rate     Pay
        Mara  W  .      1      0     1  100.00  100.00
        Jon   .  W      1      0     1  150.00  150.00

        W works    - waits, and is paid    . isn't paid

      COST
        2 paid days, 0 of them waiting  250.00
        1 move at 50.00                  50.00
        Total                           300.00

      """,
  }
}

test "the crew's rest follows the film's lines, and never shortens an actor's" {
  for (result, times, total) in [
    (late_and_early("rest: 10h"), "Call 09:00, wrap 13:00", "300.00"),
    (late_and_early("crew rest: 0m", length: "9h"), "Call 07:00, wrap 16:00", "300.00"),
    (late_and_early("crew rest: 8h", cast: "Mara"), "Call 11:00, wrap 15:00", "250.00"),
    (late_and_early("crew rest: 14h", cast: "Mara"), "Call 13:00, wrap 17:00", "250.00"),
    (late_and_early("", cast: ""), "Call 11:00, wrap 15:00", "150.00"),
  ] {
    expect result.exit_code == 0 and result.stdout.contains("DAY 1\n  Call 19:00, wrap 23:00.")
    expect result.stdout.contains("DAY 2\n  {times}.") and result.stdout.ends_with(" {total}\n")
  }
}

test "the crew's rest outranks fitting a scene in" {
  expect late_and_early("", length: "7h").exit_code == 0
  result = late_and_early("", length: "9h")
  expect result.exit_code == 1 and result.stdout.contains("DAY 2: nothing to shoot\n")
  expect result.stdout.ends_with(
    " 100.00\n\nNOT FITTING\n  2 The first boat  no room was found for its 9h\n"
  )
}

test "make-up never cuts into an actor's rest, even to fit a scene in" {
  for (make_up, call) in [
    ("1h30m", "Mara   11:00  12:30   14:30  2\n"),
    ("5h", "Mara   11:00  16:00   18:00  2\n"),
  ] {
    expect late_and_early("", "Mara", "2h", make_up).stdout.contains(call)
  }

  result = late_and_early("", "Mara", "2h", make_up: "5h1m")
  expect result.exit_code == 1
  expect result.stdout.ends_with("NOT FITTING\n  2 The first boat  no room was found for its 2h\n")
}
