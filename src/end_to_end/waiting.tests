// Nobody waits for nothing, either within a day or over an empty one.
import server/scenarios
import ./films { actor, film, place, plan, scene }

with scenarios

test "nobody is called just to wait for nightfall" {
  result = plan([
    film("Dusk", days: 1),
    actor("Mara", "100"),
    place("Pier"),
    scene("1", "Pier", "2h", "Mara", "light: day"),
    scene("2", "Pier", "1h", "Mara", "light: night"),
  ])
  expect result.stdout.contains("Call 16:00, wrap 19:00.")
  expect result.stdout.contains("Mara   16:00  19:00  1, 2\n")
}

test "in winter, nobody is called before dawn just to wait for nightfall" {
  result = plan([
    film("Winter", days: 1, daylight: "08:00-16:00"),
    place("Pier"),
    scene("1", "Pier", "1h", lines: "light: night"),
    scene("2", "Pier", "1h", lines: "light: night"),
  ])
  expect result.stdout.contains("Call 16:00, wrap 18:00.")
}

test "a day scene and a move end just as the night scene can start" {
  result = plan([
    film("Dusk", days: 1),
    actor("Mara", "100"),
    place("Flat"),
    place("Pier"),
    scene("1: Lamps", "Flat", "1h", "Mara", "light: night"),
    scene("2: Gulls", "Pier", "2h", "Mara", "light: day"),
  ])
  expect result.exit_code == 0 and result.stdout == """
    Dusk
    2 of 2 scenes in 1 shooting day

    DAY 1
      Call 15:00, wrap 19:00. Daylight 07:00-18:00.

      Time         Scene    Place  Light  Cast
      15:00-17:00  2 Gulls  Pier   day    Mara
      17:00-18:00  (move)   Flat
      18:00-19:00  1 Lamps  Flat   night  Mara

      Actor  Call   Wrap   Scenes
      Mara   15:00  19:00  2, 1

    WHO WORKS, WHO WAITS
      Day   1  Works  Waits  Paid    Rate     Pay
      Mara  W      1      0     1  100.00  100.00

      W works    - waits, and is paid    . isn't paid

    COST
      1 paid day, 0 of them waiting  100.00
      1 move at 50.00                 50.00
      Total                          150.00

    """
}

// They're always lent, so all days are alike.
const places: List<Text> = [place("P"), place("Q"), place("R")]

fn days_with_a_call(printed: Str) -> List<Int> {
  printed.lines().filter_map(line => (try line.strip_prefix("DAY ")).to_int())
}

test "spare days are left at the end of the shoot, and not before or within it" {
  result = plan(
    places + [
      film("Spare Days", days: 60),
      actor("A", "100"),
      actor("B", "80"),
      actor("C", "130"),
      scene("1", "R", "8h", lines: "before: haircut"),
      scene("2", "P", "8h"),
      scene("3", "P", "8h", "B, C"),
      scene("4", "R", "8h", "B"),
      scene("5", "Q", "8h", "B, C"),
      scene("6", "R", "8h", "A, B"),
      scene("7", "Q", "8h", "A", "makes: haircut"),
    ]
  )
  expect result.exit_code == 0 and result.stdout.ends_with(" 960.00\n")
  expect days_with_a_call(result.stdout) == [1, 2, 3, 4, 5, 6, 7]
}

test "a shoot whose days are all alike starts on day 1" {
  result = plan(
    places + [
      film("Spare Days", days: 30),
      actor("A", "100"),
      actor("B", "100"),
      actor("C", "100"),
      scene("1", "R", "4h", "A, B"),
      scene("2", "R", "3h", "A, B"),
      scene("3", "R", "8h", "B"),
      scene("4", "Q", "8h", "C"),
      scene("5", "P", "8h"),
      scene("6", "P", "6h", "A"),
      scene("7", "R", "4h"),
    ]
  )
  expect result.exit_code == 0 and result.stdout.ends_with(" 600.00\n")
  expect days_with_a_call(result.stdout) == [1, 2, 3, 4, 5]
}
