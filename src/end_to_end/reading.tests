// How a film's file is read, and the slips that it's refused for.
import server/scenarios { CommandResult }
import ../main { refusal, run_on }
import ./films { actor, cafe, expect_refusal, film, place, plan, scene }

with scenarios

test "times that may be by the twelve-hour clock are refused" {
  advice = "could be a.m. or p.m.; use the 24-hour clock with two digits, such as 09:00-17:00"
  expect_refusal(
    cafe("hours: 9:00-5:00"),
    line: "hours: 9:00-5:00",
    message: "hours: \"9:00-5:00\" {advice}",
  )
  expect_refusal(
    cafe("hours: 09:00-23:00", daylight: "7:00-6:30"),
    line: "daylight: 7:00-6:30",
    message: "daylight: \"7:00-6:30\" {advice}",
  )
}

test "one digit will do in a range that's plainly by the 24-hour clock" {
  result = plan([
    film("Coffee", days: 1, lines: "hours: 07:00-01:00", daylight: "7:00-18:30"),
    actor("Mara", "100"),
    place("Cafe", "hours: 23:00-2:00"),
    scene("1: After dark", "Cafe", "2h", "Mara", "light: night"),
  ])
  expect result == CommandResult {
    exit_code: 0,
    stdout: """
      Coffee
      1 of 1 scene in 1 shooting day

      DAY 1
        Call 23:00, wrap 01:00+1. Daylight 07:00-18:30.

        Time           Scene         Place  Light  Cast
        23:00-01:00+1  1 After dark  Cafe   night  Mara

        Actor  Call   Wrap     Scenes
        Mara   23:00  01:00+1  1

      WHO WORKS, WHO WAITS
        Day   1  Works  Waits  Paid    Rate     Pay
        Mara  W      1      0     1  100.00  100.00

        W works    - waits, and is paid    . isn't paid

      COST
        1 paid day, 0 of them waiting  100.00
        0 moves at 50.00                 0.00
        Total                          100.00

      """,
  }
}

test "make-up that isn't a length of up to 24h is bad input" {
  value = each("ages", "24h1m")
  expect_refusal(
    cafe("") + [actor("Mara", "100", "make-up: {value}")],
    line: "make-up: {value}",
    message: "make-up: expected a length such as 45m or 1h30m, up to 24h, but found \"{value}\"",
  )
}

test "a rate of 1.500 isn't taken for one and a half" {
  expected = "an amount with at most two digits after the dot, such as 1500 or 87.50"
  expect_refusal(
    cafe("") + [actor("Mara", "1.500")],
    line: "rate: 1.500",
    message: "rate: expected {expected}, but found \"1.500\"",
  )
}

test "a mistyped line below a place isn't taken for another place" {
  advice = "has a colon in its name, and no scene is set there; \"place\" takes days, hours"
  slip = "place hours: 14:00-17:00"
  for (loan, line) in [
    (Text(slip), slip),
    ("{slip}\nplace Pier\n{slip}", slip),
    ("hours: 14:00-17:00\nplace owner: Mrs Kim\ndays: 3", "place owner: Mrs Kim"),
  ] {
    expect_refusal(cafe(loan), line, message: "{line} {advice}")
  }
}

test "a place may have a colon if it's used, or be unused if it has none" {
  result = plan([
    film("Kitchen", days: 2),
    place("Spare"),
    place("Flat: kitchen", "days: 2"),
    scene("1", "Flat: kitchen", "2h"),
  ])
  expect result.exit_code == 0 and result.stdout == """
    Kitchen
    1 of 1 scene in 1 shooting day

    DAY 1: nothing to shoot

    DAY 2
      Call 07:00, wrap 09:00. Daylight 07:00-18:00.

      Time         Scene  Place          Light  Cast
      07:00-09:00  1      Flat: kitchen  any

    COST
      0 paid days, 0 of them waiting  0.00
      0 moves at 50.00                0.00
      Total                           0.00

    """
  expect plan(cafe("place days 2-3")) == plan(cafe(""))
}

test "a line after a soft return still holds back the haircut" {
  result = plan([
    film("The Haircut", days: 3),
    place("Pier", "days: 3"),
    place("Flat", "days: 1"),
    scene("1: Long hair\u{2028}  before: haircut", "Pier", "2h"),
    scene("2: Scissors", "Flat", "1h", lines: "makes: haircut"),
  ])
  expect result.exit_code == 1 and result.stdout == """
    The Haircut
    1 of 2 scenes in 1 shooting day

    DAY 1: nothing to shoot

    DAY 2: nothing to shoot

    DAY 3
      Call 07:00, wrap 09:00. Daylight 07:00-18:00.

      Time         Scene        Place  Light  Cast
      07:00-09:00  1 Long hair  Pier   any

    COST
      0 paid days, 0 of them waiting  0.00
      0 moves at 50.00                0.00
      Total                           0.00

    NOT FITTING
      2 Scissors  no room was found for its 1h

    """
}

test "a comment ends at a lone CR" {
  result = plan(cafe("# only on Wednesday\r  days: 3"))
  expect result == plan(cafe("days: 3")) and result.exit_code == 0
  expect result.stdout.contains("DAY 2: nothing to shoot\n\nDAY 3\n  Call 07:00, wrap 09:00.")
}

test "line numbers count each kind of break once" {
  text = "film Breaks\r\n  days: 3\r  daylight: 07:00-18:00\u{b}  move cost: 50\u{c}"
    + "place Cafe\u{85}scene 1\u{2028}  place: Cafe\u{2029}  length: soon\n"
  expect run_on(text) == refusal(
    "line 8: length: expected a length such as 45m or 1h30m, up to 24h, but found \"soon\""
  )
}

test "blocks come in any order, and their words and names in any case" {
  text = """
    Scene 12A: Waiting
    Place: PIER
    Cast: ZOÉ
    Length: 1.5h
    Light: Day
    place Pier
    actor Zoé
    rate: 87.5
    {film("Any Order", days: 1)}
    """
  result = run_on(text, options: "--effort 2 --seed 7")
  expect result.exit_code == 0 and result.stdout == """
    Any Order
    1 of 1 scene in 1 shooting day

    DAY 1
      Call 07:00, wrap 08:30. Daylight 07:00-18:00.

      Time         Scene        Place  Light  Cast
      07:00-08:30  12A Waiting  Pier   day    Zoé

      Actor  Call   Wrap   Scenes
      Zoé    07:00  08:30  12A

    WHO WORKS, WHO WAITS
      Day  1  Works  Waits  Paid   Rate    Pay
      Zoé  W      1      0     1  87.50  87.50

      W works    - waits, and is paid    . isn't paid

    COST
      1 paid day, 0 of them waiting  87.50
      0 moves at 50.00                0.00
      Total                          87.50

    """
}

test "a Turkish dotless i doesn't match its capital" {
  expect_refusal(
    cafe("") + [actor("Işık", "100"), scene("2", "Cafe", "1h", "IŞIK")],
    line: "cast: IŞIK",
    message: "cast: there's no \"actor IŞIK\" in the file",
  )
}

test "changes that go in a circle are refused at the first of their scenes" {
  expect_refusal(
    [
      film("Circle", days: 2),
      place("Flat"),
      scene("1", "Flat", "1h", lines: "makes: fire\nbefore: haircut"),
      scene("2", "Flat", "1h", lines: "makes: haircut\nbefore: fire"),
    ],
    line: "scene 1",
    message: "the one-way changes go in a circle: scene 1 must follow scene 2 must follow scene 1",
  )
}

test "a misspelled change is refused" {
  expect_refusal(
    [
      film("Slip", days: 2),
      place("Flat"),
      scene("1", "Flat", "1h", lines: "makes: haircut"),
      scene("2", "Flat", "1h", lines: "before: harcut"),
    ],
    line: "before: harcut",
    message: "before: no scene has \"makes: harcut\"",
  )
}
