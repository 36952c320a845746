// These tests run the real main on a simulated machine.
import server/scenarios { CommandResult, run_command, start_command, write_file }
import ./packer
import ./samples { haircut_text }

fn with_tool(scene: fn()) {
  scenarios.run(main, autostart: false, files: [("haircut", haircut_text)], scene)
}

fn refusal(message: Str) -> CommandResult {
  CommandResult { exit_code: 2, stderr: "shoot: {message}\n" }
}

test "a film is read from a file or from standard input" with scenarios {
  with_tool(() => {
    result = run_command("haircut")
    expect result.exit_code == 0 and result.stderr == "" and result.stdout.contains("2 Scissors")
    expect result.stdout.starts_with("The Haircut\n4 of 4 scenes in 1 shooting day\n\nDAY 1")
    expect result.stdout.contains("WHO WORKS") and result.stdout.ends_with(" 212.50\n")
    expect run_command("-", input: haircut_text) == result
  })
}

test "the exit code is 1 if a scene doesn't fit" with scenarios {
  with_tool(() => {
    result = run_command("-", input: haircut_text.replace("3h", "13h"))
    expect result.exit_code == 1 and result.stdout.contains("3 of 4 scenes")
    expect result.stdout.contains("NOT FITTING\n  3 Short hair")
  })
}

test "nobody is called just to wait for nightfall" with scenarios {
  with_tool(() => {
    result = run_command("-", input: """
      film Dusk
        days: 1
        daylight: 07:00-18:00
        move cost: 0
      actor Mara
        rate: 100
      place Pier
      scene 1
        place: Pier
        cast: Mara
        length: 2h
        light: day
      scene 2
        place: Pier
        cast: Mara
        length: 1h
        light: night
      """)
    expect result.stdout.contains("Call 16:00, wrap 19:00.")
    expect result.stdout.contains("Mara   16:00  19:00  1, 2\n")
  })
}

test "in winter, nobody is called before dawn just to wait for nightfall" with scenarios {
  with_tool(() => {
    var text = "film Winter\ndays: 1\ndaylight: 08:00-16:00\nmove cost: 0\nplace Pier\n"
    for number in 1..=2 {
      text.add("scene {number}\nplace: Pier\nlength: 1h\nlight: night\n")
    }

    expect run_command("-", input: text).stdout.contains("Call 16:00, wrap 18:00.")
  })
}

// What's printed for a two-hour scene, given the film's working hours and its place's lines.
fn plan_with_loan(hours: Str, loan: Str) -> Text {
  result = run_command("-", input: """
    film Loan
      days: 5
      hours: {hours}
      daylight: 07:00-18:00
      move cost: 0
    place Office
      {loan}
    scene 1
      place: Office
      length: 2h
    """)
  result.stdout
}

test "a place that's lent for a night isn't used on the morning before it" with scenarios {
  with_tool(() => {
    loan = "days: 3\nhours: 18:00-09:00"
    expect plan_with_loan("07:00-23:00", loan).contains("DAY 3\n  Call 18:00, wrap 20:00.")
    expect plan_with_loan("07:00-17:00", loan).contains("DAY 4\n  Call 07:00, wrap 09:00.")
  })
}

test "a night shoot doesn't use a place on the morning after the day it's lent" with scenarios {
  with_tool(() => {
    plan = plan_with_loan("18:00-11:00", "days: 3\nhours: 09:00-17:00")
    expect plan.contains("DAY 2\n  Call 09:00+1, wrap 11:00+1.")
  })
}

test "the small hours at a place belong to the night that they end" with scenarios {
  with_tool(() => {
    for hours in ["01:00-06:00", "00:00-24:00"] {
      plan = plan_with_loan("23:00-03:00", "days: 3\nhours: {hours}")
      expect plan.contains("DAY 2: nothing to shoot\n\nDAY 3\n")
    }
  })
}

test "a place with no days is lent on the night before the shoot too" with scenarios {
  with_tool(() => {
    expect plan_with_loan("07:00-17:00", "hours: 18:00-09:00").contains("DAY 1\n  Call 07:00")
  })
}

// A night scene at a café, given the film's lines about its times and the café's hours.
fn coffee(times: Str, cafe_hours: Str) -> CommandResult {
  run_command("-", input: """
    film Coffee
      days: 1
      {times}
      move cost: 50

    actor Mara
      rate: 100

    place Cafe
      hours: {cafe_hours}

    scene 1: After dark
      place: Cafe
      cast: Mara
      length: 2h
      light: night
    """)
}

test "times that may be by the twelve-hour clock are refused" with scenarios {
  with_tool(() => {
    advice = "use the 24-hour clock with two digits, such as 09:00-17:00"
    expect coffee("daylight: 07:00-18:30", "9:00-5:00")
      == refusal("line 10: hours: \"9:00-5:00\" could be a.m. or p.m.; {advice}")
    expect coffee("daylight: 7:00-6:30", "09:00-23:00")
      == refusal("line 3: daylight: \"7:00-6:30\" could be a.m. or p.m.; {advice}")
  })
}

test "one digit will do in a range that's plainly by the 24-hour clock" with scenarios {
  with_tool(() => {
    expect coffee("daylight: 7:00-18:30\nhours: 07:00-01:00", "23:00-2:00") == CommandResult {
      exit_code: 0,
      stdout: """
        Coffee
        1 of 1 scene in 1 shooting day

        DAY 1
          Call 23:00, wrap 01:00+1. Daylight 07:00-18:30.

          Time           Scene         Place  Light  Cast
          23:00-01:00+1  1 After dark  Cafe   night  Mara

          Actor  Call   Wrap     Scenes
          Mara   23:00  01:00+1  1

        WHO WORKS, WHO WAITS
          Day   1  Works  Waits  Paid    Rate     Pay
          Mara  W      1      0     1  100.00  100.00

          W works    - waits, and is paid    . isn't paid

        COST
          1 paid day, 0 of them waiting  100.00
          0 moves at 50.00                 0.00
          Total                          100.00

        """,
    }
  })
}

// A night at a bar that wraps at 23:00, and a day scene on the next day.
fn late_and_early(rests: Str, cast: Str = "Jon", length: Str = "4h") -> CommandResult {
  run_command("-", input: """
    film Late and Early
      days: 2
      daylight: 07:00-18:00
      move cost: 50
      {rests}

    actor Mara
      rate: 100
    actor Jon
      rate: 150

    place Bar
      days: 1
      hours: 19:00-23:00
    place Pier
      days: 2

    scene 1: Last orders
      place: Bar
      cast: Mara
      length: 4h

    scene 2: The first boat
      place: Pier
      cast: {cast}
      length: {length}
      light: day
    """)
}

test "the crew gets its night, and isn't paid or charted" with scenarios {
  with_tool(() => {
    expect late_and_early("") == CommandResult {
      exit_code: 0,
      stdout: """
        Late and Early
        2 of 2 scenes in 2 shooting days

        DAY 1
          Call 19:00, wrap 23:00. Daylight 07:00-18:00.

          Time         Scene          Place  Light  Cast
          19:00-23:00  1 Last orders  Bar    any    Mara

          Actor  Call   Wrap   Scenes
          Mara   19:00  23:00  1

        DAY 2
          Call 11:00, wrap 15:00. Daylight 07:00-18:00. Move from Bar before the call.

          Time         Scene             Place  Light  Cast
          11:00-15:00  2 The first boat  Pier   day    Jon

          Actor  Call   Wrap   Scenes
          Jon    11:00  15:00  2

        WHO WORKS, WHO WAITS
          Day   1  2  Works  Waits  Paid    Rate     Pay
          Mara  W  .      1      0     1  100.00  100.00
          Jon   .  W      1      0     1  150.00  150.00

          W works    - waits, and is paid    . isn't paid

        COST
          2 paid days, 0 of them waiting  250.00
          1 move at 50.00                  50.00
          Total                           300.00

        """,
    }
  })
}

test "the crew's rest follows the film's lines, and never shortens an actor's" with scenarios {
  with_tool(() => {
    for (result, times, total) in [
      (late_and_early("rest: 10h"), "Call 09:00, wrap 13:00", "300.00"),
      (late_and_early("crew rest: 0m", length: "9h"), "Call 07:00, wrap 16:00", "300.00"),
      (late_and_early("crew rest: 8h", cast: "Mara"), "Call 11:00, wrap 15:00", "250.00"),
      (late_and_early("crew rest: 14h", cast: "Mara"), "Call 13:00, wrap 17:00", "250.00"),
      (late_and_early("", cast: ""), "Call 11:00, wrap 15:00", "150.00"),
    ] {
      expect result.exit_code == 0 and result.stdout.contains("DAY 1\n  Call 19:00, wrap 23:00.")
      expect result.stdout.contains("DAY 2\n  {times}.") and result.stdout.ends_with(" {total}\n")
    }
  })
}

test "the crew's rest outranks fitting a scene in" with scenarios {
  with_tool(() => {
    expect late_and_early("", length: "7h").exit_code == 0
    result = late_and_early("", length: "9h")
    expect result.exit_code == 1 and result.stdout.contains("DAY 2: nothing to shoot\n")
    expect result.stdout.ends_with(
      " 100.00\n\nNOT FITTING\n  2 The first boat  no room was found for its 9h\n"
    )
  })
}

// Each scene fills a day. The first draft makes Mara wait, and many orders are equally cheap.
fn film_with_ties() -> Text {
  var text = "film Ties\ndays: 4\ndaylight: 07:00-18:00\nmove cost: 0\n"
  text.add("actor Mara\nrate: 100\nplace Pier\n")
  for index, cast in ["Mara", "", "", "Mara"] {
    text.add("scene {index + 1}\nplace: Pier\nlength: 10h\ncast: {cast}\n")
  }

  text
}

test "a seed gives its own plan every time, and the usual one is 1" with scenarios {
  with_tool(() => {
    write_file("ties", film_with_ties())
    usual = run_command("ties")
    other = run_command("ties --seed 2")
    expect usual.stdout.ends_with(" 200.00\n") and other.stdout.ends_with(" 200.00\n")
    expect other != usual
    expect run_command("ties --seed 1") == usual and run_command("ties --seed 2") == other
  })
}

test "bad input is refused, and nothing is planned" with scenarios {
  with_tool(() => {
    expect run_command("x") == refusal("\"x\": no such file or folder")
    expect run_command("-", input: haircut_text.replace("night", "dusk"))
      == refusal("line 31: light: expected day, night or any, but found \"dusk\"")
    write_file("binary", [0xff, 0xfe])
    expect run_command("binary") == refusal("the file has to be plain text, in UTF-8")
    expect run_command("").exit_code == 2
    expect run_command("--help").stdout.contains("usage")
  })
}

// Changes one byte of a valid file, or cuts the file off there.
test "a damaged file is planned or refused" (position: u16, new_byte: u8?) {
  var input = copy haircut_text.bytes
  index = Int(position) % input.size
  if new_byte is some(byte) { input[index] = byte } else { input.truncate(index) }
  film = breakdown.read_film(input.utf8_lossy()) catch _ { return }
  _ = report.whole(schedule.approve(film, packer.first_draft(film)))
}

test "a reader that goes away ends the tool with 141" with scenarios {
  with_tool(() => {
    process = start_command("haircut")
    process.close_output()
    expect process.wait_for_exit(1m) == 141
  })
}
