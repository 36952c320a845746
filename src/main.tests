// These tests run the real main on a simulated machine, and try its options, files and exit codes.
// Those in end_to_end/ use `run_on` to try the rules, with a file for each topic.
import server/scenarios { CommandResult, run_command, start_command, write_file }
import ./drafter
import ./samples { haircut_text }

with scenarios

// For a test that needs a disk, on which the sample film is the file `haircut`.
fn with_tool(scene: fn()) {
  scenarios.run(main, autostart: false, files: [("haircut", haircut_text)], scene)
}

// Runs the command on a film that's given as standard input.
pub fn run_on(text: Str, options: Str = "") -> CommandResult {
  var result = CommandResult {}
  with_tool(() => { result = run_command("- {options}".trim(), input: text) })
  result
}

pub fn refusal(message: Str) -> CommandResult {
  CommandResult { exit_code: 2, stderr: "shoot: {message}\n" }
}

test "a film is read from a file or from standard input" {
  with_tool(() => {
    result = run_command("haircut")
    expect result.exit_code == 0 and result.stderr == "" and result.stdout.contains("2 Scissors")
    expect result.stdout.starts_with("The Haircut\n4 of 4 scenes in 1 shooting day\n\nDAY 1")
    expect result.stdout.contains("WHO WORKS") and result.stdout.ends_with(" 212.50\n")
    expect run_command("-", input: haircut_text) == result
  })
}

test "the exit code is 1 if a scene doesn't fit" {
  result = run_on(haircut_text.replace("3h", "13h"))
  expect result.exit_code == 1 and result.stdout.contains("3 of 4 scenes")
  expect result.stdout.contains("NOT FITTING\n  3 Short hair")
}

// Each scene fills a day. The first draft makes Mara wait, and many orders are equally cheap.
fn film_with_ties() -> Text {
  var text = "film Ties\ndays: 4\ndaylight: 07:00-18:00\nmove cost: 0\n"
  text.add("actor Mara\nrate: 100\nplace Pier\n")
  for index, cast in ["Mara", "", "", "Mara"] {
    text.add("scene {index + 1}\nplace: Pier\nlength: 10h\ncast: {cast}\n")
  }

  text
}

test "a seed gives its own plan every time, and the usual one is 1" {
  with_tool(() => {
    write_file("ties", film_with_ties())
    usual = run_command("ties")
    other = run_command("ties --seed 2")
    expect usual.stdout.ends_with(" 200.00\n") and other.stdout.ends_with(" 200.00\n")
    expect other != usual
    expect run_command("ties --seed 1") == usual and run_command("ties --seed 2") == other
  })
}

test "bad input is refused, and nothing is planned" {
  with_tool(() => {
    expect run_command("x") == refusal("\"x\": no such file or folder")
    expect run_command("-", input: haircut_text.replace("night", "dusk"))
      == refusal("line 31: light: expected day, night or any, but found \"dusk\"")
    write_file("binary", [0xff, 0xfe])
    expect run_command("binary") == refusal("the file has to be plain text, in UTF-8")
    expect run_command("").exit_code == 2
    expect run_command("--help").stdout.contains("usage")
  })
}

// Changes one byte of a valid file, or cuts the file off there.
test "a damaged file is planned or refused" (position: u16, new_byte: u8?) {
  var input = copy haircut_text.bytes
  index = Int(position) % input.size
  if new_byte is some(byte) { input[index] = byte } else { input.truncate(index) }
  film = breakdown.read_film(input.utf8_lossy()) catch _ { return }
  _ = report.whole(schedule.approve(film, drafter.first_draft(film)))
}

test "a reader that goes away ends the tool with 141" {
  with_tool(() => {
    process = start_command("haircut")
    process.close_output()
    expect process.wait_for_exit(1m) == 141
  })
}
