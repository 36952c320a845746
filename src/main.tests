// These tests run the real main on a simulated machine.
import server/scenarios { CommandResult, run_command, start_command, write_file }
import ./packer
import ./samples { haircut_text }

fn with_tool(scene: fn()) {
  scenarios.run(main, autostart: false, files: [("haircut", haircut_text)], scene)
}

fn refusal(message: Str) -> CommandResult {
  CommandResult { exit_code: 2, stderr: "shoot: {message}\n" }
}

test "a film is read from a file or from standard input" with scenarios {
  with_tool(() => {
    result = run_command("haircut")
    expect result.exit_code == 0 and result.stderr == "" and result.stdout.contains("2 Scissors")
    expect result.stdout.starts_with("The Haircut\n4 of 4 scenes in 1 shooting day\n\nDAY 1")
    expect result.stdout.contains("WHO WORKS") and result.stdout.ends_with(" 212.50\n")
    expect run_command("-", input: haircut_text) == result
  })
}

test "the exit code is 1 if a scene doesn't fit" with scenarios {
  with_tool(() => {
    result = run_command("-", input: haircut_text.replace("3h", "13h"))
    expect result.exit_code == 1 and result.stdout.contains("3 of 4 scenes")
    expect result.stdout.contains("NOT FITTING\n  3 Short hair")
  })
}

test "bad input is refused, and nothing is planned" with scenarios {
  with_tool(() => {
    expect run_command("x") == refusal("\"x\": no such file or folder")
    expect run_command("-", input: haircut_text.replace("night", "dusk"))
      == refusal("line 31: light: expected day, night or any, but found \"dusk\"")
    write_file("binary", [0xff, 0xfe])
    expect run_command("binary") == refusal("the file has to be plain text, in UTF-8")
    expect run_command("").exit_code == 2
    expect run_command("--help").stdout.contains("usage")
  })
}

// Changes one byte of a valid file, or cuts the file off there.
test "a damaged file is planned or refused" (position: u16, new_byte: u8?) {
  var input = copy haircut_text.bytes
  index = Int(position) % input.size
  if new_byte is some(byte) { input[index] = byte } else { input.truncate(index) }
  film = breakdown.read_film(input.utf8_lossy()) catch _ { return }
  _ = report.whole(schedule.approve(film, packer.first_draft(film)))
}

test "a reader that goes away ends the tool with 141" with scenarios {
  with_tool(() => {
    process = start_command("haircut")
    process.close_output()
    expect process.wait_for_exit(1m) == 141
  })
}
