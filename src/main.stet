// shoot FILE
//
// Reads a film's scenes, orders them into shooting days, and prints the plan.
import cli
import io
import system
import ./breakdown
import ./effort
import ./empty_days
import ./report
import ./schedule
import ./search
import ./tightening

// Orders a film's scenes into shooting days, and prints the call sheets.
data Options {
  file: cli.FileOrDash,  // the film's actors, places and scenes, or - for standard input
  effort: Effort = 1,    // search N times as long
  seed: Int = 1,         // another number may give another plan
}

type Effort = Int where 1 <= it <= 1_000_000

Options is cli.Cli { file as "FILE" }

table Exit      | code: u8 {
  all_fit       | 0
  some_left_out | 1
  bad_input     | 2
  output_lost   | 3
}

fn stop(exit: Exit, message: Str) -> u8 {
  io.report(exit.code, "shoot: {system.unquoted_line(message)}")
}

fn read_input(file: cli.FileOrDash) -> List<u8> { io.reader_or_stdin(file.path()).read_all() }

fn main() -> u8 {
  // The search follows the options, and what's approved is its plan, tightened.
  claim before search.best_shots(searched, given_steps, given_seed) {
    any cli.read<Options>(_, _, _, _, _) returned given {
      given_seed == given.seed and given_steps == effort.usual_steps(searched) * given.effort
    }
  }

  claim before schedule.approve(approved_film, approved_shots) {
    breakdown.read_film returned approved_film and any search.best_shots returned found {
      tightening.tighten(_, found) returned approved_shots
    }
  }

  claim before report.whole(printed) { empty_days.wastes_no_day(printed.film, printed.shots) }

  options = cli.read<Options>("shoot") catch e { return cli.report(e) }
  input = read_input(options.file) catch e { return stop(:bad_input, "{e}") }
  text = input.utf8() else return stop(:bad_input, "the file has to be plain text, in UTF-8")
  film = breakdown.read_film(text) catch e { return stop(:bad_input, "line {e.line}: {e.message}") }

  steps = effort.usual_steps(film) * options.effort
  shots = tightening.tighten(film, search.best_shots(film, steps, options.seed))
  plan = schedule.approve(film, shots) catch rule { panic("the planner broke a rule: {rule}") }
  io.with_stdout(add => add(report.whole(plan))) catch e {
    return stop(:output_lost, "the output is incomplete: {e.text()}")
  }

  if plan.left_out().is_empty() { Exit.all_fit.code } else { Exit.some_left_out.code }
}
