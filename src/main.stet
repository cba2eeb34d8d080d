// tilelines PLAN
//
// Reads a floor plan, and prints where to start tiling, what to cut and what to buy.
import cli
import io
import system
import ./cut_list
import ./jobs
import ./reading
import ./report

// Positions a tile pattern across connected rooms, so that thin pieces are few and out of sight.
data Options {
  plan: cli.FileOrDash,  // the floor plan, or - for standard input
}

Options is cli.Cli { plan as "PLAN" }

fn complain(exit_code: u8, message: Str) -> u8 {
  io.report(exit_code, "tilelines: {system.unquoted_line(message)}")
}

fn main() -> u8 {
  options = cli.read<Options>("tilelines") catch e { return cli.report(e) }
  input = io.reader_or_stdin(options.plan.path()).read_all() catch e { return complain(2, "{e}") }
  text = input.utf8() else return complain(1, "the plan isn't UTF-8 text")
  job = jobs.work_out(reading.read_plan(text)) catch e {
    return complain(1, if e.line is some(line) { "line {line}: {e.message}" } else { e.message })
  }

  io.with_stdout(add => add(report.text(job, cut_list.entries(job)))) catch e {
    return complain(3, "the report is incomplete: {e}")
  }

  0
}
