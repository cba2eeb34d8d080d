// tilelines PLAN [--svg FILE]
//
// Reads a floor plan, and prints where to start tiling, what to cut and what to buy.
import cli
import io
import system
import ./costs
import ./cut_list
import ./drawing
import ./jobs
import ./reading
import ./report

// Positions a tile pattern across connected rooms, so that thin pieces are few and out of sight.
data Options {
  plan: cli.FileOrDash,  // the floor plan, or - for standard input
  svg: cli.File?,        // also draw the floor, with its numbered pieces, in this file
}

Options is cli.Cli { plan as "PLAN", svg as "--svg FILE" }

fn complain(exit_code: u8, message: Str) -> u8 {
  io.report(exit_code, "tilelines: {system.unquoted_line(message)}")
}

type WouldReplacePlan {}

fn save_drawing(target: Path, picture: Str) {
  if holds_plan(target) { fail WouldReplacePlan {} }
  io.save_or_print(target, add => add(picture))
}

// This goes by what's in the file, since a plan that's piped in has no name to compare.
fn holds_plan(path: Path) -> Bool {
  found = io.stat(path) else return false
  if found.kind != :file or found.size == 0 { return false }

  reading.is_plan(io.read(path))
}

fn main() -> u8 {
  options = cli.read<Options>("tilelines") catch e { return cli.report(e) }
  input = io.reader_or_stdin(options.plan.path()).read_all() catch e { return complain(2, "{e}") }
  text = input.utf8() else return complain(1, "the plan isn't UTF-8 text")
  job = jobs.work_out(reading.read_plan(text)) catch e {
    return complain(1, if e.line is some(line) { "line {line}: {e.message}" } else { e.message })
  }

  entries = cut_list.entries(job)
  if options.svg is some(file) {
    save_drawing(file.path(), drawing.svg(job, entries)) catch e {
      return match e {
        WouldReplacePlan(_) => complain(2, "--svg would replace a plan")
        io.Error(reason) => complain(3, "{reason}")
      }
    }
  }

  page = report.text(job, entries, costs.compare(job, entries))
  io.with_stdout(add => add(page)) catch e { return complain(3, "the report is incomplete: {e}") }

  0
}
