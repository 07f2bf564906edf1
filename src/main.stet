// The command: reads a survey, and prints its plan.
import cli
import io
import system
import ./headings
import ./report
import ./survey { Bearing }

// Plans the sonar passes over a patch of seabed, and divides them into dives.
data Options {
  file: cli.FileOrDash,     // the survey, as JSON, or - for standard input
  headings: List<Bearing>,  // try only this compass heading
  stretches: Bool,          // list each dive's passes, ready to paste into "flown"
}

Options is cli.Cli { file as "SURVEY", headings as "--heading DEGREES" }

fn complain(exit_code: u8, message: Str) -> u8 {
  io.report(exit_code, "seabed: {system.unquoted_line(message)}")
}

fn main() -> u8 {
  options = cli.read<Options>("seabed") catch e { return cli.report(e) }
  source = io.reader_or_stdin(options.file.path()).read_all() catch e { return complain(2, "{e}") }
  job = survey.parse(source) catch e { return complain(2, e.message) }
  tried = if options.headings.is_empty() {
    headings.worth_trying(job)
  } else {
    options.headings.map(heading => F64(heading))
  }

  comparison = headings.compare(job, tried)
  io.with_stdout(add => add(report.write(job, comparison, options.stretches))) catch e {
    return complain(3, "the plan is incomplete: {e}")
  }

  if comparison.is_dead_end() { return complain(1, "no dive is possible") }
  0
}
