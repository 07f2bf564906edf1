// The command: reads a survey, and prints its plan.
import cli
import io
import system
import ./survey

// Plans the sonar passes over a patch of seabed, and divides them into dives.
data Options {
  file: cli.FileOrDash,  // the survey, as JSON, or - for standard input
}

Options is cli.Cli { file as "SURVEY" }

fn complain(exit_code: u8, message: Str) -> u8 {
  io.report(exit_code, "seabed: {system.unquoted_line(message)}")
}

fn main() -> u8 {
  options = cli.read<Options>("seabed") catch e { return cli.report(e) }
  source = io.reader_or_stdin(options.file.path()).read_all() catch e { return complain(2, "{e}") }
  job = survey.parse(source) catch e { return complain(2, e.message) }
  Console.print("The outline holds {job.outline.signed_area()} square meters.")
  0
}
