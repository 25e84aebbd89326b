// The command that drives the library in interop/.

import cli
import interop { Dossier, Report }
import io
import json
import system
import ./layout

// Decides whether a protocol draft has enough independent, interoperating implementations to
// advance. Exits with 0 if it's ready, 1 if it isn't, and 2 if it can't be reviewed.
data Options {
  dossier: cli.FileOrDash,  // a JSON file, or - for standard input
  as_json: Bool,            // print the report as JSON
}

Options is cli.Cli { dossier as "DOSSIER", as_json as "--json" }

const exit_ready: u8 = 0
const exit_unready: u8 = 1
const exit_trouble: u8 = 2

fn run(options: Options) -> Report {
  source = io.reader_or_stdin(options.dossier.path()).read_all()
  report = interop.review(Dossier.from_json(source))
  io.write_stdout(
    if options.as_json { json.pretty(json.encode(report)) + "\n" } else { layout.text(report) }
  )
  report
}

fn main() -> u8 {
  options = cli.read<Options>("interop") catch e { return cli.report(e) }
  report = run(options) catch e {
    message = match e {
      interop.Problem(problem) => problem.text()
      io.Error(error) => "{error}"
    }

    return io.report(exit_trouble, "interop: {system.unquoted_line(message)}")
  }

  if report.is_ready { exit_ready } else { exit_unready }
}
