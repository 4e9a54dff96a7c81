// The command line: its commands, its messages and its exit codes.
import cli
import io
import system
import ./plans { Plan }
import ./releases { Release }
import ./report
import ./sheets
import ./sources { Source }

const some_blocked: u8 = 1
const failed: u8 = 2

// Stages suppliers' files for every vehicle configuration. SOURCE is a folder with
// configurations.csv, deliveries.csv and the delivered files. Exits with 1 if a gap or an overlap
// blocks any configuration, and with 2 if the command fails.
data Options {
  all: Bool,  // don't shorten long lists
  command: Command,
}

type Command =
  | preview(source: cli.File)  // show the folders, gaps and overlaps, and write nothing

Options is cli.Cli { command as "COMMAND" }

fn show_preview(source: Source, options: Options) -> Release {
  cars = source.cars.configurations
  plan = Plan(cars, source.offers)
  release = Release(plan, cars)
  io.write_stdout(report.preview(source.cars, source.offers, plan, release, options.all))
  release
}

fn run(options: Options) -> Release {
  match options.command {
    :preview(folder) => show_preview(Source.open(folder.path()), options)
  }
}

fn complain(message: Str) { Log.line("stager: {system.unquoted_line(message)}") }

fn main() -> u8 {
  options = cli.read<Options>("stager") catch e { return cli.report(e) }
  release = run(options) catch failure {
    match failure {
      sheets.Invalid(invalid) => for mistake in invalid.mistakes { complain("{mistake}") }
      io.Error(e) => complain(e.unquoted())
    }

    return failed
  }

  if release.blocked.is_empty() { 0 } else { some_blocked }
}
