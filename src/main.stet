// The command line: its commands, their steps and the exit codes.
import cli
import error
import file_trees
import io
import system
import ./changes
import ./drafts { Draft }
import ./layouts { Layout }
import ./refusals { Refused, refused }
import ./releases { Release }
import ./report
import ./rules
import ./sheets
import ./sources { Source }
import ./staging

// The only thing that's ever written is a new release.
claim never uses files except [
  files.read,
  file_trees.save_tree_with,
  file_trees.TreeWriter.add_file,
]

claim before file_trees.save_tree_with(_, settings, _) { not settings.replace_target }

// Whatever is staged was previewed first.
claim before staging.stage(release, _, _, _) { preview returned release }

const some_blocked: u8 = 1
const failed: u8 = 2

// Stages suppliers' files for every vehicle configuration. SOURCE is a folder with
// configurations.csv, deliveries.csv and the delivered files. Exits with 1 if a gap, an overlap or
// a mismatch blocks any configuration, and with 2 if the command fails.
data Arguments {
  last: cli.File?,  // the folder of the last release, to compare with
  all: Bool,        // don't shorten long lists
  flat: Bool,       // stage each file as FOLDER/FILE, in place of FOLDER/SLOT/FILE
  command: Command,
}

type Command =
  | preview(source: cli.File)  // show the folders, changes and what's blocked, and write nothing
  | stage(source: cli.File, Stage)  // show that preview, and then write the release

data Stage {
  out: cli.File,  // the folder to create for the release
}

Arguments is cli.Cli { last as "--last FOLDER", command as "COMMAND" }
Stage is cli.Cli { out as "--out FOLDER" }

fn Arguments.layout(self) -> Layout {
  if @flat { :flat } else { :by_slot }
}

fn show(draft: Draft, source: Source, arguments: Arguments) {
  io.write_stdout(
    report.preview(source.fleet, source.catalog, draft, arguments.layout(), arguments.all)
  )
}

// This is all of the preview command, and the middle of the stage command.
fn preview(source: Source, arguments: Arguments) -> Release {
  claim if succeeds { rules.are_kept(result, source.fleet, source.catalog) }

  // The report is printed, and it's the one of the release that's returned.
  claim if succeeds {
    any report.preview(_, _, shown, _, _) returned text {
      shown.release == result and io.printed() == text.bytes
    }
  }

  // A flat release isn't shown, or passed on, if two files of a set could have one path.
  claim if succeeds and arguments.flat { not layouts.repeats_a_name(result) }

  // With --last, the report is given exactly the differences from the release in that folder.
  claim before report.preview(_, _, shown, _, _) {
    if arguments.last is some(named) {
      shown.comparison is some(found) and any drafts.read_release(folder) returned last {
        folder == named.path() and changes.are_the_differences(found.affected, last, shown.release)
      }
    }
  }

  draft = Draft(source, arguments.layout(), arguments.last?.path())
  show(draft, source, arguments)
  draft.release
}

fn stage(folder: Path, out: Path, arguments: Arguments) -> Release {
  if io.stat_no_follow(out) is not none {
    fail refused("{out.display()} already exists, and a release is never overwritten")
  }

  if arguments.last is some(last) and io.is_within(out, last.path()) {
    fail refused("{out.display()} is inside the last release")
  }

  source = Source.open(folder)
  release = preview(source, arguments)
  if release.groups.is_empty() {
    fail refused("every configuration is blocked, so nothing was staged")
  }

  staging.stage(release, source, arguments.layout(), out)
  say("staged {release.groups.size.with_noun("folder", "folders")} in {out.display()}")
  release
}

fn run(arguments: Arguments) -> Release {
  // The preview and the release have one layout, which is flat just with --flat.
  claim before report.preview(_, _, _, layout, _) { (layout is :flat) == arguments.flat }
  claim before staging.stage(_, _, layout, _) { (layout is :flat) == arguments.flat }

  claim if arguments.command is :preview(_) { file_trees.save_tree_with never called }
  claim if arguments.command is :stage(_, _) and succeeds { staging.stage(result) returned _ }

  match arguments.command {
    :preview(folder) => preview(Source.open(folder.path()), arguments)
    :stage(folder, to) => stage(folder.path(), to.out.path(), arguments)
  }
}

fn say(message: Str) { Log.line("stager: {system.unquoted_line(message)}") }

fn main() -> u8 {
  arguments = cli.read<Arguments>("stager") catch e { return cli.report(e) }
  release = run(arguments) catch failure {
    match failure {
      sheets.Invalid(invalid) => for mistake in invalid.mistakes { say("{mistake}") }
      Refused(e) => for message in e.messages { say(message) }
      error.Error(e) => say("staging failed: {e.detail()}")
      io.Error(e) => say(e.unquoted())
    }

    return failed
  }

  if release.blocked.is_empty() { 0 } else { some_blocked }
}
