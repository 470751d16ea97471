// lost-fixes CHANGELOG COMMAND
import cli
import io
import system
import ./changelog { Mistake }
import ./contents
import ./history { History }
import ./missing
import ./report { Report }

// Finds upgrades that would take away a fix.
data Options { file: cli.File, command: Command }

type Command =
  | missing(Missing)             // list the fixes that upgrading would take away
  | notes(from: Text, to: Text)  // show the fixes gained and lost between two releases
  | fixes(release: Text)         // list the fixes that a release has

data Missing {
  releases: List<Text>,  // the releases to check; by default, the newest of each line
  all: Bool,             // check every release
} where not all or releases.is_empty(), "name releases or use --all, but not both"

Missing is cli.Cli { releases as "RELEASE" }
Options is cli.Cli { file as "CHANGELOG", command as "COMMAND" }

type Refusal { message: Text }

const exit_fixes_missing: u8 = 1
const exit_trouble: u8 = 2
const exit_closed_pipe: u8 = 141  // What a shell reports for SIGPIPE, as after `| head`.

fn load(path: Path) -> History {
  history = History.new(changelog.parse(io.read_text(path)))
  if history.releases.is_empty() { fail Refusal { message: "the changelog has no releases" } }
  contents.check_reverts(history)
  history
}

fn find_release(history: History, label: Str) -> Int {
  history.find(label) else fail Refusal { message: "the changelog has no release {label}" }
}

fn destinations(history: History, options: Missing) -> List<Int> {
  if options.all { return List.filled_by(history.releases.size, at => at) }
  if options.releases.is_empty() { return missing.newest_of_each_line(history) }
  options.releases.map(label => find_release(history, label))
}

// Returns whether any fix is missing.
fn print_missing(history: History, report: Report, options: Missing) -> Bool {
  var is_any_missing = false
  for index, destination in destinations(history, options) {
    lost = missing.fixes_missing_from(history, destination)
    if not lost.is_empty() { is_any_missing = true }
    gap = if index == 0 { "" } else { "\n" }
    io.write_stdout(gap + report.missing(destination, lost))
  }

  is_any_missing
}

// Returns the exit code.
fn run(options: Options) -> u8 {
  history = load(options.file.path())
  report = Report.new(history)
  match options.command {
    :missing(which) => if print_missing(history, report, which) { return exit_fixes_missing }
    :notes(from, to) => {
      io.write_stdout(report.notes(find_release(history, from), find_release(history, to)))
    }
    :fixes(label) => io.write_stdout(report.fixes(find_release(history, label)))
  }

  0
}

fn main() -> u8 {
  options = cli.read<Options>("lost-fixes") catch e { return cli.report(e) }
  run(options) catch failure {
    message = match failure {
      Mistake(mistake) => "{options.file}:{mistake.line_number}: {mistake.message}"
      Refusal(refusal) => refusal.message
      io.Error(error) if error.reason is :closed => return exit_closed_pipe
      io.Error(error) => "{error}"
    }

    io.report(exit_trouble, "lost-fixes: {system.unquoted_line(message)}")
  }
}
