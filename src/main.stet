// lost-fixes CHANGELOG COMMAND
import cli
import io
import system
import ./changelog { Mistake }
import ./contents
import ./history { History }
import ./report { Report }

// Finds upgrades that would take away a fix.
data Options { file: cli.File, command: Command }

type Command =
  | notes(from: Text, to: Text)  // show the fixes gained and lost between two releases
  | fixes(release: Text)         // list the fixes that a release has

Options is cli.Cli { file as "CHANGELOG", command as "COMMAND" }

type Refusal { message: Text }

const exit_trouble: u8 = 2

fn load(path: Path) -> History {
  history = History.new(changelog.parse(io.read_text(path)))
  if history.releases.is_empty() { fail Refusal { message: "the changelog has no releases" } }
  contents.check_reverts(history)
  history
}

fn find_release(history: History, label: Str) -> Int {
  history.find(label) else fail Refusal { message: "the changelog has no release {label}" }
}

// Returns the exit code.
fn run(options: Options) -> u8 {
  history = load(options.file.path())
  report = Report.new(history)
  match options.command {
    :notes(from, to) => {
      io.write_stdout(report.notes(find_release(history, from), find_release(history, to)))
    }
    :fixes(label) => io.write_stdout(report.fixes(find_release(history, label)))
  }

  0
}

fn main() -> u8 {
  options = cli.read<Options>("lost-fixes") catch e { return cli.report(e) }
  run(options) catch failure {
    message = match failure {
      Mistake(mistake) => "{options.file}:{mistake.line_number}: {mistake.message}"
      Refusal(refusal) => refusal.message
      io.Error(error) => "{error}"
    }

    io.report(exit_trouble, "lost-fixes: {system.unquoted_line(message)}")
  }
}
