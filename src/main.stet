// lost-fixes CHANGELOG COMMAND
import cli
import io
import system
import ./changelog { Mistake }
import ./fix_rules { takes_away }
import ./history { History }
import ./missing
import ./report { Report }
import ./reverts
import ./selection { Refusal, find_release }
import ./verdict
import ./waivers

// Finds upgrades that would take away a fix.
data Options { file: cli.File, command: Command }

type Command =
  | missing(Missing)             // list the fixes that upgrading would take away
  | check(Check)                 // list the missing fixes that aren't waived
  | notes(from: Text, to: Text)  // show the fixes gained and lost between two releases
  | fixes(release: Text)         // list the fixes that a release has

data Missing {
  releases: List<Text>,  // what to check; by default, each line's newest dated and unreleased
  all: Bool,             // check every release
} where not all or releases.is_empty(), "name releases or use --all, but not both"

data Check {
  releases: List<Text>,  // what to check; by default, the newest of each line that isn't retired
}

Check is cli.Cli { releases as "RELEASE" }
Missing is cli.Cli { releases as "RELEASE" }
Options is cli.Cli { file as "CHANGELOG", command as "COMMAND" }

const exit_fixes_missing: u8 = 1
const exit_trouble: u8 = 2
const exit_closed_pipe: u8 = 141  // What a shell reports for SIGPIPE, as after `| head`.

fn load(path: Path) -> History {
  claim if succeeds {
    not reverts.has_idle_revert(result) and not waivers.has_idle_waiver(result)
  }

  history = History.new(changelog.parse(io.read_text(path)))
  if history.releases.is_empty() { fail Refusal { message: "the changelog has no releases" } }
  reverts.check_reverts(history)
  waivers.check_waivers(history)
  history
}

// What's asked of each chosen release: whether it's missing any fix, or needs one to pass `check`.
type Question = is_missing_fixes | needs_fixes

spec fn is_finding(history: History, question: Question, at: Int) -> Bool {
  match question {
    :is_missing_fixes => any fix: Text { takes_away(history.releases, at, fix) }
    :needs_fixes => not verdict.passes(history, at)
  }
}

// Returns the text for one release, and whether it's a finding.
fn answer(history: History, report: Report, question: Question, at: Int) -> (Text, Bool) {
  require history.has_release(at)
  claim result.1 == is_finding(history, question, at)

  match question {
    :is_missing_fixes => {
      lost = missing.fixes_missing_from(history, at)
      (report.missing(at, lost), not lost.is_empty())
    }
    :needs_fixes => {
      judged = verdict.judge(history, at)
      (report.check(at, judged), not judged.needed.is_empty())
    }
  }
}

// Returns the exit code.
fn print_answers(history: History, report: Report, question: Question, chosen: [Int]) -> u8 {
  claim if succeeds {
    result == if any at in chosen { is_finding(history, question, at) } { 1 } else { 0 }
  }

  var is_any_found = false
  for index, at in chosen {
    invariant is_any_found == any done in 0..index { is_finding(history, question, chosen[done]) }

    (text, is_found) = answer(history, report, question, at)
    if is_found { is_any_found = true }
    gap = if index == 0 { "" } else { "\n" }
    io.write_stdout(gap + text)
  }

  if is_any_found { exit_fixes_missing } else { 0 }
}

spec fn has_finding(history: History, command: Command) -> Bool {
  match command {
    :missing(which) => any at in 0..history.releases.size {
      selection.is_chosen_for_missing(history, which.releases, which.all, at)
        and is_finding(history, :is_missing_fixes, at)
    }
    :check(which) => any at in 0..history.releases.size {
      selection.is_chosen_for_check(history, which.releases, at)
        and is_finding(history, :needs_fixes, at)
    }
    :notes(_, _) | :fixes(_) => false
  }
}

// Returns the exit code.
fn run(options: Options) -> u8 {
  claim if succeeds {
    any load(_) returned history {
      result == if has_finding(history, options.command) { 1 } else { 0 }
    }
  }

  history = load(options.file.path())
  report = Report.new(history)
  match options.command {
    :missing(which) => {
      chosen = selection.for_missing(history, which.releases, which.all)
      return print_answers(history, report, :is_missing_fixes, chosen)
    }
    :check(which) => {
      chosen = selection.for_check(history, which.releases)
      return print_answers(history, report, :needs_fixes, chosen)
    }
    :notes(from, to) => {
      io.write_stdout(report.notes(find_release(history, from), find_release(history, to)))
    }
    :fixes(label) => io.write_stdout(report.fixes(find_release(history, label)))
  }

  0
}

fn main() -> u8 {
  options = cli.read<Options>("lost-fixes") catch e { return cli.report(e) }
  run(options) catch failure {
    message = match failure {
      Mistake(mistake) => "{options.file}:{mistake.line_number}: {mistake.message}"
      Refusal(refusal) => refusal.message
      io.Error(error) if error.reason is :closed => return exit_closed_pipe
      io.Error(error) => "{error}"
    }

    io.report(exit_trouble, "lost-fixes: {system.unquoted_line(message)}")
  }
}
