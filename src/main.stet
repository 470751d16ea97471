// lost-fixes CHANGELOG COMMAND
import cli
import io
import system
import ./changelog { Mistake }
import ./fix_rules { takes_away }
import ./history { History }
import ./missing
import ./report { Report }
import ./reverts
import ./verdict
import ./waivers

// Finds upgrades that would take away a fix.
data Options { file: cli.File, command: Command }

type Command =
  | missing(Missing)             // list the fixes that upgrading would take away
  | check(Check)                 // list the missing fixes that aren't waived
  | notes(from: Text, to: Text)  // show the fixes gained and lost between two releases
  | fixes(release: Text)         // list the fixes that a release has

data Missing {
  releases: List<Text>,  // what to check; by default, each line's newest dated and unreleased
  all: Bool,             // check every release
} where not all or releases.is_empty(), "name releases or use --all, but not both"

data Check {
  releases: List<Text>,  // what to check; by default, the newest of each line that isn't retired
}

Check is cli.Cli { releases as "RELEASE" }
Missing is cli.Cli { releases as "RELEASE" }
Options is cli.Cli { file as "CHANGELOG", command as "COMMAND" }

type Refusal { message: Text }

const exit_fixes_missing: u8 = 1
const exit_trouble: u8 = 2
const exit_closed_pipe: u8 = 141  // What a shell reports for SIGPIPE, as after `| head`.

fn load(path: Path) -> History {
  claim if succeeds {
    not reverts.has_idle_revert(result) and not waivers.has_idle_waiver(result)
  }

  history = History.new(changelog.parse(io.read_text(path)))
  if history.releases.is_empty() { fail Refusal { message: "the changelog has no releases" } }
  reverts.check_reverts(history)
  waivers.check_waivers(history)
  history
}

fn find_release(history: History, label: Str) -> Int {
  claim succeeds == history.releases.any(release => release.label == label)
  claim if succeeds {
    history.has_release(result) and history.releases[result].label == label
  }

  history.find(label) else fail Refusal { message: "the changelog has no release {label}" }
}

spec fn is_asked_about(history: History, options: Missing, at: Int) -> Bool {
  if options.all { return history.has_release(at) }
  if options.releases.is_empty() { return missing.is_current_or_planned(history, at) }
  any label in options.releases { history.find(label) == at }
}

spec fn lacks_a_fix(history: History, at: Int) -> Bool {
  any fix: Text { takes_away(history.releases, at, fix) }
}

// Whether an upgrade to a release that's asked about would take a fix away.
spec fn has_harmful_upgrade(history: History, options: Missing) -> Bool {
  any at in 0..history.releases.size {
    is_asked_about(history, options, at) and lacks_a_fix(history, at)
  }
}

fn destinations(history: History, options: Missing) -> List<Int> {
  claim succeeds == every label in options.releases { history.find(label) is not none }
  claim if succeeds {
    every at: Int { result.has(at) == is_asked_about(history, options, at) }
  }

  if options.all { return List.filled_by(history.releases.size, at => at) }
  if options.releases.is_empty() { return missing.current_and_planned(history) }
  options.releases.map(label => find_release(history, label))
}

// Returns whether any fix is missing.
fn print_missing(history: History, report: Report, options: Missing) -> Bool {
  claim if succeeds { result == has_harmful_upgrade(history, options) }

  asked = destinations(history, options)
  var is_any_missing = false
  for index, destination in asked {
    invariant is_any_missing == any done in 0..index { lacks_a_fix(history, asked[done]) }

    lost = missing.fixes_missing_from(history, destination)
    if not lost.is_empty() { is_any_missing = true }
    gap = if index == 0 { "" } else { "\n" }
    io.write_stdout(gap + report.missing(destination, lost))
  }

  is_any_missing
}

spec fn is_checked(history: History, options: Check, at: Int) -> Bool {
  if options.releases.is_empty() { return verdict.is_checked_by_default(history, at) }
  any label in options.releases { history.find(label) == at }
}

spec fn fails_check(history: History, options: Check) -> Bool {
  any at in 0..history.releases.size {
    is_checked(history, options, at) and not verdict.passes(history, at)
  }
}

fn releases_to_check(history: History, options: Check) -> List<Int> {
  claim succeeds
    == if options.releases.is_empty() {
      any at in 0..history.releases.size { is_checked(history, options, at) }
    } else {
      every label in options.releases { history.find(label) is not none }
    }

  // Nobody gets a pass from a check of nothing.
  claim if succeeds { not result.is_empty() }
  claim if succeeds {
    every at: Int { result.has(at) == is_checked(history, options, at) }
  }

  if not options.releases.is_empty() {
    return options.releases.map(label => find_release(history, label))
  }

  newest = verdict.checked_by_default(history)
  if newest.is_empty() {
    fail Refusal { message: "every release is on a retired line; name the releases to check" }
  }

  newest
}

// Returns whether any fix is needed.
fn print_check(history: History, report: Report, options: Check) -> Bool {
  claim if succeeds { result == fails_check(history, options) }

  checked = releases_to_check(history, options)
  var is_any_needed = false
  for index, at in checked {
    invariant is_any_needed == any done in 0..index { not verdict.passes(history, checked[done]) }

    judged = verdict.judge(history, at)
    if not judged.needed.is_empty() { is_any_needed = true }
    gap = if index == 0 { "" } else { "\n" }
    io.write_stdout(gap + report.check(at, judged))
  }

  is_any_needed
}

spec fn has_finding(history: History, command: Command) -> Bool {
  match command {
    :missing(which) => has_harmful_upgrade(history, which)
    :check(which) => fails_check(history, which)
    :notes(_, _) | :fixes(_) => false
  }
}

// Returns the exit code.
fn run(options: Options) -> u8 {
  claim if succeeds {
    any load(_) returned history {
      result == if has_finding(history, options.command) { 1 } else { 0 }
    }
  }

  history = load(options.file.path())
  report = Report.new(history)
  match options.command {
    :missing(which) => if print_missing(history, report, which) { return exit_fixes_missing }
    :check(which) => if print_check(history, report, which) { return exit_fixes_missing }
    :notes(from, to) => {
      io.write_stdout(report.notes(find_release(history, from), find_release(history, to)))
    }
    :fixes(label) => io.write_stdout(report.fixes(find_release(history, label)))
  }

  0
}

fn main() -> u8 {
  options = cli.read<Options>("lost-fixes") catch e { return cli.report(e) }
  run(options) catch failure {
    message = match failure {
      Mistake(mistake) => "{options.file}:{mistake.line_number}: {mistake.message}"
      Refusal(refusal) => refusal.message
      io.Error(error) if error.reason is :closed => return exit_closed_pipe
      io.Error(error) => "{error}"
    }

    io.report(exit_trouble, "lost-fixes: {system.unquoted_line(message)}")
  }
}
