// Acts out a maintainer's work, in which each release starts as a copy of another's source. Then it
// writes the changelog, and compares each command's whole output with what those copies hold.
import server/scenarios { CommandResult, run_command }
import ./main as program

type Branch = Int where 1 <= it <= 3
type Edit = leave | apply | undo

// `fork` picks the release to copy if the branch is new, and `edits` has an entry for each fix.
data Step { branch: Branch, fork: u8?, edits: [Edit; 3] }

data Source {
  fixes: List<Text> = [],  // the most recently applied first
  reverted_in: Map<Text, Text> = Map(),
}

data Shipped { branch: Branch, label: Text, source: Source, entry: Text }

// Returns the releases in version order, which isn't the order of their dates.
fn act_out(steps: [Step]) -> List<Shipped> {
  var shipped = List<Shipped>()
  for index, step in steps {
    own = shipped.filter(release => release.branch == step.branch)
    lower = shipped.filter(release => release.branch < step.branch)
    var source = Source {}, entry = ""
    if own.last() is some(previous) {
      source = previous.source
    } else if step.fork is some(pick) and not lower.is_empty() {
      point = lower[Int(pick) % lower.size]
      source = point.source
      entry = "line {step.branch}.x from {point.label}\n"
    } else {
      entry = "line {step.branch}.x\n"
    }

    label = "{step.branch}.{own.size + 9}"  // Plain text order would put 10 before 9.
    entry.add("release {label} {2000 + index}-01-01\n" + source.change(label, step.edits))
    shipped.push(Shipped { branch: step.branch, label, source, entry })
  }

  shipped.sorted_by(release => release.branch)
}

// Returns the changelog's rows for the edits.
fn Source.change(edit self, label: Str, edits: [Edit]) -> Text {
  var rows = "", applied = List<Text>()
  for number, choice in edits {
    fix = "F{number}"
    if choice is :leave or (choice is :undo and not @fixes.has(fix)) { continue }
    @fixes.retain(other => other != fix)
    if choice is :apply {
      applied.push(fix)
      rows.add("fix {fix}\n")
    } else {
      @reverted_in[fix] = label
      rows.add("revert {fix}\n")
    }
  }

  @fixes = applied + @fixes
  rows
}

fn Shipped.has(self, fix: Text) -> Bool { @source.fixes.has(fix) }

fn Shipped.loss(self, fix: Str) -> Text {
  label = @source.reverted_in.get(fix) else return "{fix}\n    never carried into {@label}"
  "{fix}\n    reverted in {label}"
}

fn section(heading: Str, items: [Text]) -> Text {
  count = match items.size {
    0 => "no fixes."
    1 => "1 fix:"
    else => "{items.size} fixes:"
  }

  "{heading} {count}\n" + items.map(item => "  {item}\n").join("")
}

fn expected_notes(start: Shipped, end: Shipped, direction: Str) -> CommandResult {
  gains = section("Gains", end.source.fixes.filter(fix => not start.has(fix)))
  lost = start.source.fixes.filter(fix => not end.has(fix))
  losses = section("Loses", lost.map(fix => end.loss(fix)))
  CommandResult { stdout: "{direction} from {start.label} to {end.label}\n\n{gains}\n{losses}" }
}

fn expected_missing(lower: [Shipped], end: Shipped) -> CommandResult {
  lost = Set.of(lower.flat_map(release => release.source.fixes)).filter(fix => not end.has(fix))
  items = lost.map(fix => "{end.loss(fix)}\n    lost by upgrading from {holders(lower, fix)}")
  CommandResult {
    exit_code: if lost.is_empty() { 0 } else { 1 },
    stdout: section("{end.label} is missing", items),
  }
}

fn holders(releases: [Shipped], fix: Text) -> Text {
  var runs = List<Text>()
  for run in releases.chunks_by(release => (release.branch, release.has(fix))) {
    if not run[0].has(fix) { continue }
    rest = " through {run[run.size - 1].label} (line {run[0].branch}.x)"
    runs.push(if run.size == 1 { run[0].label } else { run[0].label + rest })
  }

  runs.join(", ")
}

fn together(results: [CommandResult]) -> CommandResult {
  CommandResult {
    exit_code: if results.all(one => one.exit_code == 0) { 0 } else { 1 },
    stdout: results.map(one => one.stdout).join("\n"),
  }
}

type Steps = List<Step> where 1 <= it.size <= 12

test "every command agrees with the sources" (steps: Steps, from: u8, to: u8) with scenarios {
  shipped = act_out(steps)
  (start_at, end_at) = (Int(from) % shipped.size, Int(to) % shipped.size)
  (start, end) = (shipped[start_at], shipped[end_at])
  direction = if start_at > end_at { "Downgrading" } else { "Upgrading" }

  var of_all = List<CommandResult>(), of_newest = List<CommandResult>()
  for at, release in shipped {
    expected = expected_missing(shipped[..at], release)
    of_all.push(expected)
    if shipped.get(at + 1)?.branch != release.branch { of_newest.push(expected) }
  }

  log = shipped.map(release => release.entry).join("")
  scenarios.run(program.main, autostart: false, files: [("log", log)], () => {
    expect run_command("log fixes {end.label}")
      == CommandResult { stdout: section("{end.label} has", end.source.fixes) }
    expect run_command("log notes {start.label} {end.label}")
      == expected_notes(start, end, direction)
    expect run_command("log missing") == together(of_newest)
    expect run_command("log missing --all") == together(of_all)
  })
}
