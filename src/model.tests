// Acts out a maintainer's work, in which each release starts as a copy of another's source. Then it
// writes the changelog, and compares each command's whole output with what those copies hold.
import server/scenarios { CommandResult, run_command }
import ./main as program

type Branch = Int where 1 <= it <= 3
type Edit = leave | apply | undo
type Excuse = silent | first_row | last_row

data Step {
  branch: Branch,
  fork: u8?,  // picks the release to copy, if the branch is new
  retires: Bool,  // whether a new branch is retired, if it gets nothing unreleased
  skip: u8,  // how many version numbers to leave for other branches
  edits: [Edit; 3],  // one for each fix
  includes: [u8?; 2],  // picks lower releases to include, above and below those rows
  excuses: [Excuse; 3],  // where it waives each fix, if an upgrade to it takes that away
  has_notes: Bool,  // whether its rows have descriptions and reasons
  place: u8,  // where it's listed in its line, and where a new line is listed in the file
}

// A release comes out on the first day of a year.
data When { year: Int, hour: Int? = none }

// It's later than any date that's drawn, and has a time, so that two are equal.
const unreleased = When { year: 10_000, hour: 0 }

fn When.written(self) -> Text {
  if self == unreleased { return "unreleased" }
  if @hour is some(hour) { "{@year}-01-01T{hour.zero_pad(2)}:00:00" } else { "{@year}-01-01" }
}

fn When.is_surely_before(self, other: When) -> Bool {
  (@year, @hour else 24) < (other.year, other.hour else 0)
}

fn When.as_too_late(self) -> Text {
  if self == unreleased { "is unreleased" } else { "came out later, on {@written()}" }
}

data Source {
  fixes: List<Text> = [],  // the most recently applied first
  reverted_in: Map<Text, Text> = Map(),
}

data Shipped {
  step: Step,
  number: Int,
  label: Text,
  when: When,
  past: List<(Text, When)>,      // the releases that its source came through, nearest first
  included: List<(Text, When)>,  // in the order of their rows
  source: Source,
  heading: Text,  // the `line` row, if it's the first of its branch
  entry: Text,
  waives: List<Text> = [],
}

// Plain text order would put 10 before 9.
fn plain_label(number: Int) -> Text { "{number / 4 + 9}.{number % 4 + 9}" }

// Every fourth label is bare, and the next three add a suffix to it.
const suffixes: [Str] = ["", "-rc1", ".9", ".10"]

fn suffixed_label(number: Int) -> Text { "{number / 4 + 9}{suffixes[number % 4]}" }

// These are in strverscmp's order, which numbers alone often don't settle.
const odd_endings: [Str] = [
  "-final", "-rc", "-rc1", ".001", ".01", ".02", ".1", ".1.0", ".10", "rc1",
]

fn odd_label(number: Int) -> Text {
  "{number / odd_endings.size + 9}{odd_endings[number % odd_endings.size]}"
}

// Returns the releases in version order, which isn't the order of their dates.
fn act_out(steps: [Step], dates: [When], label_of: fn(Int) -> Text) -> List<Shipped> {
  var shipped = List<Shipped>()
  for index, step in steps {
    var base = on_branch(shipped, step.branch).pop(), heading = ""
    if base is none {
      if step.fork is some(pick) and index > 0 { base = shipped[Int(pick) % index] }
      from = if base is some(point) { " from {point.label}" } else { "" }
      end = if step.retires and not has_a_plan(steps, dates, step.branch) { " retired" } else { "" }
      heading = "line {step.branch}.x{from}{end}\n"
    }

    var number = (base?.number else 0) + Int(step.skip)
    while shipped.any(release => release.number == number) { number += 1 }
    label = label_of(number)

    var source = base?.source else Source {}
    when = dates[index]
    past: List<(Text, When)> = if base is some(point) {
      [(point.label, point.when)] + point.past
    } else {
      []
    }

    lower = shipped.filter(release => release.number < number)
    named = step.includes.filter_map(pick => picked(lower, pick))
    included = named.map(release => (release.label, release.when))
    entry = "release {label} {when.written()}\n" + source.change(label, step, named)
    shipped.push(Shipped { step, number, label, when, past, included, source, heading, entry })
  }

  shipped.map(release => release.with_waivers(shipped)).sorted_by(release => release.number)
}

fn picked(releases: [Shipped], pick: u8?) -> Shipped? {
  if releases.is_empty() { none } else { releases[Int(try pick) % releases.size] }
}

fn has_a_plan(steps: [Step], dates: [When], branch: Int) -> Bool {
  for index, step in steps {
    if step.branch == branch and dates[index] == unreleased { return true }
  }

  false
}

// Waivers are written once all the sources are final, so they can't have changed any.
fn Shipped.with_waivers(self, shipped: [Shipped]) -> Shipped {
  (heading, rest) = @entry.cut('\n')
  var rows = "{rest else ""}", waives = List<Text>()
  for number, excuse in @step.excuses {
    fix = "F{number}"
    if excuse is :silent or not taken_away(shipped, self).has(fix) { continue }
    row = "waive {fix} Why {@label} lacks {fix}\n"
    rows = if excuse is :first_row { row + rows } else { rows + row }
    waives.push(fix)
  }

  Shipped { ..self, entry: "{heading}\n{rows}", waives }
}

fn taken_away(shipped: [Shipped], end: Shipped) -> List<Text> {
  lower = shipped.filter(release => release.number < end.number)
  Set.of(lower.flat_map(release => release.source.fixes)).keys().filter(fix => not end.has(fix))
}

fn on_branch(shipped: [Shipped], branch: Int) -> List<Shipped> {
  shipped.filter(release => release.step.branch == branch)
}

fn write_changelog(shipped: [Shipped]) -> Text {
  listed = shipped.sorted_by(release => release.step.place)
  var log = ""
  for first in listed.filter(release => not release.heading.is_empty()) {
    log.add(first.heading)
    for release in on_branch(listed, first.step.branch) { log.add(release.entry) }
  }

  log
}

// Returns the changelog's rows for the edits, and for including the `named` releases.
fn Source.change(edit self, label: Str, step: Step, named: [Shipped]) -> Text {
  offered = named.flat_map(release => release.source.fixes)
  var carried = offered.filter(fix => not @fixes.has(fix) and not @reverted_in.has(fix))
  var rows = "", applied = List<Text>()
  for number, choice in step.edits {
    fix = "F{number}"
    if choice is :leave or (choice is :undo and not (@fixes + carried).has(fix)) { continue }
    @fixes.retain(other => other != fix)
    carried.retain(other => other != fix)
    note = if step.has_notes { " What {label} says of {fix}" } else { "" }
    if choice is :apply {
      applied.push(fix)
      rows.add("fix {fix}{note}\n")
    } else {
      @reverted_in[fix] = if step.has_notes { "{label}:{note}" } else { label }
      rows.add("revert {fix}{note}\n")
    }
  }

  for fix in carried { applied.push_unique(fix) }
  @fixes = applied + @fixes

  for index, release in named {
    row = "include {release.label}\n"
    rows = if index == 0 { row + rows } else { rows + row }
  }

  rows
}

fn Shipped.has(self, fix: Text) -> Bool { @source.fixes.has(fix) }

fn Shipped.describes(self, fix: Str) -> Bool { @entry.contains("fix {fix} ") }

fn described(shipped: [Shipped], fix: Str) -> Text {
  describers = shipped.filter(release => release.describes(fix))
  first = describers.min_by(release => (release.when.year, release.number)) else return fix
  "{fix}  What {first.label} says of {fix}"
}

fn loss(shipped: [Shipped], end: Shipped, fix: Str) -> Text {
  why = if end.source.reverted_in.get(fix) is some(revert) {
    "reverted in {revert}"
  } else {
    "never carried into {end.label}"
  }

  "{described(shipped, fix)}\n    {why}"
}

// Returns the label of a release's waiver, and those of the releases that make it lapse.
fn waiver(shipped: [Shipped], end: Shipped, fix: Text) -> (Text, List<Text>)? {
  own = shipped.filter(one => one.label == end.label or end.past.has((one.label, one.when)))
  nearest = try own.last_where(one => one.waives.has(fix))
  between = shipped.filter(one => nearest.number < one.number < end.number and one.has(fix))
  (nearest.label, between.map(one => one.label))
}

fn loss_and_waiver(shipped: [Shipped], end: Shipped, fix: Text) -> Text {
  var rows = loss(shipped, end, fix)
  if waiver(shipped, end, fix) is some((label, between)) and between.is_empty() {
    rows.add("\n    waived in {label}: Why {label} lacks {fix}")
  }

  rows
}

fn section(heading: Str, items: [Text]) -> Text {
  count = match items.size {
    0 => "no fixes."
    1 => "1 fix:"
    else => "{items.size} fixes:"
  }

  "{heading} {count}\n" + items.map(item => "  {item}\n").join("")
}

fn expected_fixes(shipped: [Shipped], end: Shipped) -> CommandResult {
  items = end.source.fixes.map(fix => described(shipped, fix))
  CommandResult { stdout: section("{end.label} has", items) }
}

fn expected_notes(shipped: [Shipped], start: Shipped, end: Shipped) -> CommandResult {
  direction = if start.number > end.number { "Downgrading" } else { "Upgrading" }
  gained = end.source.fixes.filter(fix => not start.has(fix))
  gains = section("Gains", gained.map(fix => described(shipped, fix)))
  lost = start.source.fixes.filter(fix => not end.has(fix))
  losses = section("Loses", lost.map(fix => loss_and_waiver(shipped, end, fix)))
  CommandResult { stdout: "{direction} from {start.label} to {end.label}\n\n{gains}\n{losses}" }
}

fn expected_missing(shipped: [Shipped], end: Shipped) -> CommandResult {
  lost = taken_away(shipped, end)
  items = lost.map(fix => loss_and_waiver(shipped, end, fix) + lost_by(shipped, end, fix))
  CommandResult {
    exit_code: if lost.is_empty() { 0 } else { 1 },
    stdout: section("{end.label} is missing", items),
  }
}

fn expected_check(shipped: [Shipped], end: Shipped) -> CommandResult {
  lost = taken_away(shipped, end)
  var needed = List<Text>()
  for fix in lost {
    var rows = loss(shipped, end, fix)
    if waiver(shipped, end, fix) is some((label, between)) {
      lowest = between.first() else continue
      rows.add("\n    waiver in {label} lapsed: {lowest} has the fix")
    }

    needed.push("  {rows}{lost_by(shipped, end, fix)}\n")
  }

  waived = if needed.size == lost.size { "" } else { " ({lost.size - needed.size} waived)" }
  heading = match needed.size {
    0 => "passes{waived}."
    1 => "needs 1 fix{waived}:"
    else => "needs {needed.size} fixes{waived}:"
  }

  CommandResult {
    exit_code: if needed.is_empty() { 0 } else { 1 },
    stdout: "{end.label} {heading}\n{needed.join("")}",
  }
}

fn expected_plain_check(shipped: [Shipped]) -> CommandResult {
  newest = shipped.filter(release => {
    line = on_branch(shipped, release.step.branch)
    line.last()?.number == release.number and not line[0].heading.contains("retired")
  })

  if newest.is_empty() {
    message = "every release is on a retired line; name the releases to check"
    return CommandResult { exit_code: 2, stderr: "lost-fixes: {message}\n" }
  }

  together(newest.map(release => expected_check(shipped, release)))
}

fn lost_by(shipped: [Shipped], end: Shipped, fix: Text) -> Text {
  lower = shipped.filter(release => release.number < end.number)
  "\n    lost by upgrading from {holders(lower, fix)}"
}

fn holders(releases: [Shipped], fix: Text) -> Text {
  var runs = List<(Int, Text)>()
  for branch in 1..=3 {
    for run in on_branch(releases, branch).chunks_by(release => release.has(fix)) {
      if not run[0].has(fix) { continue }
      rest = " through {run[run.size - 1].label} (line {branch}.x)"
      runs.push((run[0].number, if run.size == 1 { run[0].label } else { run[0].label + rest }))
    }
  }

  runs.sorted().map(((_, text)) => text).join(", ")
}

fn together(results: [CommandResult]) -> CommandResult {
  CommandResult {
    exit_code: if results.all(one => one.exit_code == 0) { 0 } else { 1 },
    stdout: results.map(one => one.stdout).join("\n"),
  }
}

// Returns each form of each command, with its answer. `from` and `to` pick the releases to name.
fn expected_answers(shipped: [Shipped], from: u8, to: u8) -> List<(Text, CommandResult)> {
  (start, end) = (shipped[Int(from) % shipped.size], shipped[Int(to) % shipped.size])
  var of_all = List<CommandResult>(), of_newest = List<CommandResult>()
  for at, release in shipped {
    expected = expected_missing(shipped, release)
    of_all.push(expected)
    newer = on_branch(shipped[at + 1..], release.step.branch)
    if newer.all(other => other.when == unreleased) { of_newest.push(expected) }
  }

  of_named = [expected_missing(shipped, start), expected_missing(shipped, end)]
  [
    ("fixes {end.label}", expected_fixes(shipped, end)),
    ("notes {start.label} {end.label}", expected_notes(shipped, start, end)),
    ("missing", together(of_newest)),
    ("missing --all", together(of_all)),
    ("missing {start.label} {end.label}", together(of_named)),
    ("check", expected_plain_check(shipped)),
    (
      "check {start.label} {end.label}",
      together([start, end].map(one => expected_check(shipped, one))),
    ),
  ]
}

// Returns the row to blame and the message, if a release's date doesn't fit its past.
fn Shipped.date_mistake(self) -> (Text, Text)? {
  (base, base_when) = try @past.first()
  if not @heading.is_empty() {
    (later, when) = try @past.first_where(((_, other)) => @when.is_surely_before(other))
    subject = if later == base { "it" } else { "it builds on {later}, which" }
    return (@heading, "{@label} can't branch from {base}: {subject} {when.as_too_late()}")
  }

  if base_when.is_surely_before(@when) { return none }
  @out_of_order(base, base_when, "; a line can have only one unreleased release")
}

// Returns the same, if nothing confirms that a release follows a lower one.
fn Shipped.order_mistake(self, shipped: [Shipped]) -> (Text, Text)? {
  lower = try shipped.first_where(other => {
    other.number < @number
      and not numbers_settle(other.label, @label)
      and not other.when.is_surely_before(@when)
      and not @past.has((other.label, other.when))
  })

  @out_of_order(lower.label, lower.when, ", and isn't built on it")
}

fn numbers_settle(lower: Str, higher: Str) -> Bool {
  low = lower.bytes.chunks_by(byte => byte.is_digit())
  high = higher.bytes.chunks_by(byte => byte.is_digit())
  for index in 0..min(low.size, high.size) {
    if low[index] == high[index] { continue }
    return low[index].to_u64() is some(one) and high[index].to_u64() is some(other) and one < other
  }

  false
}

fn Shipped.out_of_order(
  self,
  lower: Str,
  lower_when: When,
  if_both_unreleased: Str,
) -> (Text, Text) {
  problem = if @when == unreleased {
    "is unreleased too{if_both_unreleased}"
  } else if lower_when == unreleased {
    "has come out, while {lower} is unreleased"
  } else if @when.is_surely_before(lower_when) {
    "came out earlier ({@when.written()}, against {lower_when.written()})"
  } else {
    "has the same date; give both a time that shows their order, like {@when.year}-01-01T14:30"
  }

  (@entry, "{@label} sorts after {lower} but {problem}")
}

fn refusal_below(text_above: Str, message: Str) -> CommandResult {
  line_number = text_above.count("\n") + 1
  CommandResult { exit_code: 2, stderr: "lost-fixes: log:{line_number}: {message}\n" }
}

fn Shipped.include_refusal(self, log: Str) -> CommandResult? {
  (later, when) = try @included.first_where(((_, other)) => @when.is_surely_before(other))
  above = log.cut_text(@entry).0 + @entry.cut_text("include {later}\n").0
  refusal_below(above, "{@label} can't include {later}: it {when.as_too_late()}")
}

fn expected_refusal(shipped: [Shipped], log: Str) -> CommandResult? {
  mistakes = shipped.filter_map(release => release.date_mistake())
    + shipped.filter_map(release => release.order_mistake(shipped))
  (row, message) =
    mistakes.first() else return shipped.filter_map(release => release.include_refusal(log)).first()
  refusal_below(log.cut_text(row).0, message)
}

type Steps = List<Step> where 1 <= it.size <= 12

test "every command agrees with the sources" (steps: Steps, from: u8, to: u8) with scenarios {
  dates = List.filled_by(steps.size, index => When { year: 2000 + index })
  shipped = act_out(steps, dates, plain_label)
  scenarios.run(program.main, autostart: false, files: [("log", write_changelog(shipped))], () => {
    for (command, answer) in expected_answers(shipped, from, to) {
      expect run_command("log {command}") == answer
    }
  })
}

fn expect_answers_or_refusal(shipped: [Shipped], from: u8, to: u8) {
  log = write_changelog(shipped)
  refusal = expected_refusal(shipped, log)
  scenarios.run(program.main, autostart: false, files: [("log", log)], () => {
    for (command, answer) in expected_answers(shipped, from, to) {
      expect run_command("log {command}") == (refusal else answer)
    }
  })
}

// How a release's date differs from that of the step before. There are few hours, so that they tie.
data Drift { years: Years, hour: Hour? }
type Years = Int where -1 <= it <= 2
type Hour = Int where 0 <= it <= 2

test "any dates give the right answers or the right refusal" (
  steps: Steps,
  drifts: [Drift; 12],
  from: u8,
  to: u8,
) with scenarios {
  var dates = List<When>(), year = 2000
  for drift in drifts {
    year += drift.years
    dates.push(When { year, hour: drift.hour })
  }

  expect_answers_or_refusal(act_out(steps, dates, plain_label), from, to)
}

// A line starts on the day of the step before, so that only releases of different lines tie.
test "labels with suffixes or zeros give the right answers or the right refusal" (
  steps: Steps,
  hours: [Hour?; 12],
  from: u8,
  to: u8,
) with scenarios {
  var dates = List<When>(), year = 2000
  for index, step in steps {
    if steps[..index].any(earlier => earlier.branch == step.branch) { year += 1 }
    dates.push(When { year, hour: hours[index] })
  }

  close_steps = steps.map(step => Step { ..step, skip: step.skip % 3 })
  shipped =
    each(act_out(close_steps, dates, suffixed_label), act_out(close_steps, dates, odd_label))
  expect_answers_or_refusal(shipped, from, to)
}

// Each line may end in a plan, and `stray` picks one more release to leave unreleased.
test "unreleased releases give the right answers or the right refusal" (
  steps: Steps,
  has_plan: [Bool; 3],
  stray: u8?,
  from: u8,
  to: u8,
) with scenarios {
  var dates = List<When>()
  for index, step in steps {
    is_last = steps[index + 1..].all(later => later.branch != step.branch)
    is_planned = is_last and has_plan[step.branch - 1]
    dates.push(if is_planned { unreleased } else { When { year: 2000 + index } })
  }

  if stray is some(pick) { dates[Int(pick) % steps.size] = unreleased }

  close_steps = steps.map(step => Step { ..step, skip: step.skip % 3 })
  shipped = each(act_out(steps, dates, plain_label), act_out(close_steps, dates, suffixed_label))
  expect_answers_or_refusal(shipped, from, to)
}
