// Words the commands' answers.
import ./contents
import ./descriptions
import ./history { History }
import ./upgrade
import ./verdict { Verdict }
import ./waivers

pub type Report { history: read History, descriptions: Map<Text, Text> }

pub fn Report.new(history: History) -> Report {
  claim result.descriptions == descriptions.by_fix(history.releases)

  Report { history, descriptions: descriptions.by_fix(history.releases) }
}

pub fn Report.fixes(self, at: Int) -> Text {
  fixes = contents.fixes_in(@history, at)
  var text = "{@label(at)} has {count_of_fixes(fixes.size)}\n"
  for fix in fixes { text.add(@fix_row(fix)) }
  text
}

pub fn Report.notes(self, start: Int, destination: Int) -> Text {
  difference = upgrade.between(@history, start, destination)
  direction = if destination < start { "Downgrading" } else { "Upgrading" }
  var text = "{direction} from {@label(start)} to {@label(destination)}\n"

  text.add("\nGains {count_of_fixes(difference.gained.size)}\n")
  for fix in difference.gained { text.add(@fix_row(fix)) }

  text.add("\nLoses {count_of_fixes(difference.lost.size)}\n")
  found = waivers.find(@history, destination, difference.lost.keys())
  for fix in difference.lost { @add_loss(edit text, destination, fix, found, :in_force) }
  text
}

// `lost` is what `missing.fixes_missing_from` found.
pub fn Report.missing(self, destination: Int, lost: Map<Text, List<Bool>>) -> Text {
  var text = "{@label(destination)} is missing {count_of_fixes(lost.size)}\n"
  @add_missing(edit text, destination, lost, :in_force)
  text
}

pub fn Report.check(self, at: Int, verdict: Verdict) -> Text {
  waived = if verdict.waived.is_empty() {
    ""
  } else {
    " ({verdict.waived.size.with_commas()} waived)"
  }

  if verdict.needed.is_empty() { return "{@label(at)} passes{waived}.\n" }

  var text = "{@label(at)} needs {verdict.needed.size.with_noun("fix", "fixes")}{waived}:\n"
  @add_missing(edit text, at, verdict.needed, :lapsed)
  text
}

// Which waivers a command shows.
type WaiverKind = in_force | lapsed

// Adds the rows for the fixes that a release is missing, each with the releases that have it.
fn Report.add_missing(
  self,
  edit text: Text,
  at: Int,
  lost: Map<Text, List<Bool>>,
  shown: WaiverKind,
) {
  found = waivers.find(@history, at, lost.keys())
  for fix, holders in lost {
    @add_loss(edit text, at, fix, found, shown)
    text.add("    lost by upgrading from {@list_releases(holders)}\n")
  }
}

// Adds the rows that name a fix, and say why a release lacks it.
fn Report.add_loss(
  self,
  edit text: Text,
  at: Int,
  fix: Str,
  found: Map<Text, waivers.Found>,
  shown: WaiverKind,
) {
  text.add(@fix_row(fix))
  text.add(@why_absent_row(at, fix))
  if found.get(fix) is some(waiver) { text.add(@waiver_row(fix, waiver, shown)) }
}

fn Report.why_absent_row(self, at: Int, fix: Str) -> Text {
  reverter =
    contents.last_mention(@history, at, fix) else return "    never carried into {@label(at)}\n"
  note = @history.releases[reverter].changes[fix].note
  reason = if note.is_empty() { "" } else { ": {note}" }
  "    reverted in {@label(reverter)}{reason}\n"
}

// It's empty unless the waiver is of the kind that's shown.
fn Report.waiver_row(self, fix: Str, waiver: waivers.Found, shown: WaiverKind) -> Text {
  release = @history.releases[waiver.waived_in]
  match (shown, waiver.lapsed_by) {
    (:in_force, none) => "    waived in {release.label}: {release.waivers[fix].reason}\n"
    (:lapsed, some(holder)) =>
      "    waiver in {release.label} lapsed: {@label(holder)} has the fix\n"
    else => ""
  }
}

// Consecutive releases of one line.
data Run { first: Int, last: Int }

// What a reader takes "FIRST through LAST (line NAME)" to cover.
spec fn covers(history: History, run: Run, at: Int) -> Bool {
  0 <= run.first <= at <= run.last < history.releases.size
    and history.releases[at].line.name == history.releases[run.first].line.name
}

spec fn is_all_chosen(history: History, run: Run, chosen: [Bool]) -> Bool {
  covers(history, run, run.last) and run.last < chosen.size and every at in 0..chosen.size {
    if covers(history, run, at) { chosen[at] }
  }
}

// Names the chosen releases, with each run shortened to its ends.
fn Report.list_releases(self, chosen: [Bool]) -> Text {
  @runs(chosen).map(run => @run_text(run)).join(", ")
}

fn Report.runs(self, chosen: [Bool]) -> List<Run> {
  require chosen.size <= @history.releases.size

  // Shortening the list neither drops a release nor takes one in.
  claim every at in 0..chosen.size {
    if chosen[at] {
      any run in result { covers(@history, run, at) }
    }
  }

  claim every run in result { is_all_chosen(@history, run, chosen) }

  var runs = List<Run>(), latest_run_of_line = Map<Text, Int>()
  for at, is_chosen in chosen {
    invariant every run in runs { run.last < at and is_all_chosen(@history, run, chosen) }
    invariant every name, index in latest_run_of_line {
      0 <= index < runs.size and @history.releases[runs[index].first].line.name == name
    }

    invariant every done in 0..at {
      if chosen[done] {
        any run in runs { covers(@history, run, done) }
      }
    }

    if not is_chosen { continue }
    line = @line_name(at)
    if latest_run_of_line.get(line) is some(index) and runs[index].last == @history.bases[at] {
      runs[index].last = at
    } else {
      latest_run_of_line[line] = runs.size
      runs.push(Run { first: at, last: at })
    }
  }

  runs
}

fn Report.run_text(self, run: Run) -> Text {
  if run.first == run.last { return @label(run.first) }
  "{@label(run.first)} through {@label(run.last)} (line {@line_name(run.first)})"
}

fn Report.line_name(self, at: Int) -> Str { @history.releases[at].line.name }
fn Report.label(self, at: Int) -> Str { @history.releases[at].label }

fn Report.fix_row(self, fix: Str) -> Text {
  if @descriptions.get(fix) is some(description) { "  {fix}  {description}\n" } else { "  {fix}\n" }
}

// Ends a heading, with a colon if a list follows.
fn count_of_fixes(count: Int) -> Text {
  if count == 0 { "no fixes." } else { "{count.with_noun("fix", "fixes")}:" }
}
