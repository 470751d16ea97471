// Reads a changelog as it's written. Ordering and linking its releases is history.stet's job.
import printf
import unicode
import ./stamp { Stamp }

// A release line, such as 1.x. Its first release builds on the one that `branch_point` labels.
pub data Line { name: Text, branch_point: Text?, is_retired: Bool = false, line_number: Int }

pub type Action = fix | revert
pub data Change { action: Action, note: Text, line_number: Int }

// Says that a release does without a fix on purpose. It changes nothing, so it isn't a Change.
pub data Waiver { reason: Text, line_number: Int }

// Gives a release the fixes of the one with this label, without making it built on that one.
pub data Include { label: Text, line_number: Int }

pub data Release {
  label: Text,
  stamp: Stamp,
  line: Line,
  changes: Map<Text, Change> = Map(),  // by the fix's id
  waivers: Map<Text, Waiver> = Map(),  // likewise
  includes: List<Include> = [],
  line_number: Int,
}

// Why a changelog is refused. Here as elsewhere, `line_number` is a place in the file.
pub data Mistake { line_number: Int, message: Text }

spec fn is_planned_on_retired_line(release: Release) -> Bool {
  release.stamp is :unreleased and release.line.is_retired
}

// Returns the releases in the order of the file.
pub fn parse(text: Str) -> List<Release> {
  // Sorting the labels through C would panic if either of these were false.
  claim if succeeds { result.all_distinct(release => release.label) }
  claim if succeeds {
    every release in result { not release.label.has(0) }
  }

  claim if succeeds {
    every release in result { not is_planned_on_retired_line(release) }
  }

  var parser = Parser {}
  for index, row in text.lines() {
    parser.line_number = index + 1
    parser.read_row(row)
  }

  parser.releases
}

type Parser {
  line_number: Int = 0,
  line: Line? = none,
  line_names: Set<Text> = Set(),
  labels: Set<Text> = Set(),
  releases: List<Release> = [],
  // the label of a commented-out release that's below the last real one
  commented_out: Text? = none,
}
  claim @releases.all_distinct(release => release.label)
  claim every release in @releases { @labels.has(release.label) and not release.label.has(0) }
  claim every release in @releases { not is_planned_on_retired_line(release) }

// Editors disagree on whether these end a row, and either guess could misread a fix or a revert.
const ambiguous_breaks: [Char] = ['\r', '\u{b}', '\u{c}', '\u{85}', '\u{2028}', '\u{2029}']

fn Parser.read_row(edit self, row: Str) {
  if unicode.trim(row).chars.any(char => ambiguous_breaks.has(char)) {
    fail @mistake("a line break has to be LF or CR LF")
  }

  words = unicode.words(row)
  match words {
    [] => {}
    [first, ..] if is_numbered_id(first) =>
      fail @mistake("`{first}` needs `fix` before it, or a space after the `#` to be a comment")
    [first, ..] if first.starts_with("#") => @read_comment(row)
    ["line", name] => @start_line(name, none)
    ["line", name, "retired"] => @start_line(name, none, is_retired: true)
    ["line", name, "from", label] => @start_line(name, @checked_name(label))
    ["line", name, "from", label, "retired"] =>
      @start_line(name, @checked_name(label), is_retired: true)
    ["line", ..] =>
      fail @mistake("expected `line NAME` or `line NAME from RELEASE`, then perhaps `retired`")
    ["release", label, date] => @start_release(label, date)
    ["release", ..] => fail @mistake("expected `release LABEL DATE` or `release LABEL unreleased`")
    ["fix", id, ..] => @add_change(:fix, id, words[2..])
    ["revert", id, ..] => @add_change(:revert, id, words[2..])
    ["waive", id, ..] => @add_waiver(id, words[2..])
    ["fix" | "revert" | "waive"] => fail @mistake("expected a fix's id after `{words[0]}`")
    ["include", label] => @add_include(label)
    ["include", ..] => fail @mistake("expected `include RELEASE`")
    else => fail @mistake("expected `line`, `release`, `fix`, `include`, `revert` or `waive`")
  }
}

// Taking a row like `#16 Wrong sizes` for a comment would leave its fix untracked.
fn is_numbered_id(word: Str) -> Bool { word.bytes is ['#', '0'..='9', ..] }

fn Parser.read_comment(edit self, row: Str) {
  words = unicode.words(unicode.trim(row).trim_start_chars("#"))
  if words is ["release", label, date] and Stamp.parse(date) is not none { @commented_out = label }
}

fn Parser.start_line(edit self, name: Str, take branch_point: Text?, is_retired: Bool = false) {
  if not @line_names.add(name) { fail @mistake("there's already a line {name}") }
  @line = Line { name: @checked_name(name), branch_point, is_retired, line_number: @line_number }
}

fn Parser.start_release(edit self, label: Str, date: Str) {
  if not @labels.add(label) { fail @mistake("there's already a release {label}") }
  line = @line else fail @mistake("a release needs a `line` above it")
  stamp =
    Stamp.parse(date) else fail @mistake("{date} isn't a date like 2026-03-01 or 2026-03-01T14:30")
  if line.is_retired and stamp is :unreleased {
    fail @mistake("{label} can't be unreleased: line {line.name} is retired")
  }

  @releases.push(Release { label: @checked_name(label), stamp, line, line_number: @line_number })
  @commented_out = none
}

fn Parser.add_change(edit self, action: Action, id: Str, note_words: [Str]) {
  last = @release_above("a {action.name}")
  fix = @checked_name(id)
  @check_single_id(id, note_words)
  release = @releases[last]
  if release.changes.has(fix) or action is :fix and release.waivers.has(fix) {
    fail @second_mention(release, fix)
  }

  note = note_of(note_words)
  @releases[last].changes[fix] = Change { action, note, line_number: @line_number }
}

fn Parser.add_waiver(edit self, id: Str, reason_words: [Str]) {
  last = @release_above("a waiver")
  fix = @checked_name(id)
  @check_single_id(id, reason_words)
  release = @releases[last]
  if release.waivers.has(fix) or release.changes.get(fix)?.action == Action.fix {
    fail @second_mention(release, fix)
  }

  if reason_words.is_empty() { fail @mistake("expected a reason after `waive {fix}`") }
  @releases[last].waivers[fix] = Waiver { reason: note_of(reason_words), line_number: @line_number }
}

fn Parser.add_include(edit self, label: Str) {
  last = @release_above("an include")
  include = Include { label: @checked_name(label), line_number: @line_number }
  @releases[last].includes.push(include)
}

// Returns the position of the release that the current row belongs to.
fn Parser.release_above(self, row_kind: Str) -> Int {
  if @releases.is_empty() or @line != @releases[@releases.size - 1].line {
    fail @mistake("{row_kind} needs a `release` above it, in the same line")
  }

  // The row would go to the release before, which may have shipped without it.
  if @commented_out is some(label) {
    fail @mistake(
      "{row_kind} can't follow {label}, which is commented out; comment out its rows too"
    )
  }

  @releases.size - 1
}

fn note_of(words: [Str]) -> Text { printf.replace_control_chars(words.join(" ")) }

// A second id would pass for part of the first or of the note, and its fix would go untracked.
fn Parser.check_single_id(self, id: Str, note_words: [Str]) {
  advice = "each fix needs its own row"
  if note_words is [next, ..] and look_alike(id, next) {
    fail @mistake("`{next}` looks like a second id after `{id}`; {advice}")
  }

  if id.has(',') { fail @mistake("the id `{id}` has a comma; {advice}") }
}

fn look_alike(one: Str, other: Str) -> Bool {
  has_digit(one) and has_digit(other) and id_form(one) == id_form(other)
}

fn has_digit(word: Str) -> Bool { word.bytes.any(byte => byte.is_digit()) }

fn id_form(word: Str) -> List<u8> {
  word.bytes.filter(byte => not byte.is_digit() and byte != ',')
}

// Names are printed as they are, and labels are passed to C, which would stop at a zero byte.
fn Parser.checked_name(self, word: Str) -> Text {
  claim if succeeds { result == word and not word.has(0) }

  if word.chars.any(char => char.is_unsafe_to_print()) {
    fail @mistake("a name can't contain a control character")
  }

  // It would tell apart two ids that look the same, or move a label in the order.
  if word.chars.any(char => unicode.is_default_ignorable(char)) {
    fail @mistake("a name can't contain an invisible character")
  }

  word
}

fn Parser.second_mention(self, release: Release, fix: Str) -> Mistake {
  @mistake("{release.label} already mentions {fix}")
}

fn Parser.mistake(self, take message: Text) -> Mistake {
  Mistake { line_number: @line_number, message }
}
