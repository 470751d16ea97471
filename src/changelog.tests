import tasks
import unicode
import ./example
import ./helpers { refusal }

test "every kind of row is read" {
  [first, second] = parse("""
    # A comment.
    line 1.x
    release 1.0 2026-01-10
      fix #12   Crash on\tempty input

    line 2.x from 1.0
    release 2.0 2026-03-01T14:30
      revert #12
    """)
    else panic("there are two releases")

  expect first.label == "1.0" and first.stamp == Stamp.parse("2026-01-10")
  expect first.line == Line { name: "1.x", branch_point: none, line_number: 2 }
  expect first.changes.get("#12")
    == Change { action: :fix, note: "Crash on empty input", line_number: 4 }

  expect second.label == "2.0" and second.stamp == Stamp.parse("2026-03-01T14:30")
  expect second.line == Line { name: "2.x", branch_point: "1.0", line_number: 6 }
  expect second.changes.get("#12") == Change { action: :revert, note: "", line_number: 8 }
}

const opening = "line a\nrelease 1.0 2026-01-10\n"

test "a file saved on Windows reads the same" {
  expect parse("\u{feff}line a\r\nrelease 1.0 2026-01-10\r\nfix A\r\n") == parse("{opening}fix A")
}

test "a note can't send escapes to the terminal" {
  expect parse("{opening}fix A \u{1b}[2J")[0].changes.get("A")?.note == "\u{fffd}[2J"
  expect parse("{opening}waive A \u{1b}[2J")[0].waivers.get("A")?.reason == "\u{fffd}[2J"
}

test "a comment needs no space, and may be indented" {
  expect parse("{opening}#fix A\n  # fix B") == parse(opening)
}

// Taking one id for another would credit a release with a fix that it lacks.
test "names and notes are kept exactly, however alike they are" {
  (one, other) = each(
    ("cve-1", "CVE-1"),
    ("#12", "12"),
    ("12", "012"),
    ("12", "12:"),
    ("v1.0", "1.0"),
    ("\u{e9}", "e\u{301}"),
    ("fix", "from"),
    ("0123456789abcdef0123456789abcdef01234567", "0123456789abcdef0123456789abcdef01234568"),
  )
  [first, second] = parse("""
    line {one}
    release {one} 2026-01-10
      fix {one} See {one}
      fix {other} See {other}
    line {other} from {one}
    release {other} 2026-01-11
    """)
    else panic("there are two releases")

  expect first.line.name == one and first.label == one
  expect second.line.name == other and second.label == other and second.line.branch_point == one
  expect first.changes.keys() == [one, other]
  expect first.changes.all((fix, change) => change.note == "See {fix}")
}

test "a malformed row is refused" {
  expect refusal("{opening}fixed A")
    == "3: expected `line`, `release`, `fix`, `include`, `revert` or `waive`"
  expect refusal("line a of 1.0")
    == "1: expected `line NAME` or `line NAME from RELEASE`, then perhaps `retired`"
  expect refusal("line a\nrelease 1.0")
    == "2: expected `release LABEL DATE` or `release LABEL unreleased`"
  expect refusal("{opening}revert") == "3: expected a fix's id after `revert`"
  expect refusal("line a\nrelease 1.0 2026-02-30")
    == "2: 2026-02-30 isn't a date like 2026-03-01 or 2026-03-01T14:30"
}

test "no part of a row is silently dropped" {
  expect refusal("{opening}release 1.1 2026-02-01 fix A")
    == "3: expected `release LABEL DATE` or `release LABEL unreleased`"
  expect refusal("line a from 1.0 1.1")
    == "1: expected `line NAME` or `line NAME from RELEASE`, then perhaps `retired`"
  expect refusal("{opening}revert#12")
    == "3: expected `line`, `release`, `fix`, `include`, `revert` or `waive`"
}

test "a row that's out of place is refused" {
  expect refusal("release 1.0 2026-01-10") == "1: a release needs a `line` above it"
  expect refusal("fix A") == "1: a fix needs a `release` above it, in the same line"
  expect refusal("{opening}line b\nrevert A")
    == "4: a revert needs a `release` above it, in the same line"
}

test "nothing is named twice" {
  expect refusal("{opening}line a") == "3: there's already a line a"
  expect refusal("{opening}line b\nrelease 1.0 2026-02-01") == "4: there's already a release 1.0"
  expect refusal("{opening}fix A\nrevert A") == "4: 1.0 already mentions A"
}

test "a line is retired by a last word that isn't its name or its branch point" {
  (row, line) = each(
    ("a retired", Line { name: "a", branch_point: none, is_retired: true, line_number: 1 }),
    ("a from b retired", Line { name: "a", branch_point: "b", is_retired: true, line_number: 1 }),
    ("retired", Line { name: "retired", branch_point: none, line_number: 1 }),
    ("a from retired", Line { name: "a", branch_point: "retired", line_number: 1 }),
  )
  expect parse("line {row}\nrelease z 2026-01-10")[0].line == line
}

test "a waiver needs a release, an id and a reason" {
  expect refusal("{opening}line b\nwaive A Why")
    == "4: a waiver needs a `release` above it, in the same line"
  expect refusal("{opening}waive") == "3: expected a fix's id after `waive`"
  expect refusal("{opening}waive A \u{a0}") == "3: expected a reason after `waive A`"
}

test "a release mentions a fix twice only to revert and waive it" {
  rows = ["fix A", "revert A", "waive A Why"]
  (first, second) = (each(rows), each(rows))
  both = "{opening}{first}\n{second}"
  if first == second or first == "fix A" or second == "fix A" {
    expect refusal(both) == "4: 1.0 already mentions A"
  } else {
    release = parse(both)[0]
    expect release.changes.get("A")?.action == Action.revert and release.waivers.has("A")
    expect refusal("{both}\n{each(rows)}") == "5: 1.0 already mentions A"
  }
}

test "include rows are kept in order, wherever they are among the others" {
  release = parse("{opening}include 0.9\nfix A\ninclude 0.8")[0]
  expect release.includes
    == [Include { label: "0.9", line_number: 3 }, Include { label: "0.8", line_number: 5 }]
  expect release.changes.keys() == ["A"]
}

test "an include needs a release, and exactly one label" {
  misplaced = "an include needs a `release` above it, in the same line"
  expect refusal("include 1.0") == "1: {misplaced}"
  expect refusal("{opening}line b\ninclude 1.0") == "4: {misplaced}"

  labels = each("", "0.8 0.9", "0.9 Why")
  expect refusal("{opening}include {labels}") == "3: expected `include RELEASE`"
}

// Ways to write an id, with _ for a number. Only ids of the same form look alike.
const id_forms: [Str] = ["#_", "_", "_.", "GH-_", "gh-_", "CVE-_-_", "CVE-_", "№_", "#_٣", "_a"]

fn id_in(form: Str, number: u64) -> Text { form.replace("_", "{number}") }

test "no list of ids is read as one fix" (first: u64, second: u64) {
  for form in id_forms {
    (one, other) = (id_in(form, first), id_in(form, second))
    lists: List<(Text, Text)> = [
      ("{one} {other}", "`{other}` looks like a second id after `{one}`"),
      ("{one} {other}, Why", "`{other},` looks like a second id after `{one}`"),
      ("{one} ,{other}", "`,{other}` looks like a second id after `{one}`"),
      ("{one}, {other} Why", "`{other}` looks like a second id after `{one},`"),
      ("{one},{other}", "the id `{one},{other}` has a comma"),
      ("{one}, and {other}", "the id `{one},` has a comma"),
      ("zip-slip,{other} Why", "the id `zip-slip,{other}` has a comma"),
    ]
    for keyword in ["fix", "revert", "waive"] {
      for (ids, problem) in lists {
        expect refusal("{opening}{keyword} {ids}") == "3: {problem}; each fix needs its own row"
      }
    }
  }
}

fn expect_one_change(id: Str, note: Str) {
  for action in Action.all {
    changes = parse("{opening}{action.name} {id} {note}")[0].changes
    expect changes.size == 1 and changes.get(id) == Change { action, note, line_number: 3 }
  }

  waivers = parse("{opening}waive {id} {note}")[0].waivers
  expect waivers.size == 1 and waivers.get(id) == Waiver { reason: note, line_number: 3 }
}

test "an id of another form, or in a later word, is part of the note" (first: u64, second: u64) {
  for form in id_forms {
    id = id_in(form, first)
    expect_one_change(id, "and {id_in(form, second)}")
    for other in id_forms {
      if other != form { expect_one_change(id, "{id_in(other, second)}, again") }
    }
  }
}

test "two words look alike only if each has a digit from 0 to 9" {
  (id, note) = each(("A", "A"), ("A1", "A"), ("A", "A1"), ("15", ","), ("#٣", "#٣"))
  expect_one_change(id, note)
}

test "it doesn't matter where an id's digits and commas are" {
  expect refusal("{opening}fix 1ab a,2b3")
    == "3: `a,2b3` looks like a second id after `1ab`; each fix needs its own row"

  id = each(",", ",A", "A,B")
  expect refusal("{opening}fix {id}") == "3: the id `{id}` has a comma; each fix needs its own row"
}

test "no row that starts with an id like #16 is ignored, wherever it is" (number: u64, place: u8) {
  rows = example.text().lines()
  count = Int(place) % (rows.size + 1)
  (above, below) = (rows[..count].map(row => "{row}\n").join(""), rows[count..].join("\n"))
  advice = "needs `fix` before it, or a space after the `#` to be a comment"
  for indent in [""] + spaces().map(space => "{space}") {
    for id in ["#{number}", "#0{number}", "#{number}:", "#{number}a"] {
      for note in ["", " Wrong sizes"] {
        expect refusal("{above}{indent}{id}{note}\n{below}") == "{count + 1}: `{id}` {advice}"
      }
    }
  }
}

test "a comment may have a number anywhere but straight after its first #" {
  comment = each("#", "# 16", "#\t16", "##16", "# #16", "#-16", "#fix #16", "#٣")
  expect parse("{opening}{comment}") == parse(opening)
}

const rows_of_a_release: [(Str, Str)] = [
  ("fix A", "a fix"),
  ("include 0", "an include"),
  ("revert B", "a revert"),
  ("waive C Why", "a waiver"),
]

const comment_marks: [Str] = ["#", "# ", "  ##", "###\u{a0}\t"]
const dates: [Str] = ["2026-02-01", "2026-02-01T09:00", "unreleased"]

// `kept` says which of its rows aren't commented out. `aside` puts another comment before them.
data Draft { is_commented: Bool, kept: [Bool; 4], aside: Bool, mark: u8, date: u8 }

test "commenting rows out never moves one to another release" (drafts: List<Draft>) {
  var text: Text = opening, without_comments: Text = opening
  for number, draft in drafts {
    mark = comment_marks[Int(draft.mark) % comment_marks.size]
    heading = "release {number} {dates[Int(draft.date) % dates.size]}\n"
    text.add(if draft.is_commented { mark + heading } else { heading })
    without_comments.add(if draft.is_commented { "\n" } else { heading })
    if draft.aside {
      text.add("\n# An aside.\n")
      without_comments.add("\n\n")
    }

    for index, (row, kind) in rows_of_a_release {
      is_kept = draft.kept[index]
      if is_kept and draft.is_commented {
        problem = "can't follow {number}, which is commented out; comment out its rows too"
        expect refusal(text + row) == "{text.count("\n") + 1}: {kind} {problem}"
      }

      is_live = is_kept and not draft.is_commented
      text.add(if is_live { "{row}\n" } else { "{mark}{row}\n" })
      without_comments.add(if is_live { "{row}\n" } else { "\n" })
    }
  }

  expect parse(text) == parse(without_comments)
}

test "a comment that only resembles a release is ignored" {
  comment = each(
    "# release notes follow",
    "# release 2.1",
    "# release 2.1 2026-02-30",
    "# release 2.1 Unreleased",
    "# release 2.1 unreleased soon",
    "# Release 2.1 unreleased",
    "# the release 2.1 unreleased",
    "# # release 2.1 unreleased",
  )
  expect parse("{opening}{comment}\nfix A") == parse("{opening}\nfix A")
}

test "a name can't contain a control character" {
  row = each("release 1\0 2026-02-01", "line b\u{1b}", "line b from 1\0", "fix A\u{202e}")
  expect refusal("{opening}{row}") == "3: a name can't contain a control character"
}

fn chars_with(property: Str) -> List<Char> {
  ranges = unicode.property_ranges(property) else panic("Unicode has that property")
  var chars = List<Char>()
  for range in ranges.chunks(2) {
    for code in range[0]..=range[1] { chars.push(Char.of(u32(code)) else panic("it's a Char")) }
  }

  chars
}

fn spaces() -> List<Char> { chars_with("Space_Separator") + ['\t'] }

fn line_breaks() -> List<Char> {
  chars_with("White_Space").filter(char => not spaces().has(char))
}

test "no kind of line break makes one row of two" {
  rows = example.text().lines().filter(row => not row.is_blank()).map(row => "{row}")
  line_break = each(line_breaks().filter(char => char != '\n'))
  count = each(1..rows.size)
  (above, below) = (rows[..count].join("\n"), rows[count..].join("\n"))
  expect refusal("{above}{line_break}{below}") == "{count}: a line break has to be LF or CR LF"

  // Next to an LF, it hides nothing.
  expect parse("{above}{line_break}\r\n{line_break}{below}") == parse(rows.join("\n"))
}

test "every kind of space reads the same" {
  space = each(spaces())
  gap = each("{space}", " {space}", "{space} ")
  expect parse(example.text().replace(" ", gap)) == parse(example.text())
}

test "no name can contain an invisible character" {
  row = each(
    "line _",
    "line b from _",
    "release _ 2026-02-01",
    "fix _",
    "include _",
    "revert _ Why",
    "waive _ Why",
  )
  for char in chars_with("Default_Ignorable_Code_Point") {
    kind = if char.is_unsafe_to_print() { "a control" } else { "an invisible" }
    for name in ["{char}1.1", "1.{char}1", "1.1{char}"] {
      expect refusal(opening + row.replace("_", name)) == "3: a name can't contain {kind} character"
    }
  }
}

test "damaged input is read or refused, and never hangs" (position: u16, new_byte: u8?) {
  var input = example.text().into_bytes()
  index = Int(position) % input.size
  if new_byte is some(byte) { input[index] = byte } else { input.truncate(index) }
  _ = tasks.isolated(
    limits: tasks.Limits { cpu: :total(1s), memory: 1 << 28 },
    () => refusal(input.utf8_lossy()).size,
  )
}
