import sim
import tasks
import ./helpers { links }
import ./versions { Versions }

test "a line's releases are linked in version order, however they're listed" {
  rows = ["line a", "release 1.10 2026-03-01", "release 1.2 2026-01-01", "release 1.9 2026-02-01"]
  expect links(rows) == "1.2 1.9<1.2 1.10<1.9"
}

test "there's no history unless C confirms its order" {
  sim.allow_panics(1)
  Versions.are_sorted.answer_next(false)
  expect tasks.isolated(() => links(["line a", "release 1 2026-01-01"])) fails _
}

test "an old line may be patched later, and nothing newer builds on the patch" {
  expect links([
    "line old from 1.0",
    "release 1.0.1 2026-06-01",
    "line main",
    "release 1.0 2026-01-01",
    "release 1.1 2026-02-01",
    "line rewrite",
    "release 2.0 2026-03-01",
  ]) == "1.0 1.0.1<1.0 1.1<1.0 2.0"
}

// Gives each label a line of its own, and the first the latest date.
fn unrelated(labels: [Str]) -> Text {
  var text = ""
  for index, label in labels {
    text.add("line {label}\nrelease {label} {2026 - index}-01-01\n")
  }

  links([text])
}

fn style_refusal(line_number: Int, label: Str, first: Str) -> Text {
  "{line_number}: {label} isn't in the style of {first}; "
    + "give every label the same text before its first digit, or give none a digit"
}

// Two labels of each style, the lower first.
const styles: [(Str, Str)] = [
  ("1.9", "2a"),
  ("v1.9", "v20"),
  ("V1.9", "V2"),
  ("v.1", "v.2"),
  ("vé0", "vé9"),
  ("٣1", "٣2"),
  ("bookworm", "٤"),
]

test "labels are accepted together only if they have the same style" {
  (lower, higher) = each(styles)
  expect unrelated([higher, lower]) == "{lower} {higher}"
  for (other, _) in styles {
    if other != lower {
      expect unrelated([higher, other]) == style_refusal(4, other, higher)
    }
  }
}

test "a label with no digit isn't in the style of one that adds a number to it" {
  expect unrelated(["v", "v1"]) == style_refusal(4, "v1", "v")
}

test "the file's order, not the labels', decides which style is the odd one" {
  expect unrelated(["v3", "v2", "5", "V1", "4"]) == style_refusal(6, "5", "v3")
}

test "a label's style is blamed before the wrong order that it causes" {
  expect links(["line a", "release v1.10 2026-01-01", "release 2.0 2026-02-01"])
    == style_refusal(3, "2.0", "v1.10")
}

test "dates that contradict the labels are refused" {
  expect links(["line a", "release 2.0-rc1 2026-01-01", "release 2.0 2026-02-01"])
    == "2: 2.0-rc1 sorts after 2.0 but came out earlier (2026-01-01, against 2026-02-01)"
}

test "a pre-release that sorts after its final release is refused on another line too" {
  expect links([
    "line main",
    "release 1.9 2026-01-01",
    "release 2.0 2026-03-01",
    "line preview from 1.9",
    "release 2.0-rc1 2026-02-01",
  ]) == "5: 2.0-rc1 sorts after 2.0 but came out earlier (2026-02-01, against 2026-03-01)"
}

fn on_two_lines(lower: Str, higher: Str, higher_date: Str) -> Text {
  links(["line a", "release {lower} 2026-02-01", "line b", "release {higher} {higher_date}"])
}

fn tie_refusal(line_number: Int, label: Str, stem: Str) -> Text {
  "{line_number}: {label} sorts after {stem} but has the same date; "
    + "give both a time that shows their order, like 2026-02-01T14:30"
}

test "a label with a suffix has to come out after a bare label that it wasn't built on" {
  label = each("2.0-rc1", "2.0b1", "2.0.dev1", "2.0~1", "2.0β")
  expect on_two_lines("2.0", label, "2026-01-31")
    == "4: {label} sorts after 2.0 but came out earlier (2026-01-31, against 2026-02-01)"
  expect on_two_lines("2.0", label, "2026-02-01") == tie_refusal(4, label, "2.0")
  expect on_two_lines("2.0", label, each("2026-02-02", "9999-12-31")) == "2.0 {label}"
}

fn on_one_day(bare_time: Str, line: Str, suffixed_time: Str) -> Text {
  links([
    "line a",
    "release 2.0 2026-02-01{bare_time}",
    line,
    "release 2.0.1 2026-02-01{suffixed_time}",
  ])
}

test "on the bare label's day, it takes two different times or a branch point" {
  expect on_one_day("T09:00", "line b", "T09:01") == "2.0 2.0.1"

  (bare, suffixed) = each(("", ""), ("T00:00", ""), ("", "T23:59"), ("T09:00", "T09:00"))
  expect on_one_day(bare, "line b", suffixed) == tie_refusal(4, "2.0.1", "2.0")
  expect on_one_day(bare, "line b from 2.0", suffixed) == "2.0 2.0.1<2.0"
}

fn after_a_patch(branch_point: Str, label: Str) -> Text {
  links([
    "line a",
    "release 2.0 2026-02-01",
    "line b from 2.0",
    "release 2.0.1 2026-02-01",
    "line c from {branch_point}",
    "release {label} 2026-02-01",
  ])
}

test "a release may share the day of a bare label that it was built on through others" {
  label = each("2.0.2", "2.0.1-p1")
  expect after_a_patch("2.0.1", label) == "2.0 2.0.1<2.0 {label}<2.0.1"
}

test "a label has to follow every label that it adds a suffix to" {
  expect after_a_patch("2.0", "2.0.1-rc1") == tie_refusal(6, "2.0.1-rc1", "2.0.1")
}

const twenty_nines = "99999999999999999999"

test "a label whose numbers put it after another may come out before it" {
  (lower, higher) = each(
    ("1.1", "1.10"),
    ("1.1", "1.10-rc1"),
    ("1.9", "2.0-rc1"),
    ("1-rc9", "1-rc10"),
    ("1.09", "1.10"),
    ("1.002", "1.03"),
    ("1.{twenty_nines}8", "1.{twenty_nines}9"),
    ("1.{twenty_nines}", "1.1{twenty_nines}"),
  )
  expect on_two_lines(lower, higher, "2026-01-31") == "{lower} {higher}"
}

test "any other label has to come out after a lower one that it wasn't built on" {
  (lower, higher) = each(
    ("1a", "1β"),
    ("bookworm", "trixie"),
    ("2.0-rc", "2.0-rc1"),
    ("1.0-2", "1.0.1"),
    ("1.02", "1.1"),
    ("1.01.5", "1.1.6"),
    ("bzip2-2.0", "bzip2-v1.10"),
    ("1.٢", "1.٣"),
  )
  expect on_two_lines(lower, higher, "2026-01-31")
    == "4: {higher} sorts after {lower} but came out earlier (2026-01-31, against 2026-02-01)"
  expect on_two_lines(lower, higher, "2026-02-01") == tie_refusal(4, higher, lower)
  expect on_two_lines(lower, higher, "2026-02-02") == "{lower} {higher}"
}

test "a release that follows its neighbor isn't thereby known to follow what that one does" {
  // It follows the neighbor by date, then by being built on it, and then by its numbers.
  expect links([
    "line a\nrelease a 2026-02-01",
    "line b from a\nrelease b 2026-02-01T09:00",
    "line c\nrelease c 2026-02-01T10:00",
  ]) == tie_refusal(6, "c", "a")
  expect links([
    "line a\nrelease a 2026-02-01T09:00",
    "line b\nrelease b 2026-02-01T10:00",
    "line c from b\nrelease c 2026-02-01",
  ]) == tie_refusal(6, "c", "a")
  expect links([
    "line a\nrelease 1-rc1 2026-02-01\nrelease 1.1 2026-03-01",
    "line b\nrelease 1.2 2026-02-01",
  ]) == tie_refusal(5, "1.2", "1-rc1")
}

test "a line's releases of the same day need times" {
  expect links(["line a", "release 2.0-rc1 2026-01-01", "release 2.0 2026-01-01"])
    == "2: 2.0-rc1 sorts after 2.0 but has the same date; "
      + "give both a time that shows their order, like 2026-01-01T14:30"
  expect links(["line a", "release 1 2026-01-01T09:00", "release 2 2026-01-01T10:00"]) == "1 2<1"
}

fn branch(branch_point: Str, first_release: Str) -> Text {
  links(["line a", "release 2 2026-02-01", "line b from {branch_point}", "release {first_release}"])
}

test "a line may start on the day of its branch point" {
  expect branch("2", "3 2026-02-01") == "2 3<2"
}

test "a branch point has to exist, and come first by both label and date" {
  expect branch("9", "3 2026-03-01") == "3: 3 can't branch from 9: there's no such release"
  expect branch("2", "1 2026-03-01") == "3: 1 can't branch from 2: it isn't a lower version"
  expect branch("2", "3 2026-01-01") == "3: 3 can't branch from 2: it came out later, on 2026-02-01"
}

fn three_lines(last_time: Str) -> Text {
  links([
    "line a",
    "release 1 2026-01-01T14:00",
    "line b from 1",
    "release 2 2026-01-01",
    "line c from 2",
    "release 3 2026-01-01T{last_time}",
  ])
}

test "a branch point with no time doesn't hide a later release behind it" {
  expect three_lines("09:00")
    == "5: 3 can't branch from 2: it builds on 1, which came out later, on 2026-01-01T14:00:00"
  expect three_lines("14:00") == "1 2<1 3<2"
}

test "lines can't branch in a circle" {
  expect branch("3", "3 2026-03-01") == "3: 3 can't branch from 3: it isn't a lower version"
  expect links(["line a from 2", "release 1 2026-01-01", "line b from 1", "release 2 2026-01-01"])
    == "1: 1 can't branch from 2: it isn't a lower version"
}

test "only a line's last release can be unreleased" {
  expect links(["line a", "release 2 unreleased", "release 1 9999-12-31"]) == "1 2<1"
  expect links(["line a", "release 1 unreleased", "release 2 9999-12-31"])
    == "3: 2 sorts after 1 but has come out, while 1 is unreleased"
  expect links(["line a", "release 1 unreleased", "release 2 unreleased"])
    == "3: 2 sorts after 1 but is unreleased too; a line can have only one unreleased release"
}

test "only an unreleased release can branch from another" {
  opening = "line a\nrelease 1 unreleased\nline b from 1"
  expect links([opening, "release 2 unreleased"]) == "1 2<1"
  expect links([opening, "release 2 9999-12-31"]) == "3: 2 can't branch from 1: it is unreleased"
}

test "a label that adds a suffix to an unreleased one has to be built on it" {
  opening = "line a\nrelease 2.0 unreleased"
  expect links([opening, "line b from 2.0", "release 2.0.1 unreleased"]) == "2.0 2.0.1<2.0"
  expect links([opening, "line b", "release 2.0-rc1 unreleased"])
    == "4: 2.0-rc1 sorts after 2.0 but is unreleased too, and isn't built on it"
  expect links([opening, "line b", "release 2.0-rc1 2026-02-01"])
    == "4: 2.0-rc1 sorts after 2.0 but has come out, while 2.0 is unreleased"
}

test "an unreleased label may add a suffix to any dated one" {
  expect on_two_lines("2.0", "2.0.1", "unreleased") == "2.0 2.0.1"
}

// Release 2 includes a label, and is listed before releases 1 and 3.
fn including(label: Str, date_of_1: Str, date_of_2: Str) -> Text {
  links([
    "line b\nrelease 2 {date_of_2}\ninclude {label}",
    "line a\nrelease 1 {date_of_1}",
    "line c\nrelease 3 2000-01-01",
  ])
}

test "an included release has to exist, and be lower" {
  (label, reason) = each(
    ("9", "there's no such release"),
    ("a", "there's no such release"),
    ("1,1", "there's no such release"),
    ("2", "it isn't a lower version"),
    ("3", "it isn't a lower version"),
  )
  expect including(label, "2026-01-01", "2026-02-01") == "3: 2 can't include {label}: {reason}"
}

test "an included release can't be dated later" {
  (named, own, problem) = each(
    ("2026-02-02", "2026-02-01", "came out later, on 2026-02-02"),
    ("2026-02-01T09:01", "2026-02-01T09:00", "came out later, on 2026-02-01T09:01:00"),
    ("unreleased", "9999-12-31", "is unreleased"),
  )
  expect including("1", named, own) == "3: 2 can't include 1: it {problem}"
}

test "an included release may tie in date, and doesn't become a base" {
  (named, own) = each(
    ("2026-02-01", "2026-02-01"),
    ("2026-02-01T09:00", "2026-02-01T09:00"),
    ("2026-02-01T23:59", "2026-02-01"),
    ("2026-02-01", "2026-02-01T00:00"),
    ("9999-12-31", "unreleased"),
    ("unreleased", "unreleased"),
  )
  expect including("1", named, own) == "1 2 3"
}

test "including a bare label doesn't let a label with a suffix share its day" {
  expect on_two_lines("2.0", "2.0.1", "2026-02-01\ninclude 2.0") == tie_refusal(4, "2.0.1", "2.0")
}
