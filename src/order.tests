import ./helpers { links }

fn on_two_lines(lower: Str, higher: Str, higher_date: Str) -> Text {
  links(["line a", "release {lower} 2026-02-01", "line b", "release {higher} {higher_date}"])
}

fn tie_refusal(line_number: Int, label: Str, lower: Str) -> Text {
  "{line_number}: {label} sorts after {lower} but has the same date; "
    + "give both a time that shows their order, like 2026-02-01T14:30"
}

const twenty_nines = "99999999999999999999"

test "a label whose numbers put it after another may come out before it" {
  (lower, higher) = each(
    ("1.1", "1.10"),
    ("1.1", "1.10-rc1"),
    ("1.9", "2.0-rc1"),
    ("1-rc9", "1-rc10"),
    ("1.09", "1.10"),
    ("1.002", "1.03"),
    ("1.{twenty_nines}8", "1.{twenty_nines}9"),
    ("1.{twenty_nines}", "1.1{twenty_nines}"),
  )
  expect on_two_lines(lower, higher, "2026-01-31") == "{lower} {higher}"
}

test "where numbers settle nothing, a release has to come out after one that it wasn't built on" {
  (lower, higher) = each(
    ("2.0", "2.0-rc1"),
    ("2.0", "2.0b1"),
    ("2.0", "2.0.dev1"),
    ("2.0", "2.0~1"),
    ("2.0", "2.0β"),
    ("1a", "1β"),
    ("bookworm", "trixie"),
    ("2.0-rc", "2.0-rc1"),
    ("1.0-2", "1.0.1"),
    ("1.02", "1.1"),
    ("1.01.5", "1.1.6"),
    ("bzip2-2.0", "bzip2-v1.10"),
    ("1.٢", "1.٣"),
  )
  expect on_two_lines(lower, higher, "2026-01-31")
    == "4: {higher} sorts after {lower} but came out earlier (2026-01-31, against 2026-02-01)"
  expect on_two_lines(lower, higher, "2026-02-01") == tie_refusal(4, higher, lower)
  expect on_two_lines(lower, higher, each("2026-02-02", "9999-12-31")) == "{lower} {higher}"
}

test "a pre-release that sorts after its final release is refused on another line too" {
  expect links([
    "line main",
    "release 1.9 2026-01-01",
    "release 2.0 2026-03-01",
    "line preview from 1.9",
    "release 2.0-rc1 2026-02-01",
  ]) == "5: 2.0-rc1 sorts after 2.0 but came out earlier (2026-02-01, against 2026-03-01)"
}

fn on_one_day(lower_time: Str, line: Str, higher_time: Str) -> Text {
  links([
    "line a",
    "release 2.0 2026-02-01{lower_time}",
    line,
    "release 2.0.1 2026-02-01{higher_time}",
  ])
}

test "on one day, it takes two different times or a branch point to confirm an order" {
  expect on_one_day("T09:00", "line b", "T09:01") == "2.0 2.0.1"

  (lower, higher) = each(("", ""), ("T00:00", ""), ("", "T23:59"), ("T09:00", "T09:00"))
  expect on_one_day(lower, "line b", higher) == tie_refusal(4, "2.0.1", "2.0")
  expect on_one_day(lower, "line b from 2.0", higher) == "2.0 2.0.1<2.0"
}

fn after_a_patch(branch_point: Str, label: Str) -> Text {
  links([
    "line a",
    "release 2.0 2026-02-01",
    "line b from 2.0",
    "release 2.0.1 2026-02-01",
    "line c from {branch_point}",
    "release {label} 2026-02-01",
  ])
}

test "a release may share the day of one that it was built on through others" {
  label = each("2.0.2", "2.0.1-p1")
  expect after_a_patch("2.0.1", label) == "2.0 2.0.1<2.0 {label}<2.0.1"
}

test "a shared branch point doesn't confirm the order of two releases" {
  expect after_a_patch("2.0", "2.0.1-rc1") == tie_refusal(6, "2.0.1-rc1", "2.0.1")
}

test "a release that follows its neighbor isn't thereby known to follow what that one does" {
  // It follows the neighbor by date, then by being built on it, and then by its numbers.
  expect links([
    "line a\nrelease a 2026-02-01",
    "line b from a\nrelease b 2026-02-01T09:00",
    "line c\nrelease c 2026-02-01T10:00",
  ]) == tie_refusal(6, "c", "a")
  expect links([
    "line a\nrelease a 2026-02-01T09:00",
    "line b\nrelease b 2026-02-01T10:00",
    "line c from b\nrelease c 2026-02-01",
  ]) == tie_refusal(6, "c", "a")
  expect links([
    "line a\nrelease 1-rc1 2026-02-01\nrelease 1.1 2026-03-01",
    "line b\nrelease 1.2 2026-02-01",
  ]) == tie_refusal(5, "1.2", "1-rc1")
}

test "where numbers settle nothing, a release above an unreleased one has to be built on it" {
  opening = "line a\nrelease 2.0 unreleased"
  expect links([opening, "line b from 2.0", "release 2.0.1 unreleased"]) == "2.0 2.0.1<2.0"
  expect links([opening, "line b", "release 2.0-rc1 unreleased"])
    == "4: 2.0-rc1 sorts after 2.0 but is unreleased too, and isn't built on it"
  expect links([opening, "line b", "release 2.0-rc1 2026-02-01"])
    == "4: 2.0-rc1 sorts after 2.0 but has come out, while 2.0 is unreleased"
}

test "an unreleased release is known to follow a dated one" {
  expect on_two_lines("2.0", "2.0.1", "unreleased") == "2.0 2.0.1"
}

test "including a release doesn't confirm the order of the two" {
  expect on_two_lines("2.0", "2.0.1", "2026-02-01\ninclude 2.0") == tie_refusal(4, "2.0.1", "2.0")
}
