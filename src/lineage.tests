import ./helpers { links }

test "an old line may be patched later, and nothing newer builds on the patch" {
  expect links([
    "line old from 1.0",
    "release 1.0.1 2026-06-01",
    "line main",
    "release 1.0 2026-01-01",
    "release 1.1 2026-02-01",
    "line rewrite",
    "release 2.0 2026-03-01",
  ]) == "1.0 1.0.1<1.0 1.1<1.0 2.0"
}

test "dates that contradict the labels are refused" {
  expect links(["line a", "release 2.0-rc1 2026-01-01", "release 2.0 2026-02-01"])
    == "2: 2.0-rc1 sorts after 2.0 but came out earlier (2026-01-01, against 2026-02-01)"
}

test "a line's releases of the same day need times" {
  expect links(["line a", "release 2.0-rc1 2026-01-01", "release 2.0 2026-01-01"])
    == "2: 2.0-rc1 sorts after 2.0 but has the same date; "
      + "give both a time that shows their order, like 2026-01-01T14:30"
  expect links(["line a", "release 1 2026-01-01T09:00", "release 2 2026-01-01T10:00"]) == "1 2<1"
}

fn branch(branch_point: Str, first_release: Str) -> Text {
  links(["line a", "release 2 2026-02-01", "line b from {branch_point}", "release {first_release}"])
}

test "a line may start on the day of its branch point" {
  expect branch("2", "3 2026-02-01") == "2 3<2"
}

test "a branch point has to exist, and come first by both label and date" {
  expect branch("9", "3 2026-03-01") == "3: 3 can't branch from 9: there's no such release"
  expect branch("2", "1 2026-03-01") == "3: 1 can't branch from 2: it isn't a lower version"
  expect branch("2", "3 2026-01-01") == "3: 3 can't branch from 2: it came out later, on 2026-02-01"
}

fn three_lines(last_time: Str) -> Text {
  links([
    "line a",
    "release 1 2026-01-01T14:00",
    "line b from 1",
    "release 2 2026-01-01",
    "line c from 2",
    "release 3 2026-01-01T{last_time}",
  ])
}

test "a branch point with no time doesn't hide a later release behind it" {
  expect three_lines("09:00")
    == "5: 3 can't branch from 2: it builds on 1, which came out later, on 2026-01-01T14:00:00"
  expect three_lines("14:00") == "1 2<1 3<2"
}

test "lines can't branch in a circle" {
  expect branch("3", "3 2026-03-01") == "3: 3 can't branch from 3: it isn't a lower version"
  expect links(["line a from 2", "release 1 2026-01-01", "line b from 1", "release 2 2026-01-01"])
    == "1: 1 can't branch from 2: it isn't a lower version"
}

test "only a line's last release can be unreleased" {
  expect links(["line a", "release 2 unreleased", "release 1 9999-12-31"]) == "1 2<1"
  expect links(["line a", "release 1 unreleased", "release 2 9999-12-31"])
    == "3: 2 sorts after 1 but has come out, while 1 is unreleased"
  expect links(["line a", "release 1 unreleased", "release 2 unreleased"])
    == "3: 2 sorts after 1 but is unreleased too; a line can have only one unreleased release"
}

test "only an unreleased release can branch from another" {
  opening = "line a\nrelease 1 unreleased\nline b from 1"
  expect links([opening, "release 2 unreleased"]) == "1 2<1"
  expect links([opening, "release 2 9999-12-31"]) == "3: 2 can't branch from 1: it is unreleased"
}
