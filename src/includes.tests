import ./helpers { links }

// Release 2 includes a label, and is listed before releases 1 and 3.
fn including(label: Str, date_of_1: Str, date_of_2: Str) -> Text {
  links([
    "line b\nrelease 2 {date_of_2}\ninclude {label}",
    "line a\nrelease 1 {date_of_1}",
    "line c\nrelease 3 2000-01-01",
  ])
}

test "an included release has to exist, and be lower" {
  (label, reason) = each(
    ("9", "there's no such release"),
    ("a", "there's no such release"),
    ("1,1", "there's no such release"),
    ("2", "it isn't a lower version"),
    ("3", "it isn't a lower version"),
  )
  expect including(label, "2026-01-01", "2026-02-01") == "3: 2 can't include {label}: {reason}"
}

test "an included release can't be dated later" {
  (named, own, problem) = each(
    ("2026-02-02", "2026-02-01", "came out later, on 2026-02-02"),
    ("2026-02-01T09:01", "2026-02-01T09:00", "came out later, on 2026-02-01T09:01:00"),
    ("unreleased", "9999-12-31", "is unreleased"),
  )
  expect including("1", named, own) == "3: 2 can't include 1: it {problem}"
}

test "an included release may tie in date, and doesn't become a base" {
  (named, own) = each(
    ("2026-02-01", "2026-02-01"),
    ("2026-02-01T09:00", "2026-02-01T09:00"),
    ("2026-02-01T23:59", "2026-02-01"),
    ("2026-02-01", "2026-02-01T00:00"),
    ("9999-12-31", "unreleased"),
    ("unreleased", "unreleased"),
  )
  expect including("1", named, own) == "1 2 3"
}
