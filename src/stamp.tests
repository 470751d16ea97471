fn at(text: Str) -> Stamp { Stamp.parse(text) else panic("the test's stamp is valid") }

test "dates decide first, and then times" {
  (earlier, later) = each(
    ("2026-12-31", "2027-01-01"),
    ("2026-03-01T23:59", "2026-03-02"),
    ("2026-03-01T23:59", "2026-03-02T00:00"),
    ("2026-03-01T09:00", "2026-03-01T09:00:01"),
    ("2026-03-01", "9999-12-31"),
    ("9999-12-31T23:59:59", "unreleased"),
  )
  expect at(earlier).is_before(at(later)) and not at(later).is_before(at(earlier))
}

test "one day's stamps have no order unless both have times that differ" {
  (one, other) = each(
    ("2026-03-01", "2026-03-01"),
    ("2026-03-01", "2026-03-01T09:00"),
    ("2026-03-01T09:00", "2026-03-01T09:00"),
  )
  expect not at(one).is_before(at(other)) and not at(other).is_before(at(one))
}

test "two unreleased stamps have no order" {
  expect not at("unreleased").is_before(at("unreleased"))
}

test "only the exact word means unreleased" {
  expect Stamp.parse(each("Unreleased", "unreleasedT09:00", "unreleased.")) is none
}

test "a date or a time that doesn't exist is refused" {
  text = each("", "2026-02-29", "1/3/26", "2026-03-01T", "2026-03-01T24:00", "2026-03-01T09:00Z")
  expect Stamp.parse(text) is none
}
