import ./example

// The rows follow the example's, starting at line 26, in 3.0.
fn example_with(rows: [Str]) -> History {
  History.new(changelog.parse(example.text() + rows.join("\n")))
}

fn refusal(rows: [Str]) -> Text {
  check_waivers(example_with(rows)) catch mistake {
    return "{mistake.line_number}: {mistake.message}"
  }

  "accepted"
}

test "a release may waive a fix that was never carried, or that it or its past reverted" {
  expect refusal(["waive #31 Why", "waive #15 Why", "waive #12 Why", "revert #12"]) == "accepted"
}

test "a fix may be waived again" {
  expect refusal(["waive #31 Why", "release 3.1 unreleased", "waive #31 Why"]) == "accepted"
}

test "a release can't waive a fix that it has" {
  expect refusal(["waive #12 Why"]) == "26: 3.0 waives #12, but has that fix"
}

test "some lower release has to have a waived fix, even if it's only planned" {
  unknown = "26: 3.0 waives #50, but no lower release has that fix"
  expect refusal(["waive #50 Why"]) == unknown
  expect refusal(["waive #50 Why", "line b", "release 4.0 2026-01-01", "fix #50"]) == unknown
  expect refusal(["waive #50 Why", "line b", "release 2.5 unreleased", "fix #50"]) == "accepted"
}
