import ./example { with_rows }
import ./helpers { refusal }

test "a release may waive a fix that was never carried, or that it or its past reverted" {
  expect refusal(with_rows(["waive #31 Why", "waive #15 Why", "waive #12 Why", "revert #12"]))
    == "accepted"
}

test "a fix may be waived again" {
  expect refusal(with_rows(["waive #31 Why", "release 3.1 unreleased", "waive #31 Why"]))
    == "accepted"
}

test "a release can't waive a fix that it has" {
  expect refusal(with_rows(["waive #12 Why"])) == "26: 3.0 waives #12, but has that fix"
}

test "a release can't waive a fix that it includes, unless it reverts it" {
  expect refusal(with_rows(["waive #31 Why", "include 1.11"]))
    == "26: 3.0 waives #31, but has that fix"
  expect refusal(with_rows(["waive #12 Why", "include 1.11", "revert #12"])) == "accepted"
}

test "some lower release has to have a waived fix, even if it's only planned" {
  unknown = "26: 3.0 waives #50, but no lower release has that fix"
  expect refusal(with_rows(["waive #50 Why"])) == unknown
  expect refusal(with_rows(["waive #50 Why", "line b", "release 4.0 2026-01-01", "fix #50"]))
    == unknown
  expect refusal(with_rows(["waive #50 Why", "line b", "release 2.5 unreleased", "fix #50"]))
    == "accepted"
}

// Describes 3.9's waiver for #31, which 3.0 waives.
fn waiver_after(rows: [Str]) -> Text {
  history = helpers.load(with_rows(["waive #31 Why", rows.join("\n")]))
  at = helpers.position(history, "3.9")
  found = find(history, at, ["#31"]).get("#31") else return "none"
  lapse = if found.lapsed_by is some(holder) {
    ", lapsed by {history.releases[holder].label}"
  } else {
    ""
  }

  "{history.releases[found.waived_in].label}{lapse}"
}

const plan = "release 3.9 unreleased"

test "a release's waiver is the nearest in its own past" {
  expect waiver_after([plan]) == "3.0"
  expect waiver_after([plan, "release 3.1 2026-11-01", "waive #31 Why"]) == "3.1"
  expect waiver_after([plan, "line b from 3.0", "release 3.1 2026-11-01", "waive #31 Why"]) == "3.0"
  expect waiver_after(["line b from 2.1", plan]) == "none"
}

test "a waiver lapses at the lowest release in between that has the fix, whatever its line or date" {
  holders = "line b\nrelease 3.1 2000-01-01\nfix #31\nrelease 3.2 2000-01-02"
  expect waiver_after([plan, holders]) == "3.0, lapsed by 3.1"
  expect waiver_after([plan, "line b from 2.2", "release 3.1 unreleased"]) == "3.0, lapsed by 3.1"
  expect waiver_after([plan, "line b from 2.2", "release 4.0 unreleased"]) == "3.0"
  expect waiver_after([plan, "waive #31 Why", holders]) == "3.9"
}

test "a waiver doesn't cover a later revert of the fix" {
  expect waiver_after(["release 3.1 2026-11-01", "fix #31", plan, "revert #31"])
    == "3.0, lapsed by 3.1"
}
