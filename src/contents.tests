import ./example
import ./helpers

fn fixes(label: Str) -> List<Text> { fixes_in(example.load(), example.at(label)).keys() }

test "a line inherits what was fixed up to its branch point, and nothing later" {
  expect fixes("1.11") == ["#31", "CVE-2026-1701", "#15", "#12"]
  expect fixes("2.0") == ["#20", "#15", "#12"]
}

test "a reverted fix is only back where it's been applied again" {
  expect fixes("2.1") == ["CVE-2026-1701", "#20", "#12"]
  expect fixes("2.2") == ["#15", "#31", "CVE-2026-1701", "#20", "#12"]
  expect fixes("3.0") == ["#40", "CVE-2026-1701", "#20", "#12"]
}

test "the last mention of a fix is the nearest in the release's own past" {
  history = example.load()
  expect last_mention(history, example.at("2.1"), "#15") == example.at("2.1")

  // 2.2 is lower than 3.0 and mentions both fixes, but 3.0 wasn't built on it.
  expect last_mention(history, example.at("3.0"), "#15") == example.at("2.1")
  expect last_mention(history, example.at("3.0"), "#31") is none
}

// Lists the fixes of a release 3.1, which is built on one of the example's and has these rows.
fn fixes_with(rows: [Str], base: Str = "3.0") -> Text {
  text = example.with_rows(["line next from {base}", "release 3.1 2026-11-01", rows.join("\n")])
  helpers.answer_or_refusal(text, history => {
    fixes_in(history, helpers.position(history, "3.1")).keys().join(" ")
  })
}

test "an include leaves a reverted fix out, and an inherited one in its place" {
  expect fixes_with(["include 1.11"]) == "#31 #40 CVE-2026-1701 #20 #12"
}

test "only a release's own fix row puts a reverted fix back" {
  expect fixes_with(["include 2.2"]) == "#31 #40 CVE-2026-1701 #20 #12"
  expect fixes_with(["include 2.2", "fix #15"]) == "#15 #31 #40 CVE-2026-1701 #20 #12"
}

test "an include may bring nothing new" {
  expect fixes_with(["include 3.0", "include 1.8", "include 1.8"]) == fixes_with([])
}

test "the named release's reverts don't come over" {
  expect fixes_with(["include 1.9", "include 2.1"], base: "1.8") == "#15 CVE-2026-1701 #20 #12"
  expect fixes_with(["include 2.1", "include 1.9"], base: "1.8") == "CVE-2026-1701 #20 #15 #12"
}

test "a release's own revert outranks its include, in either order" {
  rows = each(["include 1.8", "revert #12"], ["revert #12", "include 1.8"])
  expect fixes_with(rows) == "#40 CVE-2026-1701 #20"
}

test "a release may take all of another's fixes but one" {
  rows = each(["include 1.11", "revert #31"], ["revert #31", "include 1.11"])
  expect fixes_with(rows, base: "1.8") == "CVE-2026-1701 #15 #12"
}

test "a fix that an include doesn't bring can't be reverted" {
  // 1.10 lacks #31, and 2.1's revert already keeps #15 out.
  fix = each("#31", "#15")
  expect fixes_with(["include 1.10", "revert {fix}"])
    == "29: 3.1 reverts {fix}, but wasn't built on a release that has it, and no include brings it"
}
