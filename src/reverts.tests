import ./example { with_rows }
import ./helpers { refusal }

test "a fix may be reverted again once it's back" {
  expect refusal(with_rows(["line 4.x from 2.2", "release 4.0 2026-11-01", "revert #15"]))
    == "accepted"
}

test "a fix that's unknown, on another line or already reverted can't be reverted" {
  fix = each("#99", "#31", "#15")
  expect refusal(with_rows(["release 3.1 2026-11-01", "revert {fix}"]))
    == "27: 3.1 reverts {fix}, but wasn't built on a release that has it"
}

test "a release that inherits nothing has nothing to revert" {
  expect refusal(with_rows(["line rewrite", "release 4.0 2026-11-01", "revert #12"]))
    == "28: 4.0 reverts #12, but wasn't built on a release that has it"
}
