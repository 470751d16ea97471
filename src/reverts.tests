import ./changelog { Mistake }
import ./example

test "a fix may be reverted again once it's back" {
  check_reverts(
    History.new(
      changelog.parse("{example.text()}line 4.x from 2.2\nrelease 4.0 2026-11-01\nrevert #15")
    )
  )
}

test "a fix that's unknown, on another line or already reverted can't be reverted" {
  fix = each("#99", "#31", "#15")
  text = "{example.text()}release 3.1 2026-11-01\nrevert {fix}"
  check_reverts(History.new(changelog.parse(text))) catch mistake {
    expect mistake.line_number == 27
    expect mistake.message == "3.1 reverts {fix}, but wasn't built on a release that has it"
    return
  }

  panic("the revert was accepted")
}

test "a release that inherits nothing has nothing to revert" {
  text = "{example.text()}line rewrite\nrelease 4.0 2026-11-01\nrevert #12"
  expect check_reverts(History.new(changelog.parse(text))) fails Mistake { line_number: 28, .. }
}
