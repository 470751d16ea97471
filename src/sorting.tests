import sim
import tasks
import ./helpers { links }
import ./versions { Versions }

test "a line's releases are linked in version order, however they're listed" {
  rows = ["line a", "release 1.10 2026-03-01", "release 1.2 2026-01-01", "release 1.9 2026-02-01"]
  expect links(rows) == "1.2 1.9<1.2 1.10<1.9"
}

test "there's no history unless C confirms its order" {
  sim.allow_panics(1)
  Versions.are_sorted.answer_next(false)
  expect tasks.isolated(() => links(["line a", "release 1 2026-01-01"])) fails _
}
