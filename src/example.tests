// The example changelog, for other tests to share.
import ./helpers
import ./history { History }

const bytes: [u8] = embed "../example.changelog"

pub fn text() -> Text { bytes.utf8() else panic("the example is UTF-8") }

// The rows follow the example's, so they start in release 3.0, at line number 26.
pub fn with_rows(rows: [Str]) -> Text { text() + rows.join("\n") }

pub fn load() -> History { helpers.load(text()) }
pub fn at(label: Str) -> Int { helpers.position(load(), label) }

// Two smaller changelogs, for what the example lacks.
pub const with_waivers = """
  line 1.x
  release 1.9 2026-02-14
    fix #15 Slow listing
  release 1.10 2026-06-02
    fix #30 Crash in the old reader
  line 2.x from 1.9
  release 2.0 2026-04-01
    waive #30 The old reader is gone
  release 2.1 2026-06-03
    waive #15 Slow is better than wrong
    revert #15 It skipped hidden files
  """

pub const retired_line = """
  line 1.x retired
  release 1.0 2026-01-10
  release 1.1 2026-06-02
    fix #30 Crash in the old reader
    fix #31 Wrong times
  """
