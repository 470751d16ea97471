// The example changelog, for other tests to share.
import ./helpers
import ./history { History }

const bytes: [u8] = embed "../example.changelog"

pub fn text() -> Text { bytes.utf8() else panic("the example is UTF-8") }

// The rows follow the example's, so they start in release 3.0, at line number 26.
pub fn with_rows(rows: [Str]) -> Text { text() + rows.join("\n") }

pub fn load() -> History { helpers.load(text()) }
pub fn at(label: Str) -> Int { helpers.position(load(), label) }
