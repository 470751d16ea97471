// The example changelog, for other tests to share.
import ./changelog
import ./history { History }

const bytes: [u8] = embed "../example.changelog"

pub fn text() -> Text { bytes.utf8() else panic("the example is UTF-8") }
pub fn load() -> History { History.new(changelog.parse(text())) }

pub fn at(label: Str) -> Int {
  load().find(label) else panic("the example has that release")
}
