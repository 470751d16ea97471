// Words the commands' answers.
import ./contents
import ./history { History }

pub type Report { history: read History, descriptions: Map<Text, Text> }

// A fix only has to be described once. If it's described again, the lowest release's words are
// used.
pub fn Report.new(history: History) -> Report {
  var descriptions = Map<Text, Text>()
  for release in history.releases {
    for fix, change in release.changes {
      if change.action is :fix and not change.note.is_empty() and not descriptions.has(fix) {
        descriptions[fix] = change.note
      }
    }
  }

  Report { history, descriptions }
}

pub fn Report.fixes(self, at: Int) -> Text {
  fixes = contents.fixes_in(@history, at)
  var text = "{@label(at)} has {count_of_fixes(fixes.size)}\n"
  for fix in fixes { text.add(@fix_row(fix)) }
  text
}

fn Report.label(self, at: Int) -> Str { @history.releases[at].label }

fn Report.fix_row(self, fix: Str) -> Text {
  if @descriptions.get(fix) is some(description) { "  {fix}  {description}\n" } else { "  {fix}\n" }
}

// Ends a heading, with a colon if a list follows.
fn count_of_fixes(count: Int) -> Text {
  if count == 0 { "no fixes." } else { "{count.with_noun("fix", "fixes")}:" }
}
