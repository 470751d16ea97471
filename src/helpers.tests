// Ways for the modules' tests to read a changelog.
import ./changelog
import ./history { History }
import ./reverts
import ./waivers

// Reads a changelog and checks it, as every command does.
pub fn load(text: Str) -> History {
  history = History.new(changelog.parse(text))
  reverts.check_reverts(history)
  waivers.check_waivers(history)
  history
}

// Returns what `answer` says of a changelog, or else its mistake, as "LINE NUMBER: MESSAGE".
pub fn answer_or_refusal(text: Str, answer: fn(History) -> Text) -> Text {
  history = load(text) catch mistake { return "{mistake.line_number}: {mistake.message}" }
  answer(history)
}

pub fn refusal(text: Str) -> Text { answer_or_refusal(text, _ => "accepted") }

// Lists the releases in order, each as LABEL<BASE, or says why they're refused.
pub fn links(rows: [Str]) -> Text { answer_or_refusal(rows.join("\n"), links_in) }

fn links_in(history: History) -> Text {
  var found = List<Text>()
  for at, release in history.releases {
    base = if history.bases[at] is some(index) { "<{history.releases[index].label}" } else { "" }
    found.push("{release.label}{base}")
  }

  found.join(" ")
}

pub fn position(history: History, label: Str) -> Int {
  history.find(label) else panic("the test's changelog has that release")
}
