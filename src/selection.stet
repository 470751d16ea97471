// Chooses the releases that a command looks at: those that are named, or else its default ones.
import ./history { History }
import ./lineage

// Why there's nothing to answer about, though the changelog has no mistake.
pub data Refusal { message: Text }

pub fn find_release(history: History, label: Str) -> Int {
  claim succeeds == history.releases.any(release => release.label == label)
  claim if succeeds {
    history.has_release(result) and history.releases[result].label == label
  }

  history.find(label) else fail Refusal { message: "the changelog has no release {label}" }
}

spec fn is_named(history: History, labels: [Text], at: Int) -> Bool {
  any label in labels { history.find(label) == at }
}

spec fn are_all_known(history: History, labels: [Text]) -> Bool {
  every label in labels { history.find(label) is not none }
}

pub spec fn is_chosen_for_missing(history: History, labels: [Text], all: Bool, at: Int) -> Bool {
  if all { return history.has_release(at) }
  if labels.is_empty() { is_current_or_planned(history, at) } else { is_named(history, labels, at) }
}

pub fn for_missing(history: History, labels: [Text], all: Bool) -> List<Int> {
  proved require not all or labels.is_empty()
  claim succeeds == are_all_known(history, labels)
  claim if succeeds {
    every at: Int {
      result.has(at) == is_chosen_for_missing(history, labels, all, at)
    }
  }

  if all { return List.filled_by(history.releases.size, at => at) }
  if labels.is_empty() { return current_and_planned(history) }
  labels.map(label => find_release(history, label))
}

pub spec fn is_chosen_for_check(history: History, labels: [Text], at: Int) -> Bool {
  if labels.is_empty() { is_checked_by_default(history, at) } else { is_named(history, labels, at) }
}

pub fn for_check(history: History, labels: [Text]) -> List<Int> {
  claim succeeds
    == if labels.is_empty() {
      any at in 0..history.releases.size { is_checked_by_default(history, at) }
    } else {
      are_all_known(history, labels)
    }

  // Nobody gets a pass from a check of nothing.
  claim if succeeds { not result.is_empty() }
  claim if succeeds {
    every at: Int { result.has(at) == is_chosen_for_check(history, labels, at) }
  }

  if not labels.is_empty() { return labels.map(label => find_release(history, label)) }

  newest = checked_by_default(history)
  if newest.is_empty() {
    fail Refusal { message: "every release is on a retired line; name the releases to check" }
  }

  newest
}

// Whether no higher release is on the same line.
spec fn is_newest(history: History, at: Int) -> Bool {
  0 <= at < history.releases.size and every higher in at + 1..history.releases.size {
    history.releases[higher].line.name != history.releases[at].line.name
  }
}

// Returns the last release of each line, which is where its users will upgrade to.
fn newest_of_each_line(history: History) -> List<Int> {
  claim every at in result { is_newest(history, at) }
  claim every at in 0..history.releases.size {
    if is_newest(history, at) { result.has(at) }
  }

  claim every index in 1..result.size { result[index - 1] < result[index] }

  // No line goes unchecked.
  claim every release in history.releases {
    any at in result { history.releases[at].line.name == release.line.name }
  }

  var newest = Map<Text, Int>()
  for at, release in history.releases {
    invariant every done in 0..at {
      newest.get(history.releases[done].line.name) is some(last) and done <= last
    }

    invariant every line, last in newest {
      0 <= last < at and history.releases[last].line.name == line
    }

    newest[release.line.name] = at
  }

  newest.values().sorted()
}

// Whether a release is unreleased, or is the newest of its line that has come out.
spec fn is_current_or_planned(history: History, at: Int) -> Bool {
  if not 0 <= at < history.releases.size { return false }
  history.releases[at].stamp is :unreleased or every higher in at + 1..history.releases.size {
    history.releases[higher].line.name != history.releases[at].line.name
      or history.releases[higher].stamp is :unreleased
  }
}

// Returns each line's newest dated release as well as any unreleased one, so that a plan doesn't
// hide what users lose today.
fn current_and_planned(history: History) -> List<Int> {
  claim every at: Int { result.has(at) == is_current_or_planned(history, at) }
  claim result.is_sorted()

  newest = newest_of_each_line(history)
  before_plans = newest.filter_map(at => release_before_plan(history, at))
  prove every last in newest {
    every at in 0..history.releases.size {
      if history.releases[at].line.name == history.releases[last].line.name {
        is_current_or_planned(history, at)
          == (at == last
            or history.releases[last].stamp is :unreleased and history.bases[last] == at)
      }
    }
  } by {
    the_newest_or_its_base_is_current(history, last, at)
  }

  prove every at in before_plans { is_current_or_planned(history, at) }

  (newest + before_plans).sorted()
}

proof fn the_newest_or_its_base_is_current(history: History, newest: Int, at: Int) {
  require is_newest(history, newest), history.has_release(at)
  require history.releases[at].line.name == history.releases[newest].line.name
  claim is_current_or_planned(history, at)
    == (at == newest
      or history.releases[newest].stamp is :unreleased and history.bases[newest] == at)

  if at != newest and history.bases[newest] is some(base) {
    lineage.only_the_newest_is_unreleased(history.releases, at, newest)
  }
}

// Returns the release before `at` in its line, if `at` is unreleased.
fn release_before_plan(history: History, at: Int) -> Int? {
  require history.has_release(at)

  release = history.releases[at]
  base = try history.bases[at]
  is_in_line = history.releases[base].line.name == release.line.name
  if release.stamp is :unreleased and is_in_line { base } else { none }
}

spec fn is_checked_by_default(history: History, at: Int) -> Bool {
  is_newest(history, at) and not history.releases[at].line.is_retired
}

// Returns the newest release, dated or not, of each line that isn't retired.
fn checked_by_default(history: History) -> List<Int> {
  claim every at: Int { result.has(at) == is_checked_by_default(history, at) }
  claim result.is_sorted()

  // No maintained line goes unchecked.
  claim every release in history.releases {
    (any at in result { history.releases[at].line.name == release.line.name })
      or any other in history.releases {
        other.line.name == release.line.name and other.line.is_retired
      }
  }

  newest_of_each_line(history).filter(at => not history.releases[at].line.is_retired)
}
