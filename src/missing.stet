// Finds the upgrades that take a fix away.
import ./contents
import ./fix_rules { has_fix }
import ./history { History }
import ./lineage

// Returns each fix that `destination` lacks and a lower release has. Its value says, for each lower
// release, whether that one has it.
pub fn fixes_missing_from(history: History, destination: Int) -> Map<Text, List<Bool>> {
  require history.has_release(destination)

  // No loss goes unreported.
  claim every fix: Text {
    every start in 0..destination {
      if has_fix(history.releases, start, fix) and not has_fix(history.releases, destination, fix) {
        result.has(fix)
      }
    }
  }

  // Each report is true, and names exactly the releases that would lose the fix.
  claim every fix, holders in result {
    not has_fix(history.releases, destination, fix)
      and holders.has(true)
      and holders.size == destination
      and every start in 0..destination { holders[start] == has_fix(history.releases, start, fix) }
  }

  present = contents.fixes_in(history, destination)
  var missing = Map<Text, List<Bool>>()
  for fix in contents.fixes_below(history, destination) {
    if not present.has(fix) {
      missing[fix] = contents.holders_below(history, destination, fix)
    }
  }

  missing
}

// Whether no higher release is on the same line.
pub spec fn is_newest(history: History, at: Int) -> Bool {
  0 <= at < history.releases.size and every higher in at + 1..history.releases.size {
    history.releases[higher].line.name != history.releases[at].line.name
  }
}

// Returns the last release of each line, which is where its users will upgrade to.
pub fn newest_of_each_line(history: History) -> List<Int> {
  claim every at in result { is_newest(history, at) }
  claim every at in 0..history.releases.size {
    if is_newest(history, at) { result.has(at) }
  }

  claim every index in 1..result.size { result[index - 1] < result[index] }

  // No line goes unchecked.
  claim every release in history.releases {
    any at in result { history.releases[at].line.name == release.line.name }
  }

  var newest = Map<Text, Int>()
  for at, release in history.releases {
    invariant every done in 0..at {
      newest.get(history.releases[done].line.name) is some(last) and done <= last
    }

    invariant every line, last in newest {
      0 <= last < at and history.releases[last].line.name == line
    }

    newest[release.line.name] = at
  }

  newest.values().sorted()
}

// Whether a release is unreleased, or is the newest of its line that has come out.
pub spec fn is_current_or_planned(history: History, at: Int) -> Bool {
  if not 0 <= at < history.releases.size { return false }
  history.releases[at].stamp is :unreleased or every higher in at + 1..history.releases.size {
    history.releases[higher].line.name != history.releases[at].line.name
      or history.releases[higher].stamp is :unreleased
  }
}

// Returns each line's newest dated release as well as any unreleased one, so that a plan doesn't
// hide what users lose today.
pub fn current_and_planned(history: History) -> List<Int> {
  claim every at: Int { result.has(at) == is_current_or_planned(history, at) }
  claim result.is_sorted()

  newest = newest_of_each_line(history)
  before_plans = newest.filter_map(at => release_before_plan(history, at))
  prove every last in newest {
    every at in 0..history.releases.size {
      if history.releases[at].line.name == history.releases[last].line.name {
        is_current_or_planned(history, at)
          == (at == last
            or history.releases[last].stamp is :unreleased and history.bases[last] == at)
      }
    }
  } by {
    the_newest_or_its_base_is_current(history, last, at)
  }

  prove every at in newest { is_current_or_planned(history, at) }
  prove every at in before_plans { is_current_or_planned(history, at) }
  prove every at in 0..history.releases.size {
    if is_current_or_planned(history, at) { newest.has(at) or before_plans.has(at) }
  }

  (newest + before_plans).sorted()
}

proof fn the_newest_or_its_base_is_current(history: History, newest: Int, at: Int) {
  require is_newest(history, newest), history.has_release(at)
  require history.releases[at].line.name == history.releases[newest].line.name
  claim is_current_or_planned(history, at)
    == (at == newest
      or history.releases[newest].stamp is :unreleased and history.bases[newest] == at)

  if at != newest and history.bases[newest] is some(base) {
    lineage.only_the_newest_is_unreleased(history.releases, at, newest)
  }
}

// Returns the release before `at` in its line, if `at` is unreleased.
fn release_before_plan(history: History, at: Int) -> Int? {
  require history.has_release(at)

  release = history.releases[at]
  base = try history.bases[at]
  is_in_line = history.releases[base].line.name == release.line.name
  if release.stamp is :unreleased and is_in_line { base } else { none }
}
