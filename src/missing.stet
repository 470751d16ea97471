// Finds the upgrades that take a fix away.
import ./contents
import ./fix_rules { has_fix }
import ./history { History }
import ./lineage

// Returns each fix that `destination` lacks and a lower release has. Its value says, for each lower
// release, whether that one has it.
pub fn fixes_missing_from(history: History, destination: Int) -> Map<Text, List<Bool>> {
  require history.has_release(destination)

  // No loss goes unreported.
  claim every fix: Text {
    every start in 0..destination {
      if has_fix(history.releases, start, fix) and not has_fix(history.releases, destination, fix) {
        result.has(fix)
      }
    }
  }

  // Each report is true, and names exactly the releases that would lose the fix.
  claim every fix, holders in result {
    not has_fix(history.releases, destination, fix)
      and holders.has(true)
      and holders.size == destination
      and every start in 0..destination { holders[start] == has_fix(history.releases, start, fix) }
  }

  present = contents.fixes_in(history, destination)
  var missing = Map<Text, List<Bool>>()
  for fix in applied_below(history, destination) {
    if not present.has(fix) { missing[fix] = holders_below(history, destination, fix) }
  }

  missing
}

// Whether no higher release is on the same line.
pub spec fn is_newest(history: History, at: Int) -> Bool {
  0 <= at < history.releases.size and every higher in at + 1..history.releases.size {
    history.releases[higher].line.name != history.releases[at].line.name
  }
}

// Returns the last release of each line, which is where its users will upgrade to.
pub fn newest_of_each_line(history: History) -> List<Int> {
  claim every at in result { is_newest(history, at) }
  claim every at in 0..history.releases.size {
    if is_newest(history, at) { result.has(at) }
  }

  claim every index in 1..result.size { result[index - 1] < result[index] }

  // No line goes unchecked.
  claim every release in history.releases {
    any at in result { history.releases[at].line.name == release.line.name }
  }

  var newest = Map<Text, Int>()
  for at, release in history.releases {
    invariant every done in 0..at {
      newest.get(history.releases[done].line.name) is some(last) and done <= last
    }

    invariant every line, last in newest {
      0 <= last < at and history.releases[last].line.name == line
    }

    newest[release.line.name] = at
  }

  newest.values().sorted()
}

// Whether a release is unreleased, or is the newest of its line that has come out.
pub spec fn is_current_or_planned(history: History, at: Int) -> Bool {
  if not 0 <= at < history.releases.size { return false }
  history.releases[at].stamp is :unreleased or every higher in at + 1..history.releases.size {
    history.releases[higher].line.name != history.releases[at].line.name
      or history.releases[higher].stamp is :unreleased
  }
}

// Returns each line's newest dated release as well as any unreleased one, so that a plan doesn't
// hide what users lose today.
pub fn current_and_planned(history: History) -> List<Int> {
  claim every at: Int { result.has(at) == is_current_or_planned(history, at) }
  claim result.is_sorted()

  newest = newest_of_each_line(history)
  before_plans = newest.filter_map(at => release_before_plan(history, at))
  prove every last in newest {
    every at in 0..history.releases.size {
      if history.releases[at].line.name == history.releases[last].line.name {
        is_current_or_planned(history, at)
          == (at == last
            or history.releases[last].stamp is :unreleased and history.bases[last] == at)
      }
    }
  } by {
    the_newest_or_its_base_is_current(history, last, at)
  }

  prove every at in newest { is_current_or_planned(history, at) }
  prove every at in before_plans { is_current_or_planned(history, at) }
  prove every at in 0..history.releases.size {
    if is_current_or_planned(history, at) { newest.has(at) or before_plans.has(at) }
  }

  (newest + before_plans).sorted()
}

proof fn the_newest_or_its_base_is_current(history: History, newest: Int, at: Int) {
  require is_newest(history, newest), history.has_release(at)
  require history.releases[at].line.name == history.releases[newest].line.name
  claim is_current_or_planned(history, at)
    == (at == newest
      or history.releases[newest].stamp is :unreleased and history.bases[newest] == at)

  if at != newest and history.bases[newest] is some(base) {
    lineage.only_the_newest_is_unreleased(history.releases, at, newest)
  }
}

// Returns the release before `at` in its line, if `at` is unreleased.
fn release_before_plan(history: History, at: Int) -> Int? {
  require history.has_release(at)

  release = history.releases[at]
  base = try history.bases[at]
  is_in_line = history.releases[base].line.name == release.line.name
  if release.stamp is :unreleased and is_in_line { base } else { none }
}

// Whether these are exactly the fixes that some release lower than `end` has.
pub spec fn are_held_below(history: History, end: Int, fixes: Set<Text>) -> Bool {
  every fix: Text {
    fixes.has(fix) == any at in 0..end { has_fix(history.releases, at, fix) }
  }
}

fn applied_below(history: History, end: Int) -> Set<Text> {
  require history.has_release(end)
  claim are_held_below(history, end, result)

  var applied = Set<Text>()
  for at in 0..end { add_applied(history, at, edit applied) }

  applied
}

// Adds a release's fixes to those of all the lower releases, which have any that it includes.
pub fn add_applied(history: History, at: Int, edit applied: Set<Text>) {
  require history.has_release(at)
  proved require are_held_below(history, at, applied)
  claim are_held_below(history, at + 1, applied)

  // A fix that no lower release has can only come from the release's own row.
  prove every fix: Text {
    if not applied.has(fix) {
      has_fix(history.releases, at, fix)
        == (history.releases[at].changes.get(fix) is some(change) and change.action is :fix)
    }
  }

  for fix, change in history.releases[at].changes {
    if change.action is :fix { applied.add(fix) }
  }
}

// One pass is enough, since a base comes before whatever is built on it.
pub fn holders_below(history: History, end: Int, fix: Str) -> List<Bool> {
  require history.has_release(end)

  claim result.size == end
    and every at in 0..end { result[at] == has_fix(history.releases, at, fix) }

  var holders = List.filled(end, false)
  for at in 0..end {
    holders[at] = if history.releases[at].changes.get(fix) is some(change) {
      change.action is :fix
    } else {
      history.bases[at] is some(base) and holders[base]
        or history.is_any_brought and history.brought[at].has(fix)
    }
  }

  holders
}
