// Works out which fixes a release has.
import ./changelog { Action, Release }
import ./fix_rules { applies, has_fix, has_row }
import ./history { History }
import ./lineage { descends }
import ./listing

// Returns a release's fixes, with the most recently applied first.
pub fn fixes_in(history: History, at: Int) -> Set<Text> {
  require history.has_release(at)
  claim every fix: Text { result.has(fix) == has_fix(history.releases, at, fix) }

  listing.fixes_of(history.releases, history.bases, history.brought, at).present
}

spec fn mentions(releases: [Release], at: Int, fix: Str) -> Bool {
  applies(releases, at, fix) or 0 <= at < releases.size and has_row(releases[at], :revert, fix)
}

// Returns the nearest release that applies or reverts a fix, going back from `at` itself.
pub fn last_mention(history: History, at: Int, fix: Str) -> Int? {
  require history.has_release(at)
  claim has_fix(history.releases, at, fix)
    == (result is some(found) and applies(history.releases, found, fix))

  // What's found is in the release's own past, and nothing there mentions the fix after it.
  claim if result is some(found) {
    descends(history.releases, at, found) and mentions(history.releases, found, fix)
  }

  claim every other in 0..=at {
    if descends(history.releases, at, other) and mentions(history.releases, other, fix) {
      result is some(found) and descends(history.releases, found, other)
    }
  }

  // Nobody is told that a fix was never carried into a release whose past had it.
  claim if result is none {
    every other in 0..=at {
      if descends(history.releases, at, other) { not has_fix(history.releases, other, fix) }
    }
  }

  var current = at
  while not history.releases[current].changes.has(fix) and not history.brought[current].has(fix) {
    invariant has_fix(history.releases, current, fix) == has_fix(history.releases, at, fix)
    invariant every other in 0..=current {
      descends(history.releases, at, other) == descends(history.releases, current, other)
    }

    invariant every other in current + 1..=at {
      if descends(history.releases, at, other) {
        not mentions(history.releases, other, fix)
          and has_fix(history.releases, other, fix) == has_fix(history.releases, at, fix)
      }
    }

    current = try history.bases[current]
  }

  current
}

pub fn does_have_fix(history: History, at: Int, fix: Str) -> Bool {
  require history.has_release(at)
  claim result == has_fix(history.releases, at, fix)

  found = last_mention(history, at, fix) else return false
  history.releases[found].changes.get(fix)?.action != Action.revert
}

// Whether these are exactly the fixes that some release lower than `end` has.
pub spec fn are_fixes_below(history: History, end: Int, fixes: Set<Text>) -> Bool {
  every fix: Text {
    fixes.has(fix) == any at in 0..end { has_fix(history.releases, at, fix) }
  }
}

// Returns the fixes that any release below `end` has.
pub fn fixes_below(history: History, end: Int) -> Set<Text> {
  require history.has_release(end)
  claim are_fixes_below(history, end, result)

  var fixes = Set<Text>()
  for at in 0..end { add_fixes_of(history, at, edit fixes) }

  fixes
}

// Adds a release's fixes to those of all the lower releases, which have any that it includes.
pub fn add_fixes_of(history: History, at: Int, edit fixes: Set<Text>) {
  require history.has_release(at)
  proved require are_fixes_below(history, at, fixes)
  claim are_fixes_below(history, at + 1, fixes)

  // A fix that no lower release has can only come from the release's own row.
  prove every fix: Text {
    if not fixes.has(fix) {
      has_fix(history.releases, at, fix) == has_row(history.releases[at], :fix, fix)
    }
  }

  for fix, change in history.releases[at].changes {
    if change.action is :fix { fixes.add(fix) }
  }
}

// Says of each release below `end` whether it has a fix. One pass is enough, since a base comes
// before whatever is built on it.
pub fn holders_below(history: History, end: Int, fix: Str) -> List<Bool> {
  require history.has_release(end)
  claim result.size == end
    and every at in 0..end { result[at] == has_fix(history.releases, at, fix) }

  var holders = List.filled(end, false)
  for at in 0..end {
    holders[at] = if history.releases[at].changes.get(fix) is some(change) {
      change.action is :fix
    } else {
      history.bases[at] is some(base) and holders[base]
        or history.is_any_brought and history.brought[at].has(fix)
    }
  }

  holders
}
