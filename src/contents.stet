// Works out which fixes a release contains.
import ./changelog { Action }
import ./history { History }
import ./holdings
import ./lineage { descends }
import ./mistakes

spec fn does(history: History, at: Int, action: Action, fix: Str) -> Bool {
  0 <= at < history.releases.size
    and history.releases[at].changes.get(fix) is some(change)
    and change.action == action
}

spec fn includes(history: History, at: Int, named: Int) -> Bool {
  holdings.includes(history.releases, at, named)
}

spec fn stands_reverted(history: History, at: Int, fix: Str) -> Bool {
  holdings.stands_reverted(history.releases, history.bases, at, fix)
}

// An `include` row stands for a `fix` row for each of the named release's fixes that isn't
// inherited, and doesn't stand reverted.
spec fn applies(history: History, at: Int, fix: Str) -> Bool {
  if does(history, at, :fix, fix) { return true }
  if not 0 <= at < history.releases.size or stands_reverted(history, at, fix) { return false }
  if history.bases[at] is some(base) and contains(history, base, fix) { return false }
  any named in 0..at {
    includes(history, at, named) and contains(history, named, fix)
  }
}

spec fn mentions(history: History, at: Int, fix: Str) -> Bool {
  applies(history, at, fix) or does(history, at, :revert, fix)
}

pub spec fn contains(history: History, at: Int, fix: Str) -> Bool {
  holdings.holds(history.releases, history.bases, at, fix)
}

// Whether some upgrade to a release takes a fix away.
pub spec fn takes_away(history: History, at: Int, fix: Str) -> Bool {
  not contains(history, at, fix) and any start in 0..at { contains(history, start, fix) }
}

pub proof fn a_higher_version_is_no_proof(history: History, at: Int, fix: Str) {
  require every other in 0..=at {
    if descends(history.releases, at, other) { not applies(history, other, fix) }
  }

  claim not contains(history, at, fix)
  decreases max(at, 0)

  if 0 <= at < history.releases.size and history.bases[at] is some(base) {
    a_higher_version_is_no_proof(history, base, fix)
  }
}

// Only a `fix` row brings it back, whatever is included.
pub proof fn a_reverted_fix_stays_absent(history: History, reverter: Int, at: Int, fix: Str) {
  require does(history, reverter, :revert, fix), descends(history.releases, at, reverter)
  require every other in reverter + 1..=at {
    if descends(history.releases, at, other) { not does(history, other, :fix, fix) }
  }

  claim not contains(history, at, fix)
  claim stands_reverted(history, at, fix)
  decreases max(at, 0)

  if at != reverter and history.bases[at] is some(base) {
    a_reverted_fix_stays_absent(history, reverter, base, fix)
  }
}

// Only a revert in its own past keeps an included fix out of a release.
pub proof fn an_include_brings_every_fix(history: History, at: Int, named: Int, fix: Str) {
  require includes(history, at, named), contains(history, named, fix)
  claim contains(history, at, fix) == not stands_reverted(history, at, fix)
}

// Whether the releases up to `last` make the same changes on the same bases.
spec fn change_alike(one: History, other: History, last: Int, fix: Str) -> Bool {
  one.bases == other.bases and every release in 0..=last {
    every action: Action {
      does(one, release, action, fix) == does(other, release, action, fix)
    }
  }
}

spec fn include_alike(one: History, other: History, last: Int) -> Bool {
  every release in 0..=last {
    every named in 0..release {
      includes(one, release, named) == includes(other, release, named)
    }
  }
}

proof fn the_same_rows_revert_alike(one: History, other: History, at: Int, fix: Str) {
  require change_alike(one, other, at, fix)
  claim stands_reverted(one, at, fix) == stands_reverted(other, at, fix)
  decreases max(at, 0)

  if one.has_release(at) and one.bases[at] is some(base) {
    the_same_rows_revert_alike(one, other, base, fix)
  }
}

// Adding `include` rows, anywhere, leaves every release with all the fixes that it had.
pub proof fn an_include_takes_no_fix_away(before: History, after: History, at: Int, fix: Str) {
  require change_alike(before, after, at, fix)
  require every release in 0..=at {
    every named in 0..release {
      if includes(before, release, named) { includes(after, release, named) }
    }
  }

  claim if contains(before, at, fix) { contains(after, at, fix) }
  decreases max(at, 0)

  the_same_rows_revert_alike(before, after, at, fix)
  prove every lower in 0..at {
    if contains(before, lower, fix) { contains(after, lower, fix) }
  } by {
    an_include_takes_no_fix_away(before, after, lower, fix)
  }
}

// Adding `include` rows for releases that lack a fix gives that fix to no release.
pub proof fn an_include_invents_no_fix(before: History, after: History, at: Int, fix: Str) {
  require change_alike(before, after, at, fix)
  require every release in 0..=at {
    every named in 0..release {
      if includes(after, release, named) {
        includes(before, release, named) or not contains(before, named, fix)
      }
    }
  }

  claim if contains(after, at, fix) { contains(before, at, fix) }
  decreases max(at, 0)

  the_same_rows_revert_alike(before, after, at, fix)
  prove every lower in 0..at {
    if contains(after, lower, fix) { contains(before, lower, fix) }
  } by {
    an_include_invents_no_fix(before, after, lower, fix)
  }
}

// Two histories whose releases have the same changes, bases and includes have the same fixes,
// whatever each of them waives.
pub proof fn waivers_change_no_fixes(one: History, other: History, at: Int, fix: Str) {
  require change_alike(one, other, at, fix)
  require include_alike(one, other, at)
  claim contains(one, at, fix) == contains(other, at, fix)

  // This shows that `other` has each fix of `one`.
  an_include_takes_no_fix_away(one, other, at, fix)

  // And this shows that it has no more.
  an_include_invents_no_fix(one, other, at, fix)
}

// Returns a release's fixes, with the most recently applied first.
pub fn fixes_in(history: History, at: Int) -> Set<Text> {
  require history.has_release(at)
  claim every fix: Text { result.has(fix) == contains(history, at, fix) }

  holdings.list(history.releases, history.bases, history.brought, at).present
}

// Returns the nearest release that applies or reverts a fix, going back from `at` itself.
pub fn last_mention(history: History, at: Int, fix: Str) -> Int? {
  require history.has_release(at)
  claim contains(history, at, fix) == (result is some(found) and applies(history, found, fix))

  // What's found is in the release's own past, and nothing there mentions the fix after it.
  claim if result is some(found) {
    descends(history.releases, at, found) and mentions(history, found, fix)
  }

  claim every other in 0..=at {
    if descends(history.releases, at, other) and mentions(history, other, fix) {
      result is some(found) and descends(history.releases, found, other)
    }
  }

  // Nobody is told that a fix was never carried into a release whose past had it.
  claim if result is none {
    every other in 0..=at {
      if descends(history.releases, at, other) { not contains(history, other, fix) }
    }
  }

  var current = at
  while not history.releases[current].changes.has(fix) and not history.brought[current].has(fix) {
    invariant contains(history, current, fix) == contains(history, at, fix)
    invariant every other in 0..=current {
      descends(history.releases, at, other) == descends(history.releases, current, other)
    }

    invariant every other in current + 1..=at {
      if descends(history.releases, at, other) {
        not mentions(history, other, fix)
          and contains(history, other, fix) == contains(history, at, fix)
      }
    }

    current = try history.bases[current]
  }

  current
}

// Whether a release inherits a fix, or includes it and has no earlier revert that keeps it out.
spec fn receives(history: History, at: Int, fix: Str) -> Bool {
  require history.has_release(at)

  if history.bases[at] is some(base) {
    if contains(history, base, fix) { return true }
    if stands_reverted(history, base, fix) { return false }
  }

  any named in 0..at {
    includes(history, at, named) and contains(history, named, fix)
  }
}

// A revert is idle if it has nothing to undo.
spec fn is_idle_revert(history: History, at: Int, fix: Str) -> Bool {
  does(history, at, :revert, fix) and not receives(history, at, fix)
}

// `without` is the same history, but for the revert's row.
pub proof fn a_revert_is_allowed_if_it_matters(
  history: History,
  without: History,
  at: Int,
  fix: Str,
) {
  require does(history, at, :revert, fix), change_alike(history, without, at - 1, fix)
  require not without.releases[at].changes.has(fix), include_alike(history, without, at)
  claim is_idle_revert(history, at, fix) == not contains(without, at, fix)

  prove every lower in 0..at {
    contains(history, lower, fix) == contains(without, lower, fix)
  } by {
    waivers_change_no_fixes(history, without, lower, fix)
  }

  if history.bases[at] is some(base) { the_same_rows_revert_alike(history, without, base, fix) }
}

pub spec fn has_idle_revert(history: History) -> Bool {
  any at in 0..history.releases.size {
    any fix: Text { is_idle_revert(history, at, fix) }
  }
}

// Refuses a revert that has nothing to undo. Its id is probably misspelled, and the fix that it
// meant would go on being counted.
pub fn check_reverts(history: History) {
  claim fails == has_idle_revert(history)

  for at, release in history.releases {
    for fix, change in release.changes {
      if change.action is :revert and not is_received(history, at, fix) {
        fail mistakes.idle_revert(release, fix, change)
      }
    }
  }
}

fn is_received(history: History, at: Int, fix: Str) -> Bool {
  require history.has_release(at)
  claim result == receives(history, at, fix)

  history.brought[at].has(fix) or history.bases[at] is some(base) and has_fix(history, base, fix)
}

pub fn has_fix(history: History, at: Int, fix: Str) -> Bool {
  require history.has_release(at)
  claim result == contains(history, at, fix)

  found = last_mention(history, at, fix) else return false
  history.releases[found].changes.get(fix)?.action != Action.revert
}
