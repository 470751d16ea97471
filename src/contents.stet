// Works out which fixes a release has, and refuses a revert that has nothing to undo.
import ./changelog { Action, Release }
import ./fix_rules { applies, has_fix, has_row, is_idle_revert, receives }
import ./history { History }
import ./lineage { descends }
import ./listing
import ./mistakes

// Returns a release's fixes, with the most recently applied first.
pub fn fixes_in(history: History, at: Int) -> Set<Text> {
  require history.has_release(at)
  claim every fix: Text { result.has(fix) == has_fix(history.releases, at, fix) }

  listing.fixes_of(history.releases, history.bases, history.brought, at).present
}

spec fn mentions(releases: [Release], at: Int, fix: Str) -> Bool {
  applies(releases, at, fix) or 0 <= at < releases.size and has_row(releases[at], :revert, fix)
}

// Returns the nearest release that applies or reverts a fix, going back from `at` itself.
pub fn last_mention(history: History, at: Int, fix: Str) -> Int? {
  require history.has_release(at)
  claim has_fix(history.releases, at, fix)
    == (result is some(found) and applies(history.releases, found, fix))

  // What's found is in the release's own past, and nothing there mentions the fix after it.
  claim if result is some(found) {
    descends(history.releases, at, found) and mentions(history.releases, found, fix)
  }

  claim every other in 0..=at {
    if descends(history.releases, at, other) and mentions(history.releases, other, fix) {
      result is some(found) and descends(history.releases, found, other)
    }
  }

  // Nobody is told that a fix was never carried into a release whose past had it.
  claim if result is none {
    every other in 0..=at {
      if descends(history.releases, at, other) { not has_fix(history.releases, other, fix) }
    }
  }

  var current = at
  while not history.releases[current].changes.has(fix) and not history.brought[current].has(fix) {
    invariant has_fix(history.releases, current, fix) == has_fix(history.releases, at, fix)
    invariant every other in 0..=current {
      descends(history.releases, at, other) == descends(history.releases, current, other)
    }

    invariant every other in current + 1..=at {
      if descends(history.releases, at, other) {
        not mentions(history.releases, other, fix)
          and has_fix(history.releases, other, fix) == has_fix(history.releases, at, fix)
      }
    }

    current = try history.bases[current]
  }

  current
}

pub spec fn has_idle_revert(history: History) -> Bool {
  any at in 0..history.releases.size {
    any fix: Text { is_idle_revert(history.releases, at, fix) }
  }
}

// Refuses a revert that has nothing to undo. Its id is probably misspelled, and the fix that it
// meant would go on being counted.
pub fn check_reverts(history: History) {
  claim fails == has_idle_revert(history)

  for at, release in history.releases {
    for fix, change in release.changes {
      if change.action is :revert and not does_receive(history, at, fix) {
        fail mistakes.idle_revert(release, fix, change)
      }
    }
  }
}

fn does_receive(history: History, at: Int, fix: Str) -> Bool {
  require history.has_release(at)
  claim result == receives(history.releases, at, fix)

  history.brought[at].has(fix)
    or history.bases[at] is some(base) and does_have_fix(history, base, fix)
}

pub fn does_have_fix(history: History, at: Int, fix: Str) -> Bool {
  require history.has_release(at)
  claim result == has_fix(history.releases, at, fix)

  found = last_mention(history, at, fix) else return false
  history.releases[found].changes.get(fix)?.action != Action.revert
}
