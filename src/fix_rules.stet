// Defines which fixes a release has, and proves what follows from that. The code in listing.stet
// and contents.stet is held to these definitions. Releases are in version order here.
import ./changelog { Action, Include, Release }
import ./lineage { declared_base, descends }

pub spec fn has_row(release: Release, action: Action, fix: Str) -> Bool {
  release.changes.get(fix) is some(change) and change.action == action
}

pub spec fn names(rows: [Include], release: Release) -> Bool {
  any include in rows { include.label == release.label }
}

// Whether the release `at` has an `include` row for the lower release `named`.
spec fn includes(releases: [Release], at: Int, named: Int) -> Bool {
  0 <= named < at < releases.size and names(releases[at].includes, releases[named])
}

// Whether the nearest `fix` or `revert` row for a fix, going back from `at` itself, is a revert.
pub spec fn stands_reverted(releases: [Release], at: Int, fix: Str) -> Bool {
  decreases max(at, 0)

  if not 0 <= at < releases.size { return false }
  if releases[at].changes.get(fix) is some(change) { return change.action is :revert }
  declared_base(releases, at) is some(base) and stands_reverted(releases, base, fix)
}

// A release's own row for a fix decides whether it has it. With no row, it has what it receives.
pub spec fn has_fix(releases: [Release], at: Int, fix: Str) -> Bool {
  claim if result { not stands_reverted(releases, at, fix) }
  decreases 2 * max(at, 0) + 1

  if not 0 <= at < releases.size { return false }
  if releases[at].changes.get(fix) is some(change) { return change.action is :fix }
  receives(releases, at, fix)
}

// A release receives the fixes that it inherits or includes, unless its base leaves them reverted.
pub spec fn receives(releases: [Release], at: Int, fix: Str) -> Bool {
  decreases 2 * max(at, 0)

  if declared_base(releases, at) is some(base) {
    if stands_reverted(releases, base, fix) { return false }
    if has_fix(releases, base, fix) { return true }
  }

  any named in 0..at {
    includes(releases, at, named) and has_fix(releases, named, fix)
  }
}

// Whether a release receives a fix only through its `include` rows. It may still revert that fix.
pub spec fn is_brought(releases: [Release], at: Int, fix: Str) -> Bool {
  receives(releases, at, fix)
    and not (declared_base(releases, at) is some(base) and has_fix(releases, base, fix))
}

// Whether a release has a fix by its own doing: by a `fix` row, or by an `include` that brings it.
pub spec fn applies(releases: [Release], at: Int, fix: Str) -> Bool {
  has_fix(releases, at, fix) and (has_row(releases[at], :fix, fix) or is_brought(releases, at, fix))
}

// Whether some upgrade to a release takes a fix away.
pub spec fn takes_away(releases: [Release], at: Int, fix: Str) -> Bool {
  not has_fix(releases, at, fix) and any start in 0..at { has_fix(releases, start, fix) }
}

pub proof fn a_higher_version_is_no_proof(releases: [Release], at: Int, fix: Str) {
  require every other in 0..=at {
    if descends(releases, at, other) { not applies(releases, other, fix) }
  }

  claim not has_fix(releases, at, fix)
  decreases max(at, 0)

  if declared_base(releases, at) is some(base) { a_higher_version_is_no_proof(releases, base, fix) }
}

// Only a `fix` row brings it back, whatever is included.
pub proof fn a_reverted_fix_stays_absent(releases: [Release], reverter: Int, at: Int, fix: Str) {
  require descends(releases, at, reverter), has_row(releases[reverter], :revert, fix)
  require every other in reverter + 1..=at {
    if descends(releases, at, other) { not has_row(releases[other], :fix, fix) }
  }

  claim not has_fix(releases, at, fix)
  claim stands_reverted(releases, at, fix)
  decreases max(at, 0)

  if at != reverter and declared_base(releases, at) is some(base) {
    a_reverted_fix_stays_absent(releases, reverter, base, fix)
  }
}

// Only a revert in its own past keeps an included fix out of a release.
pub proof fn an_include_brings_every_fix(releases: [Release], at: Int, named: Int, fix: Str) {
  require includes(releases, at, named), has_fix(releases, named, fix)
  claim has_fix(releases, at, fix) == not stands_reverted(releases, at, fix)
}

// Whether two changelogs have the same bases, and the same rows for a fix up to the release `last`.
spec fn change_alike(one: [Release], other: [Release], last: Int, fix: Str) -> Bool {
  one.size == other.size and every at in 0..one.size {
    declared_base(one, at) == declared_base(other, at)
      and (at > last or every action: Action {
        has_row(one[at], action, fix) == has_row(other[at], action, fix)
      })
  }
}

spec fn include_alike(one: [Release], other: [Release], last: Int) -> Bool {
  every release in 0..=last {
    every named in 0..release {
      includes(one, release, named) == includes(other, release, named)
    }
  }
}

proof fn the_same_rows_revert_alike(one: [Release], other: [Release], at: Int, fix: Str) {
  require change_alike(one, other, at, fix)
  claim stands_reverted(one, at, fix) == stands_reverted(other, at, fix)
  decreases max(at, 0)

  if declared_base(one, at) is some(base) { the_same_rows_revert_alike(one, other, base, fix) }
}

// Adding `include` rows, anywhere, leaves every release with all the fixes that it had.
pub proof fn an_include_takes_no_fix_away(before: [Release], after: [Release], at: Int, fix: Str) {
  require change_alike(before, after, at, fix)
  require every release in 0..=at {
    every named in 0..release {
      if includes(before, release, named) { includes(after, release, named) }
    }
  }

  claim if has_fix(before, at, fix) { has_fix(after, at, fix) }
  decreases max(at, 0)

  prove every lower in 0..at {
    if has_fix(before, lower, fix) { has_fix(after, lower, fix) }
  } by {
    an_include_takes_no_fix_away(before, after, lower, fix)
  }
}

// Adding `include` rows for releases that lack a fix gives that fix to no release.
pub proof fn an_include_invents_no_fix(before: [Release], after: [Release], at: Int, fix: Str) {
  require change_alike(before, after, at, fix)
  require every release in 0..=at {
    every named in 0..release {
      if includes(after, release, named) {
        includes(before, release, named) or not has_fix(before, named, fix)
      }
    }
  }

  claim if has_fix(after, at, fix) { has_fix(before, at, fix) }
  decreases max(at, 0)

  prove every lower in 0..at {
    if has_fix(after, lower, fix) { has_fix(before, lower, fix) }
  } by {
    an_include_invents_no_fix(before, after, lower, fix)
  }
}

// Two changelogs whose releases have the same changes, bases and includes have the same fixes,
// whatever each of them waives.
pub proof fn waivers_change_no_fixes(one: [Release], other: [Release], at: Int, fix: Str) {
  require change_alike(one, other, at, fix)
  require include_alike(one, other, at)
  claim has_fix(one, at, fix) == has_fix(other, at, fix)

  // This shows that `other` has each fix of `one`.
  an_include_takes_no_fix_away(one, other, at, fix)

  // And this shows that it has no more.
  an_include_invents_no_fix(one, other, at, fix)
}

// A revert is idle if it has nothing to undo.
pub spec fn is_idle_revert(releases: [Release], at: Int, fix: Str) -> Bool {
  0 <= at < releases.size
    and has_row(releases[at], :revert, fix)
    and not receives(releases, at, fix)
}

// `without` is the same changelog, but for the revert's row.
pub proof fn a_revert_is_allowed_if_it_matters(
  releases: [Release],
  without: [Release],
  at: Int,
  fix: Str,
) {
  require 0 <= at < releases.size, has_row(releases[at], :revert, fix)
  require change_alike(releases, without, at - 1, fix)
  require not without[at].changes.has(fix), include_alike(releases, without, at)
  claim is_idle_revert(releases, at, fix) == not has_fix(without, at, fix)

  prove every lower in 0..at {
    has_fix(releases, lower, fix) == has_fix(without, lower, fix)
  } by {
    waivers_change_no_fixes(releases, without, lower, fix)
  }

  if declared_base(releases, at) is some(base) {
    the_same_rows_revert_alike(releases, without, base, fix)
  }
}
