// Which fixes a release holds. This takes a History's lists one by one, since `include` rows need
// the answer while the History is still being made. Everything else asks contents.stet.
import ./changelog { Action, Change, Include, Release }
import ./lineage { are_bases }

pub spec fn names(rows: [Include], release: Release) -> Bool {
  any include in rows { include.label == release.label }
}

// Whether the release `at` has an `include` row for the lower release `named`.
pub spec fn includes(releases: [Release], at: Int, named: Int) -> Bool {
  0 <= named < at < releases.size and names(releases[at].includes, releases[named])
}

// Whether the nearest `fix` or `revert` row for a fix, going back from `at` itself, is a revert.
pub spec fn stands_reverted(releases: [Release], bases: [Int?], at: Int, fix: Str) -> Bool {
  decreases max(at, 0)

  if not 0 <= at < min(releases.size, bases.size) { return false }
  if releases[at].changes.get(fix) is some(change) { return change.action is :revert }
  bases[at] is some(base) and 0 <= base < at and stands_reverted(releases, bases, base, fix)
}

// The definition that every answer is held to. A release has the fixes that it applies, and those
// of its base and of the releases that it includes, unless they stand reverted.
pub spec fn holds(releases: [Release], bases: [Int?], at: Int, fix: Str) -> Bool {
  decreases max(at, 0)

  if not 0 <= at < min(releases.size, bases.size) { return false }
  if stands_reverted(releases, bases, at, fix) { return false }
  if releases[at].changes.has(fix) { return true }
  if bases[at] is some(base) and 0 <= base < at and holds(releases, bases, base, fix) {
    return true
  }

  any named in 0..at {
    includes(releases, at, named) and holds(releases, bases, named, fix)
  }
}

// Whether `include` rows bring a fix that a release neither inherits, nor inherits a revert of.
// Its own rows aren't looked at, so it may still revert the fix.
pub spec fn is_brought(releases: [Release], bases: [Int?], at: Int, fix: Str) -> Bool {
  require 0 <= at < releases.size, at < bases.size

  if bases[at] is some(base)
      and (holds(releases, bases, base, fix) or stands_reverted(releases, bases, base, fix)) {
    return false
  }

  any named in 0..at {
    includes(releases, at, named) and holds(releases, bases, named, fix)
  }
}

// Whether these are the fixes that `include` rows bring to the first releases.
pub spec fn are_brought(releases: [Release], bases: [Int?], brought: [Set<Text>]) -> Bool {
  are_bases(releases, bases, releases.size)
    and brought.size <= releases.size
    and every at in 0..brought.size {
      every fix: Text { brought[at].has(fix) == is_brought(releases, bases, at, fix) }
    }
}

pub data Holding { present: Set<Text> = Set(), reverted: Set<Text> = Set() }

// Lists a release's own fixes, then those that are brought to it, and then its base's likewise.
pub fn list(releases: [Release], bases: [Int?], brought: [Set<Text>], at: Int) -> Holding {
  proved require 0 <= at < brought.size and are_brought(releases, bases, brought)
  claim every fix: Text { result.present.has(fix) == holds(releases, bases, at, fix) }
  claim every fix: Text {
    result.reverted.has(fix) == stands_reverted(releases, bases, at, fix)
  }

  // Going back from the release, the first mention of a fix settles it.
  var holding = Holding {}
  var next: Int? = at
  while next is some(current) {
    invariant every fix: Text {
      holds(releases, bases, at, fix)
        == (holding.present.has(fix)
          or not holding.reverted.has(fix)
            and next is some(rest)
            and holds(releases, bases, rest, fix))
    }

    invariant every fix: Text {
      stands_reverted(releases, bases, at, fix)
        == (holding.reverted.has(fix)
          or not holding.present.has(fix)
            and next is some(rest)
            and stands_reverted(releases, bases, rest, fix))
    }

    // A release's own rows come first, so a fix that's brought and then reverted stays out.
    prove every fix: Text {
      holds(releases, bases, current, fix)
        == if releases[current].changes.get(fix) is some(change) {
          change.action is :fix
        } else {
          brought[current].has(fix)
            or bases[current] is some(base) and holds(releases, bases, base, fix)
        }
    }

    holding.add_changes(releases[current].changes)
    holding.add_brought(brought[current])
    next = bases[current]
  }

  holding
}

spec fn has_row(changes: Map<Text, Change>, action: Action, fix: Str) -> Bool {
  changes.get(fix) is some(change) and change.action == action
}

// Only the changes to fixes that aren't settled yet count.
fn Holding.add_changes(edit self, changes: Map<Text, Change>) {
  claim every fix: Text {
    @present.has(fix)
      == ((old @present).has(fix) or not (old @reverted).has(fix) and has_row(changes, :fix, fix))
  }

  claim every fix: Text {
    @reverted.has(fix)
      == ((old @reverted).has(fix)
        or not (old @present).has(fix) and has_row(changes, :revert, fix))
  }

  for fix, change in changes {
    invariant every other: Text {
      @present.has(other)
        == ((old @present).has(other)
          or not _rest.has(other)
            and not (old @reverted).has(other)
            and has_row(changes, :fix, other))
    }

    invariant every other: Text {
      @reverted.has(other)
        == ((old @reverted).has(other)
          or not _rest.has(other)
            and not (old @present).has(other)
            and has_row(changes, :revert, other))
    }

    match change.action {
      :fix => if not @reverted.has(fix) { @present.add(fix) }
      :revert => if not @present.has(fix) { @reverted.add(fix) }
    }
  }
}

fn Holding.add_brought(edit self, brought: Set<Text>) {
  claim every fix: Text {
    @present.has(fix) == ((old @present).has(fix) or not @reverted.has(fix) and brought.has(fix))
  }

  for fix in brought {
    if not @reverted.has(fix) { @present.add(fix) }
  }
}
