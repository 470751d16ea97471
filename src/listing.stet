// Lists the fixes that a release has. This takes a History's lists one by one, since `include` rows
// need the answer while the History is still being made. Everything else asks contents.stet.
import ./changelog { Release }
import ./fix_rules { has_fix, has_row, is_brought, stands_reverted }
import ./lineage { are_bases }

// Whether these are the fixes that `include` rows bring to the first releases.
pub spec fn are_brought(releases: [Release], bases: [Int?], brought: [Set<Text>]) -> Bool {
  are_bases(releases, bases, releases.size)
    and brought.size <= releases.size
    and every at in 0..brought.size {
      every fix: Text { brought[at].has(fix) == is_brought(releases, at, fix) }
    }
}

pub data Listing { present: Set<Text> = Set(), reverted: Set<Text> = Set() }

// Lists a release's own fixes, then those that are brought to it, and then its base's likewise.
pub fn fixes_of(releases: [Release], bases: [Int?], brought: [Set<Text>], at: Int) -> Listing {
  proved require 0 <= at < brought.size and are_brought(releases, bases, brought)
  claim every fix: Text { result.present.has(fix) == has_fix(releases, at, fix) }
  claim every fix: Text {
    result.reverted.has(fix) == stands_reverted(releases, at, fix)
  }

  // Going back from the release, the first mention of a fix settles it.
  var listed = Listing {}
  var next: Int? = at
  while next is some(current) {
    invariant every fix: Text {
      has_fix(releases, at, fix)
        == (listed.present.has(fix)
          or not listed.reverted.has(fix) and next is some(rest) and has_fix(releases, rest, fix))
    }

    invariant every fix: Text {
      stands_reverted(releases, at, fix)
        == (listed.reverted.has(fix)
          or not listed.present.has(fix)
            and next is some(rest)
            and stands_reverted(releases, rest, fix))
    }

    // A release's own rows come first, so a fix that's brought and then reverted stays out.
    prove every fix: Text {
      has_fix(releases, current, fix)
        == if releases[current].changes.get(fix) is some(change) {
          change.action is :fix
        } else {
          brought[current].has(fix) or bases[current] is some(base) and has_fix(releases, base, fix)
        }
    }

    listed.add_changes(releases[current])
    listed.add_brought(brought[current])
    next = bases[current]
  }

  listed
}

// Only the changes to fixes that aren't settled yet count.
fn Listing.add_changes(edit self, release: Release) {
  claim every fix: Text {
    @present.has(fix)
      == ((old @present).has(fix) or not (old @reverted).has(fix) and has_row(release, :fix, fix))
  }

  claim every fix: Text {
    @reverted.has(fix)
      == ((old @reverted).has(fix)
        or not (old @present).has(fix) and has_row(release, :revert, fix))
  }

  for fix, change in release.changes {
    invariant every other: Text {
      @present.has(other)
        == ((old @present).has(other)
          or not _rest.has(other)
            and not (old @reverted).has(other)
            and has_row(release, :fix, other))
    }

    invariant every other: Text {
      @reverted.has(other)
        == ((old @reverted).has(other)
          or not _rest.has(other)
            and not (old @present).has(other)
            and has_row(release, :revert, other))
    }

    match change.action {
      :fix => if not @reverted.has(fix) { @present.add(fix) }
      :revert => if not @present.has(fix) { @reverted.add(fix) }
    }
  }
}

fn Listing.add_brought(edit self, brought: Set<Text>) {
  claim every fix: Text {
    @present.has(fix) == ((old @present).has(fix) or not @reverted.has(fix) and brought.has(fix))
  }

  for fix in brought {
    if not @reverted.has(fix) { @present.add(fix) }
  }
}
