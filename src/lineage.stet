// Links each release to its base, which is the release that it was built on, and checks that their
// dates agree. Releases are in version order here.
import ./changelog { Release }
import ./mistakes { bad_branch, out_of_order }
import ./stamp { Stamp }

// A release's base is the one before it in its line. If there's none, it's the line's branch point.
pub spec fn declared_base(releases: [Release], at: Int) -> Int? {
  claim if result is some(base) { 0 <= base < at }

  line = (try releases.get(at)).line
  releases[..at].find_last_where(other => other.line.name == line.name)
    else releases[..at].find_where(other => other.label == line.branch_point)
}

// Whether `at` is `ancestor`, or was built on it through any number of releases.
pub spec fn descends(releases: [Release], at: Int, ancestor: Int) -> Bool {
  claim if result { 0 <= ancestor <= at }
  decreases max(at, 0)

  0 <= at < releases.size
    and (at == ancestor
      or declared_base(releases, at) is some(base) and descends(releases, base, ancestor))
}

// Whether these are the bases of the releases below `end`.
pub spec fn are_bases(releases: [Release], bases: [Int?], end: Int) -> Bool {
  bases.size == end <= releases.size
    and every at in 0..end { bases[at] == declared_base(releases, at) }
}

// Within a line, the dates have to confirm the labels. A branch point is named outright, so there
// they only mustn't contradict it.
spec fn dates_agree(base: Release, release: Release) -> Bool {
  if base.line.name == release.line.name {
    base.stamp.is_before(release.stamp)
  } else {
    not release.stamp.is_before(base.stamp)
  }
}

// Whether a stamp is before the release `at`, or before any that it was built on.
spec fn predates(stamp: Stamp, releases: [Release], at: Int) -> Bool {
  decreases max(at, 0)

  0 <= at < releases.size
    and (stamp.is_before(releases[at].stamp)
      or declared_base(releases, at) is some(base) and predates(stamp, releases, base))
}

// A release has a base if its line names a branch point, and its date agrees with those of all that
// it was built on.
spec fn is_sound_at(releases: [Release], at: Int) -> Bool {
  require 0 <= at < releases.size

  base = declared_base(releases, at) else return releases[at].line.branch_point is none
  dates_agree(releases[base], releases[at]) and not predates(releases[at].stamp, releases, base)
}

pub spec fn is_sound(releases: [Release]) -> Bool {
  every at in 0..releases.size { is_sound_at(releases, at) }
}

// No release inherits the fixes of one that came out after it.
pub proof fn nothing_builds_on_a_later_release(releases: [Release], at: Int, ancestor: Int) {
  require is_sound(releases), descends(releases, at, ancestor)
  claim not releases[at].stamp.is_before(releases[ancestor].stamp)
  claim if releases[ancestor].stamp is :unreleased { releases[at].stamp is :unreleased }

  predates_covers_every_ancestor(releases[at].stamp, releases, at, ancestor)
}

proof fn predates_covers_every_ancestor(stamp: Stamp, releases: [Release], at: Int, ancestor: Int) {
  require descends(releases, at, ancestor), not predates(stamp, releases, at)
  claim not stamp.is_before(releases[ancestor].stamp)
  decreases max(at, 0)

  if at != ancestor and declared_base(releases, at) is some(base) {
    predates_covers_every_ancestor(stamp, releases, base, ancestor)
  }
}

// So a line has one unreleased release at most.
pub proof fn only_the_newest_is_unreleased(releases: [Release], at: Int, higher: Int) {
  require is_sound(releases), 0 <= at < higher < releases.size
  require releases[at].line.name == releases[higher].line.name
  claim releases[at].stamp is not :unreleased
  decreases higher

  if declared_base(releases, higher) is some(base) and base != at {
    only_the_newest_is_unreleased(releases, at, base)
  }
}

pub fn find_bases(releases: [Release]) -> List<Int?> {
  claim succeeds == is_sound(releases)
  claim if succeeds { are_bases(releases, result, releases.size) }

  var bases = List<Int?>()
  for at in 0..releases.size { bases.push(find_base(releases, bases, at)) }
  bases
}

fn find_base(releases: [Release], bases: [Int?], at: Int) -> Int? {
  require 0 <= at < releases.size
  proved require are_bases(releases, bases, at)
  proved require every lower in 0..at { is_sound_at(releases, lower) }
  claim succeeds == is_sound_at(releases, at)
  claim if succeeds { result == declared_base(releases, at) }

  release = releases[at]
  line = release.line
  if releases[..at].find_last_where(other => other.line.name == line.name) is some(previous) {
    if not releases[previous].stamp.is_before(release.stamp) {
      fail out_of_order(releases[previous], release)
    }

    proof a_later_stamp_predates_less(releases[previous].stamp, release.stamp, releases, previous)
    return previous
  }

  label = try line.branch_point
  point = releases.find_where(other => other.label == label)
    else fail bad_branch(release, label, :unknown)
  if point >= at { fail bad_branch(release, label, :not_lower) }
  if find_later(release.stamp, releases, bases, point) is some(later) {
    stamp = releases[later].stamp
    if later == point { fail bad_branch(release, label, :later(stamp)) }
    fail bad_branch(release, label, :builds_on_later(releases[later].label, stamp))
  }

  point
}

// Goes back from a branch point to a release that came out after `stamp`. The point's own date
// isn't enough, since one with no time agrees with any two times of its day.
fn find_later(stamp: Stamp, releases: [Release], bases: [Int?], point: Int) -> Int? {
  proved require 0 <= point < bases.size and are_bases(releases, bases, bases.size)
  claim (result is not none) == predates(stamp, releases, point)

  var current = point
  while not stamp.is_before(releases[current].stamp) { current = try bases[current] }

  current
}

// So within a line, it's enough to compare a release with the one before it.
proof fn a_later_stamp_predates_less(early: Stamp, late: Stamp, releases: [Release], at: Int) {
  require early.is_before(late), not predates(early, releases, at)
  claim not predates(late, releases, at)
  decreases max(at, 0)

  if declared_base(releases, at) is some(base) {
    a_later_stamp_predates_less(early, late, releases, base)
  }
}
