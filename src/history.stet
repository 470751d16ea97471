// Puts the releases in version order, and links each to its base: the release that it was built on.
import ./changelog { Release }
import ./holdings
import ./includes
import ./labels
import ./mistakes { bad_branch, out_of_order, out_of_style }
import ./order
import ./stamp { Stamp }
import ./versions { Ranking, Versions }

// A release is referred to by its position in `releases`, so a higher position is an upgrade.
pub type History {
  pub readonly releases: List<Release>,
  pub readonly bases: List<Int?>,
  pub readonly brought: List<Set<Text>>,  // what includes add to each, before its own rows
  pub readonly is_any_brought: Bool,      // lets a hot loop skip `brought`
}
  claim @bases.size == @releases.size
  claim every at in 0..@bases.size {
    if @bases[at] is some(base) { 0 <= base < at }
  }
  claim every at in 0..@bases.size { @bases[at] == declared_base(@releases, at) }
  claim is_sound(@releases)
  claim has_one_style(@releases)
  claim is_order_confirmed(@releases)
  claim @brought.size == @releases.size
  claim @is_any_brought or every fixes in @brought { fixes.is_empty() }
  claim holdings.are_brought(@releases, @bases, @brought)

// A release's base is the one before it in its line. If there's none, it's the line's branch point.
pub spec fn declared_base(releases: [Release], at: Int) -> Int? {
  claim if result is some(base) { 0 <= base < at }

  line = (try releases.get(at)).line
  releases[..at].find_last_where(other => other.line.name == line.name)
    else releases[..at].find_where(other => other.label == line.branch_point)
}

// Whether `at` is `ancestor`, or was built on it through any number of releases.
pub spec fn descends(releases: [Release], at: Int, ancestor: Int) -> Bool {
  claim if result { 0 <= ancestor <= at }
  decreases max(at, 0)

  0 <= at < releases.size
    and (at == ancestor
      or declared_base(releases, at) is some(base) and descends(releases, base, ancestor))
}

// Within a line, the dates have to confirm the labels. A branch point is named outright, so there
// they only mustn't contradict it.
spec fn dates_agree(base: Release, release: Release) -> Bool {
  if base.line.name == release.line.name {
    base.stamp.is_before(release.stamp)
  } else {
    not release.stamp.is_before(base.stamp)
  }
}

// Whether a stamp is before the release `at`, or before any that it was built on.
pub spec fn predates(stamp: Stamp, releases: [Release], at: Int) -> Bool {
  decreases max(at, 0)

  0 <= at < releases.size
    and (stamp.is_before(releases[at].stamp)
      or declared_base(releases, at) is some(base) and predates(stamp, releases, base))
}

// A release has a base if its line names a branch point, and its date agrees with those of all that
// it was built on.
spec fn is_sound_at(releases: [Release], at: Int) -> Bool {
  require 0 <= at < releases.size

  base = declared_base(releases, at) else return releases[at].line.branch_point is none
  dates_agree(releases[base], releases[at]) and not predates(releases[at].stamp, releases, base)
}

spec fn is_sound(releases: [Release]) -> Bool {
  every at in 0..releases.size { is_sound_at(releases, at) }
}

spec fn has_first_digit_at(label: [u8], at: Int) -> Bool {
  0 <= at < label.size and every index in 0..=at { label[index].is_digit() == (index == at) }
}

// Two labels have the same text before their first digits, or neither has a digit.
spec fn share_a_style(one: [u8], other: [u8]) -> Bool {
  if not one.any(byte => byte.is_digit()) { return not other.any(byte => byte.is_digit()) }
  any at in 0..one.size {
    has_first_digit_at(one, at) and has_first_digit_at(other, at) and one[..at] == other[..at]
  }
}

// strverscmp puts v1.10 after 2.0, so that upgrade would go unchecked.
spec fn has_one_style(releases: [Release]) -> Bool {
  every one in releases {
    every other in releases { share_a_style(one.label, other.label) }
  }
}

// Whether their numbers, their dates or what was built on what put the release `low` before `high`.
pub spec fn is_confirmed(releases: [Release], low: Int, high: Int) -> Bool {
  require 0 <= low < releases.size, 0 <= high < releases.size

  labels.numbers_settle(releases[low].label, releases[high].label)
    or releases[low].stamp.is_before(releases[high].stamp)
    or descends(releases, high, low)
}

// strverscmp puts 2.0rc1 after 2.0.0, and 2026.1 after 2026.02, so those upgrades would go
// unchecked. Its order only counts where something else confirms it.
pub spec fn is_order_confirmed(releases: [Release]) -> Bool {
  every high in 0..releases.size {
    every low in 0..high { is_confirmed(releases, low, high) }
  }
}

spec fn is_in_order(releases: [Release], ranking: Ranking) -> Bool {
  every high in 0..releases.size {
    every low in 0..high {
      ranking.rank(releases[low].label) < ranking.rank(releases[high].label)
    }
  }
}

pub fn History.new(take releases: List<Release>) -> History {
  proved require releases.all_distinct(release => release.label)
  claim if succeeds { is_permutation(result.releases, old releases) }
  claim every ranking: Ranking {
    if succeeds and versions.answers_fit(ranking) { is_in_order(result.releases, ranking) }
  }

  // Once sorted, they're accepted exactly if they're sound, in one style, their order is
  // confirmed, and each `include` row names a release that it may.
  claim every ranking: Ranking {
    every sorted: List<Release> {
      if versions.answers_fit(ranking)
          and is_permutation(sorted, old releases)
          and is_in_order(sorted, ranking) {
        succeeds
          == (is_sound(sorted)
            and has_one_style(sorted)
            and is_order_confirmed(sorted)
            and includes.are_sound(sorted))
      }
    }
  }

  check_styles(releases)
  sort_by_label(edit releases)
  prove every ranking: Ranking {
    every sorted: List<Release> {
      if is_in_order(releases, ranking)
          and is_permutation(sorted, old releases)
          and is_in_order(sorted, ranking) {
        identical(sorted, releases)
      }
    }
  } by {
    there_is_one_order(sorted, releases, ranking)
  }

  bases = find_bases(releases)
  if order.find_unconfirmed(releases, bases) is some((low, high)) {
    fail out_of_order(releases[low], releases[high])
  }

  brought = includes.find_brought(releases, bases)
  History { releases, bases, brought, is_any_brought: brought.any(fixes => not fixes.is_empty()) }
}

proof fn there_is_one_order(one: [Release], other: [Release], ranking: Ranking) {
  require is_permutation(one, other), is_in_order(one, ranking), is_in_order(other, ranking)
  claim identical(one, other)

  permutation_sorted(one, other, (low, high) => ranking.rank(low.label) < ranking.rank(high.label))
}

// So a line has one unreleased release at most.
pub proof fn only_the_newest_is_unreleased(history: History, at: Int, higher: Int) {
  require 0 <= at < higher < history.releases.size
  require history.releases[at].line.name == history.releases[higher].line.name
  claim history.releases[at].stamp is not :unreleased
  decreases higher

  if history.bases[higher] is some(base) and base != at {
    only_the_newest_is_unreleased(history, at, base)
  }
}

pub fn History.has_release(self, at: Int) -> Bool { 0 <= at < @releases.size }

pub fn History.find(self, label: Str) -> Int? {
  @releases.find_where(release => release.label == label)
}

// This comes before the sort, so that the file's first release sets the style.
fn check_styles(releases: [Release]) {
  claim succeeds == has_one_style(releases)

  first = releases.first() else return
  style = style_of(first.label)
  for release in releases {
    if style_of(release.label) != style { fail out_of_style(first, release) }
  }
}

// Returns the text before the first digit. With no digit it's none, which is a style of its own.
fn style_of(label: [u8]) -> [u8]? { label[..try label.find_where(byte => byte.is_digit())] }

fn sort_by_label(edit releases: List<Release>) {
  claim is_permutation(releases, old releases)
  claim every ranking: Ranking {
    if versions.answers_fit(ranking) { is_in_order(releases, ranking) }
  }

  releases.sort_with((left, right) => versions.is_lower(left.label, right.label))

  // A proof can't follow a sort whose comparison is in C, so have C confirm the result.
  if not Versions.are_sorted(releases.map(release => release.label)) {
    panic("the labels are all different, and strverscmp gives them one order")
  }
}

// Whether the first releases are sound, and have these bases.
spec fn are_linked(releases: [Release], bases: [Int?]) -> Bool {
  bases.size <= releases.size and every at in 0..bases.size {
    is_sound_at(releases, at) and bases[at] == declared_base(releases, at)
  }
}

fn find_bases(releases: [Release]) -> List<Int?> {
  claim succeeds == is_sound(releases)
  claim if succeeds {
    result.size == releases.size and are_linked(releases, result)
  }

  var bases = List<Int?>()
  for at in 0..releases.size { bases.push(find_base(releases, bases, at)) }
  bases
}

// `bases` has those of all the lower releases.
fn find_base(releases: [Release], bases: [Int?], at: Int) -> Int? {
  require 0 <= at < releases.size
  proved require bases.size == at and are_linked(releases, bases)
  claim succeeds == is_sound_at(releases, at)
  claim if succeeds { result == declared_base(releases, at) }

  release = releases[at]
  line = release.line
  if releases[..at].find_last_where(other => other.line.name == line.name) is some(previous) {
    check_succession(releases[previous], release)
    proof a_later_stamp_predates_less(releases[previous].stamp, release.stamp, releases, previous)
    return previous
  }

  label = try line.branch_point
  point = releases.find_where(other => other.label == label)
    else fail bad_branch(release, label, :unknown)
  if point >= at { fail bad_branch(release, label, :not_lower) }
  if find_later(release.stamp, releases, bases, point) is some(later) {
    stamp = releases[later].stamp
    if later == point { fail bad_branch(release, label, :later(stamp)) }
    fail bad_branch(release, label, :builds_on_later(releases[later].label, stamp))
  }

  point
}

// Goes back from a branch point to a release that came out after `stamp`. The point's own date
// isn't enough, since one with no time agrees with any two times of its day.
fn find_later(stamp: Stamp, releases: [Release], bases: [Int?], point: Int) -> Int? {
  proved require 0 <= point < bases.size and are_linked(releases, bases)
  claim (result is not none) == predates(stamp, releases, point)

  var current = point
  while not stamp.is_before(releases[current].stamp) { current = try bases[current] }

  current
}

// So within a line, it's enough to compare a release with the one before it.
proof fn a_later_stamp_predates_less(early: Stamp, late: Stamp, releases: [Release], at: Int) {
  require early.is_before(late), not predates(early, releases, at)
  claim not predates(late, releases, at)
  decreases max(at, 0)

  if declared_base(releases, at) is some(base) {
    a_later_stamp_predates_less(early, late, releases, base)
  }
}

fn check_succession(previous: Release, release: Release) {
  if not previous.stamp.is_before(release.stamp) { fail out_of_order(previous, release) }
}
