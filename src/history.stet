// Puts the releases in version order, and links each to its base: the release that it was built on.
import ./changelog { Release }
import ./holdings
import ./includes
import ./labels
import ./lineage { descends }
import ./mistakes { out_of_order, out_of_style }
import ./order
import ./versions { Ranking, Versions }

// A release is referred to by its position in `releases`, so a higher position is an upgrade.
pub type History {
  pub readonly releases: List<Release>,
  pub readonly bases: List<Int?>,
  pub readonly brought: List<Set<Text>>,  // what includes add to each, before its own rows
  pub readonly is_any_brought: Bool,      // lets a hot loop skip `brought`
}
  claim lineage.are_bases(@releases, @bases, @releases.size)
  claim lineage.is_sound(@releases)
  claim has_one_style(@releases)
  claim is_order_confirmed(@releases)
  claim @brought.size == @releases.size
  claim @is_any_brought or every fixes in @brought { fixes.is_empty() }
  claim holdings.are_brought(@releases, @bases, @brought)

spec fn has_first_digit_at(label: [u8], at: Int) -> Bool {
  0 <= at < label.size and every index in 0..=at { label[index].is_digit() == (index == at) }
}

// Two labels have the same text before their first digits, or neither has a digit.
spec fn share_a_style(one: [u8], other: [u8]) -> Bool {
  if not one.any(byte => byte.is_digit()) { return not other.any(byte => byte.is_digit()) }
  any at in 0..one.size {
    has_first_digit_at(one, at) and has_first_digit_at(other, at) and one[..at] == other[..at]
  }
}

// strverscmp puts v1.10 after 2.0, so that upgrade would go unchecked.
spec fn has_one_style(releases: [Release]) -> Bool {
  every one in releases {
    every other in releases { share_a_style(one.label, other.label) }
  }
}

// Whether their numbers, their dates or what was built on what put the release `low` before `high`.
pub spec fn is_confirmed(releases: [Release], low: Int, high: Int) -> Bool {
  require 0 <= low < releases.size, 0 <= high < releases.size

  labels.numbers_settle(releases[low].label, releases[high].label)
    or releases[low].stamp.is_before(releases[high].stamp)
    or descends(releases, high, low)
}

// strverscmp puts 2.0rc1 after 2.0.0, and 2026.1 after 2026.02, so those upgrades would go
// unchecked. Its order only counts where something else confirms it.
pub spec fn is_order_confirmed(releases: [Release]) -> Bool {
  every high in 0..releases.size {
    every low in 0..high { is_confirmed(releases, low, high) }
  }
}

spec fn is_in_order(releases: [Release], ranking: Ranking) -> Bool {
  every high in 0..releases.size {
    every low in 0..high {
      ranking.rank(releases[low].label) < ranking.rank(releases[high].label)
    }
  }
}

pub fn History.new(take releases: List<Release>) -> History {
  proved require releases.all_distinct(release => release.label)
  claim if succeeds { is_permutation(result.releases, old releases) }
  claim every ranking: Ranking {
    if succeeds and versions.answers_fit(ranking) { is_in_order(result.releases, ranking) }
  }

  // Once sorted, they're accepted exactly if they're sound, in one style, their order is
  // confirmed, and each `include` row names a release that it may.
  claim every ranking: Ranking {
    every sorted: List<Release> {
      if versions.answers_fit(ranking)
          and is_permutation(sorted, old releases)
          and is_in_order(sorted, ranking) {
        succeeds
          == (lineage.is_sound(sorted)
            and has_one_style(sorted)
            and is_order_confirmed(sorted)
            and includes.are_sound(sorted))
      }
    }
  }

  check_styles(releases)
  sort_by_label(edit releases)
  prove every ranking: Ranking {
    every sorted: List<Release> {
      if is_in_order(releases, ranking)
          and is_permutation(sorted, old releases)
          and is_in_order(sorted, ranking) {
        identical(sorted, releases)
      }
    }
  } by {
    there_is_one_order(sorted, releases, ranking)
  }

  bases = lineage.find_bases(releases)
  if order.find_unconfirmed(releases, bases) is some((low, high)) {
    fail out_of_order(releases[low], releases[high])
  }

  brought = includes.find_brought(releases, bases)
  History { releases, bases, brought, is_any_brought: brought.any(fixes => not fixes.is_empty()) }
}

proof fn there_is_one_order(one: [Release], other: [Release], ranking: Ranking) {
  require is_permutation(one, other), is_in_order(one, ranking), is_in_order(other, ranking)
  claim identical(one, other)

  permutation_sorted(one, other, (low, high) => ranking.rank(low.label) < ranking.rank(high.label))
}

pub fn History.has_release(self, at: Int) -> Bool { 0 <= at < @releases.size }

pub fn History.find(self, label: Str) -> Int? {
  @releases.find_where(release => release.label == label)
}

// This comes before the sort, so that the file's first release sets the style.
fn check_styles(releases: [Release]) {
  claim succeeds == has_one_style(releases)

  first = releases.first() else return
  style = style_of(first.label)
  for release in releases {
    if style_of(release.label) != style { fail out_of_style(first, release) }
  }
}

// Returns the text before the first digit. With no digit it's none, which is a style of its own.
fn style_of(label: [u8]) -> [u8]? { label[..try label.find_where(byte => byte.is_digit())] }

fn sort_by_label(edit releases: List<Release>) {
  claim is_permutation(releases, old releases)
  claim every ranking: Ranking {
    if versions.answers_fit(ranking) { is_in_order(releases, ranking) }
  }

  releases.sort_with((left, right) => versions.is_lower(left.label, right.label))

  // A proof can't follow a sort whose comparison is in C, so have C confirm the result.
  if not Versions.are_sorted(releases.map(release => release.label)) {
    panic("the labels are all different, and strverscmp gives them one order")
  }
}
