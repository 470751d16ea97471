// The releases of a changelog, once they're sorted, linked and found to fit together.
import ./changelog { Release }
import ./includes
import ./labels
import ./lineage
import ./listing
import ./order
import ./sorting { is_in_order }
import ./versions { Ranking }

// A release is referred to by its position in `releases`, so a higher position is an upgrade.
pub type History {
  pub readonly releases: List<Release>,
  pub readonly bases: List<Int?>,
  pub readonly brought: List<Set<Text>>,  // what includes add to each, before its own rows
  pub readonly is_any_brought: Bool,      // lets a hot loop skip `brought`
}
  claim lineage.are_bases(@releases, @bases, @releases.size)
  claim lineage.is_sound(@releases)
  claim labels.has_one_style(@releases)
  claim order.is_order_confirmed(@releases)
  claim @brought.size == @releases.size
  claim @is_any_brought or every fixes in @brought { fixes.is_empty() }
  claim listing.are_brought(@releases, @bases, @brought)

pub fn History.new(take releases: List<Release>) -> History {
  proved require releases.all_distinct(release => release.label)
  claim if succeeds { is_permutation(result.releases, old releases) }
  claim every ranking: Ranking {
    if succeeds and versions.answers_fit(ranking) { is_in_order(result.releases, ranking) }
  }

  // Once sorted, they're accepted exactly if they're sound, in one style, their order is
  // confirmed, and each `include` row names a release that it may.
  claim every ranking: Ranking {
    every sorted: List<Release> {
      if versions.answers_fit(ranking)
          and is_permutation(sorted, old releases)
          and is_in_order(sorted, ranking) {
        succeeds
          == (lineage.is_sound(sorted)
            and labels.has_one_style(sorted)
            and order.is_order_confirmed(sorted)
            and includes.are_sound(sorted))
      }
    }
  }

  labels.check_styles(releases)
  sorting.sort_by_label(edit releases)
  prove every ranking: Ranking {
    every sorted: List<Release> {
      if is_in_order(releases, ranking)
          and is_permutation(sorted, old releases)
          and is_in_order(sorted, ranking) {
        identical(sorted, releases)
      }
    }
  } by {
    sorting.there_is_one_order(sorted, releases, ranking)
  }

  bases = lineage.find_bases(releases)
  order.check_order(releases, bases)
  brought = includes.find_brought(releases, bases)
  History { releases, bases, brought, is_any_brought: brought.any(fixes => not fixes.is_empty()) }
}

pub fn History.has_release(self, at: Int) -> Bool { 0 <= at < @releases.size }

pub fn History.find(self, label: Str) -> Int? {
  @releases.find_where(release => release.label == label)
}
