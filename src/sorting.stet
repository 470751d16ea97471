// Puts the releases in version order.
import ./changelog { Release }
import ./versions { Ranking, Versions }

pub spec fn is_in_order(releases: [Release], ranking: Ranking) -> Bool {
  every high in 0..releases.size {
    every low in 0..high {
      ranking.rank(releases[low].label) < ranking.rank(releases[high].label)
    }
  }
}

pub fn sort_by_label(edit releases: List<Release>) {
  claim is_permutation(releases, old releases)
  claim every ranking: Ranking {
    if versions.answers_fit(ranking) { is_in_order(releases, ranking) }
  }

  releases.sort_with((left, right) => versions.is_lower(left.label, right.label))

  // A proof can't follow a sort whose comparison is in C, so have C confirm the result.
  if not Versions.are_sorted(releases.map(release => release.label)) {
    panic("the labels are all different, and strverscmp gives them one order")
  }
}

pub proof fn there_is_one_order(one: [Release], other: [Release], ranking: Ranking) {
  require is_permutation(one, other), is_in_order(one, ranking), is_in_order(other, ranking)
  claim identical(one, other)

  permutation_sorted(one, other, (low, high) => ranking.rank(low.label) < ranking.rank(high.label))
}
