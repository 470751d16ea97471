// The order of version labels, which is that of glibc's strverscmp. versions.c answers the port.

pub port Versions {
  // Negative if `left` comes first, positive if `right` does, and zero if they're the same.
  compare(left: Str, right: Str) readonly -> Int
    require not left.has(0), not right.has(0)  // C would stop reading at a zero byte.

  // Whether each label comes before the next. One call for them all is much quicker than one each.
  are_sorted(labels: [Text]) readonly -> Bool
    require labels.all(label => not label.has(0))
}

pub fn is_lower(left: Str, right: Str) -> Bool { Versions.compare(left, right) < 0 }

// A proof can't see into C, so claims about the order hold for any ranking of the labels that
// strverscmp's answers fit. versions.tests checks that they do fit one.
pub data Ranking { ranks: Map<Text, Int> }

pub spec fn Ranking.rank(self, label: Str) -> Int { @ranks.get(label) else 0 }

pub spec fn answers_fit(ranking: Ranking) -> Bool {
  every Versions.are_sorted(labels) returned is_confirmed {
    if is_confirmed {
      every at in 1..labels.size { ranking.rank(labels[at - 1]) < ranking.rank(labels[at]) }
    }
  }
}
