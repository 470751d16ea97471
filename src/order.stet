// Refuses two releases whose order nothing confirms. Releases are in version order here.
import ./changelog { Release }
import ./labels { numbers_settle }
import ./lineage { are_bases, descends }
import ./mistakes { out_of_order }

// Whether their numbers, their dates or what was built on what put the release `low` before `high`.
spec fn is_confirmed(releases: [Release], low: Int, high: Int) -> Bool {
  require 0 <= low < releases.size, 0 <= high < releases.size

  numbers_settle(releases[low].label, releases[high].label)
    or releases[low].stamp.is_before(releases[high].stamp)
    or descends(releases, high, low)
}

// strverscmp puts 2.0rc1 after 2.0.0, and 2026.1 after 2026.02, so those upgrades would go
// unchecked. Its order only counts where something else confirms it.
pub spec fn is_order_confirmed(releases: [Release]) -> Bool {
  every high in 0..releases.size {
    every low in 0..high { is_confirmed(releases, low, high) }
  }
}

pub fn check_order(releases: [Release], bases: [Int?]) {
  proved require are_bases(releases, bases, releases.size)
  claim succeeds == is_order_confirmed(releases)

  if find_unconfirmed(releases, bases) is some((low, high)) {
    fail out_of_order(releases[low], releases[high])
  }
}

// Comparing every two releases would be slow, so they're compared a span at a time. A release's
// span is a stretch of the releases just below it that all precede it in one way. Each list gives,
// for each release, the position where that span starts, or its own if the span is empty.
//
//   position  release                       by_numbers  by_date  by_descent
//   0         1.0 in January                0           0        0
//   1         1.1 in March, built on 1.0    0           0        0
//   2         2.0 in February, on 1.0 too   0           2        2
//   3         2.0.1 in April, built on 2.0  3           0        2
//
// Whatever follows a release in one way follows its span too. So once the numbers put a 3.0 after
// 2.0, by_numbers[2] says that there's no need to compare it with 1.1 or 1.0.
data Spans { by_numbers: List<Int>, by_date: List<Int>, by_descent: List<Int> }

spec fn are_runs(releases: [Release], runs: [List<[u8]>]) -> Bool {
  runs.size == releases.size and every at in 0..runs.size {
    runs[at] == releases[at].label.bytes.chunks_by(byte => byte.is_digit())
  }
}

// Two ways in which a release can precede another. Each carries over from one pair to the next, but
// a mix doesn't.
type Ground = numbers | date

spec fn precedes(releases: [Release], ground: Ground, low: Int, high: Int) -> Bool {
  require 0 <= low < releases.size, 0 <= high < releases.size

  match ground {
    :numbers => numbers_settle(releases[low].label, releases[high].label)
    :date => releases[low].stamp.is_before(releases[high].stamp)
  }
}

spec fn are_starts(releases: [Release], ground: Ground, starts: [Int]) -> Bool {
  starts.size == releases.size and every at in 0..starts.size {
    0 <= starts[at] <= at and every low in starts[at]..at { precedes(releases, ground, low, at) }
  }
}

// In a span by descent, each release is the base of the next.
spec fn are_chains(bases: [Int?], starts: [Int]) -> Bool {
  starts.size == bases.size and every at in 0..starts.size {
    0 <= starts[at] <= at and every link in starts[at] + 1..=at { bases[link] == link - 1 }
  }
}

spec fn are_spans(releases: [Release], bases: [Int?], spans: Spans) -> Bool {
  are_starts(releases, :numbers, spans.by_numbers)
    and are_starts(releases, :date, spans.by_date)
    and are_chains(bases, spans.by_descent)
}

// Returns the positions of two releases whose order is unconfirmed, the lower first.
fn find_unconfirmed(releases: [Release], bases: [Int?]) -> (Int, Int)? {
  proved require are_bases(releases, bases, releases.size)
  claim (result is none) == is_order_confirmed(releases)
  claim if result is some((low, high)) {
    0 <= low < high < releases.size and not is_confirmed(releases, low, high)
  }

  runs = releases.map(release => labels.runs_of(release.label))
  spans = Spans {
    by_numbers: span_starts(releases, runs, :numbers),
    by_date: span_starts(releases, runs, :date),
    by_descent: chain_starts(bases),
  }

  for high in 0..releases.size {
    if lowest_unconfirmed(releases, bases, runs, spans, high) is some(low) { return (low, high) }
  }

  none
}

fn does_precede(
  releases: [Release],
  runs: [List<[u8]>],
  ground: Ground,
  low: Int,
  high: Int,
) -> Bool {
  proved require are_runs(releases, runs) and 0 <= low < high < releases.size
  claim result == precedes(releases, ground, low, high)

  match ground {
    :numbers => labels.is_settled(runs[low], runs[high])
    :date => releases[low].stamp.is_before(releases[high].stamp)
  }
}

fn span_starts(releases: [Release], runs: [List<[u8]>], ground: Ground) -> List<Int> {
  proved require are_runs(releases, runs)
  claim are_starts(releases, ground, result)

  var starts = List<Int>()
  for at in 0..releases.size {
    invariant starts.size == at and every done in 0..at {
      0 <= starts[done] <= done
        and every low in starts[done]..done { precedes(releases, ground, low, done) }
    }

    var start = at
    while start > 0 and does_precede(releases, runs, ground, start - 1, at) {
      invariant 0 <= start <= at and every low in start..at { precedes(releases, ground, low, at) }

      start = starts[start - 1]
    }

    starts.push(start)
  }

  starts
}

fn chain_starts(bases: [Int?]) -> List<Int> {
  claim are_chains(bases, result)

  var starts = List<Int>()
  for at, base in bases {
    starts.push(if at > 0 and base == at - 1 { starts[at - 1] } else { at })
  }

  starts
}

// Goes down from `high` a span at a time, to find the lowest release that it isn't known to follow.
fn lowest_unconfirmed(
  releases: [Release],
  bases: [Int?],
  runs: [List<[u8]>],
  spans: Spans,
  high: Int,
) -> Int? {
  require 0 <= high < releases.size
  proved require are_bases(releases, bases, releases.size) and are_runs(releases, runs)
  proved require are_spans(releases, bases, spans)
  claim if result is some(low) { 0 <= low < high and not is_confirmed(releases, low, high) }
  claim every low in 0..(result else high) { is_confirmed(releases, low, high) }

  var lowest: Int? = none, ancestor: Int? = high
  var end = high
  while end > 0 {
    invariant every done in end..(lowest else high) { is_confirmed(releases, done, high) }
    invariant every other in 0..end {
      descends(releases, high, other) == (ancestor is some(at) and descends(releases, at, other))
    }

    low = end - 1
    if does_precede(releases, runs, :numbers, low, high) { end = spans.by_numbers[low] }
    if does_precede(releases, runs, :date, low, high) { end = min(end, spans.by_date[low]) }
    if end <= low { continue }

    // Tracing a release's past costs the most, so it comes last, and resumes where it left off.
    ancestor = ancestor_at_most(releases, bases, spans.by_descent, ancestor, low)
    if ancestor == low {
      proof a_chain_is_one_past(releases, bases, spans.by_descent[low], low)
      end = spans.by_descent[low]
    } else {
      lowest = low
      end = low
    }
  }

  lowest
}

// Goes back from a release through those that it was built on, to the first that's at most `limit`.
fn ancestor_at_most(
  releases: [Release],
  bases: [Int?],
  chains: [Int],
  from: Int?,
  limit: Size,
) -> Int? {
  proved require are_bases(releases, bases, releases.size) and are_chains(bases, chains)
  proved require if from is some(at) { 0 <= at < releases.size }
  claim if result is some(found) { 0 <= found <= limit and found < releases.size }
  claim every other in 0..=limit {
    (from is some(at) and descends(releases, at, other))
      == (result is some(found) and descends(releases, found, other))
  }

  var current = try from
  while chains[current] > limit {
    invariant every other in 0..=limit {
      descends(releases, current, other) == (from is some(at) and descends(releases, at, other))
    }

    proof a_chain_is_one_past(releases, bases, chains[current], current)
    current = try bases[chains[current]]
  }

  proof a_chain_is_one_past(releases, bases, min(current, limit), current)
  min(current, limit)
}

proof fn a_chain_is_one_past(releases: [Release], bases: [Int?], first: Int, last: Int) {
  require are_bases(releases, bases, releases.size), 0 <= first <= last < releases.size
  require every link in first + 1..=last { bases[link] == link - 1 }
  claim every other in first..=last { descends(releases, last, other) }
  claim every other in 0..=first {
    descends(releases, last, other) == descends(releases, first, other)
  }

  decreases last

  if last > first { a_chain_is_one_past(releases, bases, first, last - 1) }
}
