// Works out which fixes a release does without on purpose.
import ./contents
import ./fix_rules { has_fix, takes_away }
import ./history { History }
import ./lineage { descends }
import ./mistakes

spec fn waives(history: History, at: Int, fix: Str) -> Bool {
  0 <= at < history.releases.size and history.releases[at].waivers.has(fix)
}

// The waiver that a release has for a fix.
pub data Found {
  waived_in: Int,
  lapsed_by: Int?,  // the lowest release that makes it lapse
}

// Whether the release `at`, or one that it was built on, is `source` and waives the fix.
spec fn has_waiver_in(history: History, at: Int, source: Int, fix: Str) -> Bool {
  descends(history.releases, at, source) and waives(history, source, fix)
}

spec fn is_nearest(history: History, at: Int, source: Int, fix: Str) -> Bool {
  has_waiver_in(history, at, source, fix)
    and every other in source + 1..=at { not has_waiver_in(history, at, other, fix) }
}

// Whether a release between the two in version order, on any line, has the fix.
spec fn has_fix_between(history: History, low: Int, high: Int, fix: Str) -> Bool {
  any between in low + 1..high { has_fix(history.releases, between, fix) }
}

// Whether a release has a waiver, in it or in what it was built on, that hasn't lapsed.
pub spec fn is_waived(history: History, at: Int, fix: Str) -> Bool {
  any source in 0..=at {
    has_waiver_in(history, at, source, fix) and not has_fix_between(history, source, at, fix)
  }
}

// Nobody loses a fix on the strength of a waiver that's lower than the release they upgrade from.
pub proof fn a_waiver_is_above_those_it_affects(history: History, start: Int, at: Int, fix: Str) {
  require not has_idle_waiver(history), is_waived(history, at, fix)
  require start < at, has_fix(history.releases, start, fix)
  claim any source in start + 1..=at { has_waiver_in(history, at, source, fix) }
}

spec fn is_waiver_of(history: History, at: Int, fix: Str, found: Found) -> Bool {
  is_nearest(history, at, found.waived_in, fix)
    and not has_fix_between(history, found.waived_in, found.lapsed_by else at, fix)
    and (found.lapsed_by is none
      or found.lapsed_by is some(holder)
        and found.waived_in < holder < at
        and has_fix(history.releases, holder, fix))
}

// Returns a release's waivers for some fixes that it lacks, including any that have lapsed.
pub fn find(history: History, at: Int, fixes: [Text]) -> Map<Text, Found> {
  require history.has_release(at)
  claim every fix, found in result { fixes.has(fix) and is_waiver_of(history, at, fix, found) }
  claim every fix in fixes {
    every source in 0..=at {
      if has_waiver_in(history, at, source, fix) { result.has(fix) }
    }
  }

  nearest = nearest_waivers(history, at)
  var waivers = Map<Text, Found>()
  for fix in fixes {
    waived_in = nearest.get(fix) else continue
    waivers[fix] = Found {
      waived_in,
      lapsed_by: lowest_holder_between(history, waived_in, at, fix),
    }
  }

  waivers
}

// Only the nearest waiver matters, since whatever makes it lapse does so to those behind it too.
pub fn waived_among(history: History, at: Int, fixes: [Text]) -> Set<Text> {
  require history.has_release(at)
  claim every fix: Text {
    result.has(fix) == (fixes.has(fix) and is_waived(history, at, fix))
  }

  var waived = Set<Text>()
  for fix, found in find(history, at, fixes) {
    if found.lapsed_by is none { waived.add(fix) }
  }

  waived
}

// Returns the nearest release that waives each fix, going back from `at` itself.
fn nearest_waivers(history: History, at: Int) -> Map<Text, Int> {
  require history.has_release(at)
  claim every fix, source in result { is_nearest(history, at, source, fix) }
  claim every fix: Text {
    every source in 0..=at {
      if has_waiver_in(history, at, source, fix) { result.has(fix) }
    }
  }

  var nearest = Map<Text, Int>()
  var next: Int? = at
  while next is some(current) {
    invariant if next is some(rest) {
      every other in 0..=rest {
        descends(history.releases, at, other) == descends(history.releases, rest, other)
      }
    }

    invariant every fix: Text {
      every source in (next else -1) + 1..=at {
        if has_waiver_in(history, at, source, fix) { nearest.has(fix) }
      }
    }

    for fix, _ in history.releases[current].waivers {
      if not nearest.has(fix) { nearest[fix] = current }
    }

    next = history.bases[current]
  }

  nearest
}

fn lowest_holder_between(history: History, low: Int, high: Int, fix: Str) -> Int? {
  require history.has_release(high), 0 <= low <= high
  claim if result is some(holder) {
    low < holder < high and has_fix(history.releases, holder, fix)
  }

  claim not has_fix_between(history, low, result else high, fix)

  holders = contents.holders_below(history, high, fix)
  for between in low + 1..high {
    if holders[between] { return between }
  }

  none
}

// A waiver is idle if no upgrade to its release takes the fix away.
pub spec fn has_idle_waiver(history: History) -> Bool {
  any at in 0..history.releases.size {
    any fix: Text {
      waives(history, at, fix) and not takes_away(history.releases, at, fix)
    }
  }
}

// Refuses a waiver that has nothing to excuse. Its id is probably misspelled, or a revert
// forgotten.
pub fn check_waivers(history: History) {
  claim fails == has_idle_waiver(history)

  var lower_fixes = Set<Text>()
  for at, release in history.releases {
    for fix, waiver in release.waivers {
      is_present = contents.does_have_fix(history, at, fix)
      if is_present or not lower_fixes.has(fix) {
        fail mistakes.idle_waiver(release, fix, waiver, is_present)
      }
    }

    contents.add_fixes_of(history, at, edit lower_fixes)
  }
}
