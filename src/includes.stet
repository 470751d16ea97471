// Checks the `include` rows. Releases are in version order here.
import ./changelog { Include, Mistake, Release }

// Whether a label is that of a lower release, which isn't dated after the release `at`.
spec fn can_include(releases: [Release], at: Int, label: Str) -> Bool {
  require 0 <= at < releases.size

  any named in 0..at {
    releases[named].label == label and not releases[at].stamp.is_before(releases[named].stamp)
  }
}

pub spec fn are_sound(releases: [Release]) -> Bool {
  every at in 0..releases.size {
    every include in releases[at].includes { can_include(releases, at, include.label) }
  }
}

pub fn check(releases: [Release]) {
  proved require releases.all_distinct(release => release.label)
  claim succeeds == are_sound(releases)

  for at, release in releases {
    for include in release.includes { _ = find_named(releases, at, include) }
  }
}

fn find_named(releases: [Release], at: Int, include: Include) -> Int {
  require 0 <= at < releases.size
  proved require releases.all_distinct(release => release.label)
  claim succeeds == can_include(releases, at, include.label)
  claim if succeeds { 0 <= result < at and releases[result].label == include.label }

  release = releases[at]
  named = releases.find_where(other => other.label == include.label)
    else fail bad_include(release, include, "there's no such release")
  if named >= at {
    fail bad_include(release, include, "it isn't a lower version")
  }

  stamp = releases[named].stamp
  if release.stamp.is_before(stamp) {
    problem = if stamp is :unreleased { "is unreleased" } else { "came out later, on {stamp}" }
    fail bad_include(release, include, "it {problem}")
  }

  named
}

fn bad_include(release: Release, include: Include, reason: Str) -> Mistake {
  Mistake {
    line_number: include.line_number,
    message: "{release.label} can't include {include.label}: {reason}",
  }
}
