// Decides which description a fix has. Releases are in version order here.
import ./changelog { Release }

// The words that a release gives for a fix. A revert's reason isn't a description.
spec fn description_in(release: Release, fix: Str) -> Text? {
  change = try release.changes.get(fix)
  if change.action is :fix and not change.note.is_empty() { change.note } else { none }
}

// Times don't count, and unreleased is later than any day.
spec fn has_earlier_day(one: Release, other: Release) -> Bool {
  one.stamp is :dated(day, _)
    and (other.stamp is :unreleased or other.stamp is :dated(other_day, _) and day < other_day)
}

// Whether a release describes a fix, and none does on an earlier day, nor a lower one on the same.
spec fn describes_first(releases: [Release], at: Int, fix: Str) -> Bool {
  0 <= at < releases.size
    and description_in(releases[at], fix) is not none
    and every other in 0..releases.size {
      if description_in(releases[other], fix) is not none {
        has_earlier_day(releases[at], releases[other])
          or at <= other and not has_earlier_day(releases[other], releases[at])
      }
    }
}

// Adding a release of a later day, wherever its label sorts, leaves a fix's description alone.
pub proof fn a_later_release_rewords_nothing(
  releases: [Release],
  at: Int,
  fix: Str,
  added: Release,
  place: Int,
) {
  require describes_first(releases, at, fix), has_earlier_day(releases[at], added)
  require 0 <= place <= releases.size

  spec extended = releases[..place] + [added] + releases[place..]
  claim every first in 0..extended.size {
    if describes_first(extended, first, fix) {
      description_in(extended[first], fix) == description_in(releases[at], fix)
    }
  }
}

// A fix only has to be described once. If it's described again, the earliest day's words are used.
pub fn by_fix(releases: [Release]) -> Map<Text, Text> {
  claim every fix, words in result {
    any at in 0..releases.size {
      describes_first(releases, at, fix) and description_in(releases[at], fix) == words
    }
  }

  claim every release in releases {
    every fix: Text {
      if description_in(release, fix) is not none { result.has(fix) }
    }
  }

  var descriptions = Map<Text, Text>()
  for fix, at in first_describers(releases) { descriptions[fix] = releases[at].changes[fix].note }

  descriptions
}

// Returns the release that each fix's description comes from.
fn first_describers(releases: [Release]) -> Map<Text, Int> {
  claim every fix, at in result { describes_first(releases, at, fix) }
  claim every release in releases {
    every fix: Text {
      if description_in(release, fix) is not none { result.has(fix) }
    }
  }

  var describers = Map<Text, Int>()
  for at, release in releases {
    invariant every fix, first in describers { describes_first(releases[..at], first, fix) }
    invariant every done in 0..at {
      every fix: Text {
        if description_in(releases[done], fix) is not none { describers.has(fix) }
      }
    }

    for fix, change in release.changes {
      invariant every other, first in describers {
        describes_first(releases[..if _rest.has(other) { at } else { at + 1 }], first, other)
      }

      invariant every done in 0..=at {
        every other: Text {
          if description_in(releases[done], other) is not none
              and (done < at or not _rest.has(other)) {
            describers.has(other)
          }
        }
      }

      if change.action is :revert or change.note.is_empty() { continue }
      if describers.get(fix) is some(lower)
          and not release.stamp.is_on_earlier_day(releases[lower].stamp) {
        continue
      }

      describers[fix] = at
    }
  }

  describers
}
