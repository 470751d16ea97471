// Checks the `include` rows, and works out what they bring. Releases are in version order here.
import ./changelog { Include, Release }
import ./fix_rules { has_fix, is_brought }
import ./lineage
import ./listing { Listing, are_brought }
import ./mistakes { bad_include }

// Whether a label is that of a lower release, which isn't dated after the release `at`.
spec fn can_include(releases: [Release], at: Int, label: Str) -> Bool {
  require 0 <= at < releases.size

  any named in 0..at {
    releases[named].label == label and not releases[at].stamp.is_before(releases[named].stamp)
  }
}

pub spec fn are_sound(releases: [Release]) -> Bool {
  every at in 0..releases.size {
    every include in releases[at].includes { can_include(releases, at, include.label) }
  }
}

// Returns the fixes that are brought to each release, in the order that `fixes` lists them.
pub fn find_brought(releases: [Release], bases: [Int?]) -> List<Set<Text>> {
  proved require releases.all_distinct(release => release.label)
  proved require lineage.are_bases(releases, bases, releases.size)
  claim succeeds == are_sound(releases)
  claim if succeeds {
    result.size == releases.size and are_brought(releases, bases, result)
  }

  var brought = List<Set<Text>>()
  for at in 0..releases.size { brought.push(brought_to(releases, bases, brought, at)) }
  brought
}

// `brought` has those of all the lower releases.
fn brought_to(releases: [Release], bases: [Int?], brought: [Set<Text>], at: Int) -> Set<Text> {
  require 0 <= at < releases.size
  proved require releases.all_distinct(release => release.label)
  proved require brought.size == at and are_brought(releases, bases, brought)
  claim succeeds
    == every include in releases[at].includes { can_include(releases, at, include.label) }
  claim if succeeds {
    every fix: Text { result.has(fix) == is_brought(releases, at, fix) }
  }

  release = releases[at]
  var included = Set<Text>()
  for index, include in release.includes {
    invariant every fix: Text {
      included.has(fix) == any named in 0..at {
        fix_rules.names(release.includes[..index], releases[named])
          and has_fix(releases, named, fix)
      }
    }

    source = find_named(releases, at, include)
    included.add_all(listing.fixes_of(releases, bases, brought, source).present)
  }

  // Most releases include nothing, and listing what they inherit would be slow.
  if included.is_empty() { return included }

  inherited = if bases[at] is some(base) {
    listing.fixes_of(releases, bases, brought, base)
  } else {
    Listing {}
  }

  included.filter(fix => not inherited.present.has(fix) and not inherited.reverted.has(fix))
}

fn find_named(releases: [Release], at: Int, include: Include) -> Int {
  require 0 <= at < releases.size
  proved require releases.all_distinct(release => release.label)
  claim succeeds == can_include(releases, at, include.label)
  claim if succeeds { 0 <= result < at and releases[result].label == include.label }

  release = releases[at]
  named = releases.find_where(other => other.label == include.label)
    else fail bad_include(release, include, :unknown)
  if named >= at { fail bad_include(release, include, :not_lower) }

  stamp = releases[named].stamp
  if release.stamp.is_before(stamp) { fail bad_include(release, include, :later(stamp)) }
  named
}
