// Works out which fixes a release does without on purpose.
import ./changelog { Mistake }
import ./contents { contains }
import ./history { History }

spec fn waives(history: History, at: Int, fix: Str) -> Bool {
  0 <= at < history.releases.size and history.releases[at].waivers.has(fix)
}

// A waiver is idle if no upgrade to its release takes the fix away.
pub spec fn has_idle_waiver(history: History) -> Bool {
  any at in 0..history.releases.size {
    any fix: Text {
      waives(history, at, fix) and not contents.takes_away(history, at, fix)
    }
  }
}

// Refuses a waiver that has nothing to excuse. Its id is probably misspelled, or a revert
// forgotten.
pub fn check_waivers(history: History) {
  claim fails == has_idle_waiver(history)

  var applied = Set<Text>()
  for at, release in history.releases {
    invariant every fix: Text {
      applied.has(fix) == any lower in 0..at { contains(history, lower, fix) }
    }

    for fix, waiver in release.waivers {
      has_fix = contents.has_fix(history, at, fix)
      if has_fix or not applied.has(fix) {
        problem = if has_fix { "has that fix" } else { "no lower release has that fix" }
        fail Mistake {
          line_number: waiver.line_number,
          message: "{release.label} waives {fix}, but {problem}",
        }
      }
    }

    for fix, change in release.changes {
      if change.action is :fix { applied.add(fix) }
    }
  }
}
