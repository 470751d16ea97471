// Finds the upgrades that take a fix away.
import ./contents
import ./fix_rules { has_fix }
import ./history { History }

// Returns each fix that `destination` lacks and a lower release has. Its value says, for each lower
// release, whether that one has it.
pub fn fixes_missing_from(history: History, destination: Int) -> Map<Text, List<Bool>> {
  require history.has_release(destination)

  // No loss goes unreported.
  claim every fix: Text {
    every start in 0..destination {
      if has_fix(history.releases, start, fix) and not has_fix(history.releases, destination, fix) {
        result.has(fix)
      }
    }
  }

  // Each report is true, and names exactly the releases that would lose the fix.
  claim every fix, holders in result {
    not has_fix(history.releases, destination, fix)
      and holders.has(true)
      and holders.size == destination
      and every start in 0..destination { holders[start] == has_fix(history.releases, start, fix) }
  }

  present = contents.fixes_in(history, destination)
  var missing = Map<Text, List<Bool>>()
  for fix in contents.fixes_below(history, destination) {
    if not present.has(fix) {
      missing[fix] = contents.holders_below(history, destination, fix)
    }
  }

  missing
}
