// Checks the `revert` rows.
import ./contents
import ./fix_rules { is_idle_revert, receives }
import ./history { History }
import ./mistakes

pub spec fn has_idle_revert(history: History) -> Bool {
  any at in 0..history.releases.size {
    any fix: Text { is_idle_revert(history.releases, at, fix) }
  }
}

// Refuses a revert that has nothing to undo. Its id is probably misspelled, and the fix that it
// meant would go on being counted.
pub fn check_reverts(history: History) {
  claim fails == has_idle_revert(history)

  for at, release in history.releases {
    for fix, change in release.changes {
      if change.action is :revert and not does_receive(history, at, fix) {
        fail mistakes.idle_revert(release, fix, change)
      }
    }
  }
}

fn does_receive(history: History, at: Int, fix: Str) -> Bool {
  require history.has_release(at)
  claim result == receives(history.releases, at, fix)

  history.brought[at].has(fix)
    or history.bases[at] is some(base) and contents.does_have_fix(history, base, fix)
}
