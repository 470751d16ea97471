// What moving from one release to another does to a user's fixes.
import ./contents
import ./fix_rules { has_fix }
import ./history { History }

pub data Difference { gained: Set<Text>, lost: Set<Text> }

// The two releases may be in either order, and on any lines.
pub fn between(history: History, start: Int, destination: Int) -> Difference {
  require history.has_release(start), history.has_release(destination)

  // The starting fixes, plus those gained and minus those lost, are the destination's.
  claim every fix: Text {
    has_fix(history.releases, destination, fix)
      == ((has_fix(history.releases, start, fix) or result.gained.has(fix))
        and not result.lost.has(fix))
  }

  // Nobody gains a fix that they had, or loses one that they didn't have.
  claim every fix in result.gained { not has_fix(history.releases, start, fix) }
  claim every fix in result.lost { has_fix(history.releases, start, fix) }

  before = contents.fixes_in(history, start)
  after = contents.fixes_in(history, destination)
  Difference { gained: after.difference(before), lost: before.difference(after) }
}
