// Decides whether a release passes `check`.
import ./fix_rules { has_fix, takes_away }
import ./history { History }
import ./missing
import ./waivers { is_waived }

pub data Verdict {
  needed: Map<Text, List<Bool>>,  // for each lower release, whether it has the fix
  waived: Set<Text>,
}

pub spec fn passes(history: History, at: Int) -> Bool {
  every fix: Text {
    if takes_away(history.releases, at, fix) { is_waived(history, at, fix) }
  }
}

// Splits the fixes that a release is missing into those that it needs and those that are waived.
pub fn judge(history: History, at: Int) -> Verdict {
  require history.has_release(at)
  claim result.needed.is_empty() == passes(history, at)
  claim every fix: Text {
    result.needed.has(fix)
      == (takes_away(history.releases, at, fix) and not is_waived(history, at, fix))
  }

  claim every fix: Text {
    result.waived.has(fix)
      == (takes_away(history.releases, at, fix) and is_waived(history, at, fix))
  }

  claim every fix, holders in result.needed {
    holders.size == at
      and every start in 0..at { holders[start] == has_fix(history.releases, start, fix) }
  }

  var lost = missing.fixes_missing_from(history, at)
  waived = waivers.waived_among(history, at, lost.keys())
  lost.retain((fix, _) => not waived.has(fix))
  Verdict { needed: lost, waived }
}
