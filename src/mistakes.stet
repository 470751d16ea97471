// Words the refusals of a changelog whose rows are well formed, but don't fit together.
import ./changelog { Change, Include, Mistake, Release, Waiver }
import ./stamp { Stamp }

pub fn out_of_style(first: Release, release: Release) -> Mistake {
  advice = "give every label the same text before its first digit, or give none a digit"
  Mistake {
    line_number: release.line_number,
    message: "{release.label} isn't in the style of {first.label}; {advice}",
  }
}

pub fn out_of_order(lower: Release, release: Release) -> Mistake {
  problem = match release.stamp {
    :unreleased if release.line.name == lower.line.name =>
      "is unreleased too; a line can have only one unreleased release"
    :unreleased => "is unreleased too, and isn't built on it"
    _ if lower.stamp is :unreleased => "has come out, while {lower.label} is unreleased"
    _ if release.stamp.is_before(lower.stamp) =>
      "came out earlier ({release.stamp}, against {lower.stamp})"
    :dated(date, _) =>
      "has the same date; give both a time that shows their order, like {date}T14:30"
  }

  Mistake {
    line_number: release.line_number,
    message: "{release.label} sorts after {lower.label} but {problem}",
  }
}

// What's wrong with the release that a `line` row or an `include` row names.
pub type Flaw = unknown | not_lower | later(Stamp) | builds_on_later(label: Text, stamp: Stamp)

fn Flaw.reason(self) -> Text {
  match self {
    :unknown => "there's no such release"
    :not_lower => "it isn't a lower version"
    :later(stamp) => "it {lateness(stamp)}"
    :builds_on_later(label, stamp) => "it builds on {label}, which {lateness(stamp)}"
  }
}

fn lateness(stamp: Stamp) -> Text {
  if stamp is :unreleased { "is unreleased" } else { "came out later, on {stamp}" }
}

pub fn bad_branch(first: Release, branch_point: Str, flaw: Flaw) -> Mistake {
  Mistake {
    line_number: first.line.line_number,
    message: "{first.label} can't branch from {branch_point}: {flaw.reason()}",
  }
}

pub fn bad_include(release: Release, include: Include, flaw: Flaw) -> Mistake {
  Mistake {
    line_number: include.line_number,
    message: "{release.label} can't include {include.label}: {flaw.reason()}",
  }
}

pub fn idle_revert(release: Release, fix: Str, revert: Change) -> Mistake {
  nor_included = if release.includes.is_empty() { "" } else { ", and no include brings it" }
  Mistake {
    line_number: revert.line_number,
    message: "{release.label} reverts {fix}, but wasn't built on a release that has it"
      + nor_included,
  }
}

pub fn idle_waiver(release: Release, fix: Str, waiver: Waiver, is_present: Bool) -> Mistake {
  problem = if is_present { "has that fix" } else { "no lower release has that fix" }
  Mistake {
    line_number: waiver.line_number,
    message: "{release.label} waives {fix}, but {problem}",
  }
}
