# Notes

## Rules that must always hold
1. A higher version number alone never counts as having a fix. A release has one only if it, or a
   release that it was built from, applied it, by a `fix` row or by including a release that has it.
2. The fixes that I start with, plus those gained and minus those lost, are exactly the fixes that
   I end up with.
3. A fix that I reverted stays out of that release, and of everything built on it, until my own `fix`
   row puts it back, whatever is included.
4. When I ask what a release is missing, I hear of every upgrade to it that takes a fix away, and
   of no other.
5. No answer comes from a changelog whose order is in doubt: one whose labels mix styles, whose dates
   contradict its labels, or with two labels whose order isn't confirmed by their numbers, their dates
   or what was built on what.
6. A release passes `check` exactly if every fix that an upgrade to it takes away has a waiver, in it
   or in what it was built on, that hasn't lapsed. A waiver has lapsed if a release between the two in
   version order, on any line, has the fix.
7. A waiver never changes which fixes a release has.
8. A plan never hides what users lose today: plain `missing` checks each line's newest dated release,
   even if the line is retired or has an unreleased one.
9. An `include` row never takes a fix away from a release, nor brings one that the named release lacks.
10. A release on a later day never replaces a fix's description.

## Other rules

### Reading a changelog
- Rows end with LF or CR LF. Any other line break inside a row is refused, even in a comment.
- Any kind of space separates words, even a no-break space, and is shown as a plain one.
- Labels, line names and ids are compared exactly, including case. They can't have control
  characters, or invisible ones such as a zero-width space. In a description or a reason, a control
  character is shown as U+FFFD.
- A comment's leading `#` signs end at the first other character, so `## release 2.1 unreleased` is a
  commented-out release, and `# # release 2.1 unreleased` isn't.
- Times have no zone.
- A changelog with no releases is refused. A line with no releases yet is ignored.
- No two lines may share a name.
- A release may have a `fix` row for a fix that it already inherits.
- A release's second row for the same fix is refused, unless one is a `revert` and the other a `waive`.
- The runs of two labels are compared as they're written, so `1.01.5` and `1.1.6` first differ at `01`
  and `1`, which settle nothing. Nor is an order settled if one label runs out first, as with `1.1` and
  `1.1.1`.

### Answers and refusals
- Only the first mistake that's found is reported, with its line number. If several orders are
  unconfirmed, the refusal is at the lowest release that it can be, and names the lowest release that
  this one isn't known to follow.
- `notes` shows the destination's waivers on a downgrade too.
- A release that's named twice is checked twice.
- Counts have commas, as in `(1,200 waived)`.
- A closed output pipe ends the program quietly, with exit code 141.
