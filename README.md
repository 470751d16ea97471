# lost-fixes

If you maintain several release lines, it's easy to patch an old one and forget to carry the fix into
the newest. Your users then lose that fix when they upgrade. lost-fixes reads a changelog of your
releases and their fixes, and finds those upgrades. It also writes the upgrade notes between any two
releases.

## A first check

In this changelog, 2.x branched from 1.0, and 1.1 fixed a crash after that:

    $ cat examples/short.changelog
    line 1.x
    release 1.0 2026-01-10
    release 1.1 2026-06-02
      fix #7 Crash on an empty archive

    line 2.x from 1.0
    release 2.0 2026-04-01
    release 2.1 unreleased
      fix #9 Long names are cut short

Build the program from the top of this project. You need Stet, a C compiler, and Linux with glibc.

    $ stet build -o tmp/lost-fixes

That also builds the folder `tmp/lost-fixes.foreign`. The program needs that folder beside it, so if
you move one, move both.

Before you ship 2.1, run `check`:

    $ tmp/lost-fixes examples/short.changelog check
    1.1 passes.

    2.1 needs 1 fix:
      #7  Crash on an empty archive
        never carried into 2.1
        lost by upgrading from 1.1

It exits with 1, so a release script can stop there. For 2.1 to pass, carry the fix over and say so
with a `fix #7` row, or [waive](#waivers) it. Before you rely on a pass, read the [limits](#limits).

## Commands

The exit code is 1 if `check` finds a needed fix or `missing` finds anything, 2 for an error, and
otherwise 0. The examples in this section use [example.changelog](example.changelog), which has three
release lines.

### check

`check` lists the missing fixes that aren't waived, and only counts the rest. It takes the newest
release, dated or not, of each line that isn't retired, and it's an error if there's none. To check
others, even on a retired line, name them, as in `check 2.0 1.11`.

### missing

`missing` lists every fix that a release lacks and a lower version has. A fix that was reverted on
purpose or waived still counts, since the upgrade takes it away. It takes each line's newest dated
release, and its unreleased one. To check others, name them, as in `missing 2.0 2.1`, or add `--all`.

    $ tmp/lost-fixes example.changelog missing
    1.11 is missing no fixes.

    2.2 is missing no fixes.

    3.0 is missing 2 fixes:
      #15  Slow listing of large archives
        reverted in 2.1: It skipped hidden files
        lost by upgrading from 1.9 through 1.11 (line 1.x), 2.0, 2.2
      #31  Wrong times on unpacked files
        never carried into 3.0
        lost by upgrading from 1.11, 2.2

### notes

`notes` writes the upgrade notes between any two releases.

    $ tmp/lost-fixes example.changelog notes 1.10 2.0
    Upgrading from 1.10 to 2.0

    Gains 1 fix:
      #20  Long names are cut short

    Loses 1 fix:
      CVE-2026-1701  Unpacking can write outside the folder
        never carried into 2.0

### fixes

`fixes` lists the fixes that a release has, newest first.

    $ tmp/lost-fixes example.changelog fixes 1.9
    1.9 has 2 fixes:
      #15  Slow listing of large archives
      #12  Crash on an empty archive

## The changelog

A changelog is UTF-8 text, made of these rows. Indentation, blank rows and [comments](#comments) are
ignored.

| Row | Meaning |
|-|-|
| `line NAME` | Starts a release line that inherits nothing. |
| `line NAME from RELEASE` | Starts a line that branches from that release. |
| `line NAME retired`, `line NAME from RELEASE retired` | The same, for a line that gets no more releases. |
| `release LABEL DATE` | A release of the line above. DATE is like `2026-03-01` or `2026-03-01T14:30`. |
| `release LABEL unreleased` | A release that's still being prepared. |
| `fix ID [DESCRIPTION]` | The release above applies a fix, carries it over or reapplies it. |
| `include RELEASE` | The release above gets [all the fixes](#includes) of that one. |
| `revert ID [REASON]` | The release above takes a fix out. |
| `waive ID REASON` | The release above does without a fix on purpose. |

### Ids and descriptions

An ID is one word, and has to be the same wherever that fix appears. Each fix needs its own row, so a
row is refused if its ID has a comma, or if the next word looks like the ID, as in `revert #15 #16`.
Two words look alike if each has a digit (0 to 9), and they're equal without their digits and commas.
Otherwise any word is an ID.

Every command takes a fix's description from the release with the earliest day that gives one.
Unreleased is later than any day. Times don't count, and a tie goes to the lowest release.

### The order of labels

Lines and their releases may be listed in any order. Labels are ordered by glibc's `strverscmp`, and
each release is built on the one before it in its line, or else on the branch point. The changelog is
refused unless each line's dates confirm that order, so two releases of a line on the same day need
times. Nor may a release be dated before any that it was built on.

`strverscmp` puts `v1.10` after `2.0`, so every label has to be in the style of the file's first. A
label's style is the exact text before its first digit (0 to 9), so `2.0`, `v2.0` and `V2.0` all
differ. Labels with no digit, such as code names, share one further style. Line names have no style.

`strverscmp` also puts `2.0-rc1` after `2.0`, `2.0rc1` after `2.0.0` and `2026.1` after `2026.02`, so
something else has to confirm the order of every two labels, whichever lines they're on. Any of these
will do, and otherwise the changelog is refused at the higher release's row:

- **Their numbers.** Split both labels into runs of digits (0 to 9) and runs of other characters. The
  first runs that differ are both numbers, and the lower label's has the smaller value. So `1.11` may
  come out after `2.0`.
- **Their dates.** The higher release is dated after the lower. On the same day both need times, and
  equal times won't do.
- **What was built on what.** The higher release was built on the lower, directly or not. So `2.0.1` on
  a line from `2.0` may share its day.

Label a pre-release with fewer numbers than its final release, and then a hyphen: `2.0-rc1` comes before
`2.0.0`. These all come after it, and are refused if they came out first: `2.0.0-rc1`, `2.0rc1`, `2.0b1`,
`2.0.rc1`, `2.0~rc1` and `2.0_rc1`.

### Unreleased releases and retired lines

An unreleased release is later than any date, and two of them have equal times. So a line has one at
most, and nothing dated is built on one. A retired line can't have one. Unreleased releases, and those
of retired lines, count as the start of an upgrade like any other.

### Comments

A row that starts with `#` is a comment, unless a digit (0 to 9) follows at once. A row like
`#16 Wrong sizes` is refused, indented or not: it needs `fix` before it, or a space after the `#`.

A comment is a commented-out release if, without its leading `#` signs, it has just three words:
`release`, any word, and a valid date or `unreleased`. A `fix`, `include`, `revert` or `waive` row is
refused if it follows one with no `release` row between, since it would go to the release before. So
comment out a release with all its rows. Other comments are ignored.

### Includes

`include 1.1` gives a release the fixes that 1.1 has, however it came by them, and releases that are
built on it inherit them.

    $ cat examples/includes.changelog
    line 1.x
    release 1.0 2026-01-10
      fix #1 Crash on an empty archive
      fix #2 Slow listing of large archives
    release 1.1 2026-06-02
      fix #3 Wrong times on unpacked files

    line 2.x from 1.0
    release 2.0 2026-04-01
      revert #2 It skipped hidden files
    release 2.1 unreleased
      include 1.1
      fix #4 Empty folders are skipped

`fixes` lists the release's own `fix` rows first, then the included fixes that it would otherwise lack,
and then the inherited ones. Included fixes go by the order of their rows, and within a row as `fixes`
lists them for the named release.

    $ tmp/lost-fixes examples/includes.changelog fixes 2.1
    2.1 has 3 fixes:
      #4  Empty folders are skipped
      #3  Wrong times on unpacked files
      #1  Crash on an empty archive

An `include` never undoes a revert, so #2 isn't back here: 2.0 reverted it, and 2.1 is built on 2.0. It
takes a `fix` row to put it back.

For "all of 1.1 but this one", add a `revert` row, above or below the `include`. A revert is allowed
exactly if the release would have the fix without that row, whether inherited or included. So one that's
still reverted in the release's past can't be reverted again.

A release may have several `include` rows, anywhere among its others, even if they bring nothing new.
It may also have a `fix` row for an included fix, say to describe it. It isn't built on the named
release, whose waivers stay behind.

The named release may be on any line, and anywhere in the file. It has to be lower than the release
above, and can't be dated after it. Equal times are fine, and so is the same day if either has no time.

### Waivers

A `waive` row says that a release does without a fix on purpose, so that `check` doesn't ask for it.
Here 2.0 carries one of 1.1's fixes, and waives the other:

    $ cat examples/waivers.changelog
    line 1.x retired
    release 1.0 2026-01-10
    release 1.1 2026-06-02
      fix #7 Crash in the old reader
      fix #8 Wrong times on unpacked files

    line 2.x from 1.0
    release 2.0 2026-07-01
      waive #7 The old reader is gone
      fix #8

`check` skips the retired line, though it still counts that line's fixes:

    $ tmp/lost-fixes examples/waivers.changelog check
    2.0 passes (1 waived).

A waiver is refused if it has no reason, if its release has the fix, or if no lower release has it. A
release may both revert and waive a fix, in either order.

When a release lacks a fix, its waiver is the nearest one, going back from the release itself through
those that it was built on. That waiver has lapsed if any release between the two in version order, on
any line, has the fix. So if 2.1 waives #15 and 2.2 brings it back, 3.0, built on 2.1, has to carry it
or waive it again.

`missing` and `notes` show a waiver that holds, as in `waived in 2.1: REASON`. Only `check` shows one
that has lapsed, as in `waiver in 2.1 lapsed: 2.2 has the fix`.

## Limits

The program knows only what the changelog says, and a lost fix can get past it in these ways:

- A release belongs to the `line` row above it. If it's put under the wrong one, or its own is commented
  out, it joins that line, and a lost fix can go unreported.
- An ID is one word, and only the word right after it is checked for being a second ID. So
  `fix #15 and #16` is only #15, and `fix crash on load` and `fix crash on save` are one fix.
- A date in the future counts as released, so a plan should say `unreleased`.
- A waiver doesn't lapse if the fix is later repaired in a release below the waiver's own, as on an
  older line.

Only a move to a label that's higher by `strverscmp` counts as an upgrade, and the rule that
[confirms that order](#the-order-of-labels) can err both ways:

- Dates can happen to confirm a wrong order. If `2026.1` comes out after `2026.02`, it counts as the
  higher version, and the upgrade from it to `2026.02` goes unchecked.
- A sound order can be refused, as when a `1.0-2` that repackages `1.0` comes out after `1.0.1`.

There's no limit on a changelog's size, but a large one is slow:

- `missing --all` gets slow at thousands of releases, and every command takes seconds at around 10,000
  `include` rows.
- Many fixes make it slow sooner. On 10,000 releases with 50,000 fixes, `missing` took about 10 s. With
  2,280 `include` rows as well, even `fixes` took over 10 s.

## What's proved

These rules hold for any changelog. They start from the releases as they were read, and end at the
answers that are worked out. Reading the file and printing those answers are
[only tested](#whats-only-tested). "Lower" means lower by `strverscmp`, which has its [limits](#limits).

A release's "past" is the release itself and all that it was built on, but not those that it only
includes.

**Which changelogs are valid**

- Each release is built on the one before it in its line, and a line's first on its branch point, if
  it has one.
- The releases are valid exactly if all of these hold:
  - Their labels have one style.
  - Each is dated after the one before it in its line, and not before any that it was built on.
  - Each branch point is a release that's lower than its line's first.
  - For every two releases, their labels' numbers settle their order, or else the higher is dated after
    the lower or was built on it.
  - Each `include` row names a lower release that isn't dated later.
- A revert is valid exactly if its release would have the fix without that row.
- A waiver is valid exactly if its release lacks the fix and a lower release has it.
- No two releases share a label.
- Only a line's newest release can be unreleased, and not on a retired line. Nothing dated is built on
  an unreleased release.

**Which fixes a release has**

- A release has the fixes of its `fix` rows, and those that it inherits or includes, unless the nearest
  `fix` or `revert` row for one in its past is a revert. It has no others, so a higher version number
  alone never gives it one. Waivers make no difference.
- A reverted fix stays out of that release and every one that's built on it, until a `fix` row in one
  of them puts it back, whatever they include.
- Adding an `include` row takes no fix away from any release. It brings only fixes that the named
  release has.

**Which description a fix has**

- A fix has a description exactly if a `fix` row gives one. It's the one from the earliest day, and on
  a tie, from the lowest release. Adding a release of a later day never replaces it.

**What an upgrade gains and loses**

- The starting release's fixes, plus those gained and minus those lost, are exactly the
  destination's. Nothing is gained that was there already, or lost that wasn't.
- A fix is missing from a release exactly if that release lacks it and a lower one has it.
- "Lost by upgrading from" covers exactly the lower releases that have the fix, even when it's
  shortened, as in "1.9 through 1.11".
- "Reverted in" is the latest revert of the fix in the destination's past. "Never carried into" means
  that nothing in that past had the fix.

**What `missing` and `check` decide**

- `missing` looks at exactly the releases that you name, or at all of them with `--all`, or else at
  each line's newest dated release and its unreleased one. Unless there's an error, its verdict is 1 if
  any of those is missing a fix, and otherwise 0.
- `check` looks at exactly the releases that you name, or else at the newest of each line that isn't
  retired. It refuses to check nothing. Unless there's an error, its verdict is 0 if they all pass, and
  otherwise 1.
- A missing fix is waived exactly if the release's past has a waiver for it that hasn't lapsed.
  Otherwise it's needed. A release passes exactly if it needs no fix.
- A waiver excuses a lost fix only if it's in a higher release than the one that you upgrade from.
- The waiver that's reported is the nearest one. If it has lapsed, the release that's blamed is the
  lowest that makes it lapse.

## What's checked on every run

The sort isn't proved, since it compares through C. Instead, C confirms that each sorted label is
lower than the next, and the program panics if one isn't. It's proved that the releases are then in
the labels' order, assuming that C's answer is right and that `strverscmp` is a consistent order.

## What's only tested

- Reading the file is only tested, apart from the rules above on shared labels and retired lines. That
  covers refusing two ids on a row, a second mention, a waiver with no reason or an `include` without
  exactly one label, and both rules on comments.
- Only tests show that a valid changelog gets an answer, and which mistake a refusal names.
- Printing is only tested. That covers the wording, the order of every list, that each description and
  reason is shown with its fix, and that each command prints the answer for the releases that you asked
  about, the right way round.
- So are the C code, and turning a verdict or an error into the exit code.

Four tests compare every command's whole output with an independent model. Their lines interleave, are
listed in any order, may be retired, and have descriptions, reasons, waivers and includes. In one of
them the dates may contradict the labels, in another, labels with suffixes or leading zeros may share a
day, and in a third, releases may be unreleased.

To run the proofs and the tests, use `stet prove --thorough` and `stet test --thorough --scripts`.
