# Reviews

## 2027-01-08, at 64cb477

### What I tried
- 4,000 random changelogs against a separate model, written from the documents. They had includes,
  reverts, waivers, retired lines, unreleased releases, suffixes, leading zeros and shared days. All
  four commands matched it, in whole output and exit code, and the 1,068 invalid ones were refused.
- Malformed `include` rows, odd dates, a byte-order mark, CR LF, bad UTF-8 and control characters.
- A file that's piped, linked, doubled, cut short or replaced while in use, and closed output.
- 200,000 releases, labels of 3 MB, a file of 60 MB and 10,000 `include` rows. Nothing panicked or
  took over 21 s.

I found one bug, and none in the `include` row.

### Bug: a pre-release that's labeled as README.md advises can get a false all-clear
README.md says to "label a pre-release with fewer numbers than its final release". This does:

    line main
    release 1.9 2026-01-01
    release 2.0.0 2026-03-01
    line pre from 1.9
    release 2.0rc1 2026-02-01
      fix #31 Wrong times

**The right answer** isn't a pass, since upgrading from 2.0rc1 to 2.0.0 takes #31 away. `strverscmp`
puts 2.0rc1 last, which the dates contradict, so I'd expect a refusal. That's what happens if the two
share a line, or if the final release is `2.0`. With `2.0-rc1`, `check` says that 2.0.0 needs #31.

**The program** prints `2.0.0 passes.` for `check` and `2.0.0 is missing no fixes.` for
`missing --all`, and exits with 0. `notes 2.0rc1 2.0.0` says `Downgrading`. `check` also passes with
`2.0b1`, `2.0.rc1`, `2.0~rc1` and `2.0_rc1`. The order is the one that SPEC.md asks for, but a user who
follows the advice gets a wrong answer with no warning.

### For the owner to decide
README.md or NOTES.md allows each of these, but each could hurt a user. I ran them all.

1. **Should an indented row that starts with an id be a comment?** Put `#16 Wrong sizes` under
   `fix #15 Slow`, forgetting the word `fix`, and `check` passes a higher release that carries only #15.
   The program prints its own lists in that form, so rows pasted from `fixes` vanish too.
2. **Should punctuation hide a second id?** `revert #1 #2` is refused, but `revert #1 #2: broke`,
   `revert #1 #2.` and `revert #1 , #2` revert only #1, as `revert #1 and #2` does. With #1 waived,
   `check` passes, and the loss of #2 is never reported.
3. **Should `include` undo a deliberate revert without a word?** This is NOTES.md's two open questions
   together. Add to the example a 3.1 that waives #15, and a 3.2 with `include 1.11`. Then
   `notes 3.1 3.2` tells users that they gain #15. If they don't, 3.2 can't say so: both `revert #15`
   and `waive #15` are refused there.
4. **Should an include's date be compared with the named release's past, as a branch's is?** On one
   day, 2.0 at 09:00 can't include 1.0 at 15:00. It can include 1.1, which has no time and is built on
   1.0, and so it gets fixes that came out after it. The ticket allows this.
5. **Should README.md warn of these costs?** Includes get slow sooner than its 10,000 rows if releases
   have many fixes: `check` took 9 s with 4,500 rows and 50,000 fixes. 10,000 unrelated lines, each
   including the one before, took 3.5 GB. With no includes, `check` took 17 s and 385 MB on ten lines of
   2,000 releases that carry none of each other's fixes.

## 2027-01-08, at bd3f8c1

### What I tried
- 500 random changelogs against the program as it was before `include` (6ecbcb8). Without includes,
  all four commands gave the same answers. With them, `missing --all` and `check` answered as the old
  program did with the ids copied out, though the lines and releases were shuffled. The 24 given cases pass.
- `strverscmp` on every pair of 19,530 short labels. It's a consistent order there, as the proofs assume.
- Odd arguments and file names, keywords as names, merge markers, and two projects in one file.
- The C helper missing or killed, a pause during the sort, one core, and 16 runs at once. Each gave the
  right answer or an error. A killed helper exits with 101 rather than 2, as does `ulimit -f 1`.
- 1,000 lines, and one release that reverts and waives 20,000 fixes (11 s). The slowest run was
  `missing --all` on 900 releases with 27,000 fixes: 49 s, for 1.1 GB of output.
- Slips that a maintainer could make while editing, and other ways of writing labels and ids.

I found no new bug. The code hasn't changed since the last review, so that one's bug is still open.

### For the owner to decide
README.md or NOTES.md allows each of these, but all except the last can hide a lost fix. I ran them
all. "The example" is example.changelog.

1. **Should a release under the wrong line be accepted?** Add `release 2.3 2026-10-01` and `fix #50`
   at the example's end, rather than under `line 2.x`. It joins 3.x and 3.0 is now built on it, so
   `notes 2.3 3.0` says `Loses no fixes.`, and `check` never asks for #50. If the last line's only
   release is unreleased, no date can give the slip away.
2. **Should the rows under a commented-out release go to the one before?** Add a `release 3.1 unreleased`
   with `fix #15` and `fix #31` to the example, and then put `#` before the `release` row alone. 3.0,
   which has shipped without them, gets both: `check` passes, and `notes 2.2 3.0` says `Loses no fixes.`
3. **Should the style rule look past the first digit?** The last review's false all-clear isn't limited
   to pre-releases. Put `2026.1` with a fix, and a later `2026.02` without it, on two lines from `2025.12`.
   `check` and `missing --all` exit with 0, and `notes` says `Downgrading`. `check` also passes for `2.0`
   then `2.01`, `2.0-rc1` then `2.0-final`, and `bzip2-v1.10` then `bzip2-2.0`. That last pair is refused
   if the name is `bzip`, so a digit in a project's name turns the style rule off.
4. **Should these common ways of writing ids lose a fix?** `fix # 15` and `fix # 16` in two releases are
   one fix, named `#`, so carrying either passes `check`. So are `fix bug 15` and `fix bug 16`. Two commit
   hashes or GHSA ids on a row don't look alike, so `revert 3fa9c1d 7be204a` reverts only the first.
5. **Should a date in the future count as a plan?** Give the 3.1 of question 2 the date `2099-01-01`.
   Plain `missing` exits with 0, though today's users of 3.0 lack two fixes. With `unreleased` it
   reports them, as NOTES.md's rule 10 asks.
6. **Should a waiver outlive a later repair on a lower line?** 1.1 reverts a broken #15, and 2.0, built
   on it, waives #15 in March. In June 1.2 applies it again. An unreleased 2.1 still passes, since 1.2
   isn't between 2.0 and 2.1, so nothing asks for the repair to be carried forward.
7. **Should a backport reword notes that are already out?** 2.0 has `fix #1 Crash on load`. Once a later
   1.1 has `fix #1 backported from 2.0`, `notes 1.0 2.0` shows `#1  backported from 2.0`. Draft words in
   an unreleased 1.1 do the same.
