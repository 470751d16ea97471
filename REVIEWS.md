# Reviews

## 2027-01-08, at 64cb477

### What I tried
- 4,000 random changelogs against a separate model, written from the documents. They had includes,
  reverts, waivers, retired lines, unreleased releases, suffixes, leading zeros and shared days. All
  four commands matched it, in whole output and exit code, and the 1,068 invalid ones were refused.
- Malformed `include` rows, odd dates, a byte-order mark, CR LF, bad UTF-8 and control characters.
- A file that's piped, linked, doubled, cut short or replaced while in use, and closed output.
- 200,000 releases, labels of 3 MB, a file of 60 MB and 10,000 `include` rows. Nothing panicked or
  took over 21 s.

I found one bug, and none in the `include` row.

### Bug: a pre-release that's labeled as README.md advises can get a false all-clear
README.md says to "label a pre-release with fewer numbers than its final release". This does:

    line main
    release 1.9 2026-01-01
    release 2.0.0 2026-03-01
    line pre from 1.9
    release 2.0rc1 2026-02-01
      fix #31 Wrong times

**The right answer** isn't a pass, since upgrading from 2.0rc1 to 2.0.0 takes #31 away. `strverscmp`
puts 2.0rc1 last, which the dates contradict, so I'd expect a refusal. That's what happens if the two
share a line, or if the final release is `2.0`. With `2.0-rc1`, `check` says that 2.0.0 needs #31.

**The program** prints `2.0.0 passes.` for `check` and `2.0.0 is missing no fixes.` for
`missing --all`, and exits with 0. `notes 2.0rc1 2.0.0` says `Downgrading`. `check` also passes with
`2.0b1`, `2.0.rc1`, `2.0~rc1` and `2.0_rc1`. The order is the one that SPEC.md asks for, but a user who
follows the advice gets a wrong answer with no warning.

### For the owner to decide
README.md or NOTES.md allows each of these, but each could hurt a user. I ran them all.

1. **Should an indented row that starts with an id be a comment?** Put `#16 Wrong sizes` under
   `fix #15 Slow`, forgetting the word `fix`, and `check` passes a higher release that carries only #15.
   The program prints its own lists in that form, so rows pasted from `fixes` vanish too.
2. **Should punctuation hide a second id?** `revert #1 #2` is refused, but `revert #1 #2: broke`,
   `revert #1 #2.` and `revert #1 , #2` revert only #1, as `revert #1 and #2` does. With #1 waived,
   `check` passes, and the loss of #2 is never reported.
3. **Should `include` undo a deliberate revert without a word?** This is NOTES.md's two open questions
   together. Add to the example a 3.1 that waives #15, and a 3.2 with `include 1.11`. Then
   `notes 3.1 3.2` tells users that they gain #15. If they don't, 3.2 can't say so: both `revert #15`
   and `waive #15` are refused there.
4. **Should an include's date be compared with the named release's past, as a branch's is?** On one
   day, 2.0 at 09:00 can't include 1.0 at 15:00. It can include 1.1, which has no time and is built on
   1.0, and so it gets fixes that came out after it. The ticket allows this.
5. **Should README.md warn of these costs?** Includes get slow sooner than its 10,000 rows if releases
   have many fixes: `check` took 9 s with 4,500 rows and 50,000 fixes. 10,000 unrelated lines, each
   including the one before, took 3.5 GB. With no includes, `check` took 17 s and 385 MB on ten lines of
   2,000 releases that carry none of each other's fixes.
