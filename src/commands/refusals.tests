// What the commands refuse. Some tests end with a similar changelog that's accepted.
import server/scenarios
import ../example { retired_line, with_waivers }
import ../tool { printed, refused, run_on }

// Any mistake

test "a mistake anywhere in the changelog stops every answer" with scenarios {
  command = each("fixes 1.8", "notes 1.8 1.9", "missing", "check")
  (rows, message) = each(
    ("oops", "26: expected `line`, `release`, `fix`, `include`, `revert` or `waive`"),
    ("waive #300 Why", "26: 3.0 waives #300, but no lower release has that fix"),
    ("revert #31", "26: 3.0 reverts #31, but wasn't built on a release that has it"),
    (
      "release 3.1 2026-10-04",
      "26: 3.1 sorts after 3.0 but came out earlier (2026-10-04, against 2026-10-05)",
    ),
  )
  log = example.text() + rows
  expect run_on(log, command) == refused("log:{message}")
}

// The releases that are asked about

test "a missing release is refused" with scenarios {
  expect run_on(example.text(), "fixes 1.7") == refused("the changelog has no release 1.7")
  expect run_on(example.text(), "notes 1.8 4") == refused("the changelog has no release 4")
  expect run_on(example.text(), "missing 3.0 4") == refused("the changelog has no release 4")
  expect run_on(example.text(), "check 3.0 4") == refused("the changelog has no release 4")
  empty = "# Nothing yet.\n"
  expect run_on(empty, "fixes 1.8") == refused("the changelog has no releases")
}

test "a check of nothing doesn't pass" with scenarios {
  log = retired_line + each("", "\nline 2.x from 1.0")
  expect run_on(log, "check")
    == refused("every release is on a retired line; name the releases to check")
}

// Rows that could be misread

test "a stray carriage return doesn't hide a revert" with scenarios {
  log = example.text() + "fix #41 A typo\rrevert #12\n"
  expect run_on(log, "fixes 3.0") == refused("log:26: a line break has to be LF or CR LF")
}

test "a character that can't be seen in a label doesn't hide a lost fix" with scenarios {
  rows = "line a\nrelease 1.0 2026-01-01\nrelease 2.0 2026-02-01\nline b from 1.0\n"
  spaced = "{rows}release \u{a0}1.1 2026-03-01\nfix A"
  expect run_on(spaced, "missing 2.0").exit_code == 1

  hidden = "{rows}release \u{200b}1.1 2026-03-01\nfix A"
  expect run_on(hidden, "missing 2.0")
    == refused("log:5: a name can't contain an invisible character")
}

test "a second id on a row isn't taken for a description" with scenarios {
  reverting = """
    line main
    release 1.0 2026-02-14
      fix #15 Slow listing
      fix #16 Wrong sizes
    release 1.1 2026-06-02
      revert #15 #16
    release 1.2 2026-06-03
      fix #15
    """
  expect run_on(reverting, "missing")
    == refused("log:6: `#16` looks like a second id after `#15`; each fix needs its own row")

  fixing = """
    line 1.x
    release 1.0 2026-02-14
    release 1.1 2026-06-02
      fix CVE-2026-1701 CVE-2026-88, both in the unpacker
    line 2.x from 1.0
    release 2.0 2026-06-03
      fix CVE-2026-1701
    """
  expect run_on(fixing, "notes 1.1 2.0") == refused(
    "log:4: `CVE-2026-88,` looks like a second id after `CVE-2026-1701`; "
      + "each fix needs its own row"
  )
}

test "two ids with a comma between them aren't taken for one" with scenarios {
  log = "line main\nrelease 1.0 2026-02-14\n  fix #15,#16 Slow listing\n"
  expect run_on(log, "fixes 1.0")
    == refused("log:3: the id `#15,#16` has a comma; each fix needs its own row")
}

test "a fix without the word fix isn't taken for a comment" with scenarios {
  log = """
    line 1.x
    release 1.0 2026-01-01
    release 1.1 2026-02-01
      fix #15 Slow listing
      #16 Wrong sizes
    line 2.x from 1.0
    release 2.0 2026-03-01
      fix #15
    """
  expect run_on(log, "check")
    == refused("log:5: `#16` needs `fix` before it, or a space after the `#` to be a comment")
}

test "a commented-out release doesn't give its fixes to the one before" with scenarios {
  log = """
    line 1.x
    release 1.0 2026-01-01
    release 1.1 2026-02-01
      fix #31 Wrong times
    line 2.x from 1.0
    release 2.0 2026-03-01
    # release 2.1 unreleased
      fix #31
    """
  expect run_on(log, "check")
    == refused("log:8: a fix can't follow 2.1, which is commented out; comment out its rows too")
}

// The order of releases

test "a label in another style doesn't hide a lost fix" with scenarios {
  mixed = """
    line 1.x
    release 1.9 2026-02-14
    release v1.10 2026-06-02
      fix #31 Wrong times
    line 2.x from 1.9
    release 2.0 2026-07-01
    """
  expect run_on(mixed, "missing") == refused(
    "log:3: v1.10 isn't in the style of 1.9; "
      + "give every label the same text before its first digit, or give none a digit"
  )

  alike = """
    line 1.x
    release v1.9 2026-02-14
    release v1.10 2026-06-02
      fix #31 Wrong times
    line main from v1.9
    release v2.0 2026-07-01
    """
  expect run_on(alike, "missing") == printed(
    """
      v1.10 is missing no fixes.

      v2.0 is missing 1 fix:
        #31  Wrong times
          never carried into v2.0
          lost by upgrading from v1.10
      """,
    exit_code: 1,
  )
}

test "a pre-release on the day of its final release doesn't hide a lost fix" with scenarios {
  rows = "line main\nrelease 1.9 2026-02-14\nrelease 2.0 2026-06-02\n"
  fix = "  fix #31 Wrong times\n"
  beside = "{rows}line rc from 1.9\nrelease 2.0-rc1 2026-06-02\n{fix}"
  expect run_on(beside, "missing") == refused(
    "log:5: 2.0-rc1 sorts after 2.0 but has the same date; "
      + "give both a time that shows their order, like 2026-06-02T14:30"
  )

  built_on = "{rows}line 2.0.x from 2.0\nrelease 2.0.1 2026-06-02\n{fix}"
  expect run_on(built_on, "missing")
    == printed("2.0 is missing no fixes.\n\n2.0.1 is missing no fixes.")
}

test "labels that sort the wrong way round don't hide a lost fix" with scenarios {
  (earlier, later) = each(("2.0rc1", "2.0.0"), ("2026.1", "2026.02"), ("2.0-rc1", "2.0-final"))
  command = each("check", "missing --all")
  log = """
    line main
    release 1.9 2026-01-01
    release {later} 2026-03-01
    line pre from 1.9
    release {earlier} 2026-02-01
    fix #31 Wrong times
    """
  expect run_on(log, command) == refused(
    "log:5: {earlier} sorts after {later} but came out earlier (2026-02-01, against 2026-03-01)"
  )
}

test "a retired line has nothing unreleased" with scenarios {
  log = "line 1.x retired\nrelease 1.0 2026-01-10\nrelease 1.1 unreleased\n"
  expect run_on(log, "fixes 1.0") == refused("log:3: 1.1 can't be unreleased: line 1.x is retired")
}

// Includes and waivers

test "an include of a later release is refused" with scenarios {
  log = """
    line 1.x
    release 1.0 2026-01-01
    release 1.1 2026-03-01
    fix #1
    line 2.x from 1.0
    release 2.0 2026-02-01
    include 1.1
    """
  expect run_on(log, "check")
    == refused("log:7: 2.0 can't include 1.1: it came out later, on 2026-03-01")
}

test "an include of a higher release is refused" with scenarios {
  log = """
    line 1.x
    release 1.0 2026-01-01
    release 1.1 2026-03-01
    include 2.0
    line 2.x from 1.0
    release 2.0 2026-02-01
    fix #1
    """
  expect run_on(log, "missing") == refused("log:4: 1.1 can't include 2.0: it isn't a lower version")
}

test "an include of no release is refused, whichever release is asked about" with scenarios {
  log = """
    line 1.x
    release 1.0 2026-01-01
    fix #1
    line 2.x
    release 2.0 2026-02-01
    include 1.0
    include 1.1
    """
  expect run_on(log, "fixes 1.0")
    == refused("log:7: 2.0 can't include 1.1: there's no such release")
}

test "a misspelled waiver is refused" with scenarios {
  log = with_waivers.replace("waive #30", "waive #300")
  expect run_on(log, "check")
    == refused("log:8: 2.0 waives #300, but no lower release has that fix")
}
