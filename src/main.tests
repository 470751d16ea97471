// These tests run the real main on a simulated machine.
import server/scenarios { run_command, start_command }
import ./example
import ./tool { printed, refused, run_on, with_log }

test "fixes lists what a release has" with scenarios {
  expect run_on(example.text(), "fixes 2.1") == printed("""
    2.1 has 3 fixes:
      CVE-2026-1701  Unpacking can write outside the folder
      #20  Long names are cut short
      #12  Crash on an empty archive
    """)

  log = "line a\nrelease 1 2026-01-01\nrelease 2 2026-01-02\nfix A"
  expect run_on(log, "fixes 1") == printed("1 has no fixes.")
  expect run_on(log, "fixes 2") == printed("2 has 1 fix:\n  A")
}

test "notes shows what an upgrade gains and loses, and why" with scenarios {
  expect run_on(example.text(), "notes 1.11 3.0") == printed("""
    Upgrading from 1.11 to 3.0

    Gains 2 fixes:
      #40  Links are followed when packing
      #20  Long names are cut short

    Loses 2 fixes:
      #31  Wrong times on unpacked files
        never carried into 3.0
      #15  Slow listing of large archives
        reverted in 2.1: It skipped hidden files
    """)
}

test "notes also goes backward, or nowhere" with scenarios {
  expect run_on(example.text(), "notes 2.1 2.0") == printed("""
    Downgrading from 2.1 to 2.0

    Gains 1 fix:
      #15  Slow listing of large archives

    Loses 1 fix:
      CVE-2026-1701  Unpacking can write outside the folder
        never carried into 2.0
    """)
  expect run_on(example.text(), "notes 2.1 2.1")
    == printed("Upgrading from 2.1 to 2.1\n\nGains no fixes.\n\nLoses no fixes.")
}

test "a backport doesn't reword notes that are already out" with scenarios {
  log = """
    line 1.x
    release 1.0 2026-01-01
    release 1.1 2026-04-01T15:00
    fix #1 backported from 2.0
    fix #3 Lost names
    fix #4 Slow start
    release 1.2 unreleased
    fix #2 draft words
    line 2.x from 1.0
    release 2.0 2026-03-01
    fix #1 Crash on load
    fix #2 Wrong times
    fix #3
    fix #4
    release 2.1 2026-04-01T09:00
    fix #4 Starts slowly
    """
  expect run_on(log, "notes 1.0 2.0") == printed("""
    Upgrading from 1.0 to 2.0

    Gains 4 fixes:
      #1  Crash on load
      #2  Wrong times
      #3  Lost names
      #4  Slow start

    Loses no fixes.
    """)
}

test "missing checks the newest release of each line" with scenarios {
  expect run_on(example.text(), "missing") == printed(
    """
      1.11 is missing no fixes.

      2.2 is missing no fixes.

      3.0 is missing 2 fixes:
        #15  Slow listing of large archives
          reverted in 2.1: It skipped hidden files
          lost by upgrading from 1.9 through 1.11 (line 1.x), 2.0, 2.2
        #31  Wrong times on unpacked files
          never carried into 3.0
          lost by upgrading from 1.11, 2.2
      """,
    exit_code: 1,
  )
}

test "a plan doesn't hide what users lose today" with scenarios {
  today = run_on(example.text(), "missing")
  planned = example.text() + "release 3.1 unreleased\nfix #15\nfix #31"
  expect run_on(planned, "missing")
    == printed("{today.stdout}\n3.1 is missing no fixes.", exit_code: 1)
}

test "carrying the fixes forward clears the report, but not the older releases" with scenarios {
  log = example.text() + "release 3.1 2026-11-01\nfix #15\nfix #31"
  expect run_on(log, "missing").exit_code == 0
  expect run_on(log, "missing 3.1") == printed("3.1 is missing no fixes.")
  expect run_on(log, "missing 3.0 3.1").exit_code == 1
  expect run_on(log, "missing --all")
    == run_on(log, "missing 1.8 1.9 1.10 1.11 2.0 2.1 2.2 3.0 3.1")
  expect run_on(log, "missing --all 3.1").exit_code == 2
}

test "a run of releases stops at a revert, and skips other lines" with scenarios {
  log = """
    line main
    release 1 2026-01-01
      fix A
    release 2 2026-01-02
    release 3 2026-01-03
      revert A
    release 4 2026-01-04
      fix A
    release 5 2026-01-05
      revert A
    line old from 1
    release 1.1 2026-02-01
    """
  expect run_on(log, "missing 5") == printed(
    """
      5 is missing 1 fix:
        A
          reverted in 5
          lost by upgrading from 1 through 2 (line main), 1.1, 4
      """,
    exit_code: 1,
  )
}

const with_waivers = """
  line 1.x
  release 1.9 2026-02-14
    fix #15 Slow listing
  release 1.10 2026-06-02
    fix #30 Crash in the old reader
  line 2.x from 1.9
  release 2.0 2026-04-01
    waive #30 The old reader is gone
  release 2.1 2026-06-03
    waive #15 Slow is better than wrong
    revert #15 It skipped hidden files
  """

test "notes still counts a waived fix as lost, and gives the waiver" with scenarios {
  expect run_on(with_waivers, "notes 1.10 2.1") == printed("""
    Upgrading from 1.10 to 2.1

    Gains no fixes.

    Loses 2 fixes:
      #30  Crash in the old reader
        never carried into 2.1
        waived in 2.0: The old reader is gone
      #15  Slow listing
        reverted in 2.1: It skipped hidden files
        waived in 2.1: Slow is better than wrong
    """)
}

test "check only counts the waived fixes, which still fail missing" with scenarios {
  expect run_on(with_waivers, "check") == printed("1.10 passes.\n\n2.1 passes (2 waived).")
  expect run_on(with_waivers, "missing").exit_code == 1
}

test "check asks for a fix whose waiver has lapsed, until it's carried or waived again"
    with scenarios {
  log =
    "{with_waivers}\nrelease 2.2 2026-09-21\n  fix #15\nline 3.x from 2.1\nrelease 3.0 unreleased\n"
  expect run_on(log, "check") == printed(
    """
      1.10 passes.

      2.2 passes (1 waived).

      3.0 needs 1 fix (1 waived):
        #15  Slow listing
          reverted in 2.1: It skipped hidden files
          waiver in 2.1 lapsed: 2.2 has the fix
          lost by upgrading from 1.9 through 1.10 (line 1.x), 2.0, 2.2
      """,
    exit_code: 1,
  )

  // The other commands say nothing of a waiver that has lapsed.
  why = "reverted in 2.1: It skipped hidden files\n"
  expect run_on(log, "missing 3.0").stdout.contains("{why}    lost by upgrading")
  expect run_on(log, "notes 2.2 3.0").stdout.ends_with(why)

  carried = "{log}fix #15"
  expect run_on(carried, "check 3.0") == printed("3.0 passes (1 waived).")
  waived_again = "{log}waive #15 Still too risky"
  expect run_on(waived_again, "check 3.0") == printed("3.0 passes (2 waived).")
}

test "a misspelled waiver is refused" with scenarios {
  log = with_waivers.replace("waive #30", "waive #300")
  expect run_on(log, "check")
    == refused("log:8: 2.0 waives #300, but no lower release has that fix")
}

const retired_line = """
  line 1.x retired
  release 1.0 2026-01-10
  release 1.1 2026-06-02
    fix #30 Crash in the old reader
    fix #31 Wrong times
  """

test "missing checks a retired line, and both a plan and the release before it" with scenarios {
  log = """
    {retired_line}
    line 2.x from 1.0
    release 2.0 2026-04-01
    release 2.1 unreleased
      fix #31
      waive #30 The old reader is gone
    """
  expect run_on(log, "missing") == printed(
    """
      1.1 is missing no fixes.

      2.0 is missing 2 fixes:
        #30  Crash in the old reader
          never carried into 2.0
          lost by upgrading from 1.1
        #31  Wrong times
          never carried into 2.0
          lost by upgrading from 1.1

      2.1 is missing 1 fix:
        #30  Crash in the old reader
          never carried into 2.1
          waived in 2.1: The old reader is gone
          lost by upgrading from 1.1
      """,
    exit_code: 1,
  )
}

test "check skips a retired line unless its release is named, but counts its fixes" with scenarios {
  log = """
    {retired_line}
    line 2.x from 1.0 retired
    release 2.0 2026-04-01
      waive #30 The old reader is gone
    line 3.x from 1.0
    release 3.0 2026-10-05
      fix #31
    """
  expect run_on(log, "check") == printed(
    """
      3.0 needs 1 fix:
        #30  Crash in the old reader
          never carried into 3.0
          lost by upgrading from 1.1
      """,
    exit_code: 1,
  )
  expect run_on(log, "check 2.0 1.1") == printed(
    """
      2.0 needs 1 fix (1 waived):
        #31  Wrong times
          never carried into 2.0
          lost by upgrading from 1.1

      1.1 passes.
      """,
    exit_code: 1,
  )
}

test "a retired line has nothing unreleased" with scenarios {
  log = "line 1.x retired\nrelease 1.0 2026-01-10\nrelease 1.1 unreleased\n"
  expect run_on(log, "fixes 1.0") == refused("log:3: 1.1 can't be unreleased: line 1.x is retired")
}

test "a check of nothing doesn't pass" with scenarios {
  log = retired_line + each("", "\nline 2.x from 1.0")
  expect run_on(log, "check")
    == refused("every release is on a retired line; name the releases to check")
}

test "check counts included fixes" with scenarios {
  log = """
    line 1.x
    release 1.9 2026-01-10
    fix #1 Crash on load
    release 1.10 2026-03-01
    fix #2 Wrong times
    release 1.11 2026-04-01
    fix #3 Lost names
    release 1.12 2026-05-01
    fix #4 Slow start
    line 2.x from 1.9
    release 2.0 2026-02-01
    fix #5 Bad colors
    release 2.1 2026-04-01
    include 1.11
    release 2.2 unreleased
    include 1.12
    """
  expect run_on(log, "check 2.1 2.2") == printed(
    """
      2.1 needs 1 fix:
        #4  Slow start
          never carried into 2.1
          lost by upgrading from 1.12

      2.2 passes.
      """,
    exit_code: 1,
  )
}

test "fixes lists a release's own, then the included, then the inherited" with scenarios {
  log = """
    line 3.x from 1.0
    release 3.0 2026-06-01
    include 2.0
    fix #3 Described here
    include 1.2
    include 1.0
    fix #9
    line 1.x retired
    release 1.0 2026-01-01
    fix #1
    release 1.1 2026-02-01
    fix #2
    release 1.2 2026-04-01
    fix #3
    fix #4
    line 2.x from 1.1
    release 2.0 2026-03-01
    fix #5
    """
  expect run_on(log, "fixes 3.0") == printed("""
    3.0 has 6 fixes:
      #3  Described here
      #9
      #5
      #2
      #4
      #1
    """)
}

test "included fixes are inherited, and can be included again" with scenarios {
  log = """
    line 1.x
    release 1.0 2026-01-01
    fix #1 Crash on load
    line 2.x
    release 2.0 2026-02-01
    include 1.0
    fix #2 Wrong times
    line 3.x
    release 3.0 2026-03-01
    release 3.1 2026-04-01
    include 2.0
    release 3.2 2026-05-01
    fix #3 Lost names
    """
  expect run_on(log, "notes 3.0 3.2") == printed("""
    Upgrading from 3.0 to 3.2

    Gains 3 fixes:
      #3  Lost names
      #2  Wrong times
      #1  Crash on load

    Loses no fixes.
    """)
}

test "an included release's waivers stay behind" with scenarios {
  log = """
    line 1.x retired
    release 1.0 2026-01-01
    release 1.1 2026-02-01
    fix #1 Old installer hangs
    line 2.x from 1.0
    release 2.0 2026-03-01
    waive #1 The installer is gone
    fix #2 Wrong times
    line 3.x from 1.0
    release 3.0 2026-04-01
    include 2.0
    """
  expect run_on(log, "check") == printed(
    """
      2.0 passes (1 waived).

      3.0 needs 1 fix:
        #1  Old installer hangs
          never carried into 3.0
          lost by upgrading from 1.1
      """,
    exit_code: 1,
  )
}

test "an included fix makes a waiver lapse" with scenarios {
  log = """
    line 1.x
    release 1.0 2026-01-01
    release 1.1 2026-02-01
    fix #1 Crash on load
    line 2.x from 1.0
    release 2.0 2026-03-01
    waive #1 Not ready yet
    release 2.1 2026-04-01
    include 1.1
    line 3.x from 2.0
    release 3.0 2026-05-01
    """
  expect run_on(log, "check 3.0") == printed(
    """
      3.0 needs 1 fix:
        #1  Crash on load
          never carried into 3.0
          waiver in 2.0 lapsed: 2.1 has the fix
          lost by upgrading from 1.1, 2.1
      """,
    exit_code: 1,
  )
}

test "an include doesn't undo an earlier revert" with scenarios {
  log = """
    line 1.x
    release 1.9 2026-01-01
    fix #15 Slow listing
    release 1.11 2026-04-01
    fix #31 Wrong times
    line 2.x from 1.9
    release 2.0 2026-02-01
    release 2.1 2026-03-01
    revert #15 It skipped hidden files
    release 2.2 2026-05-01
    include 1.11
    """
  expect run_on(log, "check") == printed(
    """
      1.11 passes.

      2.2 needs 1 fix:
        #15  Slow listing
          reverted in 2.1: It skipped hidden files
          lost by upgrading from 1.9 through 1.11 (line 1.x), 2.0
      """,
    exit_code: 1,
  )
}

test "the revert of an included fix lasts until a fix row in the same past" with scenarios {
  log = """
    line 1.x
    release 1.0 2026-01-01
    release 1.1 2026-02-01
    fix #1 Crash on load
    fix #2 Old installer hangs
    line 2.x from 1.0
    release 2.0 2026-03-01
    revert #2 The installer is gone
    include 1.1
    release 2.1 2026-04-01
    include 1.1
    waive #2 Not needed
    release 2.2 2026-05-01
    include 1.1
    fix #2
    line 3.x from 2.1
    release 3.0 2026-06-01
    include 2.2
    """
  expect run_on(log, "check 2.0 2.1 2.2 3.0") == printed(
    """
      2.0 needs 1 fix:
        #2  Old installer hangs
          reverted in 2.0: The installer is gone
          lost by upgrading from 1.1

      2.1 passes (1 waived).

      2.2 passes.

      3.0 needs 1 fix:
        #2  Old installer hangs
          reverted in 2.0: The installer is gone
          waiver in 2.1 lapsed: 2.2 has the fix
          lost by upgrading from 1.1, 2.2
      """,
    exit_code: 1,
  )
}

test "an include of a later release is refused" with scenarios {
  log = """
    line 1.x
    release 1.0 2026-01-01
    release 1.1 2026-03-01
    fix #1
    line 2.x from 1.0
    release 2.0 2026-02-01
    include 1.1
    """
  expect run_on(log, "check")
    == refused("log:7: 2.0 can't include 1.1: it came out later, on 2026-03-01")
}

test "an include of a higher release is refused" with scenarios {
  log = """
    line 1.x
    release 1.0 2026-01-01
    release 1.1 2026-03-01
    include 2.0
    line 2.x from 1.0
    release 2.0 2026-02-01
    fix #1
    """
  expect run_on(log, "missing") == refused("log:4: 1.1 can't include 2.0: it isn't a lower version")
}

test "an include of no release is refused, whichever release is asked about" with scenarios {
  log = """
    line 1.x
    release 1.0 2026-01-01
    fix #1
    line 2.x
    release 2.0 2026-02-01
    include 1.0
    include 1.1
    """
  expect run_on(log, "fixes 1.0")
    == refused("log:7: 2.0 can't include 1.1: there's no such release")
}

test "a missing file is refused" with scenarios {
  with_log(example.text(), () => {
    expect run_command("x fixes 1.8") == refused("\"x\": no such file or folder")
  })
}

test "a missing release is refused" with scenarios {
  expect run_on(example.text(), "fixes 1.7") == refused("the changelog has no release 1.7")
  expect run_on(example.text(), "notes 1.8 4") == refused("the changelog has no release 4")
  expect run_on(example.text(), "missing 3.0 4") == refused("the changelog has no release 4")
  expect run_on(example.text(), "check 3.0 4") == refused("the changelog has no release 4")
  empty = "# Nothing yet.\n"
  expect run_on(empty, "fixes 1.8") == refused("the changelog has no releases")
}

test "a changelog that isn't UTF-8 is refused" with scenarios {
  log = concat([example.text(), "fix caf", [0xe9]])
  expect run_on(log, "missing") == refused("\"log\": it isn't UTF-8 text")
}

test "a stray carriage return doesn't hide a revert" with scenarios {
  log = example.text() + "fix #41 A typo\rrevert #12\n"
  expect run_on(log, "fixes 3.0") == refused("log:26: a line break has to be LF or CR LF")
}

test "a character that can't be seen in a label doesn't hide a lost fix" with scenarios {
  rows = "line a\nrelease 1.0 2026-01-01\nrelease 2.0 2026-02-01\nline b from 1.0\n"
  spaced = "{rows}release \u{a0}1.1 2026-03-01\nfix A"
  expect run_on(spaced, "missing 2.0").exit_code == 1

  hidden = "{rows}release \u{200b}1.1 2026-03-01\nfix A"
  expect run_on(hidden, "missing 2.0")
    == refused("log:5: a name can't contain an invisible character")
}

test "a second id on a row isn't taken for a description" with scenarios {
  reverting = """
    line main
    release 1.0 2026-02-14
      fix #15 Slow listing
      fix #16 Wrong sizes
    release 1.1 2026-06-02
      revert #15 #16
    release 1.2 2026-06-03
      fix #15
    """
  expect run_on(reverting, "missing")
    == refused("log:6: `#16` looks like a second id after `#15`; each fix needs its own row")

  fixing = """
    line 1.x
    release 1.0 2026-02-14
    release 1.1 2026-06-02
      fix CVE-2026-1701 CVE-2026-88, both in the unpacker
    line 2.x from 1.0
    release 2.0 2026-06-03
      fix CVE-2026-1701
    """
  expect run_on(fixing, "notes 1.1 2.0") == refused(
    "log:4: `CVE-2026-88,` looks like a second id after `CVE-2026-1701`; "
      + "each fix needs its own row"
  )
}

test "two ids with a comma between them aren't taken for one" with scenarios {
  log = "line main\nrelease 1.0 2026-02-14\n  fix #15,#16 Slow listing\n"
  expect run_on(log, "fixes 1.0")
    == refused("log:3: the id `#15,#16` has a comma; each fix needs its own row")
}

test "a description may mention another fix, and any word is an id" with scenarios {
  log = """
    line main
    release 1.0 2026-02-14
      fix #16 Crash since #15
      fix #17 CVE-2026-9 in the unpacker
      fix A A slow start
      fix zip-slip
    """
  expect run_on(log, "fixes 1.0") == printed("""
    1.0 has 4 fixes:
      #16  Crash since #15
      #17  CVE-2026-9 in the unpacker
      A  A slow start
      zip-slip
    """)
}

test "a fix without the word fix isn't taken for a comment" with scenarios {
  log = """
    line 1.x
    release 1.0 2026-01-01
    release 1.1 2026-02-01
      fix #15 Slow listing
      #16 Wrong sizes
    line 2.x from 1.0
    release 2.0 2026-03-01
      fix #15
    """
  expect run_on(log, "check")
    == refused("log:5: `#16` needs `fix` before it, or a space after the `#` to be a comment")
}

test "a commented-out release doesn't give its fixes to the one before" with scenarios {
  log = """
    line 1.x
    release 1.0 2026-01-01
    release 1.1 2026-02-01
      fix #31 Wrong times
    line 2.x from 1.0
    release 2.0 2026-03-01
    # release 2.1 unreleased
      fix #31
    """
  expect run_on(log, "check")
    == refused("log:8: a fix can't follow 2.1, which is commented out; comment out its rows too")
}

test "a label in another style doesn't hide a lost fix" with scenarios {
  mixed = """
    line 1.x
    release 1.9 2026-02-14
    release v1.10 2026-06-02
      fix #31 Wrong times
    line 2.x from 1.9
    release 2.0 2026-07-01
    """
  expect run_on(mixed, "missing") == refused(
    "log:3: v1.10 isn't in the style of 1.9; "
      + "give every label the same text before its first digit, or give none a digit"
  )

  alike = """
    line 1.x
    release v1.9 2026-02-14
    release v1.10 2026-06-02
      fix #31 Wrong times
    line main from v1.9
    release v2.0 2026-07-01
    """
  expect run_on(alike, "missing") == printed(
    """
      v1.10 is missing no fixes.

      v2.0 is missing 1 fix:
        #31  Wrong times
          never carried into v2.0
          lost by upgrading from v1.10
      """,
    exit_code: 1,
  )
}

test "a pre-release on the day of its final release doesn't hide a lost fix" with scenarios {
  rows = "line main\nrelease 1.9 2026-02-14\nrelease 2.0 2026-06-02\n"
  fix = "  fix #31 Wrong times\n"
  beside = "{rows}line rc from 1.9\nrelease 2.0-rc1 2026-06-02\n{fix}"
  expect run_on(beside, "missing") == refused(
    "log:5: 2.0-rc1 sorts after 2.0 but has the same date; "
      + "give both a time that shows their order, like 2026-06-02T14:30"
  )

  built_on = "{rows}line 2.0.x from 2.0\nrelease 2.0.1 2026-06-02\n{fix}"
  expect run_on(built_on, "missing")
    == printed("2.0 is missing no fixes.\n\n2.0.1 is missing no fixes.")
}

test "labels that sort the wrong way round don't hide a lost fix" with scenarios {
  (earlier, later) = each(("2.0rc1", "2.0.0"), ("2026.1", "2026.02"), ("2.0-rc1", "2.0-final"))
  command = each("check", "missing --all")
  log = """
    line main
    release 1.9 2026-01-01
    release {later} 2026-03-01
    line pre from 1.9
    release {earlier} 2026-02-01
    fix #31 Wrong times
    """
  expect run_on(log, command) == refused(
    "log:5: {earlier} sorts after {later} but came out earlier (2026-02-01, against 2026-03-01)"
  )
}

test "an old line may be patched after a newer one's pre-release" with scenarios {
  log = """
    # 16 releases are left out
    #TODO tidy up
    line lts
    release 24.04.0 2024-04-01
    # release notes follow
    fix #1 Crash on load
    release 24.04.1 2024-12-01
    fix #2 Wrong sizes
    line pre from 24.04.0
    release 24.10-rc1 2024-09-01
    fix #31 Wrong times
    #release 24.10-rc2 unreleased
    #fix #2
    line main from 24.04.0
    release 24.10.0 2024-10-01
    fix #2
    """
  expect run_on(log, "check") == printed(
    """
      24.04.1 passes.

      24.10-rc1 needs 1 fix:
        #2  Wrong sizes
          never carried into 24.10-rc1
          lost by upgrading from 24.04.1

      24.10.0 needs 1 fix:
        #31  Wrong times
          never carried into 24.10.0
          lost by upgrading from 24.10-rc1
      """,
    exit_code: 1,
  )
}

test "a mistake anywhere in the changelog stops every answer" with scenarios {
  command = each("fixes 1.8", "notes 1.8 1.9", "missing", "check")
  (rows, message) = each(
    ("oops", "26: expected `line`, `release`, `fix`, `include`, `revert` or `waive`"),
    ("waive #300 Why", "26: 3.0 waives #300, but no lower release has that fix"),
    ("revert #31", "26: 3.0 reverts #31, but wasn't built on a release that has it"),
    (
      "release 3.1 2026-10-04",
      "26: 3.1 sorts after 3.0 but came out earlier (2026-10-04, against 2026-10-05)",
    ),
  )
  log = example.text() + rows
  expect run_on(log, command) == refused("log:{message}")
}

test "a reader that goes away ends the tool with 141" with scenarios {
  with_log(example.text(), () => {
    process = start_command("log missing")
    process.close_output()
    expect process.wait_for_exit(1m) == 141
  })
}
