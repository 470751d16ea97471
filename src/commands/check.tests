// What `check` prints.
import server/scenarios
import ../example { retired_line, with_waivers }
import ../tool { printed, run_on }

// Which releases it looks at

test "check skips a retired line unless its release is named, but counts its fixes" with scenarios {
  log = """
    {retired_line}
    line 2.x from 1.0 retired
    release 2.0 2026-04-01
      waive #30 The old reader is gone
    line 3.x from 1.0
    release 3.0 2026-10-05
      fix #31
    """
  expect run_on(log, "check") == printed(
    """
      3.0 needs 1 fix:
        #30  Crash in the old reader
          never carried into 3.0
          lost by upgrading from 1.1
      """,
    exit_code: 1,
  )
  expect run_on(log, "check 2.0 1.1") == printed(
    """
      2.0 needs 1 fix (1 waived):
        #31  Wrong times
          never carried into 2.0
          lost by upgrading from 1.1

      1.1 passes.
      """,
    exit_code: 1,
  )
}

test "an old line may be patched after a newer one's pre-release" with scenarios {
  log = """
    # 16 releases are left out
    #TODO tidy up
    line lts
    release 24.04.0 2024-04-01
    # release notes follow
    fix #1 Crash on load
    release 24.04.1 2024-12-01
    fix #2 Wrong sizes
    line pre from 24.04.0
    release 24.10-rc1 2024-09-01
    fix #31 Wrong times
    #release 24.10-rc2 unreleased
    #fix #2
    line main from 24.04.0
    release 24.10.0 2024-10-01
    fix #2
    """
  expect run_on(log, "check") == printed(
    """
      24.04.1 passes.

      24.10-rc1 needs 1 fix:
        #2  Wrong sizes
          never carried into 24.10-rc1
          lost by upgrading from 24.04.1

      24.10.0 needs 1 fix:
        #31  Wrong times
          never carried into 24.10.0
          lost by upgrading from 24.10-rc1
      """,
    exit_code: 1,
  )
}

// Waivers

test "check only counts the waived fixes, which still fail missing" with scenarios {
  expect run_on(with_waivers, "check") == printed("1.10 passes.\n\n2.1 passes (2 waived).")
  expect run_on(with_waivers, "missing").exit_code == 1
}

test "check asks for a fix whose waiver has lapsed, until it's carried or waived again"
    with scenarios {
  log =
    "{with_waivers}\nrelease 2.2 2026-09-21\n  fix #15\nline 3.x from 2.1\nrelease 3.0 unreleased\n"
  expect run_on(log, "check") == printed(
    """
      1.10 passes.

      2.2 passes (1 waived).

      3.0 needs 1 fix (1 waived):
        #15  Slow listing
          reverted in 2.1: It skipped hidden files
          waiver in 2.1 lapsed: 2.2 has the fix
          lost by upgrading from 1.9 through 1.10 (line 1.x), 2.0, 2.2
      """,
    exit_code: 1,
  )

  // The other commands say nothing of a waiver that has lapsed.
  why = "reverted in 2.1: It skipped hidden files\n"
  expect run_on(log, "missing 3.0").stdout.contains("{why}    lost by upgrading")
  expect run_on(log, "notes 2.2 3.0").stdout.ends_with(why)

  carried = "{log}fix #15"
  expect run_on(carried, "check 3.0") == printed("3.0 passes (1 waived).")
  waived_again = "{log}waive #15 Still too risky"
  expect run_on(waived_again, "check 3.0") == printed("3.0 passes (2 waived).")
}

// Includes

test "check counts included fixes" with scenarios {
  log = """
    line 1.x
    release 1.9 2026-01-10
    fix #1 Crash on load
    release 1.10 2026-03-01
    fix #2 Wrong times
    release 1.11 2026-04-01
    fix #3 Lost names
    release 1.12 2026-05-01
    fix #4 Slow start
    line 2.x from 1.9
    release 2.0 2026-02-01
    fix #5 Bad colors
    release 2.1 2026-04-01
    include 1.11
    release 2.2 unreleased
    include 1.12
    """
  expect run_on(log, "check 2.1 2.2") == printed(
    """
      2.1 needs 1 fix:
        #4  Slow start
          never carried into 2.1
          lost by upgrading from 1.12

      2.2 passes.
      """,
    exit_code: 1,
  )
}

test "an included release's waivers stay behind" with scenarios {
  log = """
    line 1.x retired
    release 1.0 2026-01-01
    release 1.1 2026-02-01
    fix #1 Old installer hangs
    line 2.x from 1.0
    release 2.0 2026-03-01
    waive #1 The installer is gone
    fix #2 Wrong times
    line 3.x from 1.0
    release 3.0 2026-04-01
    include 2.0
    """
  expect run_on(log, "check") == printed(
    """
      2.0 passes (1 waived).

      3.0 needs 1 fix:
        #1  Old installer hangs
          never carried into 3.0
          lost by upgrading from 1.1
      """,
    exit_code: 1,
  )
}

test "an included fix makes a waiver lapse" with scenarios {
  log = """
    line 1.x
    release 1.0 2026-01-01
    release 1.1 2026-02-01
    fix #1 Crash on load
    line 2.x from 1.0
    release 2.0 2026-03-01
    waive #1 Not ready yet
    release 2.1 2026-04-01
    include 1.1
    line 3.x from 2.0
    release 3.0 2026-05-01
    """
  expect run_on(log, "check 3.0") == printed(
    """
      3.0 needs 1 fix:
        #1  Crash on load
          never carried into 3.0
          waiver in 2.0 lapsed: 2.1 has the fix
          lost by upgrading from 1.1, 2.1
      """,
    exit_code: 1,
  )
}

test "an include doesn't undo an earlier revert" with scenarios {
  log = """
    line 1.x
    release 1.9 2026-01-01
    fix #15 Slow listing
    release 1.11 2026-04-01
    fix #31 Wrong times
    line 2.x from 1.9
    release 2.0 2026-02-01
    release 2.1 2026-03-01
    revert #15 It skipped hidden files
    release 2.2 2026-05-01
    include 1.11
    """
  expect run_on(log, "check") == printed(
    """
      1.11 passes.

      2.2 needs 1 fix:
        #15  Slow listing
          reverted in 2.1: It skipped hidden files
          lost by upgrading from 1.9 through 1.11 (line 1.x), 2.0
      """,
    exit_code: 1,
  )
}

test "the revert of an included fix lasts until a fix row in the same past" with scenarios {
  log = """
    line 1.x
    release 1.0 2026-01-01
    release 1.1 2026-02-01
    fix #1 Crash on load
    fix #2 Old installer hangs
    line 2.x from 1.0
    release 2.0 2026-03-01
    revert #2 The installer is gone
    include 1.1
    release 2.1 2026-04-01
    include 1.1
    waive #2 Not needed
    release 2.2 2026-05-01
    include 1.1
    fix #2
    line 3.x from 2.1
    release 3.0 2026-06-01
    include 2.2
    """
  expect run_on(log, "check 2.0 2.1 2.2 3.0") == printed(
    """
      2.0 needs 1 fix:
        #2  Old installer hangs
          reverted in 2.0: The installer is gone
          lost by upgrading from 1.1

      2.1 passes (1 waived).

      2.2 passes.

      3.0 needs 1 fix:
        #2  Old installer hangs
          reverted in 2.0: The installer is gone
          waiver in 2.1 lapsed: 2.2 has the fix
          lost by upgrading from 1.1, 2.2
      """,
    exit_code: 1,
  )
}
