// What `missing` prints.
import server/scenarios
import ../example { retired_line }
import ../tool { printed, run_on }

test "missing checks the newest release of each line" with scenarios {
  expect run_on(example.text(), "missing") == printed(
    """
      1.11 is missing no fixes.

      2.2 is missing no fixes.

      3.0 is missing 2 fixes:
        #15  Slow listing of large archives
          reverted in 2.1: It skipped hidden files
          lost by upgrading from 1.9 through 1.11 (line 1.x), 2.0, 2.2
        #31  Wrong times on unpacked files
          never carried into 3.0
          lost by upgrading from 1.11, 2.2
      """,
    exit_code: 1,
  )
}

test "missing checks a retired line, and both a plan and the release before it" with scenarios {
  log = """
    {retired_line}
    line 2.x from 1.0
    release 2.0 2026-04-01
    release 2.1 unreleased
      fix #31
      waive #30 The old reader is gone
    """
  expect run_on(log, "missing") == printed(
    """
      1.1 is missing no fixes.

      2.0 is missing 2 fixes:
        #30  Crash in the old reader
          never carried into 2.0
          lost by upgrading from 1.1
        #31  Wrong times
          never carried into 2.0
          lost by upgrading from 1.1

      2.1 is missing 1 fix:
        #30  Crash in the old reader
          never carried into 2.1
          waived in 2.1: The old reader is gone
          lost by upgrading from 1.1
      """,
    exit_code: 1,
  )
}

test "a plan doesn't hide what users lose today" with scenarios {
  today = run_on(example.text(), "missing")
  planned = example.text() + "release 3.1 unreleased\nfix #15\nfix #31"
  expect run_on(planned, "missing")
    == printed("{today.stdout}\n3.1 is missing no fixes.", exit_code: 1)
}

test "a release that's dated in the future counts as released" with scenarios {
  log = """
    line 1.x
    release 1.0 2026-01-01
    release 1.1 2026-03-01
    fix #1 Crash on load
    line 2.x from 1.0
    release 2.0 2026-02-01
    release 2.1 2099-01-01
    fix #1
    """
  expect run_on(log, "missing") == printed("1.1 is missing no fixes.\n\n2.1 is missing no fixes.")
}

test "carrying the fixes forward clears the report, but not the older releases" with scenarios {
  log = example.text() + "release 3.1 2026-11-01\nfix #15\nfix #31"
  expect run_on(log, "missing").exit_code == 0
  expect run_on(log, "missing 3.1") == printed("3.1 is missing no fixes.")
  expect run_on(log, "missing 3.0 3.1").exit_code == 1
  expect run_on(log, "missing --all")
    == run_on(log, "missing 1.8 1.9 1.10 1.11 2.0 2.1 2.2 3.0 3.1")
  expect run_on(log, "missing --all 3.1").exit_code == 2
}

test "a run of releases stops at a revert, and skips other lines" with scenarios {
  log = """
    line main
    release 1 2026-01-01
      fix A
    release 2 2026-01-02
    release 3 2026-01-03
      revert A
    release 4 2026-01-04
      fix A
    release 5 2026-01-05
      revert A
    line old from 1
    release 1.1 2026-02-01
    """
  expect run_on(log, "missing 5") == printed(
    """
      5 is missing 1 fix:
        A
          reverted in 5
          lost by upgrading from 1 through 2 (line main), 1.1, 4
      """,
    exit_code: 1,
  )
}
