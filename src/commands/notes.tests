// What `notes` prints.
import server/scenarios
import ../example { with_waivers }
import ../tool { printed, run_on }

test "notes shows what an upgrade gains and loses, and why" with scenarios {
  expect run_on(example.text(), "notes 1.11 3.0") == printed("""
    Upgrading from 1.11 to 3.0

    Gains 2 fixes:
      #40  Links are followed when packing
      #20  Long names are cut short

    Loses 2 fixes:
      #31  Wrong times on unpacked files
        never carried into 3.0
      #15  Slow listing of large archives
        reverted in 2.1: It skipped hidden files
    """)
}

test "notes also goes backward, or nowhere" with scenarios {
  expect run_on(example.text(), "notes 2.1 2.0") == printed("""
    Downgrading from 2.1 to 2.0

    Gains 1 fix:
      #15  Slow listing of large archives

    Loses 1 fix:
      CVE-2026-1701  Unpacking can write outside the folder
        never carried into 2.0
    """)
  expect run_on(example.text(), "notes 2.1 2.1")
    == printed("Upgrading from 2.1 to 2.1\n\nGains no fixes.\n\nLoses no fixes.")
}

test "notes still counts a waived fix as lost, and gives the waiver" with scenarios {
  expect run_on(with_waivers, "notes 1.10 2.1") == printed("""
    Upgrading from 1.10 to 2.1

    Gains no fixes.

    Loses 2 fixes:
      #30  Crash in the old reader
        never carried into 2.1
        waived in 2.0: The old reader is gone
      #15  Slow listing
        reverted in 2.1: It skipped hidden files
        waived in 2.1: Slow is better than wrong
    """)
}

test "included fixes are inherited, and can be included again" with scenarios {
  log = """
    line 1.x
    release 1.0 2026-01-01
    fix #1 Crash on load
    line 2.x
    release 2.0 2026-02-01
    include 1.0
    fix #2 Wrong times
    line 3.x
    release 3.0 2026-03-01
    release 3.1 2026-04-01
    include 2.0
    release 3.2 2026-05-01
    fix #3 Lost names
    """
  expect run_on(log, "notes 3.0 3.2") == printed("""
    Upgrading from 3.0 to 3.2

    Gains 3 fixes:
      #3  Lost names
      #2  Wrong times
      #1  Crash on load

    Loses no fixes.
    """)
}

test "a backport doesn't reword notes that are already out" with scenarios {
  log = """
    line 1.x
    release 1.0 2026-01-01
    release 1.1 2026-04-01T15:00
    fix #1 backported from 2.0
    fix #3 Lost names
    fix #4 Slow start
    release 1.2 unreleased
    fix #2 draft words
    line 2.x from 1.0
    release 2.0 2026-03-01
    fix #1 Crash on load
    fix #2 Wrong times
    fix #3
    fix #4
    release 2.1 2026-04-01T09:00
    fix #4 Starts slowly
    """
  expect run_on(log, "notes 1.0 2.0") == printed("""
    Upgrading from 1.0 to 2.0

    Gains 4 fixes:
      #1  Crash on load
      #2  Wrong times
      #3  Lost names
      #4  Slow start

    Loses no fixes.
    """)
}
