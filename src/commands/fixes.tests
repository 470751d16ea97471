// What `fixes` prints.
import server/scenarios
import ../example
import ../tool { printed, run_on }

test "fixes lists what a release has" with scenarios {
  expect run_on(example.text(), "fixes 2.1") == printed("""
    2.1 has 3 fixes:
      CVE-2026-1701  Unpacking can write outside the folder
      #20  Long names are cut short
      #12  Crash on an empty archive
    """)

  log = "line a\nrelease 1 2026-01-01\nrelease 2 2026-01-02\nfix A"
  expect run_on(log, "fixes 1") == printed("1 has no fixes.")
  expect run_on(log, "fixes 2") == printed("2 has 1 fix:\n  A")
}

test "fixes lists a release's own, then the included, then the inherited" with scenarios {
  log = """
    line 3.x from 1.0
    release 3.0 2026-06-01
    include 2.0
    fix #3 Described here
    include 1.2
    include 1.0
    fix #9
    line 1.x retired
    release 1.0 2026-01-01
    fix #1
    release 1.1 2026-02-01
    fix #2
    release 1.2 2026-04-01
    fix #3
    fix #4
    line 2.x from 1.1
    release 2.0 2026-03-01
    fix #5
    """
  expect run_on(log, "fixes 3.0") == printed("""
    3.0 has 6 fixes:
      #3  Described here
      #9
      #5
      #2
      #4
      #1
    """)
}

test "a description may mention another fix, and any word is an id" with scenarios {
  log = """
    line main
    release 1.0 2026-02-14
      fix #16 Crash since #15
      fix #17 CVE-2026-9 in the unpacker
      fix A A slow start
      fix zip-slip
    """
  expect run_on(log, "fixes 1.0") == printed("""
    1.0 has 4 fixes:
      #16  Crash since #15
      #17  CVE-2026-9 in the unpacker
      A  A slow start
      zip-slip
    """)
}
