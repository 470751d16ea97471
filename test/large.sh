#!/bin/sh
# Runs the built program, $PROGRAM, on five changelogs of about 20,000 releases each:
#   1. ten lines that branch from each other, for every command but `check`
#   2. patches whose order with their base is confirmed only by being built on it
#   3. code names, whose order is confirmed only by dates or by what was built on what
#   4. a thousand waivers, one of which has lapsed
#   5. ten unrelated lines that get each other's fixes by `include` rows
set -eu

# Each line branches from the last release but one of the line before, and so misses one more fix.
awk 'BEGIN {
  for (line = 1; line <= 10; line++) {
    printf "line %d.x%s\n", line, (line > 1 ? " from " (line - 1) ".1999" : "")
    for (n = 2000; n >= 1; n--) {
      printf "release %d.%d %d-01-01T00:%02d:%02d\n", line, n, 2000 + line, n / 60, n % 60
      printf "  fix F%d-%d\n", line, n
    }
  }
}' > log

"$PROGRAM" log fixes 10.2000 > out
grep -qx '10.2000 has 19,991 fixes:' out

"$PROGRAM" log notes 1.2000 10.2000 > out
grep -qx 'Gains 17,992 fixes:' out
grep -qx 'Loses 1 fix:' out

code=0
"$PROGRAM" log missing > out || code=$?
[ "$code" = 1 ]
grep -qx '10.2000 is missing 9 fixes:' out

# Neither numbers nor dates put these patches after 2.0, so each has to be traced back to it.
awk 'BEGIN {
  print "line main\nrelease 2.0 2026-01-01\nline patches from 2.0"
  for (n = 1; n <= 20000; n++) {
    printf "release 2.0.%d 2026-01-01T%02d:%02d:%02d\n", n, n / 3600, n / 60 % 60, n % 60
    printf "  fix F%d\n", n
  }
}' > log

"$PROGRAM" log missing > out
grep -qx '2.0.20000 is missing no fixes.' out

# Numbers settle the order of no two code names. Half are dated in turn, and the rest share a day,
# each on a line from the one before.
awk 'function name(n) {
  return sprintf("%c%c%c%c", 97 + int(n / 17576), 97 + int(n / 676) % 26, 97 + int(n / 26) % 26, 97 + n % 26)
}
BEGIN {
  print "line main"
  for (n = 0; n < 20000; n++) {
    if (n < 10000) {
      printf "release %s 2026-01-01T%02d:%02d:%02d\n", name(n), n / 3600, n / 60 % 60, n % 60
    } else {
      printf "line %d from %s\nrelease %s 2026-01-01\n", n, name(n - 1), name(n)
    }
    printf "  fix F%d\n", n
  }
}' > log

"$PROGRAM" log check bdpf > out
grep -qx 'bdpf passes.' out

# One line of 20,000 releases waives a retired line's 1,001 fixes, and a third line brings one back.
awk 'BEGIN {
  print "line 1.x retired\nrelease 1.0 2025-01-01"
  for (n = 1; n <= 1001; n++) printf "  fix F%d\n", n
  print "line 2.x"
  for (n = 1; n <= 20000; n++) {
    printf "release 2.%d 2026-01-01T%02d:%02d:%02d\n", n, n / 3600, n / 60 % 60, n % 60
    if (n <= 1001) printf "  waive F%d Rewritten\n", n
  }
  print "release 4.0 unreleased\nline 3.x retired\nrelease 3.0 2026-02-01\n  fix F7"
}' > log

code=0
"$PROGRAM" log check > out || code=$?
[ "$code" = 1 ]
diff - out <<END
4.0 needs 1 fix (1,000 waived):
  F7
    never carried into 4.0
    waiver in 2.7 lapsed: 3.0 has the fix
    lost by upgrading from 1.0, 3.0
END

# No line branches from another. Every 20th release includes its counterparts in the two lines below,
# so a fix reaches the last line by a great many routes.
awk 'BEGIN {
  for (line = 1; line <= 10; line++) {
    printf "line %d.x\n", line
    for (n = 1; n <= 2000; n++) {
      printf "release %d.%d 2026-01-01T00:%02d:%02d\n", line, n, n / 60, n % 60
      printf "  fix F%d-%d\n", line, n
      if (n % 20 == 0 && line > 1) printf "  include %d.%d\n", line - 1, n
      if (n % 20 == 0 && line > 2) printf "  include %d.%d\n", line - 2, n
    }
  }
}' > log

"$PROGRAM" log fixes 10.2000 > out
grep -qx '10.2000 has 20,000 fixes:' out

"$PROGRAM" log notes 9.2000 10.1999 > out
grep -qx 'Gains 1,999 fixes:' out
grep -qx 'Loses 180 fixes:' out

"$PROGRAM" log missing > out
grep -qx '10.2000 is missing no fixes.' out

"$PROGRAM" log check > out
grep -qx '10.2000 passes.' out
