# An archiver with three maintained lines.

line 1.x
release 1.8 2026-01-10
  fix #12 Crash on an empty archive
release 1.9 2026-02-14
  fix #15 Slow listing of large archives
release 1.10 2026-06-02
  fix CVE-2026-1701 Unpacking can write outside the folder
release 1.11 2026-09-20
  fix #31 Wrong times on unpacked files

line 2.x from 1.9
release 2.0 2026-04-01
  fix #20 Long names are cut short
release 2.1 2026-06-02
  fix CVE-2026-1701
  revert #15 It skipped hidden files
release 2.2 2026-09-21
  fix #15
  fix #31

line 3.x from 2.1
release 3.0 2026-10-05
  fix #40 Links are followed when packing
