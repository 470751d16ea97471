line 1.x
release 1.0 2026-01-10
  fix #1 Crash on an empty archive
  fix #2 Slow listing of large archives
release 1.1 2026-06-02
  fix #3 Wrong times on unpacked files

line 2.x from 1.0
release 2.0 2026-04-01
  revert #2 It skipped hidden files
release 2.1 unreleased
  include 1.1
  fix #4 Empty folders are skipped
