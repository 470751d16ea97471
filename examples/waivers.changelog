line 1.x retired
release 1.0 2026-01-10
release 1.1 2026-06-02
  fix #7 Crash in the old reader
  fix #8 Wrong times on unpacked files

line 2.x from 1.0
release 2.0 2026-07-01
  waive #7 The old reader is gone
  fix #8
