line 1.x
release 1.0 2026-01-10
release 1.1 2026-06-02
  fix #7 Crash on an empty archive

line 2.x from 1.0
release 2.0 2026-04-01
release 2.1 unreleased
  fix #9 Long names are cut short
