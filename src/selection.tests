import ./helpers

test "the newest releases come in version order, even if their lines began in another" {
  history = helpers.load("""
    line main
    release 1.0 2026-01-01
    release 1.1 2026-02-01
    line old from 1.0
    release 1.0.1 2026-03-01
    release 1.0.2 2026-04-01
    line planned from 1.1
    """)
  expect newest_of_each_line(history).map(at => history.releases[at].label) == ["1.0.2", "1.1"]
}

test "a plan brings in the release before it in its line, but not its branch point" {
  history = helpers.load("""
    line main
    release 1.0 2026-01-01
    release 1.1 2026-02-01
    release 1.2 unreleased
    line old from 1.0
    release 1.0.1 unreleased
    line patches from 1.1
    release 1.1.1 2026-03-01
    """)
  expect current_and_planned(history).map(at => history.releases[at].label)
    == ["1.0.1", "1.1", "1.1.1", "1.2"]
}
