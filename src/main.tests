// These tests run the real main on a simulated machine.
import server/scenarios { CommandResult, run_command, write_file }
import ./example

fn with_tool(scene: fn()) {
  scenarios.run(main, autostart: false, files: [("log", example.text())], scene)
}

fn printed(text: Str, exit_code: u8 = 0) -> CommandResult {
  CommandResult { exit_code, stdout: "{text}\n" }
}

fn refused(message: Str) -> CommandResult {
  CommandResult { exit_code: 2, stderr: "lost-fixes: {message}\n" }
}

test "fixes lists what a release has" with scenarios {
  with_tool(() => {
    expect run_command("log fixes 2.1") == printed("""
      2.1 has 3 fixes:
        CVE-2026-1701  Unpacking can write outside the folder
        #20  Long names are cut short
        #12  Crash on an empty archive
      """)

    write_file("bare", "line a\nrelease 1 2026-01-01\nrelease 2 2026-01-02\nfix A")
    expect run_command("bare fixes 1") == printed("1 has no fixes.")
    expect run_command("bare fixes 2") == printed("2 has 1 fix:\n  A")
  })
}

test "a missing file or release is refused" with scenarios {
  with_tool(() => {
    expect run_command("x fixes 1.8") == refused("\"x\": no such file or folder")
    expect run_command("log fixes 1.7") == refused("the changelog has no release 1.7")
    write_file("log", "# Nothing yet.\n")
    expect run_command("log fixes 1.8") == refused("the changelog has no releases")
  })
}

test "a mistake anywhere in the changelog stops every answer" with scenarios {
  command = "fixes 1.8"
  (rows, message) = each(
    ("oops", "26: expected `line`, `release`, `fix` or `revert`"),
    ("revert #31", "26: 3.0 reverts #31, but wasn't built on a release that has it"),
    (
      "release 3.1 2026-10-04",
      "26: 3.1 sorts after 3.0 but came out earlier (2026-10-04, against 2026-10-05)",
    ),
  )
  with_tool(() => {
    write_file("log", example.text() + rows)
    expect run_command("log {command}") == refused("log:{message}")
  })
}
