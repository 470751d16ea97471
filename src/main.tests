// How the tool handles its file and its output. The tests in commands/ have each command's answers.
import server/scenarios { run_command, start_command }
import ./example
import ./tool { refused, run_on, with_log }

test "a missing file is refused" with scenarios {
  with_log(example.text(), () => {
    expect run_command("x fixes 1.8") == refused("\"x\": no such file or folder")
  })
}

test "a changelog that isn't UTF-8 is refused" with scenarios {
  log = concat([example.text(), "fix caf", [0xe9]])
  expect run_on(log, "missing") == refused("\"log\": it isn't UTF-8 text")
}

test "a reader that goes away ends the tool with 141" with scenarios {
  with_log(example.text(), () => {
    process = start_command("log missing")
    process.close_output()
    expect process.wait_for_exit(1m) == 141
  })
}
