// These tests run the real main on a simulated machine.
import server/scenarios { CommandResult, run_command, write_file }
import ./samples

// Runs a test's commands on a machine that has the example table, in the file "table".
fn with_tool(scene: fn()) {
  scenarios.run(main, autostart: false, files: [("table", samples.table_text())], scene)
}

fn unreadable(message: Str) -> CommandResult {
  CommandResult { exit_code: 2, stderr: "molcheck: {message}\n" }
}

test "a table that can't be read stops the run" with scenarios {
  with_tool(() => {
    write_file("bad", "element H 1 0.31 1\nelement H 1 0.31 1\n")
    expect run_command("-t table") == CommandResult {}
    expect run_command("-t bad") == unreadable("bad:2: H is listed twice")
    expect run_command("-t gone") == unreadable("gone: no such file or folder")
  })
}
