// These tests run the real main on a simulated machine.
import server/scenarios { CommandResult, run_command, write_file }

fn with_tool(scene: fn()) {
  scenarios.run(main, autostart: false, files: [("in", "b\t1\na\t2\nb\t0\n")], scene)
}

test "sorts a file or standard input" with scenarios {
  with_tool(() => {
    expect run_command("in") == CommandResult { stdout: "a\t2\nb\t1\nb\t0\n" }
    expect run_command("", input: "y\nx") == CommandResult { stdout: "x\ny\n" }
  })
}

test "refuses input that it can't read" with scenarios {
  with_tool(() => {
    expect run_command("x")
      == CommandResult { exit_code: 2, stderr: "unevensort: \"x\": no such file or folder\n" }
    write_file("binary", [u8(0xff), '\n'])
    expect run_command("binary")
      == CommandResult { exit_code: 2, stderr: "unevensort: the input isn't UTF-8\n" }
  })
}
