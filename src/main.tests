// These tests run the real main on a simulated machine.
import server/scenarios { CommandResult, run_command, write_file }
import ./editor { Editor }

fn with_tool(scene: fn()) { scenarios.run(main, autostart: false, scene) }

test "reads an undo file" with scenarios {
  var editor = Editor {}
  editor.append("Hello")
  with_tool(() => {
    write_file("memoir.undo", editor.file())
    expect run_command("memoir.undo") == CommandResult { stdout: "Read 1 edit.\n" }
  })
}

test "refuses what it can't read" with scenarios {
  with_tool(() => {
    write_file("memoir.txt", "Chapter one")
    expect run_command("memoir.txt")
      == CommandResult { exit_code: 2, stderr: "lost-passages: that isn't an undo file\n" }
    expect run_command("x")
      == CommandResult { exit_code: 2, stderr: "lost-passages: \"x\": no such file or folder\n" }
    expect run_command("").exit_code == 2
  })
}
