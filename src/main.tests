// These tests run the real main, and the real ElementTree, on a simulated machine.
import server/scenarios { CommandResult, run_command }

fn with_tool(scene: fn()) {
  files = [
    ("old", `<r xmlns="urn:x"><p id="1" a="x"/><p id="2" a="x"/></r>`),
    ("same", `<n:r xmlns:n="urn:x"><n:p a="x" id="1"/><n:p a="x" id="2"/></n:r>`),
    ("new", `<r xmlns="urn:x"><p id="2" a="x"/><p id="1" a="y"/></r>`),
    ("broken", "<r>"),
  ]

  scenarios.run(main, autostart: false, files: files.map(x => (x.0, x.1.bytes)), scene)
}

const old_to_new = """
  key      r/p by @id
  edited   /r/p[@id="1"]/@a: "x" -> "y"
  moved    /r/p[@id="2"]: now first
  0 removed, 0 added, 1 edited, 1 moved

  """

fn trouble(message: Str) -> CommandResult {
  CommandResult { exit_code: 2, stderr: "xml-changes: {message}\n" }
}

test "diff exits with 0, 1 or 2" with scenarios {
  with_tool(() => {
    expect run_command("diff old same") == CommandResult { stdout: "no differences\n" }
    expect run_command("diff old new") == CommandResult { exit_code: 1, stdout: old_to_new }
    expect run_command("diff old gone") == trouble(`"gone": no such file or folder`)
    expect run_command("diff broken new") == trouble("broken: no element found: line 1, column 3")
    expect run_command("diff old").exit_code == 2
  })
}
