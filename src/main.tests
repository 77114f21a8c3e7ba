// These tests run the real main, and the real ElementTree, on a simulated machine.
import server/scenarios { CommandResult, read_file, run_command, write_file }
import ./samples { table_of, table_spelled }

fn with_tool(scene: fn()) {
  files = [
    ("old", `<r xmlns="urn:x"><p id="1" a="x"/><p id="2" a="x"/></r>`),
    ("same", `<n:r xmlns:n="urn:x"><n:p a="x" id="1"/><n:p a="x" id="2"/></n:r>`),
    ("new", `<r xmlns="urn:x"><p id="2" a="x"/><p id="1" a="y"/></r>`),
    ("broken", "<r>"),
  ]

  scenarios.run(main, autostart: false, files: files.map(x => (x.0, x.1.bytes)), scene)
}

const old_to_new = """
  key      r/p by @id
  edited   /r/p[@id="1"]/@a: "x" -> "y"
  moved    /r/p[@id="2"]: now first
  0 removed, 0 added, 1 edited, 1 moved

  """

fn trouble(message: Str) -> CommandResult {
  CommandResult { exit_code: 2, stderr: "xml-changes: {message}\n" }
}

test "diff exits with 0, 1 or 2" with scenarios {
  with_tool(() => {
    expect run_command("diff old same") == CommandResult { stdout: "no differences\n" }
    expect run_command("diff old new") == CommandResult { exit_code: 1, stdout: old_to_new }
    expect run_command("diff old gone") == trouble(`"gone": no such file or folder`)
    expect run_command("diff broken new") == trouble("broken: no element found: line 1, column 3")
    expect run_command("diff old").exit_code == 2
  })
}

test "a change list replays, also on another spelling of the old document" with scenarios {
  with_tool(() => {
    expect run_command("diff old new --changes list")
      == CommandResult { exit_code: 1, stdout: old_to_new }
    passed = CommandResult { stdout: "the changes turn OLD into NEW\n" }
    expect run_command("replay old list new") == passed
      and run_command("replay same list new") == passed
    expect run_command("diff old same --changes list").exit_code == 0 and read_file("list") == ""
    expect run_command("replay old list same") == passed
  })
}

test "a list that's incomplete, misplaced or damaged fails the check" with scenarios {
  with_tool(() => {
    _ = run_command("diff old new --changes list")
    lines = (read_file("list") else panic("it was just written")).lines().map(line => "{line}")
    write_file("half", lines[0])
    expect run_command("replay old half new") == CommandResult {
      exit_code: 1,
      stdout: """
        the changes don't turn OLD into NEW. What remains:
        key      r/p by @id
        edited   /r/p[@id="1"]/@a: "x" -> "y"
        0 removed, 0 added, 1 edited, 0 moved

        """,
    }

    write_file("far", `{"op":"remove","element":3}`)
    expect run_command("replay old far new") == CommandResult {
      exit_code: 1,
      stdout: "the changes don't fit OLD: element 3 isn't in the document\n",
    }

    expect run_command("replay old broken new")
      == trouble("broken: line 1 isn't a change: must be JSON, but has a syntax error at byte 0")
  })
}

test "the change list never replaces a document" with scenarios {
  with_tool(() => {
    name = each("old", "./new")
    contents = read_file(name)
    expect run_command("diff old new --changes {name}")
      == trouble("--changes names one of the documents")
    expect read_file(name) == contents
  })
}

test "a reordered dump has its edits and one move, and they replay" with scenarios {
  with_tool(() => {
    write_file("old", table_of(["id=1 qty=5", "id=2 qty=5", "id=3 qty=6", "id=4 qty=6"]))
    write_file("new", table_of(["id=4 qty=5", "id=1 qty=6", "id=2 qty=5", "id=3 qty=6"]))
    expect run_command("diff old new --changes list") == CommandResult {
      exit_code: 1,
      stdout: """
        key      t/row by field[@name="id"]
        key      row/field by @name
        edited   /t/row[field[@name="id"]="4"]/field[@name="qty"]: "6" -> "5"
        edited   /t/row[field[@name="id"]="1"]/field[@name="qty"]: "5" -> "6"
        moved    /t/row[field[@name="id"]="4"]: now first
        0 removed, 0 added, 2 edited, 1 moved

        """,
    }

    expect run_command("replay old list new")
      == CommandResult { stdout: "the changes turn OLD into NEW\n" }
  })
}

test "a field that's named by @key can be its row's key, and the changes replay" with scenarios {
  with_tool(() => {
    form = "<entry key='N'>V</entry>"
    write_file("old", table_spelled(form, ["id=1 qty=5", "id=2 qty=5", "id=3 qty=6"]))
    write_file("new", table_spelled(form, ["id=2 qty=6", "id=3 qty=5", "id=4 qty=5"]))
    expect run_command("diff old new --changes list") == CommandResult {
      exit_code: 1,
      stdout: """
        key      t/row by entry[@key="id"]
        key      row/entry by @key
        removed  /t/row[entry[@key="id"]="1"]: entry@key="id" entry="1" entry@key="qty" entry="5"
        added    /t/row[entry[@key="id"]="4"]: entry@key="id" entry="4" entry@key="qty" entry="5"
        edited   /t/row[entry[@key="id"]="2"]/entry[@key="qty"]: "5" -> "6"
        edited   /t/row[entry[@key="id"]="3"]/entry[@key="qty"]: "6" -> "5"
        1 removed, 1 added, 2 edited, 0 moved

        """,
    }

    expect run_command("replay old list new")
      == CommandResult { stdout: "the changes turn OLD into NEW\n" }
  })
}

const prices = `<prices><p sku="A" cur="EUR" amt="5"/><p sku="A" cur="USD" amt="6"/><p sku="B" cur="EUR" amt="7"/></prices>`

test "a key may have several parts, and its changes replay without it" with scenarios {
  with_tool(() => {
    write_file("old", prices)
    write_file(
      "new",
      `<prices><p sku="A" cur="EUR" amt="6"/><p sku="A" cur="USD" amt="5"/><p sku="B" cur="USD" amt="7"/></prices>`,
    )
    expect run_command("diff old new --key 'prices/p by @sku + @cur' --changes list")
      == CommandResult {
        exit_code: 1,
        stdout: """
          key      prices/p by @sku + @cur
          removed  /prices/p[@sku="B"][@cur="EUR"]: @amt="7" @cur="EUR" @sku="B"
          added    /prices/p[@sku="B"][@cur="USD"]: @amt="7" @cur="USD" @sku="B"
          edited   /prices/p[@sku="A"][@cur="EUR"]/@amt: "5" -> "6"
          edited   /prices/p[@sku="A"][@cur="USD"]/@amt: "6" -> "5"
          1 removed, 1 added, 2 edited, 0 moved

          """,
      }

    expect run_command("replay old list new")
      == CommandResult { stdout: "the changes turn OLD into NEW\n" }
    expect run_command("diff old old --key 'prices/p by @sku + @cur'")
      == CommandResult { stdout: "no differences\n" }
  })
}

test "a refusal quotes the key, and leaves no report or list, even of equal exports"
    with scenarios {
  with_tool(() => {
    write_file("prices", prices)
    write_file("twice", prices.replace(`"B" cur="EUR"`, `"A" cur="USD"`))
    repeat = `twice: /prices/p[2] and /prices/p[3] both have [@sku="A"][@cur="USD"]`
    (files, parts, problem) = each(
      ("prices prices", "@sku +", "column 19: expected a name"),
      ("prices twice", "@sku + @cur", repeat[..]),
      ("twice prices", "@sku + @cur", repeat[..]),
      ("twice twice", "@sku + @cur", repeat[..]),
      ("prices prices", "@amt + @currency", "none of its records has @currency, in either export"),
      (
        "prices prices --key 'prices/p by @amt'",
        "@sku + @cur",
        "prices: /prices/p[1] is also covered by 'prices/p by @amt', and neither key beats the other",
      ),
    )
    expect run_command("diff {files} --key 'prices/p by {parts}' --changes list")
      == trouble("--key 'prices/p by {parts}': {problem}")
    expect read_file("list") is none
  })
}
