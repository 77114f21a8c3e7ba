// These tests run the real main, and the real ElementTree, on a simulated machine.
import server/scenarios { CommandResult, read_file, run_command, write_file }
import ./samples { table_of }

fn with_tool(scene: fn()) {
  files = [
    ("old", `<r xmlns="urn:x"><p id="1" a="x"/><p id="2" a="x"/></r>`),
    ("same", `<n:r xmlns:n="urn:x"><n:p a="x" id="1"/><n:p a="x" id="2"/></n:r>`),
    ("new", `<r xmlns="urn:x"><p id="2" a="x"/><p id="1" a="y"/></r>`),
    ("broken", "<r>"),
  ]

  scenarios.run(main, autostart: false, files: files.map(x => (x.0, x.1.bytes)), scene)
}

const old_to_new = """
  key      r/p by @id
  edited   /r/p[@id="1"]/@a: "x" -> "y"
  moved    /r/p[@id="2"]: now first
  0 removed, 0 added, 1 edited, 1 moved

  """

fn trouble(message: Str) -> CommandResult {
  CommandResult { exit_code: 2, stderr: "xml-changes: {message}\n" }
}

// Whatever the report leaves out, the change list has to give the new export.
fn expect_report(before: Str, after: Str, options: Str, stdout: Str) {
  with_tool(() => {
    write_file("old", before)
    write_file("new", after)
    expect run_command("diff old new {options}") == CommandResult { exit_code: 1, stdout }
    expect run_command("diff old new {options} --changes list")
      == CommandResult { exit_code: 1, stdout }
    expect run_command("replay old list new")
      == CommandResult { stdout: "the changes turn OLD into NEW\n" }
  })
}

test "diff exits with 0, 1 or 2" with scenarios {
  with_tool(() => {
    expect run_command("diff old same") == CommandResult { stdout: "no differences\n" }
    expect run_command("diff old new") == CommandResult { exit_code: 1, stdout: old_to_new }
    expect run_command("diff old gone") == trouble(`"gone": no such file or folder`)
    expect run_command("diff broken new") == trouble("broken: no element found: line 1, column 3")
    expect run_command("diff old").exit_code == 2
  })
}

test "a change list replays, also on another spelling of the old document" with scenarios {
  with_tool(() => {
    expect run_command("diff old new --changes list")
      == CommandResult { exit_code: 1, stdout: old_to_new }
    passed = CommandResult { stdout: "the changes turn OLD into NEW\n" }
    expect run_command("replay old list new") == passed
      and run_command("replay same list new") == passed
    expect run_command("diff old same --changes list").exit_code == 0 and read_file("list") == ""
    expect run_command("replay old list same") == passed
  })
}

test "a list that's incomplete, misplaced or damaged fails the check" with scenarios {
  with_tool(() => {
    _ = run_command("diff old new --changes list")
    lines = (read_file("list") else panic("it was just written")).lines().map(line => "{line}")
    write_file("half", lines[0])
    expect run_command("replay old half new") == CommandResult {
      exit_code: 1,
      stdout: """
        the changes don't turn OLD into NEW. What remains:
        key      r/p by @id
        edited   /r/p[@id="1"]/@a: "x" -> "y"
        0 removed, 0 added, 1 edited, 0 moved

        """,
    }

    write_file("far", `{"op":"remove","element":3}`)
    expect run_command("replay old far new") == CommandResult {
      exit_code: 1,
      stdout: "the changes don't fit OLD: element 3 isn't in the document\n",
    }

    expect run_command("replay old broken new")
      == trouble("broken: line 1 isn't a change: must be JSON, but has a syntax error at byte 0")
  })
}

test "a list that leaves out an edit, or edits another value, fails the check" with scenarios {
  with_tool(() => {
    write_file("old", `<r><p id="1" v="a"/><p id="2" v="a"/></r>`)
    write_file("new", `<r><p id="2" v="a"/><p id="1" v="b"/></r>`)
    write_file("list", `{"op":"move","element":2,"parent":0,"position":0}` + "\n")
    expect run_command("replay old list new") == CommandResult {
      exit_code: 1,
      stdout: """
        the changes don't turn OLD into NEW. What remains:
        key      r/p by @id
        edited   /r/p[@id="1"]/@v: "a" -> "b"
        0 removed, 0 added, 1 edited, 0 moved

        """,
    }

    write_file(
      "list",
      `{"op":"update","element":1,"part":{"attribute":"v"},"from":"z","to":"b"}` + "\n",
    )
    expect run_command("replay old list new") == CommandResult {
      exit_code: 1,
      stdout: "the changes don't fit OLD: element 1 doesn't have the value that's to be changed\n",
    }
  })
}

test "the change list never replaces a document" with scenarios {
  with_tool(() => {
    name = each("old", "./new")
    contents = read_file(name)
    expect run_command("diff old new --changes {name}")
      == trouble("--changes names one of the documents")
    expect read_file(name) == contents
  })
}

test "prefixes, attribute order, comments, CDATA and indentation together are no difference"
    with scenarios {
  with_tool(() => {
    xsi = "http://www.w3.org/2001/XMLSchema-instance"
    write_file(
      "old",
      """
        <?xml version="1.0"?>
        <r xmlns="urn:a" xmlns:xsi="{xsi}" xmlns:t="urn:t">
          <!-- made on Monday -->
          <p id="1" b="2" xsi:type="t:A">x &amp; y</p>
        </r>

        """,
    )
    write_file(
      "new",
      "<n:r xmlns:n='urn:a' xmlns:i='{xsi}' xmlns:u='urn:t'>"
        + `<n:p i:type="u:A" b="2" id="1"><![CDATA[x & y]]></n:p></n:r>`,
    )
    expect run_command("diff old new") == CommandResult { stdout: "no differences\n" }
  })
}

test "a parent with a new name is removed and added, and its records are moved" with scenarios {
  expect_report(
    `<r><open><t id="1" state="new"/><t id="2" state="new"/></open></r>`,
    `<r><active><t id="1" state="new"/><t id="2" state="held"/></active></r>`,
    "",
    """
      key      open/t by @id
      key      active/t by @id
      removed  /r/open
      added    /r/active
      edited   /r/open/t[@id="2"]/@state: "new" -> "held"
      moved    /r/open/t[@id="1"]: now first in /r/active
      moved    /r/open/t[@id="2"]: now after t[@id="1"] in /r/active
      1 removed, 1 added, 1 edited, 2 moved

      """,
  )
}

test "named fields whose names are 1 and 2 are paired by name" with scenarios {
  expect_report(
    `<r><field name="1">a</field><field name="2">b</field></r>`,
    `<r><field name="1">b</field><field name="2">a</field></r>`,
    "",
    """
      key      r/field by @name
      edited   /r/field[@name="1"]: "a" -> "b"
      edited   /r/field[@name="2"]: "b" -> "a"
      0 removed, 0 added, 2 edited, 0 moved

      """,
  )
}

test "a reordered dump has its edits and one move, and they replay" with scenarios {
  with_tool(() => {
    write_file("old", table_of(["id=1 qty=5", "id=2 qty=5", "id=3 qty=6", "id=4 qty=6"]))
    write_file("new", table_of(["id=4 qty=5", "id=1 qty=6", "id=2 qty=5", "id=3 qty=6"]))
    expect run_command("diff old new --changes list") == CommandResult {
      exit_code: 1,
      stdout: """
        key      t/row by field[@name="id"]
        key      row/field by @name
        edited   /t/row[field[@name="id"]="4"]/field[@name="qty"]: "6" -> "5"
        edited   /t/row[field[@name="id"]="1"]/field[@name="qty"]: "5" -> "6"
        moved    /t/row[field[@name="id"]="4"]: now first
        0 removed, 0 added, 2 edited, 1 moved

        """,
    }

    expect run_command("replay old list new")
      == CommandResult { stdout: "the changes turn OLD into NEW\n" }
  })
}

test "a field that's named by @key can be its row's key, and the changes replay" with scenarios {
  with_tool(() => {
    form = "<entry key='N'>V</entry>"
    write_file("old", table_of(["id=1 qty=5", "id=2 qty=5", "id=3 qty=6"], form))
    write_file("new", table_of(["id=2 qty=6", "id=3 qty=5", "id=4 qty=5"], form))
    expect run_command("diff old new --changes list") == CommandResult {
      exit_code: 1,
      stdout: """
        key      t/row by entry[@key="id"]
        key      row/entry by @key
        removed  /t/row[entry[@key="id"]="1"]: entry@key="id" entry="1" entry@key="qty" entry="5"
        added    /t/row[entry[@key="id"]="4"]: entry@key="id" entry="4" entry@key="qty" entry="5"
        edited   /t/row[entry[@key="id"]="2"]/entry[@key="qty"]: "5" -> "6"
        edited   /t/row[entry[@key="id"]="3"]/entry[@key="qty"]: "6" -> "5"
        1 removed, 1 added, 2 edited, 0 moved

        """,
    }

    expect run_command("replay old list new")
      == CommandResult { stdout: "the changes turn OLD into NEW\n" }
  })
}

const prices = `<prices><p sku="A" cur="EUR" amt="5"/><p sku="A" cur="USD" amt="6"/><p sku="B" cur="EUR" amt="7"/></prices>`

test "a key may have several parts, and its changes replay without it" with scenarios {
  with_tool(() => {
    write_file("old", prices)
    write_file(
      "new",
      `<prices><p sku="A" cur="EUR" amt="6"/><p sku="A" cur="USD" amt="5"/><p sku="B" cur="USD" amt="7"/></prices>`,
    )
    expect run_command("diff old new --key 'prices/p by @sku + @cur' --changes list")
      == CommandResult {
        exit_code: 1,
        stdout: """
          key      prices/p by @sku + @cur
          removed  /prices/p[@sku="B"][@cur="EUR"]: @amt="7" @cur="EUR" @sku="B"
          added    /prices/p[@sku="B"][@cur="USD"]: @amt="7" @cur="USD" @sku="B"
          edited   /prices/p[@sku="A"][@cur="EUR"]/@amt: "5" -> "6"
          edited   /prices/p[@sku="A"][@cur="USD"]/@amt: "6" -> "5"
          1 removed, 1 added, 2 edited, 0 moved

          """,
      }

    expect run_command("replay old list new")
      == CommandResult { stdout: "the changes turn OLD into NEW\n" }
    expect run_command("diff old old --key 'prices/p by @sku + @cur'")
      == CommandResult { stdout: "no differences\n" }
  })
}

test "a refusal quotes the key, and leaves no report or list, even of equal exports"
    with scenarios {
  with_tool(() => {
    write_file("prices", prices)
    write_file("twice", prices.replace(`"B" cur="EUR"`, `"A" cur="USD"`))
    repeat = `twice: /prices/p[2] and /prices/p[3] both have [@sku="A"][@cur="USD"]`
    (files, parts, problem) = each(
      ("prices prices", "@sku +", "column 19: expected a name"),
      ("prices twice", "@sku + @cur", repeat[..]),
      ("twice prices", "@sku + @cur", repeat[..]),
      ("twice twice", "@sku + @cur", repeat[..]),
      ("prices prices", "@amt + @currency", "none of its records has @currency, in either export"),
      (
        "prices prices --key 'prices/p by @amt'",
        "@sku + @cur",
        "prices: /prices/p[1] is also covered by 'prices/p by @amt', and neither key beats the other",
      ),
    )
    expect run_command("diff {files} --key 'prices/p by {parts}' --changes list")
      == trouble("--key 'prices/p by {parts}': {problem}")
    expect read_file("list") is none
  })
}

const stamped = `<export><c id="1"><v>5</v><exported>Mon</exported></c><c id="2"><v>6</v><exported>Mon</exported></c></export>`

test "an ignored child's edits aren't reported" with scenarios {
  expect_report(
    stamped,
    `<export><c id="1"><v>5</v><exported>Tue</exported></c><c id="2"><v>7</v><exported>Tue</exported></c></export>`,
    `--ignore c/exported`,
    """
      ignored  c/exported
      key      export/c by @id
      edited   /export/c[@id="2"]/v: "6" -> "7"
      0 removed, 0 added, 1 edited, 0 moved

      """,
  )
}

test "an ignored attribute isn't compared or shown, and one that's absent is accepted"
    with scenarios {
  expect_report(
    `<export at="Mon"><c id="1" at="Rome" rev="4"/><c id="2" at="Oslo"/><c id="3" at="Bern" rev="9"/></export>`,
    `<export at="Tue"><c id="1" at="Lima"/><c id="2" at="Oslo" rev="1"/></export>`,
    `--ignore export/@at --ignore c/@rev --ignore c/@absent`,
    """
      ignored  export/@at
      ignored  c/@rev
      ignored  c/@absent
      key      export/c by @id
      removed  /export/c[@id="3"]: @at="Bern" @id="3"
      edited   /export/c[@id="1"]/@at: "Rome" -> "Lima"
      1 removed, 0 added, 1 edited, 0 moved

      """,
  )
}

test "a dump's named field can be ignored" with scenarios {
  expect_report(
    `<t><row><field name="id">1</field><field name="qty">5</field><field name="updated">Mon</field></row><row><field name="id">2</field><field name="qty">8</field><field name="updated">Mon</field></row></t>`,
    `<t><row><field name="id">1</field><field name="qty">6</field><field name="updated">Tue</field></row><row><field name="id">2</field><field name="qty">8</field><field name="updated">Tue</field></row></t>`,
    `--ignore 'row/field[@name="updated"]'`,
    """
      ignored  row/field[@name="updated"]
      key      t/row by field[@name="id"]
      key      row/field by @name
      edited   /t/row[field[@name="id"]="1"]/field[@name="qty"]: "5" -> "6"
      0 removed, 0 added, 1 edited, 0 moved

      """,
  )
}

test "an ignored child goes with all that's inside it" with scenarios {
  expect_report(
    `<log><e><what>tea</what><audit><at>Mon</at><by>job1</by></audit></e><e><what>tea</what><audit><at>Mon</at><by>job1</by></audit></e></log>`,
    `<log><e><what>tea</what><audit><at>Tue</at><by>job2</by></audit></e><e><what>tea</what><audit><at>Tue</at><by>job2</by></audit></e><e><what>jam</what><audit><at>Tue</at><by>job2</by></audit></e></log>`,
    `--ignore e/audit`,
    """
      ignored  e/audit
      added    /log/e[3]: what="jam"
      0 removed, 1 added, 0 edited, 0 moved

      """,
  )
}

test "the text around an ignored child is joined, in any namespace" with scenarios {
  expect_report(
    `<p xmlns="urn:a">Due <stamp>Mon</stamp>in May</p>`,
    `<x:p xmlns:x="urn:a">Due <x:stamp>Tue</x:stamp>in June</x:p>`,
    `--ignore p/stamp`,
    """
      ignored  p/stamp
      edited   /p: "Due in May" -> "Due in June"
      0 removed, 0 added, 1 edited, 0 moved

      """,
  )
}

test "the ignored lines come above the key lines" with scenarios {
  expect_report(
    `<prices><p sku="A" cur="EUR" amt="5" at="1"/><p sku="A" cur="USD" amt="6" at="2"/></prices>`,
    `<prices><p sku="A" cur="EUR" amt="5" at="3"/><p sku="A" cur="USD" amt="7" at="4"/></prices>`,
    `--ignore p/@at --key 'prices/p by @sku + @cur'`,
    """
      ignored  p/@at
      key      prices/p by @sku + @cur
      edited   /prices/p[@sku="A"][@cur="USD"]/@amt: "6" -> "7"
      0 removed, 0 added, 1 edited, 0 moved

      """,
  )
}

test "exports that differ only in ignored fields aren't called the same" with scenarios {
  restamped = stamped.replace("Mon", "Tue")
  expect_report(stamped, restamped, "--ignore c/exported", "only ignored fields differ\n")
  short = stamped.replace("exported", "at")
  expect_report(short, short.replace("Mon", "Tue"), "--ignore c/at", "only ignored fields differ\n")
}

test "equal exports have no differences, and no ignored lines" with scenarios {
  with_tool(() => {
    write_file("old", stamped)
    write_file("new", each(stamped[..], stamped.replace("<c ", "\n  <c ")))
    expect run_command("diff old new --ignore c/exported --changes list")
      == CommandResult { stdout: "no differences\n" }
    expect read_file("list") == ""
  })
}

test "a malformed ignore is refused, and so is a key that names an ignored field" with scenarios {
  with_tool(() => {
    write_file("old", stamped)
    write_file("new", stamped.replace("Mon", each("Mon", "Tue")))
    expect run_command("diff old new --ignore exported --changes list")
      == trouble(`--ignore 'exported': column 9: expected "/"`)
    key = "--key 'export/c by @id + exported'"
    expect run_command("diff old new --ignore c/exported {key} --changes list")
      == trouble("{key}: none of its records has exported, in either export")
    expect read_file("list") is none
  })
}

test "an ignore is shown as it's written, but can't forge a line" with scenarios {
  expect_report(
    "<r>1</r>",
    "<r>2</r>",
    "--ignore ' r/a ' --ignore '\{\n}r/a'",
    """
      ignored   r/a\u{20}
      ignored  \{\\u000a}r/a
      edited   /r: "1" -> "2"
      0 removed, 0 added, 1 edited, 0 moved

      """,
  )
}
