fn bare(local: Str) -> Name { Name { local } }

test "a key has a parent, a record and its parts" {
  written = `table[@name="stock"]/row by @sku + refs/id + f[@k="site"]/@v`
  expect parse_key(written) == GivenKey {
    written,
    parent: Step { element: bare("table"), test: Test { attribute: bare("name"), value: "stock" } },
    record: bare("row"),
    parts: [
      Part { attribute: bare("sku") },
      Part { steps: [Step { element: bare("refs") }, Step { element: bare("id") }] },
      Part {
        steps: [Step { element: bare("f"), test: Test { attribute: bare("k"), value: "site" } }],
        attribute: bare("v"),
      },
    ],
  }
}

expect parse_key(" by/by  by  by+@é.1 ").parts == parse_key("a/b by by + @é.1").parts

test "a uri may hold the marks of a key" {
  uri = each("", "http://x/a by b + @c[")
  expect parse_key("r/\{{uri}}p by @id").record == Name { uri, local: "p" }
}

test "any value reads back as a report quotes it" (drawn: Text) {
  value = drawn + each("", `"] + a/b by \`)
  expect parse_key("r[@a={json.quote(value)}]/p by @id").parent.test?.value == value
}

fn fault_in(written: Str) -> Text {
  _ = parse_key(written) catch e { return "{e.column}: {e.message}" }
  "none"
}

test "a malformed key is refused, with what's wrong and where" {
  expect fault_in("") == "1: expected a name"
  expect fault_in("p by @id") == `2: expected "/"`
  expect fault_in(each("r/p", "r/p/q by @id", `r/p[@a="1"] by @id`))
    == `4: expected "by", and then the parts`
  expect fault_in("r/p by " + each("", "*", "../id", "1a", "/id", "+ @a")) == "8: expected a name"
  expect fault_in("r/p by " + each("@a +", "abc/", "ab/@")) == "12: expected a name"
  expect fault_in("r/p by " + each("@abc/d", "text()", "@ab @c")) == `12: expected "+"`
  expect fault_in(`r/p by f[@a="1"][@b="2"]`) == `17: expected "+"`
  expect fault_in("r/p by f[1]") == `10: expected "@"`
  expect fault_in("r/p by f[@a]") == `12: expected "="`
  expect fault_in(`r/p by f[@a="1"`) == `16: expected "]"`
  expect fault_in(`r/{urn:p by @a`) == `15: expected "}"`
  expect fault_in("r/p by f[@a=" + each("1]", "'1']", `"1]`, `"\q"]`))
    == "13: expected a value in double quotes, escaped as in a report"
  expect fault_in("r/p by @xml:id")
    == `12: prefixes aren't accepted, so write a bare name or {uri}local`
}

test "an ignore has an element, and one attribute or child" {
  expect parse_ignore(" export/@at ")
    == Ignore { written: " export/@at ", owner: bare("export"), target: :attribute(bare("at")) }
  expect parse_ignore(`{urn:a/b}c/{}exported`) == Ignore {
    written: `{urn:a/b}c/{}exported`,
    owner: Name { uri: "urn:a/b", local: "c" },
    target: :child(Step { element: Name { uri: "", local: "exported" } }),
  }

  expect parse_ignore(`row/field[@name="a/\"b"]`).target == :child(Step {
    element: bare("field"),
    test: Test { attribute: bare("name"), value: `a/"b` },
  })
}

fn fault_in_ignore(written: Str) -> Text {
  _ = parse_ignore(written) catch e { return "{e.column}: {e.message}" }
  "none"
}

test "a malformed ignore is refused, with what's wrong and where" {
  expect fault_in_ignore(each("", "@at", "/c/at", "*/at")) == "1: expected a name"
  expect fault_in_ignore(each("c", `c[@a="1"]/at`, "c /at")) == `2: expected "/"`
  expect fault_in_ignore(each("ab/", "ab/*", "a/@", "ab/ c")) == "4: expected a name"
  expect fault_in_ignore(each("c/ab/d", "c/ab/@d", `c/@a[@b="1"]`, "c/ab+d", "c/a by @id"))
    == "5: expected nothing after the attribute or child"
  expect fault_in_ignore(`c/f[@a="1"][@b="2"]`)
    == "12: expected nothing after the attribute or child"
  expect fault_in_ignore("c/f[@a=1]")
    == "8: expected a value in double quotes, escaped as in a report"
  expect fault_in_ignore("c/x:at")
    == `4: prefixes aren't accepted, so write a bare name or {uri}local`
}
