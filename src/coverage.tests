import ./document { load }
import ./key_syntax { parse_key }

fn applied(keys: [Str], before: Str, after: Str) -> Given {
  apply_keys(keys.map(key => parse_key(key)), load(before), load(after))
}

// Lists each covered record of the old export, as its Id, its key's index and its value.
fn covers_of(keys: [Str], xml: Str) -> List<(Id, Size, Text?)> {
  applied(keys, xml, xml).old_covers.map((id, cover) => (id, cover.key, cover.value))
}

fn refusal_of(keys: [Str], before: Str, after: Str) -> Text {
  _ = applied(keys, before, after) catch Refusal(e) {
    return "{e.key}: {e.export.map(export => "{export.name}: ") else ""}{e.reason}"
  }

  "accepted"
}

const tables = `<db><t n="a"><p x="1" y="2"/><p/></t><t n="b" m="c"><p x="1" y="3"/></t></db>`

test "a key covers its kind, even one that never repeats" {
  expect covers_of(["t/p by @x"], tables) == [(2, 0, "1"), (3, 0, none), (5, 0, "1")]
  expect covers_of(["r/p by @x"], `<r><p x="1"><p x="2"/></p></r>`) == [(1, 0, "1")]
}

test "a key with a test covers only such parents' records, and beats one with none" {
  (tested, plain) = (`t[@n="b"]/p by @y`, "t/p by @x")
  expect covers_of([tested], tables) == [(5, 0, "3")]
  expect covers_of([tested, plain], tables) == [(2, 1, "1"), (3, 1, none), (5, 0, "3")]
  expect covers_of([plain, tested], tables) == [(2, 0, "1"), (3, 0, none), (5, 1, "3")]
}

test "two keys that cover one record are refused, unless one beats the other" {
  expect refusal_of([`t[@n="b"]/p by @x`, `t[@m="c"]/p by @y`], "<db/>", tables)
    == `t[@m="c"]/p by @y: after: /db/t[2]/p is also covered by 't[@n="b"]/p by @x', `
      + "and neither key beats the other"
  second = each("t/p by @x", `{}t/p by @y`)
  expect refusal_of(["t/p by @x", second], tables, tables)
    .starts_with("{second}: before: /db/t[1]/p[1] is also covered by 't/p by @x'")
  expect refusal_of([`t[@n="a"]/p by @x`, `t[@m="c"]/p by @y`], tables, tables) == "accepted"
}

test "siblings with the same whole key are refused in either export, though parts may repeat" {
  keys: List<Str> = ["r/p by @a + @b"]
  good = `<r><p a="1"/><p a="1" b=""/><p a="1" b="2"/><p/><p/></r>`
  bad = good.replace(` b="2"`, "")
  reason = `/r/p[1] and /r/p[3] both have [@a="1"][not(@b)]`
  expect refusal_of(keys, good, good) == "accepted"
  expect refusal_of(keys, bad, good) == "{keys[0]}: before: {reason}"
  expect refusal_of(keys, good, bad) == "{keys[0]}: after: {reason}"
}

test "siblings in two namespaces can't share a bare key" {
  xml = `<r><p a="1"/><p xmlns="urn:x" a="1"/></r>`
  expect refusal_of(["r/p by @a"], xml, xml)
    == `r/p by @a: before: /r/p and /r/{urn:x}p both have [@a="1"]`
  expect refusal_of([`r/{}p by @a`, `r/{urn:x}p by @a`], xml, xml) == "accepted"
}

test "a part that finds two things, or an element with children, is refused" {
  (part, record, problem) = each(
    ("id", "<p><id>2</id><id>2</id></p>", "more than one thing"),
    ("f/@v", `<p><f v="2"/><f v="3"/></p>`, "more than one thing"),
    ("@id", `<p xmlns:n="urn:n" id="2" n:id="3"/>`, "more than one thing"),
    ("id", "<p><id>2<b/></id></p>", "an element with children"),
  )
  expect refusal_of(["r/p by @a + {part}"], "<r/>", "<r><p a='1'/>{record}</r>")
    == "r/p by @a + {part}: after: {part} finds {problem} in /r/p[2]"
}

test "a beaten key isn't held to the records that it lost" {
  xml = `<db><t><p x="1"/></t><t n="b"><p x="1" y="1"/><p x="1" y="2"><x/><x/></p></t></db>`
  expect refusal_of(["t/p by @x", `t[@n="b"]/p by @y`], xml, xml) == "accepted"
}

test "a part that no covered record has in either export is refused" {
  expect refusal_of(["t/p by @x + @z"], tables, tables)
    == "t/p by @x + @z: none of its records has @z, in either export"

  // One record is enough, but it has to be this key's.
  with_z = tables.replace(`y="3"`, `z=""`)
  expect refusal_of(["t/p by @x + @z"], tables, with_z) == "accepted"
  expect refusal_of(["t/p by @x + @z"], with_z, "<db/>") == "accepted"
  expect refusal_of([`t[@n="a"]/p by @z`], with_z, with_z).ends_with("has @z, in either export")
  expect refusal_of(["t/p by @z", `t[@n="b"]/p by @z`], with_z, with_z).starts_with("t/p by @z: ")
}

test "a key whose parent or record is misspelt is refused" {
  key = each("u/p by @x", "t/q by @x", `t[@n="z"]/p by @x`, `{urn:x}t/p by @x`)
  expect refusal_of([key], tables, "<db><t/></db>") == "{key}: it covers no record in either export"
}

test "a key is accepted if its tables are empty, or all its records go to keys that beat it" {
  with_empty = tables.replace("</db>", `<t n="z"/></db>`)
  expect refusal_of([`t[@n="z"]/p by @z`], tables, with_empty) == "accepted"
  expect refusal_of(["t/p by @z"], "<t/>", "<db><t>\n</t><t/></db>") == "accepted"
  expect refusal_of(["t/p by @z", `t[@n="a"]/p by @x`, `t[@n="b"]/p by @x`], tables, with_empty)
    == "accepted"
}
