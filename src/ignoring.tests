import ./document { load_indented }
import ./key_syntax { parse_ignore }

fn pruned(xml: Str, ignores: [Str]) -> Pruned {
  prune(load_indented(xml), ignores.map(written => parse_ignore(written)))
}

fn leaves(xml: Str, ignores: [Str], rest: Str) -> Bool {
  pruned(xml, ignores).tree == load_indented(rest)
}

test "a field is ignored in every element of that name, the root included, and in no other" {
  xml = `<c at="1"><at/><d at="2"><at/><c at="3" b="4"><at/></c></d></c>`
  expect leaves(xml, ["c/@at"], `<c><at/><d at="2"><at/><c b="4"><at/></c></d></c>`)
  expect leaves(xml, ["c/at"], `<c at="1"><d at="2"><at/><c at="3" b="4"/></d></c>`)
  expect leaves(xml, ["c/@absent", "absent/at", "c/c"], xml)
}

test "a child goes with all that's inside it, and the rest know where they came from" {
  left = pruned("<r><a><b/>x<c><d/></c></a><b><a/></b><a/><c/></r>", ["r/a"])
  expect left.tree == load_indented("<r><b><a/></b><c/></r>") and left.origins == [0, 5, 6, 8]
}

test "the text around a child stays, and is joined" {
  expect leaves(
    "<p>1<s>x</s>2<s/>3<b>4<s/></b>5<s/>6<s/>7</p>",
    ["p/s"],
    "<p>123<b>4<s/></b>567</p>",
  )
}

test "a bare name is ignored in any namespace, and one with a uri in just that" {
  xml = `<n:c xmlns:n="u" at="1" n:at="2"/>`
  expect leaves(xml, ["c/@at"], `<c xmlns="u"/>`)
  expect leaves(xml, [`{u}c/@{u}at`], `<c xmlns="u" at="1"/>`) and leaves(xml, [`{}c/@at`], xml)
}

test "a test picks among children, even by an attribute that's ignored" {
  xml = `<row><f name="at">1</f><f name="qty">2</f><f>3</f></row>`
  stamp = `row/f[@name="at"]`
  expect leaves(xml, [stamp, stamp], `<row><f name="qty">2</f><f>3</f></row>`)
  expect leaves(xml, each([stamp, "f/@name"], ["f/@name", stamp]), "<row><f>2</f><f>3</f></row>")
  expect leaves(xml, [stamp, "row/f"], "<row/>")
}
