// These tests call the real ElementTree.
import random
import ./parser { Malformed }
import ./samples { Sample, tree_of }

test "elements are numbered in the order that they start" {
  tree = load(`<a x="1">one<b><c/></b>two<d/></a>`)
  expect tree.elements.map(element => element.content.name).join("") == "abcd"
  expect tree.children(root) == [1, 3] and tree.parent(2) == 1 and tree.parent(root) is none
  expect tree.content(root)
    == Content { name: "a", attributes: Map.of_pairs([("x", "1")]), text: "one" }

  expect tree.content(1).tail == "two"
}

test "attribute order is gone once a document is loaded" {
  tree = load(`<a y="2" z="3" x="1"/>`)
  expect tree == load(`<a x="1" y="2" z="3"/>`)
  expect tree.content(root).attributes.keys() == ["x", "y", "z"]
}

test "a prefix doesn't count, but its namespace does" {
  tree = load(`<p:a xmlns:p="urn:1" p:x="1"><p:b/></p:a>`)
  expect tree == load(`<a xmlns="urn:1" xmlns:q="urn:1" xmlns:unused="urn:2" q:x="1"><q:b/></a>`)
  expect tree != load(`<p:a xmlns:p="urn:2" p:x="1"><p:b/></p:a>`)
}

fn typed(declarations: Str, type_name: Str) -> Document {
  xsi = `xmlns:i="http://www.w3.org/2001/XMLSchema-instance"`
  earlier = `<r:b xmlns:p="urn:inner"/>`
  load("<r:a xmlns:r='urn:r' {xsi} {declarations}>{earlier}<r:c i:type='{type_name}'/></r:a>")
}

test "the prefix in an xsi:type doesn't count either" {
  tree = typed(`xmlns:p="urn:1"`, "p:Cat")
  expect tree == typed(`xmlns:q="urn:1"`, "q:Cat") and tree == typed(`xmlns="urn:1"`, "Cat")
  expect tree != typed(`xmlns:p="urn:2"`, "p:Cat")
  expect typed("", "p:Cat") != typed("", "q:Cat")
}

test "other ways to write the same tree don't count" {
  expect load("<?xml version='1.0'?><a><!-- c -->&#120;<?pi?><![CDATA[<]]><b></b></a>")
    == load("<a>x&lt;<b/></a>")

  expect load(concat(["<?xml version='1.0' encoding='latin1'?><a>", [0xe9], "</a>"]))
    == load("<a>é</a>")
}

test "indentation is dropped" {
  expect load("<a>\r\n\t<b>\n  </b>\n  <c/>\n</a>") == load("<a><b/><c/></a>")
}

test "white space that may mean something is kept" {
  expect load("<a> x</a>") != load("<a>x</a>")
  expect load("<p><b/> <i/></p>") != load("<p><b/><i/></p>")
  expect load("<p><b/>\n<i/>.</p>") != load("<p><b/><i/>.</p>")
  expect load("<a>\u{a0}\n</a>") != load("<a/>")
  kept = load("<a xml:space='preserve'><b>\n</b><c xml:space='default'>\n</c></a>")
  expect kept.content(1).text == "\n" and kept.content(2).text == ""
}

test "what isn't XML is refused" {
  expect load("<a><b></a>") fails Malformed { message: "mismatched tag: line 1, column 8" }
  expect load(each("", "<a/><b/>", "<p:a/>", "<a x='1' x='2'/>")) fails Malformed { .. }
}

test "an encoding that ElementTree can't read is refused" {
  encoding = each("runes", "shift_jis", "hex", "idna")
  expect load("<?xml version='1.0' encoding='{encoding}'?><a/>") fails Malformed { .. }
}

test "an entity can't bring in another file" {
  expect load(`<!DOCTYPE a [<!ENTITY e SYSTEM "other.txt">]><a>&e;</a>`) fails Malformed { .. }
}

// Writes every name in one namespace, with a prefix and an order of attributes chosen at random.
fn respelled(tree: Document, id: Id, edit rng: random.Rng) -> Text {
  (content, prefix) = (tree.content(id), "p{rng.below(3)}")
  var attributes = content.attributes.map((name, value) => "{prefix}:{name}='{value}'")
  attributes.push("xmlns:{prefix}='urn:1'")
  rng.shuffle(edit attributes)
  var xml = "<{prefix}:{content.name} {attributes.join(" ")}>{content.text}"
  for child in tree.children(id) { xml.add(respelled(tree, child, edit rng)) }
  xml + "</{prefix}:{content.name}>{content.tail}"
}

test "any two spellings of a tree load the same" (samples: List<Sample>, seed: u64) {
  var rng = random.new(seed)
  tree = tree_of(samples)
  loaded = load(respelled(tree, root, edit rng))
  expect loaded == load(respelled(tree, root, edit rng)) and loaded.size() == tree.size()
}
