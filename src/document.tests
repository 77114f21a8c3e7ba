// These tests call the real ElementTree.
import random
import ./parser { Malformed }
import ./samples { Climb, Sample, Value, tree_of }

test "elements are numbered in the order that they start" {
  tree = load(`<a x="1">one<b><c/></b>two<d/></a>`)
  expect tree.elements.map(element => element.content.name).join("") == "abcd"
  expect tree.children(root) == [1, 3] and tree.parent(2) == 1 and tree.parent(root) is none
  expect tree.content(root)
    == Content { name: "a", attributes: Map.of_pairs([("x", "1")]), text: "one" }

  expect tree.content(1).tail == "two"
}

test "attribute order is gone once a document is loaded" {
  tree = load(`<a y="2" z="3" x="1"/>`)
  expect tree == load(`<a x="1" y="2" z="3"/>`)
  expect tree.content(root).attributes.keys() == ["x", "y", "z"]
}

test "a prefix doesn't count, but its namespace does" {
  tree = load(`<p:a xmlns:p="urn:1" p:x="1"><p:b/></p:a>`)
  expect tree == load(`<a xmlns="urn:1" xmlns:q="urn:1" xmlns:unused="urn:2" q:x="1"><q:b/></a>`)
  expect tree != load(`<p:a xmlns:p="urn:2" p:x="1"><p:b/></p:a>`)
}

fn typed(declarations: Str, type_name: Str) -> Document {
  xsi = `xmlns:i="http://www.w3.org/2001/XMLSchema-instance"`
  earlier = `<r:b xmlns:p="urn:inner"/>`
  load("<r:a xmlns:r='urn:r' {xsi} {declarations}>{earlier}<r:c i:type='{type_name}'/></r:a>")
}

test "the prefix in an xsi:type doesn't count either" {
  tree = typed(`xmlns:p="urn:1"`, "p:Cat")
  expect tree == typed(`xmlns:q="urn:1"`, "q:Cat") and tree == typed(`xmlns="urn:1"`, "Cat")
  expect tree != typed(`xmlns:p="urn:2"`, "p:Cat")
  expect typed("", "p:Cat") != typed("", "q:Cat")
}

test "nothing but the prefix is lost from an xsi:type" {
  declarations = each(`xmlns:p="urn:1"`, `xmlns:p="u"`, `xmlns="u"`)
  values = ["Cat", "p:Cat", ":Cat", "p:Cat ", "Cat\u{a0}", `{urn:1}Cat`, `{u}Cat`, `{}{u}Cat`, ""]
  trees = values.map(value => typed(declarations, value))
  for tree in trees { expect trees.count(other => other == tree) == 1 }
  expect typed(`xmlns:p="urn:1"`, " p:Cat ") == typed(`xmlns:q="urn:1"`, " q:Cat ")
}

test "other ways to write the same tree don't count" {
  expect load("<?xml version='1.0'?><a><!-- c -->&#120;<?pi?><![CDATA[<]]><b></b></a>")
    == load("<a>x&lt;<b/></a>")

  expect load(concat(["<?xml version='1.0' encoding='latin1'?><a>", [0xe9], "</a>"]))
    == load("<a>é</a>")
}

test "indentation is dropped" {
  expect load("<a>\r\n\t<b>\n  </b>\n  <c/>\n</a>") == load("<a><b/><c/></a>")
}

test "white space that may mean something is kept" {
  expect load("<a> x</a>") != load("<a>x</a>")
  expect load("<p><b/> <i/></p>") != load("<p><b/><i/></p>")
  expect load("<p><b/>\n<i/>.</p>") != load("<p><b/><i/>.</p>")
  expect load("<a>\u{a0}\n</a>") != load("<a/>")
  kept = load("<a xml:space='preserve'><b>\n</b><c xml:space='default'>\n</c></a>")
  expect kept.content(1).text == "\n" and kept.content(2).text == ""
}

test "what isn't XML is refused" {
  expect load("<a><b></a>") fails Malformed { message: "mismatched tag: line 1, column 8" }
  expect load(each("", "<a/><b/>", "<p:a/>", "<a x='1' x='2'/>")) fails Malformed { .. }
}

test "an encoding that ElementTree can't read is refused" {
  encoding = each("runes", "shift_jis", "hex", "idna")
  expect load("<?xml version='1.0' encoding='{encoding}'?><a/>") fails Malformed { .. }
}

test "an entity can't bring in another file" {
  expect load(`<!DOCTYPE a [<!ENTITY e SYSTEM "other.txt">]><a>&e;</a>`) fails Malformed { .. }
}

test "an entity that only an unread DTD could define is refused, and not dropped" {
  xml = each(
    `<!DOCTYPE a SYSTEM "a.dtd"><a x="caf&e;"/>`,
    `<!DOCTYPE a [<!ENTITY % e "<!ENTITY e '1'>">%e;]><a x="&e;"/>`,
    `<!DOCTYPE a SYSTEM "a.dtd" [<!ENTITY outer "&e;">]><a x="&outer;"/>`,
    `<!DOCTYPE a SYSTEM "a.dtd" [<!ENTITY tag "<b x='&e;'/>">]><a>&tag;</a>`,
    `<!DOCTYPE a SYSTEM "a.dtd"><a xmlns="urn:&e;"/>`,
  )
  expect load(xml) fails Malformed { message: "undefined entity &e; in an attribute" }
  expect load(`<!DOCTYPE a SYSTEM "a.dtd" [<!ATTLIST a x CDATA "&e;">]><a/>`) fails Malformed {
    message: "undefined entity &e; in the DTD",
  }

  expect load(`<!DOCTYPE a SYSTEM "a.dtd"><a>&e;</a>`) fails Malformed { .. }
}

test "an undefined entity in a skipped declaration isn't said to be in an attribute" {
  expect load(`<!DOCTYPE r [<!ENTITY a "1"><!ENTITY a "&b;">]><r x="1"/>`) fails Malformed {
    message: "undefined entity &b; in the DTD",
  }
}

test "an undefined entity is said to be in an attribute just if an element's tag uses it" {
  declarations = each(
    `<!ENTITY a "1"><!ENTITY a SYSTEM "a?&e;">`,
    `<!ENTITY a "1"><!ENTITY b "&e;"><!ENTITY a "&b;">`,
    `<!ENTITY % a "1"><!ENTITY % a "&e;">`,
    `<!ENTITY lt "&e;">`,
    `%unread;<!ENTITY a "&e;">`,
    `%unread;<!ATTLIST r y CDATA "&e;">`,
    `<!ATTLIST r y CDATA "1"><!ATTLIST r y CDATA "&e;">`,
    `<!ATTLIST unused y CDATA "&e;">`,
  )
  (value, place) = each(("1", "the DTD"), ("&e;", "an attribute"))
  _ = load(
    "<!DOCTYPE r SYSTEM 'r.dtd' [{declarations}]><r x='{value}'/>"
  ) catch Malformed(refusal) {
    expect refusal.message == "undefined entity &e; in {place}"
    return
  }

  panic("the document was loaded")
}

test "a document with an unread DTD is loaded if it needs nothing from it" {
  doctype = `<!DOCTYPE a SYSTEM "a.dtd?&e;" [<!ENTITY and "&amp;"><!ENTITY unused "&e;">]>`
  expect load(doctype + `<a x="&and;&lt;&#38;e;"><!-- &e; --><?pi &e;?><![CDATA[&e;]]></a>`)
    == load(`<a x="&amp;&lt;&amp;e;">&amp;e;</a>`)
}

// Writes every name in one namespace, with a prefix and an order of attributes chosen at random.
fn respelled(tree: Document, id: Id, edit rng: random.Rng) -> Text {
  (content, prefix) = (tree.content(id), "p{rng.below(3)}")
  var attributes = content.attributes.map((name, value) => "{prefix}:{name}='{value}'")
  attributes.push("xmlns:{prefix}='urn:1'")
  rng.shuffle(edit attributes)
  var xml = "<{prefix}:{content.name} {attributes.join(" ")}>{content.text}"
  for child in tree.children(id) { xml.add(respelled(tree, child, edit rng)) }
  xml + "</{prefix}:{content.name}>{content.tail}"
}

test "any two spellings of a tree load the same" (samples: List<Sample>, seed: u64) {
  var rng = random.new(seed)
  tree = tree_of(samples)
  loaded = load(respelled(tree, root, edit rng))
  expect loaded == load(respelled(tree, root, edit rng)) and loaded.size() == tree.size()
}

// Each list has values that a careless loader would take for one another.
const names: List<Text> = ["a", "A", "a.b", `{urn:1}a`, `{urn:2}a`, `{urn:1/}a`]

const pieces: List<Text> = [
  " ",
  "\n",
  "\t",
  "\r",
  "\u{a0}",
  "\u{2028}",
  "e",
  "E",
  "é",
  "e\u{301}",
  "😀",
  "0",
  "p0:e",
  "<",
  "&amp;",
  "'",
]

// The names and pieces are chosen by their indexes, which wrap around.
data Drawn {
  climb: Climb,
  name: u8,
  attributes: List<(u8, List<u8>)>,
  space: Value,
  text: List<u8>,
  tail: List<u8>,
}

// At most two pieces, so that it's often just white space.
fn text_of(indexes: [u8]) -> Text {
  indexes.first_items(2).map(at => pieces[Int(at) % pieces.size]).join("")
}

fn name_of(index: u8) -> Text { names[Int(index) % names.size] }

const space_setting = `{http://www.w3.org/XML/1998/namespace}space`

fn drawn_tree(elements: [Drawn]) -> Document {
  var rows: List<Row> = [Row { depth: 0, content: Content { name: "r" } }], depth = 0
  for drawn in elements {
    depth = max(depth + 1 - drawn.climb, 1)
    var attributes = Map.of(drawn.attributes, ((name, value)) => (name_of(name), text_of(value)))
    if drawn.space == 1 { attributes[space_setting] = "preserve" }
    if drawn.space == 2 { attributes[space_setting] = "default" }
    (name, text, tail) = (name_of(drawn.name), text_of(drawn.text), text_of(drawn.tail))
    rows.push(Row { depth, content: Content { name, attributes, text, tail } })
  }

  Document.of_rows(rows)
}

// Writes each character as itself or by its number, and always so where XML needs that.
fn escaped(text: Str, edit rng: random.Rng) -> Text {
  var xml = ""
  for char in text.chars {
    must_escape = char is '<' | '&' | '\'' | '\n' | '\t' | '\r'
    xml.add(if must_escape or rng.below(2) == 0 { "&#{Int(char)};" } else { "{char}" })
  }

  xml
}

// Returns a name with its prefix. The same prefixes mean something else in each element.
fn prefixed(name: Str, uris: [Text]) -> Text {
  if name == space_setting { return "xml:space" }
  (uri, some(local)) = name.trim_prefix("\{").cut('}') else return name
  "p{uris.find(uri) else panic("each namespace is declared")}:{local}"
}

fn written(tree: Document, id: Id, edit rng: random.Rng) -> Text {
  var uris: List<Text> = ["urn:1", "urn:2", "urn:1/"], attributes = List<Text>()
  rng.shuffle(edit uris)
  content = tree.content(id)
  for at, uri in uris { attributes.push("xmlns:p{at}='{uri}'") }
  for name, value in content.attributes {
    attributes.push("{prefixed(name, uris)}='{escaped(value, edit rng)}'")
  }

  rng.shuffle(edit attributes)
  tag = prefixed(content.name, uris)
  var xml = "<{tag} {attributes.join(" ")}>{escaped(content.text, edit rng)}"
  for child in tree.children(id) { xml.add(written(tree, child, edit rng)) }
  xml + "</{tag}>" + escaped(content.tail, edit rng)
}

fn is_preserved(tree: Document, id: Id) -> Bool {
  if tree.content(id).attributes.get(space_setting) is some(setting) {
    return setting == "preserve"
  }

  tree.parent(id) is some(parent) and is_preserved(tree, parent)
}

// NOTES.md's rule on indentation, for a run of text that's directly in `owner`.
fn as_loaded(run: Str, tree: Document, owner: Id) -> Text {
  all_text =
    tree.content(owner).text + tree.children(owner).map(id => tree.content(id).tail).join("")
  has_only_space = all_text.chars.all(char => char is ' ' | '\t' | '\r' | '\n')
  if run.contains("\n") and has_only_space and not is_preserved(tree, owner) { "" } else { run }
}

// So two documents load as the same tree only if they differ in nothing but indentation.
test "any tree that's written out loads as itself, less its indentation" (
  elements: List<Drawn>,
  seed: u64,
) {
  var rng = random.new(seed)
  tree = drawn_tree(elements)
  loaded = load(written(tree, root, edit rng))
  expect loaded.size() == tree.size()
  for id, element in tree.elements {
    text = as_loaded(element.content.text, tree, id)
    tail = as_loaded(element.content.tail, tree, element.parent else root)
    expect loaded.elements[id]
      == Element { ..element, content: Content { ..element.content, text, tail } }
  }
}

// Where a value goes in a document. The x keeps white space from being indentation.
const slots: List<Text> = [
  "<a b='V'/>",
  "<a>xV</a>",
  "<a><b/>Vx</a>",
  "<a xml:space='preserve'>V</a>",
]

test "documents that differ in one value load as different trees" (
  first: List<u8>,
  second: List<u8>,
  seed: u64,
) {
  var rng = random.new(seed)
  for slot in slots {
    trees = [first, second].map(value => load(slot.replace("V", escaped(text_of(value), edit rng))))
    expect (trees[0] == trees[1]) == (text_of(first) == text_of(second))
  }
}
