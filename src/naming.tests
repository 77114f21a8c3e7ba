import ./document { load, root }
import ./given_key { whole_key }
import ./key_syntax { parse_key }
import ./keys { discover }

fn with_paths(xml: Str, check: fn(Paths)) {
  tree = load(xml)
  (labels, names) = (discover(tree, tree).old_labels, Names(tree, tree))
  check(Paths(tree, labels, [], names))
}

test "a step has a key, or else a number if it needs one" {
  with_paths(
    `<r><a id="x"/><a id='"'><b/><c/><b/></a><d><n>1</n></d><d><n>2</n></d></r>`,
    paths => {
      expect paths.path(root) == "/r" and paths.path(1) == `/r/a[@id="x"]`
      expect paths.path(4) == `/r/a[@id="\""]/c` and paths.step(5) == "b[2]"
      expect paths.path(9) == `/r/d[n="2"]/n`
    },
  )
}

test "a namespace is shown only where it's needed" {
  with_paths(`<r xmlns="urn:1"><a/><a xmlns="urn:2"/></r>`, paths => {
    expect paths.path(2) == `/r/{urn:2}a`
  })
}

test "a preview has the first few values" {
  with_paths(`<r x="1">a<b y="2">c</b>d<e/><f>g</f></r>`, paths => {
    expect paths.preview(root, id => id != 3) == `@x="1" text()="a" b@y="2" b="c" tail()="d" e`
  })

  with_paths("<r>{"x".repeat(61)}{"<b/>".repeat(8)}</r>", paths => {
    expect paths.preview(root, _ => true) == "text()=\"{"x".repeat(60)}\"... b b b b b b b ..."
  })
}

fn brackets_of(parts: Str, record: Str) -> Text {
  tree = load(record)
  key = parse_key("r/p by {parts}")
  Names(tree, tree).brackets(key, whole_key(key.values(tree, root)) else panic("it has a part"))
}

test "a given key has a bracket for each part, in order" {
  record = `<p a='"' b=""><f k="x" v="1"/><refs><id>2</id></refs></p>`
  expect brackets_of(`@b + @c + @a`, record) == `[@b=""][not(@c)][@a="\""]`
  expect brackets_of(`refs/id + f[@k="x"]/@v`, record) == `[refs/id="2"][f[@k="x"]/@v="1"]`
}

test "a part shows its namespace only where it's needed" {
  record = `<p xmlns="urn:1"><a>1</a><a xmlns="urn:2">2</a><b>3</b></p>`
  expect brackets_of(`{urn:2}a + {urn:1}b`, record) == `[{urn:2}a="2"][b="3"]`
}
