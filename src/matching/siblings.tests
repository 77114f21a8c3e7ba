import ../answers { outline }

test "a key follows its record through a move and an edit" {
  expect outline(`<p id="1">a</p><p id="2"/><p id="3"/>`, `<p id="2"/><p id="3"/><p id="1">b</p>`)
    == "move 1, update 1"
}

test "records with different ids are different, however alike" {
  expect outline(`<p id="1" a="x" b="x"/><p id="2"/>`, `<p id="3" a="x" b="x"/><p id="2"/>`)
    == "remove 1, add to 0"
}

test "of several copies, the one that needn't move is kept" {
  expect outline("<p>a</p><p>b</p><p>a</p>", "<p>b</p><p>a</p>") == "remove 1"
}

test "an only child is edited, however much it changed" {
  expect outline("<p>a</p>", `<p x="1">b</p>`) == "update 1, update 1"
}

test "records with no key are followed by their likeness" {
  before = `<p x="1" y="1">a b c</p><p x="1" y="2">d e f</p><p x="2" y="1">d e f</p>`
  after = `<p x="1" y="2">d e f</p><p x="2" y="1">d e f</p><p x="1" y="1">a b z</p>`
  expect outline(before, after) == "move 1, update 1"
  expect outline("<p>a</p><p>b</p>", "<p>a</p><p>c</p>") == "remove 2, add to 0"
}

test "a record that lacks the key is followed by its likeness" {
  others = `<p id="1" a="x"/><p id="2" a="x"/>`
  expect outline(others + `<p a="x">z</p>`, others + `<p id="3" a="x">z</p>`) == "update 3"
}

test "a key that may be chance can be edited, but one that many records bear out can't" {
  count = each(3, 30)
  before = List.filled_by(count, n => "<p a='x' b='x' mail='{n}'/>").join("")
  expect outline(before, before.replace("'0'", "'new'"))
    == if count == 3 { "update 1" } else { "remove 1, add to 0" }
}
