import ../answers { outline }
import ../samples { keyed_row, table_of }

test "a key follows its record to another parent" {
  before = `<g id="a"><p id="1">x</p><p id="2"/></g><g id="b"><p id="3"/></g>`
  after = `<g id="a"><p id="2"/></g><g id="b"><p id="3"/><p id="1">y</p></g>`
  expect outline(before, after) == "move 2, update 2"
}

test "a record can leave a removed parent for an added one of another name" {
  before = `<open><p id="1">x</p><p id="2"/></open>`
  expect outline(before, `<done><p id="1">y</p></done>`) == "remove 1, add to 0, move 2, update 2"
}

test "references to a key elsewhere don't hide a move" {
  orders = `<o><p id="1"/><p id="2"/></o>`
  before = `<g id="a"><p id="1">x</p><p id="2"/></g><g id="b"/>` + orders
  after = `<g id="a"><p id="2"/></g><g id="b"><p id="1">y</p></g>` + orders
  expect outline(before, after) == "move 2, update 2"
}

test "a key that's only unique among siblings stays with its parent" {
  lines = `<p id="1"/><p id="2"/>`
  before = "<g id='a'>{lines}<p id='3'>x</p></g><g id='b'>{lines}</g>"
  after = "<g id='a'>{lines}</g><g id='b'>{lines}<p id='3'>y</p></g>"
  expect outline(before, after) == "remove 4, add to 5"
}

test "records with no key that trade parents are moved, though they're alike" {
  (first, second, other) = (`<p x="1" y="1"/>`, `<p x="1" y="2"/>`, `<p x="3" y="3"/>`.repeat(2))
  before = "<a>{first}{other}</a><b>{second}{other}</b>"
  expect outline(before, "<a>{second}{other}</a><b>{first}{other}</b>") == "move 6, move 2"
}

test "an element that's put in a wrapper is moved" {
  expect outline("<a><b>x</b></a>", "<w><a><b>x</b></a></w>") == "add to 0, move 1"
}

test "values that two records trade or happen to share aren't moves" {
  before = `<p id="1"><n u="g">5</n></p><p id="2"><n u="g">6</n></p>`
  traded = `<p id="1"><n u="g">6</n></p><p id="2"><n u="g">5</n></p>`
  expect outline(before, traded) == "update 2, update 4"
  expect outline(before, before.replace(`"2"`, `"3"`)) == "remove 3, add to 0, add to 5"
}

test "a record that only moved isn't edited into a like one that came in its place" {
  (one, two, rest) = ("<p x='1' y='1'/>", "<p x='1' y='2'/>", "<p x='3' y='3'/>".repeat(2))
  copies = "<d>{one}{two}</d>"
  expect outline(
    "<a>{one}{rest}</a><b>{rest}</b><c>{two}{rest}</c>{copies}",
    "<a>{two}{rest}</a><b>{one}{rest}</b><c>{rest}</c>{copies}",
  ) == "move 9, move 2"
}

test "records that are only text are moved too" {
  before = "<a><i>apple</i><i>pear</i></a><b><i>fig</i></b>"
  expect outline(before, "<a><i>pear</i><i>fig</i></a><b><i>apple</i></b>") == "move 5, move 2"
}

test "a record that has a copy elsewhere is moved, along with all that's in it" {
  p = each("<p>x</p>", "<p id='1'/>", "<p><i>1</i><i>1</i></p>")
  before = "<a>{p}<p id='2'/></a><b>{p}</b><c/>"
  expect outline(before, "<a><p id='2'/></a><b>{p}</b><c>{p}</c>") == "move 2"
  expect outline(before, "<a><p id='2'/></a><b>{p}</b><c/><w>{p}</w>") == "add to 0, move 2"
}

test "copies are followed out of a removed record, but not from there into an added one" {
  (lines, kept) = ("<i>x</i><i>x</i>", "<g id='k'><j/></g>")
  expect outline("<g id='a'>{lines}</g>{kept}", kept.replace("<j/>", lines + "<j/>"))
    == "remove 1, move 2, move 3"
  expect outline("<g id='a'>{lines}</g>{kept}", "<g id='b'>{lines}</g>{kept}")
    == "remove 1, add to 0, add to 6, add to 6"
  expect outline("<open>{lines}</open>", "<done>{lines}</done>")
    == "remove 1, add to 0, move 2, move 3"
}

test "a copy that left on its own is the one that moved, and not one inside a removed record" {
  before = "<g id='a'><i>x</i></g><g id='b'><i>x</i><i>y</i></g><g id='c'/>"
  expect outline(before, "<g id='b'><i>y</i></g><g id='c'><i>x</i></g>") == "remove 1, move 4"
}

test "a copy isn't taken out of a larger one that moved" {
  (small, large, rest) = ("<i>x</i>", "<p><i>x</i><i>x</i></p>", "<p/><p/>")
  expect outline(
    "<a>{small}{large}{rest}</a><b>{large}</b><c/>",
    "<a>{rest}</a><b>{large}</b><c>{large}</c>",
  ) == "remove 2, move 3"
}

test "what's inside a moved element goes with it, and isn't taken for a copy that was removed" {
  (copied, box) = ("<i>x</i>", "<w><i>x</i><i>x</i></w>")
  expect outline("<a>{copied}</a><b>{box}</b><c/>", "<a/><b/><c>{box}</c>") == "remove 2, move 4"
}

test "a record that's edited into a copy of another is still edited" {
  (one, two, rest) = ("<p x='1' y='1'/>", "<p x='1' y='2'/>", "<p x='3' y='3'/>".repeat(2))
  expect outline(
    "<a>{one}{rest}</a><b>{one}{two}</b><c>{rest}</c>",
    "<a>{two}{rest}</a><b>{one}{two}</b><c>{rest}{one}</c>",
  ) == "update 2, add to 8"
}

test "a column that one row loses and another gains is no move if other rows have it too" {
  (plain, flagged) = ("qty=5", "qty=5 flag=1")
  expect outline(
    table_of(["id=1 {flagged}", "id=2 {plain}", "id=3 {flagged}"]),
    table_of(["id=1 {plain}", "id=2 {flagged}", "id=3 {flagged}"]),
  ) == "remove 5, add to 6"
}

test "a record that's known by @name is moved, though it has a copy" {
  (first, last) = (keyed_row("a", "u=1 v=1"), keyed_row("d", "ok=1"))
  expect outline(
    first + keyed_row("b", "w=1 ok=1") + keyed_row("c", "x=1") + last,
    first + keyed_row("b", "w=1") + keyed_row("c", "x=1 ok=1") + last,
  ) == "move 6"
}

test "records that trade parents are moved, though each parent's have another key by chance" {
  (one, two, three) = ("<p x='0' y='2'/>", "<p x='1' y='0'/>", "<p x='2' y='2'/>")
  expect outline("<a>{two}{one}</a><b>{three}</b><c/>", "<a/><b>{two}{one}</b><c>{three}</c>")
    == "move 2, move 3, move 5"
}
