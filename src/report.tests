import ./answers { report_of }
import ./samples { Sample, named_table, tree_of, two_orders, value_form }

expect report_of(`<r b="2" a="1"/>`, `<r a="1" b="2"/>`) == "no differences\n"

test "documents that differ get a line that says how" (first: List<Sample>, second: List<Sample>) {
  (before, after) = (tree_of(first), tree_of(second))
  text = report(Comparison(before, after))
  if before == after {
    expect text == "no differences\n"
    return
  }

  counts = ["removed", "added", "edited", "moved"].map(
    word => (text.lines().count(line => line.starts_with(word)), word)
  )
  expect counts.any(count => count.0 > 0)
  expect text.lines().last() == counts.map(count => "{count.0} {count.1}").join(", ")
}

test "each sort of change has its section" {
  before = `<r><p id="1"><n>a</n></p><p id="2"/><p id="3" x="1"/><p id="4"><n>d</n></p></r>`
  after = `<r><p id="2"/><p id="3" y=""/><p id="1"><n>b</n></p><p id="5"><n>e</n></p></r>`
  expect report_of(before, after) == """
    key      r/p by @id
    removed  /r/p[@id="4"]: @id="4" n="d"
    added    /r/p[@id="5"]: @id="5" n="e"
    edited   /r/p[@id="3"]/@x: "1" -> (none)
    edited   /r/p[@id="3"]/@y: (none) -> ""
    edited   /r/p[@id="1"]/n: "a" -> "b"
    moved    /r/p[@id="1"]: now after p[@id="3"]
    1 removed, 1 added, 3 edited, 1 moved

    """
}

test "a new name for the root, and text between elements, are edits" {
  expect report_of("<r><b/>x</r>", "<s><b/>y</s>") == """
    edited   /r/name(): "r" -> "s"
    edited   /r/b/tail(): "x" -> "y"
    0 removed, 0 added, 2 edited, 0 moved

    """
}

test "a document can't break a line or steer the terminal" {
  expect report_of("<r>a</r>", "<r>&#10;&#x9b;&#x202e;</r>").lines()[0]
    == `edited   /r: "a" -> "\n\u009b\u202e"`

  expect report_of("<r><a/></r>", "<r><a/><a xmlns='x&#10;y'/></r>").lines()[0]
    == `added    /r/{x\u000ay}a`
}

test "a move names the new parent, and isn't counted in what was removed or added" {
  before = `<r><a><p id="1"/><p id="2"/></a></r>`
  expect report_of(before, `<r><b><c/><p id="1"/></b></r>`) == """
    key      a/p by @id
    key      b/p by @id
    removed  /r/a: p@id="2"
    added    /r/b: c
    moved    /r/a/p[@id="1"]: now after c in /r/b
    1 removed, 1 added, 0 edited, 1 moved

    """
}

test "given keys head the key lines, and one with a test beats one with none" {
  before = named_table("users", value_form, ["id=1 who=Ann", "id=2 who=Bob"])
    + named_table("stock", value_form, ["sku=A site=N qty=10", "sku=A site=S qty=20"])
  after = named_table("users", value_form, ["id=1 who=Ann", "id=2 who=Rob"])
    + named_table("stock", value_form, ["sku=A site=N qty=20", "sku=A site=S qty=10"])
  keys: List<Str> = [
    `table/row by field[@name="id"]/@value`,
    `table[@name="stock"]/row by field[@name="sku"]/@value + field[@name="site"]/@value`,
  ]
  expect report_of("<db>{before}</db>", "<db>{after}</db>", keys) == """
    key      table/row by field[@name="id"]/@value
    key      table[@name="stock"]/row by field[@name="sku"]/@value + field[@name="site"]/@value
    key      db/table by @name
    key      row/field by @name
    edited   /db/table[@name="users"]/row[field[@name="id"]/@value="2"]/field[@name="who"]/@value: "Bob" -> "Rob"
    edited   /db/table[@name="stock"]/row[field[@name="sku"]/@value="A"][field[@name="site"]/@value="N"]/field[@name="qty"]/@value: "10" -> "20"
    edited   /db/table[@name="stock"]/row[field[@name="sku"]/@value="A"][field[@name="site"]/@value="S"]/field[@name="qty"]/@value: "20" -> "10"
    0 removed, 0 added, 3 edited, 0 moved

    """
}

test "a bare name matches in a namespace, and a missing part is a value of its own" {
  before = `<deps xmlns="urn:pom"><dep><artifact>core</artifact><version>1</version></dep>`
    + "<dep><artifact>core</artifact><classifier>tests</classifier><version>2</version></dep></deps>"
  prefixed = before.replace("<", "<m:").replace("<m:/", "</m:").replace("xmlns", "xmlns:m")
  after = prefixed.replace(">2<", ">3<").replace(">1<", ">2<")
  expect report_of(before, after, ["deps/dep by artifact + classifier"]) == """
    key      deps/dep by artifact + classifier
    edited   /deps/dep[artifact="core"][not(classifier)]/version: "1" -> "2"
    edited   /deps/dep[artifact="core"][classifier="tests"]/version: "2" -> "3"
    0 removed, 0 added, 2 edited, 0 moved

    """
}

test "a key line is as it was written, and a record with no key has its number" {
  expect report_of(`<r><p a="1"/><p>x</p></r>`, `<r><p a="1"/></r>`, [`{}r/p  by @a+@a`]) == """
    key      \{}r/p  by @a+@a
    removed  /r/p[2]: text()="x"
    1 removed, 0 added, 0 edited, 0 moved

    """
}

test "a key has a line for each name of the root" {
  expect report_of(two_orders("jan", 5), two_orders("feb", 6)) == """
    key      jan/p by mail
    key      feb/p by mail
    edited   /jan/name(): "jan" -> "feb"
    edited   /jan/p[mail="ann"]/@qty: "5" -> "6"
    edited   /jan/p[mail="bob"]/@qty: "6" -> "7"
    0 removed, 0 added, 3 edited, 0 moved

    """
}
