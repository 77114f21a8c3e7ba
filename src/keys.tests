import ./answers { discover_beside, key_of }
import ./document { load }
import ./samples { DumpRow, Sample, columns_of, dump, text_form, tree_of }

test "an attribute or a child can be the key" {
  attributes = `<p a="x" b="1"/><p a="x" b="2"/>`
  expect key_of(attributes, attributes) == :attribute("b")
  children = `<p a="x"><b>1</b></p><p a="x"><b>2</b></p>`
  expect key_of(children, children) == :child("b")
}

test "a field that repeats in either document isn't the key, whatever it's named" {
  (unique, repeated) = (`<p id="1" b="1"/><p id="2" b="2"/>`, `<p id="1" b="1"/><p id="1" b="2"/>`)
  expect key_of(unique, unique) == :attribute("id")
  expect key_of(unique, repeated) == :attribute("b") and key_of(repeated, unique) == :attribute("b")
  twice = `<p><id>1</id><id>2</id></p><p><id>3</id></p>`
  expect key_of(twice, twice) is none
}

test "most records have to have the key" {
  expect key_of(`<p b="1"/><p b="2"/><p/>`, "") == :attribute("b")
  expect key_of(`<p b="1"/><p/>`, "") is none
}

// This reads the tree itself, and not the tables that the choice was made from.
fn values_in(tree: Document, id: Id, field: Field) -> List<Text> {
  match field {
    :attribute(name) =>
      tree.content(id).attributes.filter_map((key, value) => if key == name { value } else { none })
    :child(name) => tree.children(id)
      .filter(child => tree.name(child) == name)
      .map(child => tree.content(child).text)
    :named(element, by, name) => tree.children(id)
      .filter(
        child => tree.name(child) == element and values_in(tree, child, :attribute(by)) == [name]
      )
      .map(child => tree.content(child).text)
  }
}

fn expect_no_key_repeats(trees: [Document]) {
  for kind, field in discover(trees[0], trees[1]).keys {
    for tree in trees {
      for parent in tree.elements {
        if parent.content.name != kind.parent { continue }
        var seen = List<Text>()
        for id in parent.children.filter(child => tree.name(child) == kind.name) {
          values = values_in(tree, id, field)
          expect values.size <= 1 and not values.any(value => seen.has(value))
          seen.extend(values)
        }
      }
    }
  }
}

test "no key repeats among siblings" (first: List<Sample>, second: List<Sample>) {
  expect_no_key_repeats([tree_of(first), tree_of(second)])
}

test "no named field that repeats among siblings is their key" (
  first: List<DumpRow>,
  second: List<DumpRow>,
) {
  expect_no_key_repeats([load(dump(first, text_form)), load(dump(second, text_form))])
}

test "named fields that only turn up once an outer record has its key can be keys too" {
  // Two f's take their @at from others. Until the p's are told apart, nothing says which q is
  // which, so that's better evidence than @name has.
  inner = "<q><f name='id' at='N-old-a'>N</f><f name='x' at='N-old-b'>M</f></q>"
  rows = [1, 2, 3].map(
    n => "<p>{columns_of("id={n} qty=5")}{inner.replace("N", "{n}").replace("M", "{n % 3 + 1}")}</p>"
  )
  before = "<r>{rows.join("")}<p><q/><q/></p></r>"
  after = "<r>{rows[1]}{rows[2]}{rows[0]}<p><q/><q/></p></r>"
    .replace("old", "new")
    .replace("2-new-a", "1-old-a")
    .replace("3-new-b", "1-old-b")
  (q, f) = (Kind { parent: "p", name: "q" }, Kind { parent: "q", name: "f" })
  layout = Layout { named_by: Map(), covers: Map() }
  expect choose_keys(load(before), load(after), layout, layout).found.keys[f] == :attribute("at")
  keys = discover(load(before), load(after)).keys
  expect keys[f] == by_name and keys[q] == :named("f", "name", "id")
}

const listed = Kind { parent: "t", name: "p" }

test "a given key replaces discovery, and is never taken for chance" {
  rows = `<t><p id="1" row="2"/><p id="2" row="1"/><p id="3"/></t>`
  found = discover_beside("t/p by @row", rows, rows)
  expect found.keys.is_empty() and found.repeated.has(listed)
  expect found.old_labels[2..].map(
    label => label.map(key => (key.given(), key.value, key.is_certain()))
  ) == [(0, "2", true), (0, "1", true), none]
}

test "a kind's other records have their key discovered among themselves" {
  (key, covered) =
    (`t[@n="a"]/p by @x`, `<t n="a"><p id="1" x="1"/><p id="1" x="2"/><p/><p/><p/></t>`)
  two = covered + `<t n="b"><p id="1"/><p id="2"/></t>`
  expect discover_beside(key, two, two).keys[listed] == :attribute("id")

  // They don't repeat among themselves, and they don't borrow a given key.
  one = covered + `<t n="b"><p x="1"/></t><u><p x="1"/></u>`
  expect discover_beside(key, one, one).keys.keys() == [Kind { parent: "r", name: "t" }]
}
