import ./document { load }

const item = Kind { parent: "list", name: "item" }

test "a kind's table has a column for each attribute and child" {
  tree = load(`<list><item x="1"><x>a</x></item><other/><item><x><y/></x></item></list>`)
  tables = tables_of(tree, Layout { named_by: Map(), covers: Map() })
  expect tables[item].records == [1, 4] and tables[item].has_siblings
  expect tables[item].column(:attribute("x")) == [Cell { record: 1, parent: 0, value: "1" }]
  expect tables[item].column(:child("x")).map(cell => cell.value) == [some("a"), none]
  expect tables[item].column(:child("y")).is_empty()
}

test "cousins aren't siblings" {
  tree = load(`<r><list><item/></list><list><item/></list></r>`)
  expect not tables_of(tree, Layout { named_by: Map(), covers: Map() })[item].has_siblings
}

fn is_unique(xml: Str, field: Field) -> Bool {
  tree = load(xml)
  never_repeats(tables_of(tree, Layout { named_by: Map(), covers: Map() })[item].column(field))
}

test "a field repeats if siblings share a value, or if a record has it twice" {
  expect not is_unique(`<list><item x=""/><item x=""/></list>`, :attribute("x"))
  expect not is_unique(`<list><item><x>1</x><x>2</x></item></list>`, :child("x"))
  expect is_unique(`<r><list><item x="1"/></list><list><item x="1"/></list></r>`, :attribute("x"))
}
