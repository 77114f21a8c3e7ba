import ./answers { outline }

test "a field's name suggests the same, whatever its record is named" {
  (word, hint) = each(
    ("id", Hint.identifier),
    ("sku", Hint.identifier),
    ("Code", Hint.identifier),
    ("name", Hint.title),
    ("row", Hint.position),
    ("position", Hint.position),
  )
  for name in List.filled_by(word.size, last => "{word[..last + 1]}") + ["book"] {
    kind = Kind { parent: "r", name }
    for spelling in ["{word}", "{name}{word}", "{name}_{word}"] {
      fields: List<Field> = [
        :attribute(spelling),
        :child(spelling),
        :named("field", "name", spelling),
      ]
      expect fields.all(field => hint_for(kind, field) == hint)
    }
  }
}

test "records with different ids are different, though their own name begins the id's" {
  expect outline(`<i id="1" a="x" b="x"/><i id="2"/>`, `<i id="3" a="x" b="x"/><i id="2"/>`)
    == "remove 1, add to 0"
}
