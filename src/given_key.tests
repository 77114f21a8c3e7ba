import ./document { load, root }
import ./key_syntax { parse_key }

fn names_matching(uri: Text?) -> Text {
  names = ["id", `{urn:a}id`, `{urn:ab}id`, "uuid", `{urn:a}uuid`, "ids"]
  names.filter(name => Name { uri, local: "id" }.matches(name)).join(" ")
}

test "a bare name matches in any namespace, and one with a uri in just that" {
  expect names_matching(none) == `id {urn:a}id {urn:ab}id`
  expect names_matching("urn:a") == `{urn:a}id` and names_matching("") == "id"
}

test "a test on the parent narrows what a key covers" {
  key = parse_key(`t[@name="a"]/row by @id`)
  expect key.covers(load(`<t xmlns:n="urn:n" n:name="a"/>`).content(root), "row")
  expect not key.covers(load(`<t name="a"/>`).content(root), "arrow")
  other = each(`<t/>`, `<t name="a "/>`, `<t title="a" name="b"/>`, `<u name="a"/>`)
  expect not key.covers(load(other).content(root), "row")
}

fn found(path: Str, record: Str) -> List<Text> {
  tree = load(record)
  parse_key("r/p by {path}").parts[0]
    .find(tree, root)
    .map(spot => "{spot.value(tree) else "children"}")
}

test "a part finds all that's at the end of its path" {
  record = `<p a="1"><f k="x" v="2">3</f><f k="y"/><refs n="4"><id> 5</id></refs><refs/></p>`
  expect found("@a", record) == ["1"] and found("a", record).is_empty()
  expect found(`f[@k="x"]`, record) == ["3"] and found("f", record) == ["3", ""]
  expect found("f/@v", record) == ["2"] and found(`f[@k="y"]/@v`, record).is_empty()
  expect found("refs/id", record) == [" 5"] and found("id", record).is_empty()
  expect found("refs/@n", record) == ["4"] and found("refs", record) == ["children", ""]
  expect found("@a", `<p xmlns:n="urn:n" a="1" n:a="2"/>`) == ["1", "2"]
}

fn whole_key_of(attributes: Str) -> Text? {
  whole_key(parse_key("r/p by @a + @b").values(load("<p {attributes}/>"), root))
}

test "whole keys differ if any part does, and a missing part isn't an empty one" {
  records = [`a="1" b="2"`, `a="12" b=""`, `a="12"`, `b="12"`, `a="" b=""`, `a=""`, `a='1","2'`]
  expect Set.of(records.map(record => whole_key_of(record) else panic("it has a part"))).size == 7
  expect whole_key_of(`c="1"`) is none
}

test "a whole key splits into the values that it was made of" (values: List<Text?>) {
  whole = whole_key(values.map(value => if value is some(text) { some(text[..]) } else { none }))
    else return
  expect parse_key("r/p by {values.map(_ => "@a").join(" + ")}").split(whole) == values
}
