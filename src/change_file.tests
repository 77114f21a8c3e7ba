import ./comparison { Comparison }
import ./document { load }

test "any list reads back as it was written" (changes: List<Change>) {
  expect decode(encode(changes)) == changes
}

test "each sort of change is written as the README says" {
  changes =
    Comparison(load(`<r x="1"><a/><b/><c/></r>`), load(`<r>t<c/><a/><d y="2"/></r>`)).changes
  expect encode(changes).lines() == [
    `{"op":"remove","element":2}`,
    `{"op":"update","element":0,"part":{"attribute":"x"},"from":"1"}`,
    `{"op":"update","element":0,"part":"text","from":"","to":"t"}`,
    `{"op":"move","element":3,"parent":0,"position":0}`,
    `{"op":"add","element":4,"parent":0,"position":2,"content":{"name":"d","attributes":{"y":"2"},"text":"","tail":""}}`,
  ]
}

test "a damaged line is reported by its number" {
  good = `{"op":"remove","element":1}` + "\r\n"
  bad = each(
    `{"op":"remove","element":-1}`,
    `{"op":"remove","element":1,"x":0}`,
    `{"op":"rem`,
    "<r/>",
  )
  expect decode(good + bad) fails Damaged { line: 2, .. }
}
