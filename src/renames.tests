import ./answers { report_of }
import ./comparison { Comparison }
import ./document { load }
import ./fields { Field }
import ./samples { Triple, counted, two_orders }

test "a parent's new name doesn't change the key" {
  expect report_of("<r>{two_orders("jan", 5)}</r>", "<r>{two_orders("feb", 6)}</r>") == """
    key      jan/p by mail
    key      feb/p by mail
    removed  /r/jan
    added    /r/feb
    edited   /r/jan/p[mail="ann"]/@qty: "5" -> "6"
    edited   /r/jan/p[mail="bob"]/@qty: "6" -> "7"
    moved    /r/jan/p[mail="ann"]: now first in /r/feb
    moved    /r/jan/p[mail="bob"]: now after p[mail="ann"] in /r/feb
    1 removed, 1 added, 2 edited, 2 moved

    """
}

// The records are in two parents of this name, or in one.
fn filed(parent: Str, halves: (List<Triple>, List<Triple>), is_split: Bool) -> Text {
  lists = [halves.0, halves.1].map(rows => counted("<p row='V'>", 1, rows.map(row => row.values())))
  if not is_split { return "<{parent}>{lists[0]}</{parent}>" }
  "<{parent}>{lists[0]}</{parent}><{parent}>{lists[1]}</{parent}>"
}

type Triples = List<Triple> where 1 <= it.size <= 4

test "a parent's new name never changes its records' key" (
  first: (Triples, Triples),
  second: (Triples, Triples),
  is_split: Bool,
) {
  before = load("<r>{filed("jan", first, is_split)}</r>")
  keys = ["jan", "feb"].map(
    name => Comparison(before, load("<r>{filed(name, second, is_split)}</r>")).found.keys
  )
  expected = keys[0].get(Kind { parent: "jan", name: "p" })
  expect keys[1].get(Kind { parent: each("jan", "feb"), name: "p" }) == expected
}

fn months(months: [(Str, Str)]) -> Document {
  written = months.map(((name, records)) => {
    listed = records.words().map(word => "<p a='{word[..1]}' id='{word[1..]}' on='1'/>").join("")
    "<{name}>{listed}</{name}>"
  })

  load("<r>{written.join("")}</r>")
}

test "a month that drops out isn't taken for one that comes in, for the amounts that they share" {
  found = Comparison(
    months([("jan", "x1 y2"), ("feb", "x3 y4")]),
    months([("feb", "x3 y4"), ("mar", "x5 y6")]),
  ).found
  expect found.keys.values() == List.filled(3, Field.attribute("id"))
}

test "each of several renamed parents is weighed against the one that has its records" {
  lists = ["a", "b"].map(
    list => [0, 1].map(
      raise => [1, 2].map(n => "<p a='{list}{n + raise}' b='{list}{n}' c='{list}{n}'/>").join("")
    )
  )
  stays = each("", "<z><p/><p/></z>")
  found = Comparison(
    load("<r><u>{lists[0][0]}</u><v>{lists[1][0]}</v>{stays}</r>"),
    load("<r><w>{lists[1][1]}</w><x>{lists[0][1]}</x>{stays}</r>"),
  ).found
  expect found.keys.values() == List.filled(4, Field.attribute("b"))
}
