import ./document { load }
import ./plain_replay { nested, plain_replay }
import ./samples { Sample, Value, tree_of }

// The elements are numbered r = 0, a = 1, b = 2, c = 3 and d = 4.
fn start() -> Document { load(`<r><a x="1"><b/></a><c>old</c><d/></r>`) }

fn update(element: Id, part: Part, from: Text?, to: Text?) -> Change {
  :update(Update { element, part, from, to })
}

fn add(element: Id, parent: Id, position: Size) -> Change {
  :add(Addition { element, parent, position, content: Content { name: "n" } })
}

fn remove(element: Id) -> Change { :remove(Removal { element }) }

fn move(element: Id, parent: Id, position: Size) -> Change {
  :move(Placement { element, parent, position })
}

expect replay(start(), []) == start()

test "each part of an element can be updated" {
  changes = [
    update(0, :name, "r", "s"),
    update(1, :attribute("x"), "1", none),
    update(1, :attribute("y"), none, ""),
    update(3, :text, "old", "new"),
    update(3, :tail, "", "after"),
  ]

  expect replay(start(), changes) == load(`<s><a y=""><b/></a><c>new</c>after<d/></s>`)
}

test "a position is where the element ends up" {
  expect replay(start(), [move(1, 0, 3), add(5, 0, 1)])
    == load(`<r><c>old</c><n/><d/><a x="1"><b/></a></r>`)
}

test "a removal takes the children too, unless they move out" {
  expect replay(start(), [remove(1)]) == load(`<r><c>old</c><d/></r>`)
  expect replay(start(), [remove(1), move(2, 5, 0), add(5, 4, 0)])
    == load(`<r><c>old</c><d><n><b/></n></d></r>`)
}

test "a parent and its child can trade places" {
  expect replay(start(), [move(1, 2, 0), move(2, 0, 0)])
    == load(`<r><b><a x="1"/></b><c>old</c><d/></r>`)
}

fn problem_with(changes: [Change]) -> Problem? {
  _ = replay(start(), changes) catch Misfit(misfit) { return misfit.problem }
  none
}

test "a list that doesn't fit is refused" {
  expect problem_with([remove(5)]) == :unknown and problem_with([move(1, 5, 0)]) == :unknown
  expect problem_with([update(3, :text, "other", "new")]) == :stale
  expect problem_with([update(3, :text, "old", none)]) == :missing_value
  expect problem_with([add(6, 0, 0)]) == :misnumbered
  expect problem_with([remove(0)]) == :is_root and problem_with([move(0, 1, 0)]) == :is_root
  expect problem_with([remove(1), move(1, 0, 0)]) == :taken_twice
  expect problem_with([move(1, 0, 3)]) == :bad_position
  expect problem_with([move(1, 0, 0), move(3, 0, 0)]) == :bad_position
  expect problem_with([move(1, 2, 0)]) == :lost
  expect problem_with([remove(1), update(2, :text, "", "new")]) == :lost
}

type Few = Int where 0 <= it <= 6
type Step = add(Few, Few, Few) | remove(Few) | move(Few, Few, Few)

test "any list is either refused or gives a tree with no element twice" (steps: List<Step>) {
  changes = steps.map(step => match step {
    :add(element, parent, position) => add(element, parent, position)
    :remove(element) => remove(element)
    :move(element, parent, position) => move(element, parent, position)
  })

  after = replay(start(), changes) catch _ { return }
  for name in ["r", "a", "b", "c", "d"] {
    expect after.elements.count(element => element.content.name == name) <= 1
  }
}

// A change whose numbers are yet to be fitted to a document.
type Sketch =
  | adding(parent: u8, position: Value, is_out_of_turn: Bool)
  | removing(element: u8)
  | moving(element: u8, parent: u8, position: Value)
  | updating(element: u8, part: Value, from: Value?, to: Value?)

// `count` elements have numbers so far. The next number comes up too, though nothing has it.
fn change_of(sketch: Sketch, count: Size) -> Change {
  ids = count + 1
  match sketch {
    :adding(parent, position, is_out_of_turn) => {
      element = if is_out_of_turn { ids } else { count }
      content = Content { name: "new{count}" }
      :add(Addition { element, parent: Int(parent) % ids, position, content })
    }
    :removing(element) => remove(Int(element) % ids)
    :moving(element, parent, position) => move(Int(element) % ids, Int(parent) % ids, position)
    :updating(element, part, from, to) => {
      parts: List<Part> = [:name, :attribute("x"), :text, :tail]
      values: List<Text> = ["", "a", "1", "tail"]
      update(Int(element) % ids, parts[part], from.map(at => values[at]), to.map(at => values[at]))
    }
  }
}

// Says whether the list fits.
fn expect_replays_agree(before: Document, changes: [Change]) -> Bool {
  expected = plain_replay(before, changes)
  after = replay(before, changes) catch Misfit(_) {
    expect expected is none
    return false
  }

  expect expected == nested(after)
  true
}

// A change that's refused is taken out again, so the list grows long and still fits.
test "the plain replay refuses the same lists, and makes the same trees of the rest" (
  samples: List<Sample>,
  sketches: List<(Sketch, u8)>,
) {
  before = tree_of(samples)
  var changes = List<Change>()
  for (sketch, place) in sketches {
    at = changes.size - Int(place) % (changes.size + 1)
    count = before.size() + changes.count(change => change is :add(_))
    changes.insert(at, change_of(sketch, count))
    if not expect_replays_agree(before, changes) { _ = changes.remove(at) }
  }
}

test "the replays agree on every two changes to a small tree" {
  before = load("<r><a><b/></a><c/></r>")
  var changes = List<Change>()
  for element in 0..6 {
    changes.push(remove(element))
    changes.push(update(element, :text, "", "new"))
    for parent in 0..6 {
      for position in 0..3 {
        changes.push(move(element, parent, position))
        if element >= before.size() { changes.push(add(element, parent, position)) }
      }
    }
  }

  for first in changes {
    for second in changes { _ = expect_replays_agree(before, [first, second]) }
  }
}
