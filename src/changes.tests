import ./document { load }

// The elements are numbered r = 0, a = 1, b = 2, c = 3 and d = 4.
fn start() -> Document { load(`<r><a x="1"><b/></a><c>old</c><d/></r>`) }

fn update(element: Id, part: Part, from: Text?, to: Text?) -> Change {
  :update(Update { element, part, from, to })
}

fn add(element: Id, parent: Id, position: Size) -> Change {
  :add(Addition { element, parent, position, content: Content { name: "n" } })
}

fn remove(element: Id) -> Change { :remove(Removal { element }) }

fn move(element: Id, parent: Id, position: Size) -> Change {
  :move(Placement { element, parent, position })
}

expect replay(start(), []) == start()

test "each part of an element can be updated" {
  changes = [
    update(0, :name, "r", "s"),
    update(1, :attribute("x"), "1", none),
    update(1, :attribute("y"), none, ""),
    update(3, :text, "old", "new"),
    update(3, :tail, "", "after"),
  ]

  expect replay(start(), changes) == load(`<s><a y=""><b/></a><c>new</c>after<d/></s>`)
}

test "a position is where the element ends up" {
  expect replay(start(), [move(1, 0, 3), add(5, 0, 1)])
    == load(`<r><c>old</c><n/><d/><a x="1"><b/></a></r>`)
}

test "a removal takes the children too, unless they move out" {
  expect replay(start(), [remove(1)]) == load(`<r><c>old</c><d/></r>`)
  expect replay(start(), [remove(1), move(2, 5, 0), add(5, 4, 0)])
    == load(`<r><c>old</c><d><n><b/></n></d></r>`)
}

test "a parent and its child can trade places" {
  expect replay(start(), [move(1, 2, 0), move(2, 0, 0)])
    == load(`<r><b><a x="1"/></b><c>old</c><d/></r>`)
}

fn problem_with(changes: [Change]) -> Problem? {
  _ = replay(start(), changes) catch Misfit(misfit) { return misfit.problem }
  none
}

test "a list that doesn't fit is refused" {
  expect problem_with([remove(5)]) == :unknown and problem_with([move(1, 5, 0)]) == :unknown
  expect problem_with([update(3, :text, "other", "new")]) == :stale
  expect problem_with([update(3, :text, "old", none)]) == :missing_value
  expect problem_with([add(6, 0, 0)]) == :misnumbered
  expect problem_with([remove(0)]) == :is_root and problem_with([move(0, 1, 0)]) == :is_root
  expect problem_with([remove(1), move(1, 0, 0)]) == :taken_twice
  expect problem_with([move(1, 0, 3)]) == :bad_position
  expect problem_with([move(1, 0, 0), move(3, 0, 0)]) == :bad_position
  expect problem_with([move(1, 2, 0)]) == :lost
  expect problem_with([remove(1), update(2, :text, "", "new")]) == :lost
}

type Few = Int where 0 <= it <= 6
type Step = add(Few, Few, Few) | remove(Few) | move(Few, Few, Few)

test "any list is either refused or gives a tree with no element twice" (steps: List<Step>) {
  changes = steps.map(step => match step {
    :add(element, parent, position) => add(element, parent, position)
    :remove(element) => remove(element)
    :move(element, parent, position) => move(element, parent, position)
  })

  after = replay(start(), changes) catch _ { return }
  for name in ["r", "a", "b", "c", "d"] {
    expect after.elements.count(element => element.content.name == name) <= 1
  }
}
