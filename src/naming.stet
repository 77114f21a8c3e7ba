// Names elements for a reader, with paths such as /catalog/book[@id="b1"]/price.
import json
import ./document { Document, Id, local_name }
import ./fields { Field }
import ./given_key { GivenKey, Part, Step }
import ./labels { Label }

// A namespace is only shown where two names would otherwise look the same.
pub type Names { ambiguous_elements: Set<Text>, ambiguous_attributes: Set<Text> }

pub fn Names.new(before: Document, after: Document) -> Names {
  var elements = Set<Text>(), attributes = Set<Text>()
  add_names(before, edit elements, edit attributes)
  add_names(after, edit elements, edit attributes)
  Names { ambiguous_elements: ambiguous(elements), ambiguous_attributes: ambiguous(attributes) }
}

fn add_names(tree: Document, edit elements: Set<Text>, edit attributes: Set<Text>) {
  for element in tree.elements {
    elements.add(element.content.name)
    for name, _ in element.content.attributes { attributes.add(name) }
  }
}

fn ambiguous(names: Set<Text>) -> Set<Text> {
  var counts = Map<Text, Int>()
  for name in names { counts.increment(local_name(name)) }
  Set.of(names.filter(name => counts[local_name(name)] > 1).keys())
}

pub fn Names.element(self, name: Str) -> Text {
  if @ambiguous_elements.has(name) { name } else { local_name(name) }
}

pub fn Names.attribute(self, name: Str) -> Text {
  "@" + if @ambiguous_attributes.has(name) { name } else { local_name(name) }
}

pub fn Names.field(self, field: Field) -> Text {
  match field {
    :attribute(name) => @attribute(name)
    :child(name) => @element(name)
    :named(element, by, name) => "{@element(element)}[{@attribute(by)}={json.quote(name)}]"
  }
}

fn Names.step(self, step: Step) -> Text {
  element = @element(step.element.full())
  wanted = step.test else return element
  "{element}[{@attribute(wanted.attribute.full())}={json.quote(wanted.value)}]"
}

pub fn Names.part(self, part: Part) -> Text {
  var steps = part.steps.map(step => @step(step))
  if part.attribute is some(name) { steps.push(@attribute(name.full())) }
  steps.join("/")
}

// Gives a bracket for each part of a record's key, as in [@sku="A"][not(@cur)].
pub fn Names.brackets(self, key: GivenKey, whole: Str) -> Text {
  var text = ""
  for at, value in key.split(whole) {
    part = @part(key.parts[at])
    text.add(if value is some(held) { "[{part}={json.quote(held)}]" } else { "[not({part})]" })
  }

  text
}

pub type Paths {
  pub readonly tree: read Document,
  labels: [Label?],
  keys: [GivenKey],
  names: read Names,
  ordinals: List<Int?>,  // Counts from 1 among siblings of one name, if there are several.
}

pub fn Paths.new(tree: Document, labels: [Label?], keys: [GivenKey], names: Names) -> Paths {
  var ordinals: List<Int?> = List.filled(tree.size(), none)
  for element in tree.elements {
    if element.children.size < 2 { continue }
    for _, namesakes in element.children.group_by(id => tree.name(id)) {
      if namesakes.size < 2 { continue }
      for at, id in namesakes { ordinals[id] = at + 1 }
    }
  }

  Paths { tree, labels, keys, names, ordinals }
}

// Tells an element from its siblings, by its key if it has one.
pub fn Paths.step(self, id: Id) -> Text {
  name = @names.element(@tree.name(id))
  if @labels[id] is some(label) {
    return name + match label.origin {
      :given(index) => @names.brackets(@keys[index], label.value)
      :discovered(key) => "[{@names.field(key.field)}={json.quote(label.value)}]"
    }
  }

  if @ordinals[id] is some(ordinal) { "{name}[{ordinal}]" } else { name }
}

pub fn Paths.path(self, id: Id) -> Text {
  var steps = List<Text>(), next: Id? = id
  while next is some(at) {
    steps.push(@step(at))
    next = @tree.parent(at)
  }

  "/" + steps.reversed().join("/")
}

const preview_values = 8
const preview_bytes = 60

// Lists the first few values in a subtree, without entering the elements that `is_inside` refuses.
pub fn Paths.preview(self, top: Id, is_inside: fn(Id) -> Bool) -> Text {
  var values = List<Text>(), pending: List<Id> = [top]
  while values.size <= preview_values and pending.pop() is some(id) {
    content = @tree.content(id)
    owner = if id == top { "" } else { @names.element(content.name) }
    for name, value in content.attributes {
      values.push(shown(owner + @names.attribute(name), value))
    }

    if not content.text.is_empty() {
      values.push(shown(if id == top { "text()" } else { owner }, content.text))
    } else if id != top and content.attributes.is_empty() and @tree.children(id).is_empty() {
      values.push(owner)
    }

    if not content.tail.is_empty() { values.push(shown("tail()", content.tail)) }
    pending.extend(@tree.children(id).filter(is_inside).reversed())
  }

  values.first_items(preview_values).join(" ")
    + if values.size > preview_values { " ..." } else { "" }
}

fn shown(name: Str, value: Str) -> Text {
  start = value.first_bytes(preview_bytes)
  "{name}={json.quote(start)}" + if start.size < value.size { "..." } else { "" }
}
