// A key that the user named with --key. The code calls it given, since "named" is for named fields.
import json
import ./document { Content, Document, Id }
import ./named_fields { name_attributes }

// With no uri, it matches in any namespace. An empty one stands for no namespace.
pub data Name { uri: Text? = none, local: Text }

// As in [@name="sku"].
pub data Test { attribute: Name, value: Text }

pub data Step { element: Name, test: Test? = none }

// A path down from a record. With no attribute, it ends at an element's text.
pub data Part { steps: List<Step> = [], attribute: Name? = none }

pub data GivenKey { written: Text, parent: Step, record: Name, parts: List<Part> }

pub fn Name.matches(self, name: Str) -> Bool {
  namespace = name.strip_suffix(@local) else return false
  if namespace.is_empty() { return @uri is none or @uri == "" }
  uri = namespace.trim_prefix(`{`).strip_suffix(`}`) else return false
  @uri is none or @uri == uri
}

// Spells a name as a document does.
pub fn Name.full(self) -> Text {
  if @uri is some(uri) and not uri.is_empty() { "\{{uri}}{@local}" } else { @local }
}

pub fn Step.matches(self, content: Content) -> Bool {
  if not @element.matches(content.name) { return false }
  wanted = @test else return true
  content.attributes.any((name, value) => value == wanted.value and wanted.attribute.matches(name))
}

pub fn GivenKey.covers(self, parent: Content, name: Str) -> Bool {
  @record.matches(name) and @parent.matches(parent)
}

pub fn GivenKey.has_test(self) -> Bool { @parent.test is not none }

// Returns "name", "key" or "k" if that attribute is the whole key.
pub fn GivenKey.name_attribute(self) -> Str? {
  [part] = @parts else return none
  name = try part.attribute
  is_plain = part.steps.is_empty() and name.matches(name.local)
  if is_plain and name_attributes.has(name.local) { name.local[..] } else { none }
}

// What a part finds: an attribute, or else the element itself.
pub data Spot { element: Id, attribute: Str? = none }

// An element with children has no value.
pub fn Spot.value(self, tree: Document) -> Str? {
  from tree

  content = tree.content(@element)
  if @attribute is some(name) { return (try content.attributes.get(name))[..] }
  if tree.children(@element).is_empty() { content.text[..] } else { none }
}

pub fn Part.find(self, tree: Document, record: Id) -> List<Spot> {
  from tree

  var spots = List<Spot>()
  @add_spots(edit spots, tree, record, 0)
  spots
}

fn Part.add_spots(self, edit spots: List<Spot>, tree: Document, element: Id, depth: Size) {
  from tree

  if @steps.get(depth) is some(step) {
    for child in tree.children(element) {
      if step.matches(tree.content(child)) { @add_spots(edit spots, tree, child, depth + 1) }
    }
  } else if @attribute is some(wanted) {
    for name, _ in tree.content(element).attributes {
      if wanted.matches(name) { spots.push(Spot { element, attribute: name[..] }) }
    }
  } else {
    spots.push(Spot { element })
  }
}

pub fn GivenKey.spots(self, tree: Document, record: Id) -> List<Spot> {
  from tree

  @parts.flat_map(part => part.find(tree, record))
}

pub data Unfit { part: Part, finds: Text }

// A missing part is none.
pub fn GivenKey.values(self, tree: Document, record: Id) -> List<Str?> {
  from tree

  @parts.map(part => match part.find(tree, record) {
    [] => none
    [spot] => some(spot.value(tree) else fail Unfit { part, finds: "an element with children" })
    else => fail Unfit { part, finds: "more than one thing" }
  })
}

// Writes a record's values as one text, so that they can be compared as a discovered key's are. A
// record that lacks every part has no key.
pub fn whole_key(values: List<Str?>) -> Text? {
  if values.all(value => value is none) { return none }
  if values is [only] { only } else { json.encode(values) }
}

// Undoes whole_key.
pub fn GivenKey.split(self, whole: Str) -> List<Text?> {
  if @parts.size == 1 { return [whole] }
  json.try_decode<List<Text?>>(whole) else panic("whole_key wrote it")
}

// Keys are compared exactly, part by part.
pub proof fn parts_stay_apart(a: List<Str?>, b: List<Str?>) {
  require a.size == b.size
  claim (whole_key(a) is none) == every value in a { value is none }
  claim (whole_key(a) == whole_key(b)) == (a == b)
}
