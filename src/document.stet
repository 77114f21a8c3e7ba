// An XML document as a tree. The tree is a flat list, so nothing that walks it has to recurse.
import ./parser { Parsed, Parser }

// An element's place in its document, counting the elements in the order that they start.
pub type Id = Size

pub const root: Id = 0

// All that an element holds apart from its children. As in ElementTree, `text` comes before its
// first child, and `tail` follows its end tag.
pub data Content {
  name: Text,
  attributes: Map<Text, Text> = Map(),
  text: Text = "",
  tail: Text = "",
}

// Returns a name without its {uri}.
pub fn local_name(name: Str) -> Str { name.cut_last('}').1 else name }

pub data Element { content: Content, parent: Id?, children: List<Id> }

// Two Documents are `==` just when they're the same tree.
pub type Document { pub readonly elements: List<Element> }
  claim is_tree(@elements)

// Parents and children name each other, and a child comes after its parent and its elder siblings.
pub spec fn is_tree(elements: [Element]) -> Bool {
  every id, element in elements {
    (element.parent is none) == (id == root)
      and if element.parent is some(parent) { parent < id and elements[parent].children.has(id) }
      and every at, child in element.children {
        child < elements.size
          and elements[child].parent == id
          and every elder in 0..at { element.children[elder] < child }
      }
  }
}

pub Document is Equal

pub data Row { depth: Size, content: Content }

// Builds a tree from its elements, listed in the order that they start.
pub fn Document.of_rows(take rows: List<Row>) -> Document {
  require not rows.is_empty()

  var elements = List<Element>(), ancestors = List<Id>()
  for id, row in take rows {
    invariant elements.size == id and is_tree(elements)
    invariant every ancestor in ancestors { ancestor < id }

    if row.depth > ancestors.size or (row.depth == 0) != (id == root) {
      panic("the rows aren't those of one tree")
    }

    ancestors.truncate(row.depth)
    parent: Id? = ancestors.last()
    if parent is some(above) { elements[above].children.push(id) }
    elements.push(Element { content: take row.content, parent, children: [] })
    ancestors.push(id)
  }

  Document { elements }
}

// Builds the tree of just these elements, each with new content.
pub fn Document.subset(self, ids: [Id], content_of: fn(Id) -> Content) -> Document {
  proved require every at, id in ids {
    id < @size()
      and every earlier in 0..at { ids[earlier] < id }
      and if @parent(id) is some(parent) { ids.has(parent) }
  }

  claim result.size() == ids.size
  claim every at, id in ids {
    identical(result.content(at), content_of(id))
      and result.parent(at).map(above => ids[above]) == @parent(id)
  }

  var elements = List<Element>(), places: List<Id?> = List.filled(@size(), none)
  for at, id in ids {
    invariant elements.size == at and places.size == @size() and is_tree(elements)
    invariant every origin, place in places {
      if place is some(it) { it < at and ids[it] == origin }
    }

    parent = @parent(id).map(above => places[above] else panic("its parent is kept too"))
    if parent is some(above) { elements[above].children.push(at) }
    elements.push(Element { content: content_of(id), parent, children: [] })
    places[id] = at
  }

  Document { elements }
}

// This is `original`, except that its root has this name.
pub spec fn Document.is_renamed(self, original: Document, name: Str) -> Bool {
  @size() == original.size() and every id in 0..@size() {
    (was, now) = (original.content(id), @content(id))
    @parent(id) == original.parent(id)
      and @children(id) == original.children(id)
      and now.name == (if id == root { name } else { was.name[..] })
      and identical(now.attributes, was.attributes)
      and now.text == was.text
      and now.tail == was.tail
  }
}

pub fn Document.with_root_name(take self, name: Str) -> Document {
  claim result.is_renamed(old self, name)

  @elements[root].content.name = name
  self
}

pub fn load(xml: [u8]) -> Document { load_indented(xml).unindented() }

// Keeps all of the white space.
pub fn load_indented(xml: [u8]) -> Document {
  var rows = List<Row>()
  for parsed in take Parser.parse(xml) { rows.push(row_of(parsed)) }
  Document.of_rows(rows)
}

// The attributes are sorted so that their order in the file can't affect any later choice.
fn row_of(take parsed: Parsed) -> Row {
  Parsed { depth, name, attributes, text, tail } = take parsed
  Row {
    depth,
    content: Content { name, attributes: Map.of_pairs(attributes.sorted()), text, tail },
  }
}

pub fn Document.size(self) -> Size { @elements.size }
pub fn Document.content(self, id: Id) -> read Content { @elements[id].content }
pub fn Document.name(self, id: Id) -> Str { @elements[id].content.name }
pub fn Document.parent(self, id: Id) -> Id? { @elements[id].parent }
pub fn Document.children(self, id: Id) -> [Id] { @elements[id].children }

pub spec fn Document.is_child(self, id: Id, parent: Id) -> Bool {
  id < @size() and @parent(id) == parent
}

pub spec fn Document.is_within(self, id: Id, top: Id) -> Bool {
  decreases id

  id == top or (id < @size() and @elements[id].parent is some(parent) and @is_within(parent, top))
}

// Returns an element's index among its siblings, whose ids are in increasing order.
pub fn Document.position(self, id: Id) -> Size {
  parent = @parent(id) else return 0
  @children(parent).partition_point(sibling => sibling < id)
}

// Counts the elements in each subtree. Their Ids run on from that of its top.
pub fn Document.subtree_sizes(self) -> List<Size> {
  var sizes = List.filled(@size(), Size(1))
  for id, element in reverse @elements {
    if element.parent is some(parent) { sizes[parent] += sizes[id] }
  }

  sizes
}

const xml_space = `{http://www.w3.org/XML/1998/namespace}space`

// Drops each run of white space that has a line break, unless its element has other text or is
// covered by xml:space="preserve".
pub fn Document.unindented(take self) -> Document {
  var preserves = List<Bool>()
  for id in 0..@size() {
    preserves.push(match @content(id).attributes.get(xml_space) {
      some(setting) => setting == "preserve"
      none => @parent(id) is some(parent) and preserves[parent]
    })

    if preserves[id] or @has_text(id) { continue }
    drop_if_broken(edit @elements[id].content.text)
    for child in copy @children(id) { drop_if_broken(edit @elements[child].content.tail) }
  }

  self
}

fn Document.has_text(self, id: Id) -> Bool {
  not is_space(@content(id).text) or @children(id).any(child => not is_space(@content(child).tail))
}

// Unlike is_blank, this counts a no-break space as text, as XML does.
fn is_space(text: Str) -> Bool { text.trim().is_empty() }

fn drop_if_broken(edit space: Text) {
  if space.has('\n') { space = "" }
}
