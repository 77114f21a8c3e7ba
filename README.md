# xml-changes

Compares two XML exports as trees. It discovers which attribute or child identifies each kind of
repeated record, so that a move is reported as a move, and it falls back on similarity where there's
no key. Python's xml.etree.ElementTree reads the documents, in a sandbox.

## Using it
`stet build` writes tmp/main, which needs the folder main.foreign beside it. Building takes Python
3.11 or later, and a C compiler.

    $ tmp/main diff examples/old.xml examples/new.xml --changes tmp/changes.jsonl
    key      catalog/shelf by @name
    key      shelf/book by isbn
    removed  /catalog/shelf[@name="Fiction"]/book[isbn="103"]: isbn="103" title="Kim" price="6"
    added    /catalog/shelf[@name="Sale"]/book[isbn="105"]: isbn="105" title="Nana" price="4"
    edited   /catalog/shelf[@name="Fiction"]/book[isbn="102"]/price: "8" -> "5"
    moved    /catalog/shelf[@name="Sale"]: now first
    moved    /catalog/shelf[@name="Fiction"]/book[isbn="102"]: now first in /catalog/shelf[@name="Sale"]
    1 removed, 1 added, 1 edited, 2 moved

    $ tmp/main replay examples/old.xml tmp/changes.jsonl examples/new.xml
    the changes turn OLD into NEW

Both commands exit with 0 if the trees are the same, 1 if they aren't, and 2 for trouble such as a
file that isn't XML. A failed replay prints what still differs, or the change that doesn't fit.

What was removed, edited or moved is named by its path in the old document. What was added, and the
place that something moved to, are named by the new one. A million elements (22 MB) take about 11
seconds and 1.2 GB.

## Named fields
A database dump writes each column as `<field name="qty">5</field>`. A child like that, with no
children of its own and `@name` for its key, is a named field. Only the attribute `name` makes a named
field, so `<field key="qty">` isn't one. And if one row has two `<field name="tag">`, in either
export, then `@name` repeats, so no `field` in any `row` is a named field.

If two matched elements both have a named field of the same name, a new value in it is an edit, even
if that value also turns up in another record. A named field can be its parent's key, and is chosen or
ruled out just as a plain child of that name would be.

    key      t/row by field[@name="id"]
    key      row/field by @name
    edited   /t/row[field[@name="id"]="1"]/field[@name="qty"]: "5" -> "6"

Columns may also be written `<field name="qty" value="5"/>`. If `@name` could be their key, and one
name turns up under two parents in the same export, then `@value` is never their key.

Rows that no key pairs are compared for similarity, and there too a named field counts as a plain
child of that name would. Its text and its other attributes are values, but its name isn't, and equal
values under different names aren't shared. Two such rows with no whole value in common are a removal
and an addition, unless each is the only row in its table.

A value that a removed row and an added one happen to share is no move, whether or not the rows have a
key. Records with names of their own, such as the strings of a string table, are still followed from a
removed group to an added one. NOTES.md says how they're told from columns.

## The change list
Each line is a JSON object. Elements are numbered from 0 in the order that they start in the old
document, and added ones are numbered on from there. A `position` is the element's index among its
siblings once every change is made. A name in a namespace is written `{uri}local`.

    {"op":"remove","element":2}
    {"op":"update","element":0,"part":{"attribute":"x"},"from":"1"}
    {"op":"update","element":0,"part":"text","from":"","to":"t"}
    {"op":"move","element":3,"parent":0,"position":0}
    {"op":"add","element":4,"parent":0,"position":2,"content":{"name":"d","attributes":{"y":"2"},"text":"","tail":""}}

A `part` may also be `"name"`, or `"tail"` for the text after the end tag. `from` or `to` is left out
where an attribute is absent. A removal takes with it all that hasn't moved out of the element.

## How sure it is
**Checked on every run:** replaying the changes on the first document gives a tree equal to the
second. It's proved that no comparison skips that check. If it failed, the command would panic before
it printed or wrote anything. The replay itself is only tested.

**Proved:**
- The field that's chosen as a key has no value twice among siblings, and no record has it twice, in
  the values gathered from either document. That goes for a named field too. Gathering those values,
  telling which children are named fields, and labeling the records with the chosen key, are only
  tested.
- No element is matched with two others.
- The function that saves the change list does so only after finding that its file is neither of the
  documents that it's told of. That it's told of the right ones is only tested.

**Only tested:** that attribute order and prefixes never count, that reordered records come out as
moves, that a named field's new value comes out as an edit, that rows of named fields with no value in
common aren't matched by similarity, that a value shared by a removed row and an added one is no move,
that a dump's columns aren't keyed by `@value`, which key wins, similarity, the wording of the report,
reading the change list back, and that entities can't read other files or expand without limit.

NOTES.md has the finer rules, such as which white space counts.
