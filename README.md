# xml-changes

Compares two XML exports as trees. It discovers which attribute or child identifies each kind of
repeated record, so that a move is reported as a move, and it falls back on similarity where there's
no key. Python's xml.etree.ElementTree reads the documents, in a sandbox.

## Using it
`stet build` writes tmp/main, which needs the folder main.foreign beside it. Building takes Python
3.11 or later, and a C compiler.

    $ tmp/main diff examples/old.xml examples/new.xml --changes tmp/changes.jsonl
    key      catalog/shelf by @name
    key      shelf/book by isbn
    removed  /catalog/shelf[@name="Fiction"]/book[isbn="103"]: isbn="103" title="Kim" price="6"
    added    /catalog/shelf[@name="Sale"]/book[isbn="105"]: isbn="105" title="Nana" price="4"
    edited   /catalog/shelf[@name="Fiction"]/book[isbn="102"]/price: "8" -> "5"
    moved    /catalog/shelf[@name="Sale"]: now first
    moved    /catalog/shelf[@name="Fiction"]/book[isbn="102"]: now first in /catalog/shelf[@name="Sale"]
    1 removed, 1 added, 1 edited, 2 moved

    $ tmp/main replay examples/old.xml tmp/changes.jsonl examples/new.xml
    the changes turn OLD into NEW

Both commands exit with 0 if the trees are the same, 1 if they aren't, and 2 for trouble such as a
file that isn't XML. A failed replay prints what still differs, or the change that doesn't fit.

What was removed, edited or moved is named by its path in the old document. What was added, and the
place that something moved to, are named by the new one. A million elements (22 MB) take about 11
seconds and 1.2 GB.

## Discovered keys
A key is discovered for each kind of record, which is the elements of one name under parents of one name. It only
has to be unique among siblings, so it's found even where the parents' ids start again, or the parents have no key.
Where keys tie, one that serves every section wins, so that a ticket is followed from `<open>` to `<closed>`.

A new name for the root is one more edit, and a key has a line for each name. Further down, a parent with a new
name is removed and added, but its records have the key that they would have had under the old name.

A row number counts the records of its name in order, from 0 or 1, under every parent in both exports, and isn't
named like an identifier. It never beats a possible key that is so named, such as `customer_id`, and that pairs
most of OLD's records. Where it's still the key, it names records in paths, but they're matched as if they had none.

In a list with no key, two similar records that differ in just one value are matched if neither has another as
alike, whatever the list's length or order. If one of several copies is edited, the edit goes to one that needn't move.

## Naming your keys
`diff` takes `--key` any number of times, written like the report's key lines.

    --key 'prices/p by @sku + @cur'
    --key 'day/e by refs/id'
    --key 'table[@name="stock"]/row by field[@name="sku"]/@value'

A part is the record's attribute, or a path down through children to an attribute or to a childless
element's text. The parent and each child step may have one test on an attribute, with its value quoted as
in reports. A bare name matches in any namespace, and `{uri}local` in just that one. Prefixes aren't accepted.

Keys are compared exactly, part by part, and a missing part isn't an empty one. A record that lacks every
part has no key, and is matched by similarity. A path has a bracket for each part, as in
`p[@sku="A"][not(@cur)]`.

A key covers its kind, even one that never repeats. With a test on the parent it covers only the records of
such parents, and there it beats a key with no test. The kind's other records have their key discovered among
themselves. A key is never taken for chance, and it follows a record to another parent as a discovered `@id`
would, among the records that it covers. Naming `@name`, `@key` or `@k` alone makes named fields where
discovering it would. `replay` needs no keys.

These are refused with exit code 2, with no report and no change list, even if the exports are equal:
- A key that's malformed.
- Two keys that cover one record, where neither beats the other.
- Two siblings with the same whole key, in either export.
- A record in which a part finds two things, or an element with children.
- A part that none of the key's records has in either export. A key is still accepted if its parents exist
  and all have no children, or if its records all go to keys that beat it.

## Ignoring fields
`diff` takes `--ignore` any number of times, for fields such as the time of the export.

    --ignore 'c/exported'
    --ignore 'export/@at'
    --ignore 'row/field[@name="updated"]'

Each gives an element's name, a slash, and one attribute or child. It applies to every element of that name,
the root included. A child may have one test on an attribute. Names and tests are written as in `--key`. A test
sees the export as it's written, even if another `--ignore` names the attribute that it tests.

The report reads as if neither export had those fields. That goes for finding keys, for matching, and for the
values shown with a removal or an addition. An ignored child goes with all that's inside it, and the text
around it is joined. A report that lists changes begins with a line for each `--ignore`.

    ignored  c/exported
    key      export/c by @id
    edited   /export/c[@id="2"]/v: "6" -> "7"
    0 removed, 0 added, 1 edited, 0 moved

One that finds nothing, or overlaps another, is accepted. One that's malformed is refused with exit code 2.
A `--key` doesn't see ignored fields, so a part that names one is refused as if it were misspelt.

Ignoring a field doesn't make two exports the same. If nothing else differs, `diff` prints
`only ignored fields differ`, and exits with 1. The list that `--changes` writes has the changes to ignored
fields too, so that it turns OLD into NEW, and `replay` takes no `--ignore`.

## Named fields
A database dump writes each column as `<field name="qty">5</field>`. A child like that, with no
children of its own and `@name` for its key, is a named field. So is one whose key is `@key` or `@k`,
if one of those names turns up in two rows of the same export. Paths spell its own attribute, as in
`entry[@key="id"]`. If one row has two `<field name="tag">`, in either export, then `@name` repeats, so
no `field` in any `row` is a named field.

If two matched elements both have a named field of the same name, a new value in it is an edit, even
if that value also turns up in another record. A named field can be its parent's key, and is chosen or
ruled out just as a plain child of that name would be. It can be ignored too, and then its edits aren't reported.

    key      t/row by field[@name="id"]
    key      row/field by @name
    edited   /t/row[field[@name="id"]="1"]/field[@name="qty"]: "5" -> "6"

Columns may also be written `<field name="qty" value="5"/>`, or `<tag k="qty" v="5"/>`. If `@name`, `@key`
or `@k` could be their key, and one of its names comes back in that way, then none of `@value`, `@val`,
`@v` and `@content` is their key. Each of those spellings then gives the same removals, additions, edits
and moves.

Rows that no key pairs are compared for similarity, and there too a named field counts as a plain
child of that name would. Its text and its attributes that vary are values, but its name isn't, and equal
values under different names aren't shared. Two such rows with no whole value in common are a removal
and an addition, unless each is the only row in its table.

A value that a removed row and an added one happen to share is no move, whether or not the rows have a
key. Records with names of their own, such as the strings of a string table, are still followed from a
removed group to an added one. NOTES.md says how they're told from columns.

## Types beside values
A column is the elements of one name, under parents of one name, that have no children. Named fields
have a column for each name. An attribute that has just one value wherever it's written in its column,
in both exports, such as `type="text"`, is left out when the records that hold the column are compared
for similarity. That includes deciding whether to follow a record to another parent. A cell that's left
with nothing counts as an empty field. An attribute that varies still counts, and both sorts are shown,
saved and replayed.

## Limits
- Indentation is never a difference, even as a whole value, so `<eol>&#10;</eol>` equals `<eol/>`. It's told after
  ignored fields are taken out, so ignoring `xml:space`, or a child with a line break beside it, can hide a change
  in white space.
- Only `xsi:type` has its prefix resolved. In any other value, such as `type="t:A"`, a new prefix is an edit, and a
  new namespace for the same prefix isn't.
- A value that's unique by chance, such as a stamp, can become the key. An edit of it can then be a removal and an
  addition, and a deleted row that shares it with an added one is shown as edits. `--key` avoids that.
- Children whose name never repeats among siblings are edited, and not moved, when two parents trade them.
- With no key, a record that changed in several values is only compared with a few dozen others: those that share
  its rarest values, and are about as far along the list. So if more than 32 of NEW's records are left to match,
  and none of its values is rare, it can be reported as removed and added, or as an edit of another.
- Finding the records that differ in just one value can take quadratic time, if that value is a text of common words
  and thousands of records are the same apart from it. Two unrelated lists of 20,000 sentences take about 4 seconds,
  and of 60,000 about 25.
- Named fields whose names are 1, 2, 3 and so on are still matched by name, though those are row numbers.
- A parent's new name can change its records' key if they share no field with the old ones. It can too if under
  three quarters of their values stayed, and another section has such records in both exports.
- The lists of spellings are complete. `<field col="qty">` is no named field. In
  `<field name="qty" data="5"/>`, `@data` can become the key, and an edit is then a removal and an addition.
- If no id repeats anywhere, a row that leaves one table is the row with that id that joins another,
  even if they have nothing else in common.
- An id that a parent has in both exports is one record, even if the old one turns up unchanged elsewhere.
- An unchanged record isn't followed from inside a removed record to inside an added one if it has copies,
  or if its id is only unique among siblings. It's removed and added with them.
- An unchanged element with copies isn't followed if its name never repeats among siblings, since it's
  taken for a field.
- Rows of named fields that no key pairs need a whole value in common. Shared words aren't enough.
- Rows that all have just one column have no named fields, unless a `--key` makes them.
- A record that's only attributes may be matched on a constant one. `<p a="x" mail="1"/>` can be edited into
  `<p a="x" mail="2"/>`, though every `p` has `a="x"`.
- A name only comes back within one kind. With `<entry key="host">` once in `<dev>` and once in `<live>`,
  those aren't named fields.
- For a `--key` that names `@key` or `@k`, a name may come back anywhere in the kind, even among records that
  the key doesn't cover.
- A record that goes to a key with a test doesn't vouch for the key that's beaten. So `table/row by id` is
  refused if it's left with some rows, and none of those has an `id`.

## The change list
Each line is a JSON object. Elements are numbered from 0 in the order that they start in the old
document, and added ones are numbered on from there. A `position` is the element's index among its
siblings once every change is made. A name in a namespace is written `{uri}local`.

    {"op":"remove","element":2}
    {"op":"update","element":0,"part":{"attribute":"x"},"from":"1"}
    {"op":"update","element":0,"part":"text","from":"","to":"t"}
    {"op":"move","element":3,"parent":0,"position":0}
    {"op":"add","element":4,"parent":0,"position":2,"content":{"name":"d","attributes":{"y":"2"},"text":"","tail":""}}

A `part` may also be `"name"`, or `"tail"` for the text after the end tag. `from` or `to` is left out
where an attribute is absent. A removal takes with it all that hasn't moved out of the element.

## How sure it is
All of this is about the trees as they're loaded, less their indentation. That's white space with a line break, in
an element that has no other text and isn't under `xml:space="preserve"`. So a value that's only a line break
equals an empty one. Loading, and telling indentation from other text, are only tested.

**Checked on every run,** whatever keys are named and whatever fields are ignored:
- Replaying the changes on OLD gives a tree equal to NEW.
- The list of changes is empty when the trees are equal, and only then.

With `--ignore`, the report's changes are checked in the same way, on what's left of the exports. It's proved
that no comparison skips those checks. If one failed, the command would panic before it printed or wrote anything.
The replay itself is only tested, against two others that share no logic with it. One is in Python, and
replays the saved file on ElementTree's own trees.

**Proved.** The proofs cover the changes that are found, and not how they're printed or saved. With `--ignore`,
the rules on keys, matches and edits are about the report, and not about the list that `--changes` writes.
- `diff` only exits with 0 if the trees are equal, ignored fields included. `replay` only exits with 0 if the list
  that it read turns OLD into NEW.
- `--ignore` takes out just the attributes and children that it names, with all that's inside those. Everything else
  stays in its place, and the text around what's gone is joined. The report's changes are found from what's left
  and your keys, and from nothing else. Indentation is dropped after the fields.
- A discovered key never repeats: no two siblings of one name have the same value in it, in either document, and no
  record has two values in it. Each record that has a value in the key, and that no `--key` covers, is known
  by that value. Here and below, NEW's root goes by OLD's name.
- With no options, the name of NEW's root plays no part in choosing keys or matching records.
- Once a key is found to be a row number, records are matched without knowing that they have it, unless they're
  named fields. Finding that it's one is only tested.
- A record that a `--key` covers goes to the one key that beats the others, and is known by all of its parts.
  If two siblings share a whole key, nothing is saved and no report is printed.
- Two records that have keys under the same `--key` are never matched if those differ. They're always matched
  if the keys are equal and their parents are matched. The one exception is a named field whose name is used in two
  namespaces, under two keys: it goes to the field of that name in its own namespace.
- No element is matched with two others. A matched element is never listed as removed, and its edits
  are just the values that differ.
- If two matched rows both have a named field of the same name, a new value in it is an edit.
- None of `@value`, `@val`, `@v` and `@content` is discovered as the key if `@name`, `@key` or `@k` could be,
  and one of its names comes back among the records that no `--key` covers. The counting that says whether
  it could is only tested.
- Two rows of named fields with no whole value in common are only matched if they have the same key, or are
  exact copies, or each is the only row in its table. An empty field counts as a value. A field's name
  doesn't, and nor does any attribute that's the same all down its column. That the value has to be under
  the same name is only tested, and so is the hash that finds copies.
- The only file that's saved is the one after `--changes`, and only after finding that it's neither
  OLD nor NEW. That doesn't cover another program swapping the files in between. The Stet code reads
  only the files on the command line. No proof covers the Python, whose sandbox is granted no folder.

**Only tested:**
- That a key is found, which one wins, and so which children are named fields. That includes row numbers losing to
  ids, ties between sections, and parents that are renamed, have no key or have ids that start again.
- That each `--key` and `--ignore` is read as it's written and handed to the comparison, and which elements and
  attributes its names and tests find.
- That a good `--key` is never refused, that a misspelt one is, and that it follows a record to another parent.
- That with `--ignore` the report reads as if neither export had those fields, and that the change list pairs the
  records that the report does.
- That the right records are matched where no `--key` settles it. No proof says that a record which only
  changed place comes out as a move, or that a deleted row isn't taken for another table's row with the same key.
- That records which differ in just one value are matched in a long list. The test compares each with every other.
- That editing a copy brings no move.
- That each listed spelling of a dump gives the same answer.
- That a type beside each value is left out of the score for similarity, and so never makes cells with
  different values alike.
- That a value shared by a removed row and an added one is no move.
- That loading loses nothing that counts, that attribute order and prefixes never count, and that
  entities can't read other files or expand without limit.
- That the report shows each change that was found, and words it rightly. That goes for
  `only ignored fields differ` too.
- Writing the change list and reading it back.

Nothing proves that a comparison ends, or never panics.

NOTES.md has the finer rules, such as which white space counts.
