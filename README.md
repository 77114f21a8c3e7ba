# xml-changes

Two XML exports of the same data can differ on every line after a tool reorders them. This command compares them
as trees, and tells you what was removed, added, edited and moved. Attribute order, namespace prefixes and
indentation never count as differences.

## Records, kinds and keys
- A **record** is an element that repeats, such as a book. Its **fields** are its attributes and its children.
- A **kind** is all the elements of one name under parents of one name, such as `shelf/book`.
- A **key** is the field that tells a record from its siblings, such as `isbn`.

The command discovers a key for each kind, and matches the two exports' records by it. Records with no key are
matched if they're similar, which means that they share at least half of their values. A row number, which only
counts the records, may name them in the report, but they're matched as if they had no key.

## Comparing two exports
`stet build` writes tmp/main, which needs the folder main.foreign beside it. Building takes a C compiler and Python
3.11 or later, whose xml.etree.ElementTree reads the exports in a sandbox.

    $ tmp/main diff examples/old.xml examples/new.xml --changes tmp/changes.jsonl
    key      catalog/shelf by @name
    key      shelf/book by isbn
    removed  /catalog/shelf[@name="Fiction"]/book[isbn="103"]: isbn="103" title="Kim" price="6"
    added    /catalog/shelf[@name="Sale"]/book[isbn="105"]: isbn="105" title="Nana" price="4"
    edited   /catalog/shelf[@name="Fiction"]/book[isbn="102"]/price: "8" -> "5"
    moved    /catalog/shelf[@name="Sale"]: now first
    moved    /catalog/shelf[@name="Fiction"]/book[isbn="102"]: now first in /catalog/shelf[@name="Sale"]
    1 removed, 1 added, 1 edited, 2 moved

    $ tmp/main replay examples/old.xml tmp/changes.jsonl examples/new.xml
    the changes turn OLD into NEW

The first export is called OLD, and the second NEW. Additions and the ends of moves are named by their paths in
NEW, and everything else by its path in OLD. `--changes` also saves the changes, and `replay` checks that they
turn OLD into NEW. Both commands exit with 0 if the trees are the same, 1 if they aren't, and 2 for trouble such
as a file that isn't XML.

## Naming a key
If the report's key is the wrong one, or it takes several fields to identify a record, give `diff` a `--key` for
that kind. You can give any number of them.

    --key 'prices/p by @sku + @cur'
    --key 'day/e by refs/id'
    --key 'table[@name="stock"]/row by field[@name="sku"]/@value'

Each part is an attribute, or a path down to an attribute or to a childless element's text. The parent and each
child may have one test on an attribute. A bare name matches in any namespace, and `{uri}local` in just that one.
A key that's malformed or misspelt, or that two siblings share, is refused with exit code 2.

## Ignoring a field
`--ignore` leaves out a field that you don't care about, such as the time of the export. It takes an element's name,
a slash, and one attribute or child, which are written as in `--key`. You can give any number of them too.

    --ignore 'c/exported'
    --ignore 'export/@at'
    --ignore 'row/field[@name="updated"]'

The report then reads as if neither export had those fields. That doesn't make two exports the same, so if nothing
else differs, `diff` prints `only ignored fields differ` and exits with 1. The saved changes include the ignored
fields, so that they still turn OLD into NEW. `replay` takes neither option.

## The change list
Each line of the saved file is a JSON object, whose `op` is `remove`, `update`, `move` or `add`. Elements are
numbered from 0 in the order that they start in OLD. NOTES.md has the whole format.

    {"op":"update","element":0,"part":"text","from":"","to":"t"}
    {"op":"move","element":3,"parent":0,"position":0}

## Database dumps
A dump writes each column as `<field name="qty">5</field>`. A childless element whose key is `@name` is called a
**named field**, and counts as a plain `<qty>` would. It can be its row's key, and a new value in it is an edit.

    key      t/row by field[@name="id"]
    key      row/field by @name
    edited   /t/row[field[@name="id"]="1"]/field[@name="qty"]: "5" -> "6"

The name may also be in `@key` or `@k`, if one of those names comes back in another row of the same export. The
value may also be in `@value`, `@val`, `@v` or `@content`. An attribute that's the same all down its column, such as
`type="text"`, doesn't make rows similar.

## Limits
**A difference isn't shown.**
- Indentation is white space with a line break, in an element that has no other text and isn't under
  `xml:space="preserve"`. It's no difference even as a whole value, so `<eol>&#10;</eol>` equals `<eol/>`. Ignoring
  `xml:space`, or a child with a line break beside it, can turn other white space into indentation.
- Only `xsi:type` has its prefix resolved. In any other value, such as `type="t:A"`, a new namespace for the same
  prefix isn't an edit, and a new prefix is one.

**An edit is shown as a removal and an addition.** A `--key` that names the real key mends all but the last.
- A value that's unique by chance, such as a time stamp, can become the key. It can also make a deleted record and an
  added one look like one edited record. `--ignore` helps here too.
- A parent's new name can change its records' key if they share no field with the old ones. It can too if under three
  quarters of their values stayed, and a parent of a third name has such records in both exports.
- With no key, a record that changed in several values is only compared with a few dozen others. If more than 32 of
  NEW's records are left to match and none of its values is rare, it can be missed, or be taken for another.
- Rows of named fields that no key pairs need a whole value in common. Shared words aren't enough.
- Dumps are only recognized in the spellings above. `<field col="qty">` is no named field, and in
  `<field name="qty" data="5"/>`, `@data` can become the key.
- A name only comes back within one kind. With `<entry key="host">` once in `<dev>` and once in `<live>`, those
  aren't named fields, and a new name for one is a removal and an addition.

**A deleted record and an added one are shown as one record.**
- If no id repeats anywhere, a row that leaves one table is taken for the row with its id that joins another, even if
  they have nothing else in common. A `--key` with a test for each table keeps them apart.
- A row number still counts as a value, so two of them can make different short records similar. You can `--ignore` them.
- A record that's only attributes may be matched on a constant one. `<p a="x" mail="1"/>` can be edited into
  `<p a="x" mail="2"/>`, though every `p` has `a="x"`. A `--key` on `@mail` prevents that.
- Rows that all have just one column have no named fields, so shared words can be enough to match them. A `--key`
  such as `row/field by @name` makes the column a named field.

**A move is shown as edits, or as a removal and an addition.**
- An id that a parent has in both exports is one record, even if the old one turns up unchanged elsewhere.
- An unchanged record isn't followed from inside a removed record to inside an added one if it has copies, or if its
  id is only unique among siblings.
- Children whose name never repeats among siblings are edited when two parents trade them. If they have a key, a
  `--key` follows them.
- Such a child isn't followed to another parent if it has copies, even if it's unchanged.
- Named fields whose names are 1, 2, 3 and so on are paired by name, though those are row numbers.

**A `--key` does something unexpected.**
- For a key of `@key` or `@k`, a name may come back anywhere in the kind, even among records that the key doesn't cover.
- A key with a test beats one with none, and the beaten key is judged by the records that it has left. So
  `table/row by id` is refused if it's left with some rows, and none of those has an `id`.

**It's slow.**
- Matching can take quadratic time if thousands of records have no key, and differ only in a text of common words. Two
  unrelated lists of 20,000 twelve-word sentences took 4 seconds, and two of 60,000 took 30.

## Speed
These are times for `diff --changes` from `stet build`, on a machine with four cores. Each export had 200,000 keyed
records of five elements, so a million elements, with 10 records removed, 10 added and about 200 edited.

| The records | Each file | Time | Peak memory |
|-|-|-|-|
| Four plain children | 16 MB | 16 to 17 seconds | 1.0 GB |
| The same, with NEW shuffled | 16 MB | 17 seconds | 1.1 GB |
| Four named fields | 26 MB | 29 to 30 seconds | 1.3 GB |

## What is proved, and what is only tested
All of this is about the trees as they're loaded, without their indentation.

**Two things are checked on every run,** whatever the options. Replaying the changes on OLD gives a tree equal to
NEW, and the list of changes is empty just when the trees are equal. With `--ignore`, the report's changes are also
checked on what's left of the exports. It's proved that no comparison skips those checks, and if one failed, the
command would panic before it printed or wrote anything.

**These are proved,** of the changes that are found and not of how they're printed or saved. With `--ignore`, the
rules on keys, matches and edits are about the report.
- `diff` only exits with 0 if the trees are equal, ignored fields included. `replay` only exits with 0 if the list
  that it read turns OLD into NEW.
- No element is matched with two others. A matched element is never listed as removed, and its edits are just the
  values that differ.
- No two siblings share a value in a discovered key, and no record has two values in it. Each record that has a value
  in it is known by that value, unless a `--key` covers it. NEW's root goes by OLD's name here, and with no options
  its own name plays no part in choosing keys or matching records.
- Once a key is found to be a row number, records are matched without it, unless they're named fields.
- A record that a `--key` covers goes to the one key that beats the others, and is known by all of its parts. If two
  siblings share a whole key, nothing is saved and no report is printed.
- Two records that have keys under the same `--key` are never matched if those differ. They're always matched if the
  keys are equal and their parents are matched, except that a named field goes first to the one of its name in its
  own namespace.
- `--ignore` takes out just the fields that it names, with all that's inside them, and joins the text around them. The
  report's changes are found from what's left and from your keys, and from nothing else.
- If two matched rows both have a named field of the same name, a new value in it is an edit.
- `@value`, `@val`, `@v` and `@content` are never discovered as the key if `@name`, `@key` or `@k` could be, and one
  of its names comes back among the records that no `--key` covers.
- Two rows of named fields with no whole value in common are only matched if they have the same key, or have the same
  hash, as copies do, or each is the only row in its table. An empty field counts as a value. A field's name doesn't,
  and nor does an attribute that's the same all down its column.
- The only file that's saved is the one after `--changes`, and only after finding that it's neither OLD nor NEW,
  though another program could swap the files in between. The Stet code reads only the files on the command line.

**These are only tested.**
- Loading loses nothing that counts, tells indentation from other text, and ignores attribute order and prefixes.
  Entities can't read other files or expand without limit. No proof covers the Python, whose sandbox has no folder.
- The replay is right. It's tested against two others that share no logic with it, one of them in Python.
- The right key is found. That includes counting the records that have a field, and telling which fields are row
  numbers and which children are named fields.
- The right records are matched where no `--key` settles it. No proof says that a record which only changed place is
  a move, that editing a copy brings no move, or that records which differ in one value are matched in a long list.
- Each `--key` and `--ignore` is read as it's written, and finds the right elements. A good key is accepted and follows
  its records to other parents, and a misspelt one is refused.
- With `--ignore`, the report reads as if the fields weren't there, and the saved changes pair the same records.
- Each spelling of a dump gives the same answer, and a type beside each value never makes different values alike. Rows
  only share a value under the same name, and a value that a removed row and an added one share is no move.
- The report shows each change and words it rightly, and the change list is written and read back correctly.

Nothing proves that a comparison ends, or that it never panics.

NOTES.md has the finer rules, and AGENTS.md is a guide to the code.
