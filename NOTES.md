# Notes

## Rules that must always hold
1. Replaying the changes on OLD gives a tree equal to NEW, whatever keys are named and whatever fields are
   ignored. A wrong change list never passes the check.
2. Attribute order and namespace prefixes never count as differences.
3. No report rests on a key that repeats among siblings in either export. A field that repeats, even a named
   field, is never discovered as their key, and a `--key` that two of them share is refused.
4. A record that only changed its place is reported as a move, and not as a removal and an addition.
   There are three limits:
   - An id that a parent has in both exports is one record, even if the old one turns up unchanged
     elsewhere.
   - A record isn't followed from inside a removed record to inside an added one if it has copies, or if
     its id is only unique among siblings.
   - An element with copies isn't followed if its name never repeats among siblings.
5. No difference is hidden. Exports that differ are never called the same, and each difference outside the
   ignored fields is reported. Indentation is no difference, and it's told after those fields are taken out.
6. The exports are never overwritten, and a document can't make the command read any other file.
7. When a record has a named field in both exports, a change to its value is reported as an edit of
   that field, unless it's ignored.
8. Where its columns' names come back from row to row, a dump gives the same removals, additions, edits and
   moves whether those names are in `@name`, `@key` or `@k`, and whether its values are in `@value`, `@val`, `@v`
   or `@content`. None of those four is the columns' key when one of the three could be, and one of its names
   comes back. That doesn't bind a `--key`, and the rows that one covers don't count toward it.
9. Two rows of named fields that no key pairs, and that share no value, are never reported as one
   edited row, unless each is the only row in its table.
10. An attribute that's the same all down its column, such as a type beside each value, never makes
    cells with different values count as alike.
11. Two records that have keys under the same `--key` are never matched if those differ, and always matched
    if they're equal and their parents are matched. Rule 7 comes first where they clash, which takes a named
    field with one counterpart under its `--key` in another namespace, and one in its own under another key.
12. What an ignored field holds never decides which records the report matches, except through another
    `--ignore`'s test.
13. A discovered row number never pairs records that wouldn't be paired without a key. Rule 7 comes first
    where they clash, so named fields whose names are 1, 2, 3 and so on stay paired by name.
14. With no options, another name for NEW's root never changes which records are matched.
15. In a list with no key, two similar records that differ in just one value are matched if neither has
    another as alike, whatever the list's length or order.

## Reading the exports
- The order of elements counts, and so does all white space that isn't indentation. Comments, processing
  instructions, CDATA markers and the encoding don't.
- An `xsi:type` that has a `{` of its own is shown with `{}` before it, so that it can't pass for a resolved name.
- An encoding that ElementTree can't read, such as Shift_JIS, is refused, and so is an external entity.
- A DTD in another file or in a parameter entity isn't read, so its default attributes don't count. A
  document that uses an entity from it is refused, even in an attribute.
- An undefined entity in an attribute's default, or in a declaration that's skipped, such as a second one
  of the same name, is refused even if nothing uses it. The message says that it's in the DTD.

## Discovering keys
- A discovered key is an attribute, or a child with no children, that more than half of the kind's records have.
- A field repeats if two siblings share its value, or if one of them has it twice. So if one row has two
  `<field name="tag">`, no `field` in any `row` is a named field.
- A kind that never repeats has no discovered key, unless it borrows one from a kind with the same name.
- Of several possible keys, the one whose pairs agree on the most other values wins. That count is
  doubled for a name such as `id`, `sku` or `book_id` on a book.
- A section is a kind, seen among those whose records have the same name. A tie goes to the field that pairs more
  records, then to the one that could be the key of more sections, and then to the one that's the best in more.
- A field that's only unique among siblings pairs the records of parents that have the same keys above them, as
  many as it takes to tell those apart, up to 8. Parents that no key tells apart are lined up by their records' values.
- A field is named like an identifier if it's `id`, `uuid`, `guid`, `key`, `code`, `sku` or `isbn`, perhaps after
  its record's name, or if it ends in `Id`, `ID`, `_id` or `-id`.
- A row number isn't named like an identifier, and counts all the records of its name that no `--key` covers, in
  order, under every parent in both exports. Each parent may start from 0 or from 1, and a number may have leading
  zeros or spaces around it. It never beats a possible key that's named like an identifier and pairs most of OLD's records.
- A field with a name such as `row` or `index`, row number or not, is no key if its pairs mostly disagree.
- The roots always match, so a new name for the root is an edit, and a key has a line for each name. Keys are discovered
  and records are matched as if NEW's root had OLD's name, but `--key` and `--ignore` go by the names as written.
- Further down, a parent with a new name is removed and added. Where only OLD has one kind and only NEW another, and
  their records have one name, their key is chosen as if they were one kind, within README.md's limit and unless
  rule 8 forbids it. Several such kinds are paired by their values, and then in order. The limit's three quarters
  are of the smaller one's values.

## Matching
- Records whose keys differ are different records, if the key is named like an identifier or matched
  at least 10 records. Any other key may be chance, so its leftovers go on to similarity. A value that comes
  back under parents with no key counts once toward the 10.
- Similarity goes word by word, down to 8 levels. A value that only one of two records has is one value in which they
  differ. A record's few dozen candidates are those that share its rarest values, and are about as far along the list.
- A child that's the only one of its name on both sides is edited, however much it changed, unless a
  key or an exact copy elsewhere says that it's another record.
- Under each parent, as few of the matched children as possible are said to have moved. Where a record has copies
  among its siblings, its edit goes to one that needn't move.
- An element is followed to another parent if its key is unique in the whole document, as most of its
  kind's are, or if it's unchanged and has no copy. A named field is only followed if its parent no
  longer has it, and its new parent didn't have it.
- From inside a removed element to inside an added one, being unchanged and having no copy is only
  enough for a record that has no key, or one that may be chance.
- If some of its kind's keys do repeat, as when each table counts its own ids, a record is only followed by its key if
  more than half of its values beside the key's parts agree too. That isn't asked of a named field.
- Within rule 4's limits, an unchanged record is followed even if it has copies, once nothing else has matched it. A
  named field is only such a record if most elements like it have a key that's unique in the document.
- If both exports hold the very same records of a name, none is taken for an edit of another, unless a
  key says so that isn't chance. Otherwise a record with a copy may be edited into one that took its place.

## Named fields and columns
- A name comes back if two elements of the kind that have no children share it, in one export. Rule 8
  covers borrowed keys too.
- A `@key` or `@k` whose names come back ranks as `@name` does, and like it may be chance. If columns have two of the
  three, `@key` is favored, and then `@name`. A path spells a named field with its own attribute.
- In its row's similarity, a named field's text and its attributes that vary are values, but its name isn't. A named
  field that's renamed is itself compared for similarity, and there its name is a value.
- For rule 9, a shared value is a whole one, under the same name. Common words or white space alone
  aren't enough, though with plain children they are. Two empty fields do share a value.
- A named field that a removed row and an added one happen to share is no move, whether or not they
  have a key. They count as rows if they have the same name, or if either is of a kind that repeats.
- Rule 4 makes one exception to that. A named field whose name is unique in the whole document, as
  most of its kind's are, is a record in its own right if its old parent has an attribute or a plain
  child for its key, or if most of that parent's children turn up again unchanged.
- A column is the elements of one kind that have no children, and named fields have a column for each name. So tables
  whose rows have the same name share their columns.
- An attribute is constant if it has just one value wherever it's written in its column, in both exports. It's left out
  when the records that hold the column are compared, even to decide whether to follow one to another parent, but it's
  shown, saved and replayed. A cell that's left with nothing counts as an empty field.
- When two cells are themselves compared, their constant attributes count, unless their values differ.

## The report and the change list
- A report that lists changes begins with a line for each `--ignore`, as in `ignored  c/exported`.
- A removal or an addition shows its first 8 values, cut at 60 bytes. An edit shows its values whole.
- A path shows a namespace only where two names would otherwise look the same. It has a bracket for each part of a
  `--key`, as in `p[@sku="A"][not(@cur)]`.
- A failed replay prints what still differs, or the change that doesn't fit.
- In the change list, added elements are numbered on from OLD's last. A `position` is the element's index among its
  siblings once every change is made, and a name in a namespace is written `{uri}local`.

      {"op":"remove","element":2}
      {"op":"update","element":0,"part":{"attribute":"x"},"from":"1"}
      {"op":"add","element":4,"parent":0,"position":2,"content":{"name":"d","attributes":{"y":"2"},"text":"","tail":""}}

- A `part` may also be `"name"`, or `"tail"` for the text after the end tag. `from` or `to` is left out where an
  attribute is absent. A removal takes with it all that hasn't moved out of the element.

## `--key`
- Spaces around a key and around `+` are optional. A test's value is quoted as in reports. Prefixes aren't accepted,
  and `{}id` is the `id` that's in no namespace.
- Keys are compared exactly, part by part, and a missing part isn't an empty one. A record that lacks every
  part has no key, and is matched by similarity.
- A key covers its kind, even one that never repeats. With a test on the parent it covers only the records of such
  parents. The kind's other records have their key discovered among themselves, and no other kind borrows it.
- A bare name covers its records in every namespace as one list. So siblings in two namespaces can't share
  a key, and a record that keeps its key and its parent but changes its namespace is edited.
- A key is never taken for chance. It follows a record to another parent as a discovered `@id` would, among the
  records that it covers.
- An unchanged record with no copy that moves into or out of what a key covers is followed as one with no key
  is. But if its key, on either side, isn't chance and is in both exports, that key is tried first.
- Naming `@name`, `@key` or `@k` alone makes named fields where discovering it would. Named fields of one name are two
  columns if a key leaves some named by `@name` and others by `@key` or `@k`.
- A parent whose key has a named field for a part is a row, so that key doesn't make its named fields records.
- A refusal leaves no report and no change list, even if the exports are equal. It gives only the first fault, and
  names a record by its position, as in `/prices/p[2]`. These are refused too:
  - Two keys that cover one record, where neither beats the other, even if a third beats both.
  - A record in which a part finds two things, or an element with children. A bare `@id` finds two things in a record
    that has it in two namespaces. A path may pass through several children, so long as it finds one thing in all.
- A key counts as misspelt if its parents are in neither export, or if none of its records in either export has one
  of its parts. It's still accepted if its parents exist and all have no children, or if its records all go to keys
  that beat it.

## `--ignore`
- Spaces around one are optional. A test on the element before the slash is malformed, and so is a longer path. One
  that's malformed is refused with exit code 2, but one that finds nothing, or overlaps another, is accepted.
- It applies to every element of its name, the root included. A test sees the export as it's written, even if another
  `--ignore` names the attribute that it tests.
- A `--key` doesn't see ignored fields, so a part that names one is refused as if it were misspelt.
- Exports that are equal without `--ignore` have no differences with it, even if joining their text makes
  indentation in just one.
- A position, as in `/log/e[3]` or `now first`, doesn't count ignored siblings, in a report or in a refusal.
- Under the elements that the report pairs, the change list pairs the ignored children of each name in order. It
  counts them as siblings, so it may word a reordering with other moves than the report's.
