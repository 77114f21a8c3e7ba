# Notes

## Rules that must always hold
1. Replaying the changes on OLD gives a tree equal to NEW, whatever keys are named and whatever fields are
   ignored. A wrong change list never passes the check.
2. Attribute order and namespace prefixes never count as differences.
3. No report rests on a key that repeats among siblings in either export. A field that repeats, even a named
   field, is never discovered as their key, and a `--key` that two of them share is refused.
4. A record that only changed its place is reported as a move, and not as a removal and an addition.
   There are three limits:
   - An id that a parent has in both exports is one record, even if the old one turns up unchanged
     elsewhere.
   - A record isn't followed from inside a removed record to inside an added one if it has copies, or if
     its id is only unique among siblings.
   - An element with copies isn't followed if its name never repeats among siblings.
5. No difference is hidden. Exports that differ are never called the same, and each difference outside the
   ignored fields is reported. Indentation is no difference, and it's told after those fields are taken out.
6. The exports are never overwritten, and a document can't make the command read any other file.
7. When a record has a named field in both exports, a change to its value is reported as an edit of
   that field, unless it's ignored.
8. Where its columns' names come back from row to row, a dump gives the same removals, additions, edits and
   moves whether those names are in `@name`, `@key` or `@k`, and whether its values are in `@value`, `@val`, `@v`
   or `@content`. None of those four is the columns' key when one of the three could be, and one of its names
   comes back. That doesn't bind a `--key`, and the rows that one covers don't count toward it.
9. Two rows of named fields that no key pairs, and that share no value, are never reported as one
   edited row, unless each is the only row in its table.
10. An attribute that's the same all down its column, such as a type beside each value, never makes
    cells with different values count as alike.
11. Two records that have keys under the same `--key` are never matched if those differ, and always matched
    if they're equal and their parents are matched. Rule 7 comes first where they clash, which takes a named
    field with one counterpart under its `--key` in another namespace, and one in its own under another key.
12. What an ignored field holds never decides which records the report matches, except through another
    `--ignore`'s test.
13. A discovered row number never pairs records that wouldn't be paired without a key. Rule 7 comes first
    where they clash, so named fields whose names are 1, 2, 3 and so on stay paired by name.
14. With no options, another name for NEW's root never changes which records are matched.
15. In a list with no key, two similar records that differ in just one value are matched if neither has
    another as alike, whatever the list's length or order.

## Other rules
- The order of elements counts, so a reordering alone exits with 1. Under each parent, as few of the
  matched children as possible are said to have moved.
- Where a record has copies among its siblings, its edit goes to one that needn't move.
- Comments, processing instructions, CDATA markers and the encoding don't count.
- Indentation is no difference. It's white space with a line break, in an element that has no other
  text and isn't under `xml:space="preserve"`. All other white space counts.
- An `xsi:type` that has a `{` of its own is shown with `{}` before it, so that it can't pass for a resolved name.
- An encoding that ElementTree can't read, such as Shift_JIS, is refused, and so is an external entity.
- A DTD in another file or in a parameter entity isn't read, so its default attributes don't count. A
  document that uses an entity from it is refused, even in an attribute.
- An undefined entity in an attribute's default, or in a declaration that's skipped, such as a second one
  of the same name, is refused even if nothing uses it. The message says that it's in the DTD.
- Elements are of one kind if their names and their parents' names are the same. Both roots go by OLD's name.
- If only OLD has one kind and only NEW another, and their records have one name and a field in common, the second
  took the first's place. Their key is chosen as if they were one kind, unless rule 8 forbids it. Several are paired
  by their values, and then in order. If a third kind of that name is in both exports, the two also need three
  quarters of the smaller one's values in common.
- A field repeats if two siblings share its value, or if one of them has it twice, in either document.
- A discovered key is an attribute, or a child with no children, that more than half of the kind's records have.
- Of several possible keys, the one whose pairs agree on the most other values wins. That count is
  doubled for a name such as `id`, `sku` or `book_id` on a book.
- A section is a kind, seen among those whose records have the same name. A tie goes to the field that pairs more
  records, then to the one that could be the key of more sections, and then to the one that's the best in more.
- A field that's only unique among siblings pairs the records of parents that have the same keys above them, as
  many as it takes to tell those apart, up to 8. Parents that no key tells apart are lined up by their records' values.
- A field with a name such as `row` or `index`, row number or not, is no key if its pairs mostly disagree.
- A row number counts all the records of its name, apart from those that a `--key` covers. Each parent may start
  from 0 or from 1, and a number may have leading zeros or spaces around it. It's still a value, for similarity.
- A field is named like an identifier if it's `id`, `uuid`, `guid`, `key`, `code`, `sku` or `isbn`, perhaps after
  its record's name, or if it ends in `Id`, `ID`, `_id` or `-id`.
- A name comes back if two elements of the kind that have no children share it, in one export. Rule 8
  covers borrowed keys too.
- A `@key` or `@k` whose names come back ranks as `@name` does, and like it may be chance, so its columns
  can be renamed. If columns have two of the three, `@key` is favored, and then `@name`.
- A kind that never repeats has no discovered key, unless it borrows one from a kind with the same name.
- Records whose keys differ are different records, if the key is named like an identifier or matched
  at least 10 records. Any other key may be chance, so its leftovers go on to similarity. A value that comes
  back under parents with no key counts once toward the 10.
- Records are similar if they share at least half of their values, word by word, down to 8 levels.
  A value that only one of two records has is one value in which they differ.
- For rule 9, a shared value is a whole one, under the same name. Common words or white space alone
  aren't enough, though with plain children they are. Two empty fields do share a value.
- When two cells are themselves compared, their constant attributes count, unless their values differ.
- Tables whose rows have the same name share their columns. So `type` varies, and counts, if `id` is
  `type="int"` in one table and `type="text"` in another.
- A named field that's renamed is itself compared for similarity, and there its name is a value.
- A child that's the only one of its name on both sides is edited, however much it changed, unless a
  key or an exact copy elsewhere says that it's another record.
- An element is followed to another parent if its key is unique in the whole document, as most of its
  kind's are, or if it's unchanged and has no copy. A named field is only followed if its parent no
  longer has it, and its new parent didn't have it.
- From inside a removed element to inside an added one, being unchanged and having no copy is only
  enough for a record that has no key, or one that may be chance.
- If some of its kind's keys do repeat, as when each table counts its own ids, a record is only followed
  by its key if more than half of its other values agree too. That isn't asked of a named field.
- An unchanged record is followed even if it has copies, once nothing else has matched it, but not
  from inside a removed record to inside an added one. A record has the name of a kind that repeats. A
  named field is only one if most elements like it have a key that's unique in the document.
- If both exports hold the very same records of a name, none is taken for an edit of another, unless a
  key says so that isn't chance. Otherwise a record with a copy may be edited into one that took its place.
- A named field that a removed row and an added one happen to share is no move, whether or not they
  have a key. They count as rows if they have the same name, or if either is of a kind that repeats.
- Rule 4 makes one exception to that. A named field whose name is unique in the whole document, as
  most of its kind's are, is a record in its own right if its old parent has an attribute or a plain
  child for its key, or if most of that parent's children turn up again unchanged.
- The roots always match, so a new name for the root is an edit. Keys are discovered and records are matched as if
  NEW's root had OLD's name, but `--key` and `--ignore` go by the names as they're written.
- A removal or an addition shows its first 8 values, cut at 60 bytes. An edit shows its values whole.
- A path shows a namespace only where two names would otherwise look the same.

## Other rules for `--key`
- Spaces around a key and around `+` are optional. `{}id` is the `id` that's in no namespace.
- A bare name covers its records in every namespace as one list. So siblings in two namespaces can't share
  a key, and a record that keeps its key and its parent but changes its namespace is edited.
- A bare `@id` finds two things in a record that has it in two namespaces. A path may pass through several
  children, so long as it finds one thing in all.
- Two keys with no test that cover one record are refused even if a third beats both.
- A key whose parents are in neither export is refused.
- No other kind borrows a named key.
- An unchanged record with no copy that moves into or out of what a key covers is followed as one with no key
  is. But if its key, on either side, isn't chance and is in both exports, that key is tried first.
- Where a record is only followed if most of its other values agree, none of its key's parts is one of those.
- A parent whose key has a named field for a part is a row, so that key doesn't make its named fields records.
- Named fields of one name are two columns if a key leaves some named by `@name` and others by `@key` or `@k`.
- A path spells a key's parts as it does other names, with a namespace only where it's needed.
- A refusal names a record by its position, as in `/prices/p[2]`. Only the first fault is reported.

## Other rules for `--ignore`
- Spaces around one are optional. A test on the element before the slash is malformed, and so is a longer path.
- Text is joined before indentation is told from other white space, and an ignored `xml:space` preserves nothing.
  Even so, exports that are equal without `--ignore` have no differences with it.
- A position, as in `/log/e[3]` or `now first`, doesn't count ignored siblings, in a report or in a refusal.
- The change list pairs the elements that the report does. Under those, it pairs the ignored children of each
  name in order. It counts them as siblings, so it may word a reordering with other moves than the report's.
