# Reviews

## 2027-01-06: independent review
I read the code and its claims, and ran the built program on dumps of several tables, 3,000 random
rearrangements, odd names, encodings and DTDs, very long values, and long, deep and lopsided trees. I also
tried pipes, a full disk, damaged change lists, and each open question in NOTES.md. No run panicked, wrote a
list that didn't replay, or overwrote an export.

### Bugs, worst first
All are fixed, and the commits have their causes.
1. **A deleted row was hidden as a move to another table.** Of products 0 to 999 the first 100 are deleted,
   and users 50 to 69 are inserted. That's 100 removed and 20 added. It said "80 removed, 0 added, 40 edited,
   20 moved".
2. **Rearranged records came out as changes.** `<p x="0" y="2"/><p x="1" y="0"/>` go from `<a>` to `<b>`, and
   `<p x="2" y="2"/>` from `<b>` to `<c>`. By rule 4 that's three moves. It gave a removal, an addition, an
   edit and a move.
3. **A key's name was misread if the record's name began it.** `<i id="1" a="x" b="x"/>` is replaced by the
   same with `id="3"`. As with `<p>`, that's a removal and an addition. It gave an edit of the id.
   `<sku sku>`, `<row row>` and `<p pos>` were misread too.
4. **A long attribute took minutes.** 40 MB in one attribute took 133 s. It now takes 0.6 s.
5. **Merging many groups with no key took quadratic time.** 100,000 groups took 25 s, and now take 4 s.

### For the owner to decide
The owner has since had 1 and 5 changed, and the message below mended. README.md gives the rest as limits.

Each of these was seen, and follows the rules as they're written. The first four can hide a deleted row.
1. **Typed columns.** In rows with no key, written `<field name="city" type="text">`, deleting Bob of Rome and
   inserting Cy of Lima gives two edits. A field's other attributes count, and the types are half of the
   values. The alternative, which I'd choose, is to ignore an attribute that's the same all down its column.
2. **Tables whose ids don't overlap.** With users 1 and 2 and orders 3 to 5, deleting order 3 and inserting
   user 3 is still a move, since no id repeats. The alternative is to ask every moved record to keep most of
   its values, which would lose a record that's both moved and rewritten.
3. **One column.** In a short dump whose rows have only `<field name="mail">`, deleting bob and inserting cy
   is one edit. With `<mail>` it's a removal and an addition. The alternative is to make it a named field.
4. **Two tags in one row** make Bob and Cy one edited row too, since the dump then has no named fields. You
   settled that limit, and this is what it costs.
5. **Other spellings of a column.** With `<field name="timeout" val="1"/>` or `<field key="timeout"
   value="1"/>`, the value can become the key, and changing it is then a removal and an addition. The
   alternative, which I'd choose, is to widen rule 9.
6. **Ids that are only unique among siblings.** `<p id="0" y="4"/>` goes from `<a>` to `<b>`, and
   `<p id="0" y="0"/>` from `<c>` to `<a>`. That gives an edit, a removal and an addition. The alternative is
   two moves, but then two orders that trade a quantity would show moves in place of edits.
7. **Unchanged elements that aren't followed.** If `<g id="a"><i>x</i><i>x</i></g>` gets another id, its lines
   are removed and added with it. So are lines with no copy whose ids count from 1 in each group. And an
   `<i>x</i>` that has a copy but never a sibling `<i>` is removed and added when it changes parent. The
   alternative is moves, some of which would be chance.
8. **Shared words.** With no key, Ann Lee of New York becoming Anne Lee of New York City is a removal and an
   addition. The alternative is two edits, which takes a looser rule 10.

### Seen and left
- A document is refused for an undefined entity that's only in a declaration which the parser skips, such as
  a second one of the same name. The message wrongly says that it's in an attribute.
- 20,000 kinds of record with one name, each with a key of its own, take 21 s.
