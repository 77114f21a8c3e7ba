# Reviews

## 2027-01-07: review after `--key` and `--ignore`
I read the code and its claims, and ran the built program. On 4,000 random pairs, `--ignore` gave the same
answer as taking the fields out beforehand, with and without `--key`, and every list replayed. Another 4,000
moved and edited records under named keys, and all came out right. I also tried malformed options, namespaces,
mixed text, renamed parents, row numbers, 500 keys and ignores at once, 100,000 levels, 5 million elements, links,
pipes, a cut file and a full disk. No run panicked or overwrote an export. Both bugs are in choosing a key, and
neither needs an option.

### Bugs, worst first
1. **A row number beats a real id, and deleted rows are hidden as edits.** Each export has 1,000 records like
   `<c row="1"><customer_id>0</customer_id><name>N0</name><city>C0</city></c>`, with `row` counting from 1, and
   50 cities. The last five customers are deleted, and customers 2000 to 2004 are appended.
   - The right answer is 5 removed and 5 added, as `--key 'r/c by customer_id'` gives. `customer_id` is unique, and
     pairs all 995 that stayed. The deleted and the new share nothing but a place in the file.
   - It said `key r/c by @row` and "0 removed, 0 added, 15 edited", so the owner would conclude that nothing was lost.
   - The deleted rows needn't be last. With just `row`, `customer_id` and `<status>active</status>`, deleting
     customers 0 to 9 and appending 1000 to 1009 gave "0 removed, 0 added, 1000 edited", one for each `customer_id`.
     With the column named `id`, it gives 10 removed, 10 added, and the 990 new row numbers.
   - Oracle's `<ROW num="1"><EMPNO>` goes wrong as the first case does. NOTES.md's rule for which key wins allows
     these answers, so it has to change too.
2. **If the records' parent has another name in NEW, the wrong key is chosen and the wrong record is removed.**

       <jan><p row="1" sku="A" site="X"/><p row="2" sku="B" site="Y"/><p row="3" sku="A" site="Z"/><p row="4" sku="C" site="X"/></jan>
       <feb><p row="1" sku="B" site="Y"/><p row="2" sku="A" site="Z"/><p row="3" sku="C" site="X"/></feb>

   - The right answer is that A at X is removed, and the root's name and three row numbers are edited. With both
     roots named `jan`, it finds just those records. By NOTES.md, a new name for the root is an edit, and `row` is no
     key if its pairs mostly disagree.
   - It keyed by `@row`, though every pair disagrees on both other values. It said that C at X was removed, which is
     still there, and edited every `sku` and `site`. With 1,000 records that's 1,999 edits.
   - A plain value can win too. Under `<jan>` and then `<feb>`, `<p qty="5"><mail>ann</mail><tel>1</tel></p>` and
     `<p qty="6"><mail>bob</mail><tel>2</tel></p>` each have their quantity raised by 1. That's two edits and the
     root's name. It keyed by `@qty`, removed ann, added bob, and edited bob into ann.
   - It needn't be the root. If `<in>` is emptied of three records with `row` 1 to 3, and `<out>`, which was empty,
     gets three unrelated ones, and only `row` is unique, it says "0 removed, 0 added, 6 edited, 3 moved".

### For the owner to decide
Each of these was seen, and follows the rules as they're written.
1. **A value that's unique by chance can hide a deleted row.** Rows have `customer_id`, `name`, `city` and `age`.
   Beside Ann, who is 41, customer 2, Bob of Rome, is replaced by customer 3, Cy of Lima. Both are 30. That gives
   `key r/row by age` and three edits. The alternative, which I'd choose, is that a pair which agrees on nothing
   else doesn't count in a key's favor.
2. **`--ignore` can hide white space outside the ignored fields,** against rule 15. With `--ignore 'v/@space'`,
   `<v xml:space="preserve">` going from one line break to two gives `only ignored fields differ`, though no
   ignored field does. So does losing the space in `<p><b>a</b> <s>1</s>&#10;<b>c</b></p>` with `--ignore p/s`.
   Both are edits without `--ignore`. The alternative is to tell indentation before the fields are taken out.
3. **An ignored attribute can still change the report,** against rule 16, if another `--ignore` tests it. With
   `c/n[@t="x"]` and `n/@t` both ignored, changing only `t` from `x` to `y` reports `n` as added. The alternative is
   that a test doesn't see an ignored attribute, but then the first `--ignore` would find nothing.
4. **A new stamp alone exits with 1,** so a nightly script can't tell it from a real change by the exit code. This is
   the first open question in NOTES.md.

### Seen and left
- A million elements (17.5 MB) took 17 s and 1.3 GB on this machine, where README.md says about 11 s. With `--ignore`
  they took 17 s and 1.6 GB, and five million took 84 s and 7.9 GB.

## 2027-01-06: independent review
I read the code and its claims, and ran the built program on dumps of several tables, 3,000 random
rearrangements, odd names, encodings and DTDs, very long values, and long, deep and lopsided trees. I also
tried pipes, a full disk, damaged change lists, and each open question in NOTES.md. No run panicked, wrote a
list that didn't replay, or overwrote an export.

### Bugs, worst first
All are fixed, and the commits have their causes.
1. **A deleted row was hidden as a move to another table.** Of products 0 to 999 the first 100 are deleted,
   and users 50 to 69 are inserted. That's 100 removed and 20 added. It said "80 removed, 0 added, 40 edited,
   20 moved".
2. **Rearranged records came out as changes.** `<p x="0" y="2"/><p x="1" y="0"/>` go from `<a>` to `<b>`, and
   `<p x="2" y="2"/>` from `<b>` to `<c>`. By rule 4 that's three moves. It gave a removal, an addition, an
   edit and a move.
3. **A key's name was misread if the record's name began it.** `<i id="1" a="x" b="x"/>` is replaced by the
   same with `id="3"`. As with `<p>`, that's a removal and an addition. It gave an edit of the id.
   `<sku sku>`, `<row row>` and `<p pos>` were misread too.
4. **A long attribute took minutes.** 40 MB in one attribute took 133 s. It now takes 0.6 s.
5. **Merging many groups with no key took quadratic time.** 100,000 groups took 25 s, and now take 4 s.

### For the owner to decide
The owner has since had 1 and 5 changed, and the message below mended. README.md gives the rest as limits.

Each of these was seen, and follows the rules as they're written. The first four can hide a deleted row.
1. **Typed columns.** In rows with no key, written `<field name="city" type="text">`, deleting Bob of Rome and
   inserting Cy of Lima gives two edits. A field's other attributes count, and the types are half of the
   values. The alternative, which I'd choose, is to ignore an attribute that's the same all down its column.
2. **Tables whose ids don't overlap.** With users 1 and 2 and orders 3 to 5, deleting order 3 and inserting
   user 3 is still a move, since no id repeats. The alternative is to ask every moved record to keep most of
   its values, which would lose a record that's both moved and rewritten.
3. **One column.** In a short dump whose rows have only `<field name="mail">`, deleting bob and inserting cy
   is one edit. With `<mail>` it's a removal and an addition. The alternative is to make it a named field.
4. **Two tags in one row** make Bob and Cy one edited row too, since the dump then has no named fields. You
   settled that limit, and this is what it costs.
5. **Other spellings of a column.** With `<field name="timeout" val="1"/>` or `<field key="timeout"
   value="1"/>`, the value can become the key, and changing it is then a removal and an addition. The
   alternative, which I'd choose, is to widen rule 9.
6. **Ids that are only unique among siblings.** `<p id="0" y="4"/>` goes from `<a>` to `<b>`, and
   `<p id="0" y="0"/>` from `<c>` to `<a>`. That gives an edit, a removal and an addition. The alternative is
   two moves, but then two orders that trade a quantity would show moves in place of edits.
7. **Unchanged elements that aren't followed.** If `<g id="a"><i>x</i><i>x</i></g>` gets another id, its lines
   are removed and added with it. So are lines with no copy whose ids count from 1 in each group. And an
   `<i>x</i>` that has a copy but never a sibling `<i>` is removed and added when it changes parent. The
   alternative is moves, some of which would be chance.
8. **Shared words.** With no key, Ann Lee of New York becoming Anne Lee of New York City is a removal and an
   addition. The alternative is two edits, which takes a looser rule 10.

### Seen and left
- A document is refused for an undefined entity that's only in a declaration which the parser skips, such as
  a second one of the same name. The message wrongly says that it's in an attribute.
- 20,000 kinds of record with one name, each with a key of its own, take 21 s.
