# Reviews

## 2027-01-07: second review, of nested exports and long lists with no key
I read the code, and ran the built program where the review below didn't look: values in children's attributes, ids
that start again under each parent, sections in either order, and long lists with no key. Of 3,557 random nested
pairs with one known change, 20 came out wrong, each as a removal and an addition in place of an edit. The two that
I looked into are bug 2. I also tried a dozen encodings, odd characters, a document inside another, a 70 MB value through
`replay`, overwriting an export by way of `/dev/stdin` and `/dev/fd`, and a dozen large shapes, none of which took 10 s.
No run panicked or overwrote an export. No bug here needs an option, and that review's two were still open.

### Bugs, worst first
All are fixed, and the commits have their causes.
1. **If a record's values are in its children's attributes, or deeper, a row number becomes the key and hides a
   deleted row.**

       <r><row index="1"><id value="7"/><who value="Ann"/></row><row index="2"><id value="8"/><who value="Bob"/></row></r>
       <r><row index="1"><id value="8"/><who value="Bob"/></row><row index="2"><id value="9"/><who value="Cy"/></row></r>

   - The right answer is that Ann is removed, Cy is added, and Bob's `index` is edited, as it says when the values
     are written `<id>7</id>`. By NOTES.md, `index` is no key if its pairs mostly disagree, and these agree on nothing.
   - It said `key r/row by @index` and "0 removed, 0 added, 4 edited". `<field name="id" value="7"/>` does the same.
     With 1,000 rows of three such columns, deleting the first named the last as removed, with 2,997 edits.
   - Nested values go wrong too. Take 1,000 records like
     `<c num="1"><email>e0</email><address><street>S0</street><city>C0</city></address></c>`, reverse them, and count
     `num` from 1 again. It keyed by `@num`, and gave 3,000 edits and no move, though `email` pairs records that agree
     on their whole address. Without the `<address>` tags it keys by `email`, and finds the 999 moves.
2. **If the parents' ids start again in each group, an amount beats the real key.** Stores 1 to 3 each have
   departments 1 and 2, and each of those has items A, B and C. All 18 `sales` differ.

       <r><store id="1"><dept id="1"><item sku="A" sales="111"/><item sku="B" sales="112"/>...

   - One `sales` goes from 111 to 5. That's one edit, as it says if the departments' ids are unique throughout. `sku`
     pairs all 18 items and 17 of them agree, so by NOTES.md it wins, even before its count is doubled.
   - It said `key dept/item by @sales`, and "1 removed, 1 added, 0 edited". When items in two stores traded their
     `sales`, it said that each had moved to the other store and had its `sku` edited.
   - Parents with no key do it too. In the ECB's layout of rates,
     `<Cube><Cube time="2026-12-01"><Cube currency="USD" rate="1.1097"/>...`, with 20 days of 5 currencies, it keyed
     by `@rate`, and a corrected rate was a removal and an addition. With the days named `<Day>`, it's one edit.
3. **In a long list with no key, records that kept 19 of their 20 values are reported as removed.** There are 1,000
   answers to a survey, `<p q0="3" q1="0" ... q19="4"/>`, with each value drawn from 0 to 4. In NEW each `q0` is
   another value, and the list is reversed.
   - The right answer is 1,000 edits and 999 moves. No old record shares more than 14 values with any new one but its
     own. NOTES.md compares each with only "the few dozen likeliest", but its own is the likeliest by far.
   - It said "471 removed, 471 added, 2560 edited, 474 moved", and 2,160 of those edits are of values that nobody
     changed. Without the reversal it finds just the 1,000 edits.
   - It needn't be reordered. Of 10,000 such records, the first 1,000 are deleted, and every fifth of the rest has a
     new `q0`. That's 1,000 removed and 1,800 edited. It said "1194 removed, 194 added, 8197 edited, 765 moved".
4. **A record that's moved and edited is lost if the shorter section comes first.** OLD is below. In NEW, ticket 3
   is last in `<closed>`, with `state="done"`.

       <r><closed><t number="1" title="A" state="done"/><t number="2" title="B" state="done"/></closed>
       <open><t number="3" title="C" state="new"/><t number="4" title="D" state="new"/><t number="5" title="D" state="new"/></open></r>

   - The right answer is one move and one edit, as it says with `<open>` first in both exports. `number` is the
     ticket's key and is unique in the whole document, so by NOTES.md the ticket is followed.
   - It keyed `open/t` by `@number` but `closed/t` by `@title`, and said "1 removed, 1 added, 0 edited, 0 moved".
     With 5 closed tickets and 95 open ones it does the same.

### For the owner to decide
The owner has since settled these as the program has them, and README.md gives them as limits.

Each of these was seen, and follows the rules as they're written.
1. **Values that differ only in line breaks give `no differences`, and exit with 0.** `<eol>&#10;</eol>` equals
   `<eol>&#13;&#10;</eol>`, and a line break in CDATA equals `<eol/>`. `<p><b>now</b>`, a line break and
   `<i>here</i></p>` equals the same with no break, though that reads "nowhere". The alternative, which I'd choose for
   the first two, is that an element with no children has no indentation. Then an emptied list could show an edit.
2. **A prefix inside a value hides a new namespace.** With `<e type="t:A"/>`, as in a schema, changing `xmlns:t` from
   `urn:v1` to `urn:v2` gives `no differences`. Renaming the prefix to `u` is an edit. Only `xsi:type` is resolved.
   The alternative is to resolve every value that looks like a name, which would catch some plain text.
3. **Where the real key is ruled out, a value that changes takes its place, and is trusted.** An edit of that value is
   then a removal and an addition, however alike the two are. The alternative, which I'd choose, is to send the
   leftovers of a key that isn't named like an identifier on to similarity, with a higher bar.
   - 1,000 rows are known by `store` and `sku` together, and each has a unique `modified`. Editing 20 quantities, and
     so their stamps, gives "20 removed, 20 added, 0 edited".
   - In a dump of users and orders, `user_id` repeats among the orders, so the users are keyed by `email`. A user
     with a new address is removed and added. With the orders table empty, it's one edit.
   - One repeated `id` among 1,000 records does the same.

### Seen and left
- `--changes` refuses a pipe such as `>(gzip)`, with exit code 2 and a clear message.
- If records have both `id` and `x:id`, the report's line `key r/a by @id` is refused as a `--key`, since a bare `@id`
  finds both.
- A document that declares `encoding="utf8"`, with no hyphen, is called "not well-formed" at its first accented letter.

## 2027-01-07: review after `--key` and `--ignore`
I read the code and its claims, and ran the built program. On 4,000 random pairs, `--ignore` gave the same
answer as taking the fields out beforehand, with and without `--key`, and every list replayed. Another 4,000
moved and edited records under named keys, and all came out right. I also tried malformed options, namespaces,
mixed text, renamed parents, row numbers, 500 keys and ignores at once, 100,000 levels, 5 million elements, links,
pipes, a cut file and a full disk. No run panicked or overwrote an export. Both bugs are in choosing a key, and
neither needs an option.

### Bugs, worst first
Both are fixed, and the commits have their causes.
1. **A row number beats a real id, and deleted rows are hidden as edits.** Each export has 1,000 records like
   `<c row="1"><customer_id>0</customer_id><name>N0</name><city>C0</city></c>`, with `row` counting from 1, and
   50 cities. The last five customers are deleted, and customers 2000 to 2004 are appended.
   - The right answer is 5 removed and 5 added, as `--key 'r/c by customer_id'` gives. `customer_id` is unique, and
     pairs all 995 that stayed. The deleted and the new share nothing but a place in the file.
   - It said `key r/c by @row` and "0 removed, 0 added, 15 edited", so the owner would conclude that nothing was lost.
   - The deleted rows needn't be last. With just `row`, `customer_id` and `<status>active</status>`, deleting
     customers 0 to 9 and appending 1000 to 1009 gave "0 removed, 0 added, 1000 edited", one for each `customer_id`.
     With the column named `id`, it gives 10 removed, 10 added, and the 990 new row numbers.
   - Oracle's `<ROW num="1"><EMPNO>` goes wrong as the first case does. NOTES.md's rule for which key wins allows
     these answers, so it has to change too.
2. **If the records' parent has another name in NEW, the wrong key is chosen and the wrong record is removed.**

       <jan><p row="1" sku="A" site="X"/><p row="2" sku="B" site="Y"/><p row="3" sku="A" site="Z"/><p row="4" sku="C" site="X"/></jan>
       <feb><p row="1" sku="B" site="Y"/><p row="2" sku="A" site="Z"/><p row="3" sku="C" site="X"/></feb>

   - The right answer is that A at X is removed, and the root's name and three row numbers are edited. With both
     roots named `jan`, it finds just those records. By NOTES.md, a new name for the root is an edit, and `row` is no
     key if its pairs mostly disagree.
   - It keyed by `@row`, though every pair disagrees on both other values. It said that C at X was removed, which is
     still there, and edited every `sku` and `site`. With 1,000 records that's 1,999 edits.
   - A plain value can win too. Under `<jan>` and then `<feb>`, `<p qty="5"><mail>ann</mail><tel>1</tel></p>` and
     `<p qty="6"><mail>bob</mail><tel>2</tel></p>` each have their quantity raised by 1. That's two edits and the
     root's name. It keyed by `@qty`, removed ann, added bob, and edited bob into ann.
   - It needn't be the root. If `<in>` is emptied of three records with `row` 1 to 3, and `<out>`, which was empty,
     gets three unrelated ones, and only `row` is unique, it says "0 removed, 0 added, 6 edited, 3 moved".

### For the owner to decide
The owner has since settled these as the program has them, and README.md gives them as rules or limits.

Each of these was seen, and follows the rules as they're written.
1. **A value that's unique by chance can hide a deleted row.** Rows have `customer_id`, `name`, `city` and `age`.
   Beside Ann, who is 41, customer 2, Bob of Rome, is replaced by customer 3, Cy of Lima. Both are 30. That gives
   `key r/row by age` and three edits. The alternative, which I'd choose, is that a pair which agrees on nothing
   else doesn't count in a key's favor.
2. **`--ignore` can hide white space outside the ignored fields,** against rule 15. With `--ignore 'v/@space'`,
   `<v xml:space="preserve">` going from one line break to two gives `only ignored fields differ`, though no
   ignored field does. So does losing the space in `<p><b>a</b> <s>1</s>&#10;<b>c</b></p>` with `--ignore p/s`.
   Both are edits without `--ignore`. The alternative is to tell indentation before the fields are taken out.
3. **An ignored attribute can still change the report,** against rule 16, if another `--ignore` tests it. With
   `c/n[@t="x"]` and `n/@t` both ignored, changing only `t` from `x` to `y` reports `n` as added. The alternative is
   that a test doesn't see an ignored attribute, but then the first `--ignore` would find nothing.
4. **A new stamp alone exits with 1,** so a nightly script can't tell it from a real change by the exit code. This is
   the first open question in NOTES.md.

### Seen and left
- A million elements (17.5 MB) took 17 s and 1.3 GB on this machine, where README.md says about 11 s. With `--ignore`
  they took 17 s and 1.6 GB, and five million took 84 s and 7.9 GB.

## 2027-01-06: independent review
I read the code and its claims, and ran the built program on dumps of several tables, 3,000 random
rearrangements, odd names, encodings and DTDs, very long values, and long, deep and lopsided trees. I also
tried pipes, a full disk, damaged change lists, and each open question in NOTES.md. No run panicked, wrote a
list that didn't replay, or overwrote an export.

### Bugs, worst first
All are fixed, and the commits have their causes.
1. **A deleted row was hidden as a move to another table.** Of products 0 to 999 the first 100 are deleted,
   and users 50 to 69 are inserted. That's 100 removed and 20 added. It said "80 removed, 0 added, 40 edited,
   20 moved".
2. **Rearranged records came out as changes.** `<p x="0" y="2"/><p x="1" y="0"/>` go from `<a>` to `<b>`, and
   `<p x="2" y="2"/>` from `<b>` to `<c>`. By rule 4 that's three moves. It gave a removal, an addition, an
   edit and a move.
3. **A key's name was misread if the record's name began it.** `<i id="1" a="x" b="x"/>` is replaced by the
   same with `id="3"`. As with `<p>`, that's a removal and an addition. It gave an edit of the id.
   `<sku sku>`, `<row row>` and `<p pos>` were misread too.
4. **A long attribute took minutes.** 40 MB in one attribute took 133 s. It now takes 0.6 s.
5. **Merging many groups with no key took quadratic time.** 100,000 groups took 25 s, and now take 4 s.

### For the owner to decide
The owner has since had 1 and 5 changed, and the message below mended. README.md gives the rest as limits.

Each of these was seen, and follows the rules as they're written. The first four can hide a deleted row.
1. **Typed columns.** In rows with no key, written `<field name="city" type="text">`, deleting Bob of Rome and
   inserting Cy of Lima gives two edits. A field's other attributes count, and the types are half of the
   values. The alternative, which I'd choose, is to ignore an attribute that's the same all down its column.
2. **Tables whose ids don't overlap.** With users 1 and 2 and orders 3 to 5, deleting order 3 and inserting
   user 3 is still a move, since no id repeats. The alternative is to ask every moved record to keep most of
   its values, which would lose a record that's both moved and rewritten.
3. **One column.** In a short dump whose rows have only `<field name="mail">`, deleting bob and inserting cy
   is one edit. With `<mail>` it's a removal and an addition. The alternative is to make it a named field.
4. **Two tags in one row** make Bob and Cy one edited row too, since the dump then has no named fields. You
   settled that limit, and this is what it costs.
5. **Other spellings of a column.** With `<field name="timeout" val="1"/>` or `<field key="timeout"
   value="1"/>`, the value can become the key, and changing it is then a removal and an addition. The
   alternative, which I'd choose, is to widen rule 9.
6. **Ids that are only unique among siblings.** `<p id="0" y="4"/>` goes from `<a>` to `<b>`, and
   `<p id="0" y="0"/>` from `<c>` to `<a>`. That gives an edit, a removal and an addition. The alternative is
   two moves, but then two orders that trade a quantity would show moves in place of edits.
7. **Unchanged elements that aren't followed.** If `<g id="a"><i>x</i><i>x</i></g>` gets another id, its lines
   are removed and added with it. So are lines with no copy whose ids count from 1 in each group. And an
   `<i>x</i>` that has a copy but never a sibling `<i>` is removed and added when it changes parent. The
   alternative is moves, some of which would be chance.
8. **Shared words.** With no key, Ann Lee of New York becoming Anne Lee of New York City is a removal and an
   addition. The alternative is two edits, which takes a looser rule 10.

### Seen and left
- A document is refused for an undefined entity that's only in a declaration which the parser skips, such as
  a second one of the same name. The message wrongly says that it's in an attribute.
- 20,000 kinds of record with one name, each with a key of its own, take 21 s.
