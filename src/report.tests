import ./answers { report_of }
import ./samples { Sample, named_table, rows_of, table_of, text_form, tree_of, value_form }

expect report_of(`<r b="2" a="1"/>`, `<r a="1" b="2"/>`) == "no differences\n"

test "documents that differ get a line that says how" (first: List<Sample>, second: List<Sample>) {
  (before, after) = (tree_of(first), tree_of(second))
  text = report(Comparison(before, after))
  if before == after {
    expect text == "no differences\n"
    return
  }

  counts = ["removed", "added", "edited", "moved"].map(
    word => (text.lines().count(line => line.starts_with(word)), word)
  )
  expect counts.any(count => count.0 > 0)
  expect text.lines().last() == counts.map(count => "{count.0} {count.1}").join(", ")
}

test "each sort of change has its section" {
  before = `<r><p id="1"><n>a</n></p><p id="2"/><p id="3" x="1"/><p id="4"><n>d</n></p></r>`
  after = `<r><p id="2"/><p id="3" y=""/><p id="1"><n>b</n></p><p id="5"><n>e</n></p></r>`
  expect report_of(before, after) == """
    key      r/p by @id
    removed  /r/p[@id="4"]: @id="4" n="d"
    added    /r/p[@id="5"]: @id="5" n="e"
    edited   /r/p[@id="3"]/@x: "1" -> (none)
    edited   /r/p[@id="3"]/@y: (none) -> ""
    edited   /r/p[@id="1"]/n: "a" -> "b"
    moved    /r/p[@id="1"]: now after p[@id="3"]
    1 removed, 1 added, 3 edited, 1 moved

    """
}

test "a new name for the root, and text between elements, are edits" {
  expect report_of("<r><b/>x</r>", "<s><b/>y</s>") == """
    edited   /r/name(): "r" -> "s"
    edited   /r/b/tail(): "x" -> "y"
    0 removed, 0 added, 2 edited, 0 moved

    """
}

test "a document can't break a line or steer the terminal" {
  expect report_of("<r>a</r>", "<r>&#10;&#x9b;&#x202e;</r>").lines()[0]
    == `edited   /r: "a" -> "\n\u009b\u202e"`

  expect report_of("<r><a/></r>", "<r><a/><a xmlns='x&#10;y'/></r>").lines()[0]
    == `added    /r/{x\u000ay}a`
}

test "a move names the new parent, and isn't counted in what was removed or added" {
  before = `<r><a><p id="1"/><p id="2"/></a></r>`
  expect report_of(before, `<r><b><c/><p id="1"/></b></r>`) == """
    key      a/p by @id
    key      b/p by @id
    removed  /r/a: p@id="2"
    added    /r/b: c
    moved    /r/a/p[@id="1"]: now after c in /r/b
    1 removed, 1 added, 0 edited, 1 moved

    """
}

test "rows whose named ids differ are different, however alike" {
  before = table_of(["id=1 qty=5 unit=ea", "id=2 qty=5 unit=ea"])
  expect report_of(before, table_of(["id=2 qty=5 unit=ea", "id=3 qty=5 unit=ea"])) == """
    key      t/row by field[@name="id"]
    key      row/field by @name
    removed  /t/row[field[@name="id"]="1"]: field@name="id" field="1" field@name="qty" field="5" field@name="unit" field="ea"
    added    /t/row[field[@name="id"]="3"]: field@name="id" field="3" field@name="qty" field="5" field@name="unit" field="ea"
    1 removed, 1 added, 0 edited, 0 moved

    """
}

test "a named id that repeats isn't the key" {
  before = table_of(["id=1 mail=a qty=5", "id=2 mail=b qty=5"])
  expect report_of(before, table_of(["id=1 mail=a qty=5", "id=1 mail=b qty=5"])) == """
    key      t/row by field[@name="mail"]
    key      row/field by @name
    edited   /t/row[field[@name="mail"]="b"]/field[@name="id"]: "2" -> "1"
    0 removed, 0 added, 1 edited, 0 moved

    """
}

fn shop(second_customer: Str, second_total: Int) -> Text {
  customers = rows_of(["customer_id=1 name=Ann city=Oslo", second_customer])
  orders = rows_of([
    "order_id=10 customer_id=1 total=30",
    "order_id=11 customer_id=1 total={second_total}",
  ])
  "<db><table name='customers'>{customers}</table><table name='orders'>{orders}</table></db>"
}

test "a deleted row and an inserted one aren't one edited row, though no column is the key" {
  before = shop("customer_id=2 name=Bob city=Rome", 45)
  expect report_of(before, shop("customer_id=3 name=Cy city=Lima", 50)) == """
    key      db/table by @name
    key      row/field by @name
    removed  /db/table[@name="customers"]/row[2]: field@name="customer_id" field="2" field@name="name" field="Bob" field@name="city" field="Rome"
    added    /db/table[@name="customers"]/row[2]: field@name="customer_id" field="3" field@name="name" field="Cy" field@name="city" field="Lima"
    edited   /db/table[@name="orders"]/row[2]/field[@name="total"]: "45" -> "50"
    1 removed, 1 added, 1 edited, 0 moved

    """
}

fn ending_in(last: Str, form: Str = text_form) -> Text {
  table_of(["order=1 sku=A qty=5", "order=1 sku=B qty=5", last], form)
}

test "the names of a row's fields aren't values that it shares" {
  expect report_of(ending_in("order=2 sku=A qty=7"), ending_in("order=3 sku=C qty=9")) == """
    key      row/field by @name
    removed  /t/row[3]: field@name="order" field="2" field@name="sku" field="A" field@name="qty" field="7"
    added    /t/row[3]: field@name="order" field="3" field@name="sku" field="C" field@name="qty" field="9"
    1 removed, 1 added, 0 edited, 0 moved

    """
}

test "rows that share half of their named fields are one edited row" {
  before = table_of([
    "order=1 sku=A qty=5 bin=x",
    "order=1 sku=B qty=5 bin=x",
    "order=2 sku=A qty=7 bin=y",
  ])
  expect report_of(before, before.replace(">7<", ">9<").replace(">y<", ">z<")) == """
    key      row/field by @name
    edited   /t/row[3]/field[@name="qty"]: "7" -> "9"
    edited   /t/row[3]/field[@name="bin"]: "y" -> "z"
    0 removed, 0 added, 2 edited, 0 moved

    """
}

test "equal values under different names aren't shared" {
  others = rows_of(["from=A to=B", "from=A to=C", "from=D to=C"])
  (before, after) = (rows_of(["from=E to=F"]), rows_of(["from=F to=E"]))
  expect report_of("<t>{others}{before}</t>", "<t>{others}{after}</t>") == """
    key      row/field by @name
    removed  /t/row[4]: field@name="from" field="E" field@name="to" field="F"
    added    /t/row[4]: field@name="from" field="F" field@name="to" field="E"
    1 removed, 1 added, 0 edited, 0 moved

    """
}

test "a value that a removed row and an added one share is no move, though they have no key" {
  expect report_of(ending_in("order=2 sku=A qty=7"), ending_in("order=3 sku=C qty=7")) == """
    key      row/field by @name
    removed  /t/row[3]: field@name="order" field="2" field@name="sku" field="A" field@name="qty" field="7"
    added    /t/row[3]: field@name="order" field="3" field@name="sku" field="C" field@name="qty" field="7"
    1 removed, 1 added, 0 edited, 0 moved

    """
}

test "columns that are written with @value are keyed by @name" {
  before = table_of(
    [
      "host=alpha port=80 user=ann timeout=5",
      "host=beta port=81 user=bob timeout=6",
      "host=gamma port=82 user=cy timeout=7",
    ],
    value_form,
  )
  expect report_of(before, before.replace("'6'", "'60'")) == """
    key      row/field by @name
    edited   /t/row[2]/field[@name="timeout"]/@value: "6" -> "60"
    0 removed, 0 added, 1 edited, 0 moved

    """
}

test "a named field's @value counts for its row's similarity" {
  after =
    table_of(["order=1 sku=A qty=5", "order=1 sku=B qty=6", "order=3 sku=C qty=9"], value_form)
  expect report_of(ending_in("order=2 sku=A qty=7", value_form), after) == """
    key      row/field by @name
    removed  /t/row[3]: field@name="order" field@value="2" field@name="sku" field@value="A" field@name="qty" field@value="7"
    added    /t/row[3]: field@name="order" field@value="3" field@name="sku" field@value="C" field@name="qty" field@value="9"
    edited   /t/row[2]/field[@name="qty"]/@value: "5" -> "6"
    1 removed, 1 added, 1 edited, 0 moved

    """
}

fn bob_replaced_by_cy(form: Str) -> Text {
  before = table_of(
    ["who=Ann city=Oslo", "who=Ann city=Bern", "who=Di city=Oslo", "who=Bob city=Rome"],
    form,
  )
  report_of(before, before.replace("Bob", "Cy").replace("Rome", "Lima"))
}

test "the types of a row's named fields aren't values that it shares" {
  expect bob_replaced_by_cy("<field name='N' type='text'>V</field>") == """
    key      row/field by @name
    removed  /t/row[4]: field@name="who" field@type="text" field="Bob" field@name="city" field@type="text" field="Rome"
    added    /t/row[4]: field@name="who" field@type="text" field="Cy" field@name="city" field@type="text" field="Lima"
    1 removed, 1 added, 0 edited, 0 moved

    """
}

test "the types of a row's plain children aren't values that it shares" {
  expect bob_replaced_by_cy("<N type='text'>V</N>") == """
    removed  /t/row[4]: who@type="text" who="Bob" city@type="text" city="Rome"
    added    /t/row[4]: who@type="text" who="Cy" city@type="text" city="Lima"
    1 removed, 1 added, 0 edited, 0 moved

    """
}

test "an attribute that varies down its column is a value that rows share" {
  before = table_of(
    [
      "who=Ann city=Oslo fee=5",
      "who=Ann city=Bern fee=5",
      "who=Di city=Oslo fee=6",
      "who=Bob city=Rome fee=7",
    ],
    "<field name='N' type='text'>V</field>",
  )
    .replace("'fee' type='text'", "'fee' type='int' unit='EUR'")
    .replace("EUR'>7", "USD'>7")
  expect report_of(before, before.replace("Rome", "Lima").replace("7", "9")) == """
    key      row/field by @name
    edited   /t/row[4]/field[@name="city"]: "Rome" -> "Lima"
    edited   /t/row[4]/field[@name="fee"]: "7" -> "9"
    0 removed, 0 added, 2 edited, 0 moved

    """
}

test "columns that are written with @val are keyed by @name" {
  before = table_of(
    ["host=alpha port=80 timeout=5", "host=beta port=81 timeout=6", "host=gamma port=82 timeout=7"],
    "<field name='N' val='V'/>",
  )
    .replace("row>", "server>")
    .replace("t>", "r>")
  expect report_of(before, before.replace("'6'", "'60'")) == """
    key      server/field by @name
    edited   /r/server[2]/field[@name="timeout"]/@val: "6" -> "60"
    0 removed, 0 added, 1 edited, 0 moved

    """
}

test "columns that are written with @k and @v are named fields" {
  before = table_of(
    ["who=Ann city=Oslo qty=5", "who=Di city=Bern qty=6", "who=Bob city=Rome qty=7"],
    "<tag k='N' v='V'/>",
  )
  after = before.replace("6", "8").replace("Bob", "Cy").replace("Rome", "Lima")
  expect report_of(before, after) == """
    key      row/tag by @k
    removed  /t/row[3]: tag@k="who" tag@v="Bob" tag@k="city" tag@v="Rome" tag@k="qty" tag@v="7"
    added    /t/row[3]: tag@k="who" tag@v="Cy" tag@k="city" tag@v="Lima" tag@k="qty" tag@v="7"
    edited   /t/row[2]/tag[@k="qty"]/@v: "6" -> "8"
    1 removed, 1 added, 1 edited, 0 moved

    """
}

test "records whose @key never comes back aren't named fields" {
  (first, kept) = ("<g><item key='a'>A</item><item key='b'>B</item></g>", "<item key='c'>C</item>")
  before = "<r>{first}<g>{kept}<item key='d'>D</item><item key='e'>E</item></g></r>"
  after = "<r>{first}<g>{kept}<item key='x'>X</item><item key='y'>Y</item></g></r>"
  expect report_of(before, after) == """
    key      g/item by @key
    removed  /r/g[2]: item@key="d" item="D" item@key="e" item="E"
    added    /r/g[2]: item@key="x" item="X" item@key="y" item="Y"
    moved    /r/g[2]/item[@key="c"]: now first in /r/g[2]
    1 removed, 1 added, 0 edited, 1 moved

    """
}

test "given keys head the key lines, and one with a test beats one with none" {
  before = named_table("users", value_form, ["id=1 who=Ann", "id=2 who=Bob"])
    + named_table("stock", value_form, ["sku=A site=N qty=10", "sku=A site=S qty=20"])
  after = named_table("users", value_form, ["id=1 who=Ann", "id=2 who=Rob"])
    + named_table("stock", value_form, ["sku=A site=N qty=20", "sku=A site=S qty=10"])
  keys: List<Str> = [
    `table/row by field[@name="id"]/@value`,
    `table[@name="stock"]/row by field[@name="sku"]/@value + field[@name="site"]/@value`,
  ]
  expect report_of("<db>{before}</db>", "<db>{after}</db>", keys) == """
    key      table/row by field[@name="id"]/@value
    key      table[@name="stock"]/row by field[@name="sku"]/@value + field[@name="site"]/@value
    key      db/table by @name
    key      row/field by @name
    edited   /db/table[@name="users"]/row[field[@name="id"]/@value="2"]/field[@name="who"]/@value: "Bob" -> "Rob"
    edited   /db/table[@name="stock"]/row[field[@name="sku"]/@value="A"][field[@name="site"]/@value="N"]/field[@name="qty"]/@value: "10" -> "20"
    edited   /db/table[@name="stock"]/row[field[@name="sku"]/@value="A"][field[@name="site"]/@value="S"]/field[@name="qty"]/@value: "20" -> "10"
    0 removed, 0 added, 3 edited, 0 moved

    """
}

test "a bare name matches in a namespace, and a missing part is a value of its own" {
  before = `<deps xmlns="urn:pom"><dep><artifact>core</artifact><version>1</version></dep>`
    + "<dep><artifact>core</artifact><classifier>tests</classifier><version>2</version></dep></deps>"
  prefixed = before.replace("<", "<m:").replace("<m:/", "</m:").replace("xmlns", "xmlns:m")
  after = prefixed.replace(">2<", ">3<").replace(">1<", ">2<")
  expect report_of(before, after, ["deps/dep by artifact + classifier"]) == """
    key      deps/dep by artifact + classifier
    edited   /deps/dep[artifact="core"][not(classifier)]/version: "1" -> "2"
    edited   /deps/dep[artifact="core"][classifier="tests"]/version: "2" -> "3"
    0 removed, 0 added, 2 edited, 0 moved

    """
}

test "a key line is as it was written, and a record with no key has its number" {
  expect report_of(`<r><p a="1"/><p>x</p></r>`, `<r><p a="1"/></r>`, [`{}r/p  by @a+@a`]) == """
    key      \{}r/p  by @a+@a
    removed  /r/p[2]: text()="x"
    1 removed, 0 added, 0 edited, 0 moved

    """
}

fn items_of(store: Int, dept: Int) -> Text {
  ["A", "B", "C"].map(sku => "<item sku='{sku}' sales='{store}{dept}{sku[0] - '@'}'/>").join("")
}

test "an amount doesn't beat the real key where the parents' ids start again" {
  stores = [1, 2, 3].map(store => {
    depts = [1, 2].map(dept => "<dept id='{dept}'>{items_of(store, dept)}</dept>")
    "<store id='{store}'>{depts.join("")}</store>"
  })

  before = "<r>{stores.join("")}</r>"
  expect report_of(before, before.replace("'111'", "'5'")) == """
    key      r/store by @id
    key      store/dept by @id
    key      dept/item by @sku
    edited   /r/store[@id="1"]/dept[@id="1"]/item[@sku="A"]/@sales: "111" -> "5"
    0 removed, 0 added, 1 edited, 0 moved

    """
}

test "a corrected rate is one edit, under days that have no key" {
  days = [1, 2, 3, 4].map(day => {
    rates = [("USD", "1.{1087 + 10 * day}"), ("GBP", "0.84{day + 1}2"), ("CHF", "0.93{day}5")].map(
      ((currency, rate)) => "<Cube currency='{currency}' rate='{rate}'/>"
    )
    "<Cube time='2026-12-0{day}'>{rates.join("")}</Cube>"
  })

  before = "<Cube>{days.join("")}</Cube>"
  expect report_of(before, before.replace("0.8442", "0.8599")) == """
    key      Cube/Cube by @currency
    edited   /Cube/Cube[3]/Cube[@currency="GBP"]/@rate: "0.8442" -> "0.8599"
    0 removed, 0 added, 1 edited, 0 moved

    """
}

// Writes a list whose records are given as in "part=A qty=5", and are numbered from 1 in @row.
fn numbered(root_name: Str, records: [Str]) -> Text {
  var xml = "<{root_name}>"
  for at, record in records {
    xml.add("<p row='{at + 1}' {record.replace("=", "='").replace(" ", "' ")}'/>")
  }

  xml + "</{root_name}>"
}

test "a row number doesn't beat an id that pairs most of the records" {
  people = [(17, "Ann", "Oslo"), (23, "Di", "Oslo"), (31, "Ed", "Rome"), (40, "Bob", "Rome")]
  var before = "<r>"
  for at, (id, name, city) in people {
    values = "<customer_id>{id}</customer_id><name>{name}</name><city>{city}</city>"
    before.add("<c row='{at + 1}'>{values}</c>")
  }

  before.add("</r>")
  expect report_of(before, before.replace("40", "52").replace("Bob", "Cy")) == """
    key      r/c by customer_id
    removed  /r/c[customer_id="40"]: @row="4" customer_id="40" name="Bob" city="Rome"
    added    /r/c[customer_id="52"]: @row="4" customer_id="52" name="Cy" city="Rome"
    1 removed, 1 added, 0 edited, 0 moved

    """
}

test "a row number that's the key names records, but doesn't match them" {
  kept: List<Str> = [
    "part=A site=X qty=5",
    "part=A site=Y qty=6",
    "part=B site=X qty=5",
    "part=B site=Y qty=7",
    "part=C site=X qty=5",
    "part=C site=Y qty=6",
  ]
  before = numbered("r", kept + ["part=D site=Z qty=8", "part=E site=W qty=9"])
  after = numbered("r", kept + ["part=E site=W qty=9", "part=F site=V qty=3"])
    .replace("'A' site='Y' qty='6'", "'A' site='Y' qty='60'")
  expect report_of(before, after) == """
    key      r/p by @row
    removed  /r/p[@row="7"]: @part="D" @qty="8" @row="7" @site="Z"
    added    /r/p[@row="8"]: @part="F" @qty="3" @row="8" @site="V"
    edited   /r/p[@row="2"]/@qty: "6" -> "60"
    edited   /r/p[@row="8"]/@row: "8" -> "7"
    1 removed, 1 added, 2 edited, 0 moved

    """
}

test "a closed ticket is followed, though the shorter section comes first" {
  closed = "<t number='1' title='A' state='done'/><t number='2' title='B' state='done'/>"
  open = "<t number='4' title='D' state='new'/><t number='5' title='D' state='new'/>"
  ticket = "<t number='3' title='C' state='new'/>"
  expect report_of(
    "<r><closed>{closed}</closed><open>{ticket}{open}</open></r>",
    "<r><closed>{closed}{ticket.replace("new", "done")}</closed><open>{open}</open></r>",
  ) == """
    key      closed/t by @number
    key      open/t by @number
    edited   /r/open/t[@number="3"]/@state: "new" -> "done"
    moved    /r/open/t[@number="3"]: now after t[@number="2"] in /r/closed
    0 removed, 0 added, 1 edited, 1 moved

    """
}

test "a new name for the root is just one more edit" {
  rest: List<Str> = ["sku=B site=Y", "sku=A site=Z", "sku=C site=X"]
  expect report_of(numbered("jan", ["sku=A site=X"] + rest), numbered("feb", rest)) == """
    removed  /jan/p[1]: @row="1" @site="X" @sku="A"
    edited   /jan/name(): "jan" -> "feb"
    edited   /jan/p[2]/@row: "2" -> "1"
    edited   /jan/p[3]/@row: "3" -> "2"
    edited   /jan/p[4]/@row: "4" -> "3"
    1 removed, 0 added, 4 edited, 0 moved

    """
}

fn orders(parent: Str, first_qty: Int) -> Text {
  ann = "<p qty='{first_qty}'><mail>ann</mail><tel>1</tel></p>"
  "<{parent}>{ann}<p qty='{first_qty + 1}'><mail>bob</mail><tel>2</tel></p></{parent}>"
}

test "a key has a line for each name of the root" {
  expect report_of(orders("jan", 5), orders("feb", 6)) == """
    key      jan/p by mail
    key      feb/p by mail
    edited   /jan/name(): "jan" -> "feb"
    edited   /jan/p[mail="ann"]/@qty: "5" -> "6"
    edited   /jan/p[mail="bob"]/@qty: "6" -> "7"
    0 removed, 0 added, 3 edited, 0 moved

    """
}

test "a parent's new name doesn't change the key" {
  expect report_of("<r>{orders("jan", 5)}</r>", "<r>{orders("feb", 6)}</r>") == """
    key      jan/p by mail
    key      feb/p by mail
    removed  /r/jan
    added    /r/feb
    edited   /r/jan/p[mail="ann"]/@qty: "5" -> "6"
    edited   /r/jan/p[mail="bob"]/@qty: "6" -> "7"
    moved    /r/jan/p[mail="ann"]: now first in /r/feb
    moved    /r/jan/p[mail="bob"]: now after p[mail="ann"] in /r/feb
    1 removed, 1 added, 2 edited, 2 moved

    """
}
