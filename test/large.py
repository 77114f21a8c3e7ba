#!/usr/bin/env python3
"""Runs the built program on large and awkward documents, whose differences are known."""
import random

from known_totals import RECORDS, check, export

rng = random.Random(1)


def shuffled(items):
    return rng.sample(items, len(items))


def person(number, row, city="York"):
    return (
        f'<person row="{row}"><mail>p{number}@example.org</mail><name>N{number // 2}</name>'
        f"<age>{number % 70}</age><city>{city}</city></person>"
    )


def cell(number, stamp):
    return f'<cell x="{number // 300}" y="{number % 300}" at="{stamp}"/>'


def dump_row(**columns):
    fields = (f'<field name="{name}">{value}</field>' for name, value in columns.items())
    return f"<row>{''.join(fields)}</row>"


def value_row(**columns):
    fields = (f'<field name="{name}" value="{value}"/>' for name, value in columns.items())
    return f"<row>{''.join(fields)}</row>"


def two_tables(row, ids, raised):
    customers = (row(customer_id=n, name=f"N{n}", city=f"C{n % 50}") for n in ids)
    orders = (
        row(order_id=n, customer_id=n // 2, total=n % 97 + (1000 if n in raised else 0)) for n in ids
    )
    return export(
        f'<table name="{name}">{"".join(rows)}</table>'
        for name, rows in [("customers", customers), ("orders", orders)]
    )


# Every row number changes, 10 people leave, 10 arrive and 5 change their city.
numbers = list(range(RECORDS))
check(
    "keyed",
    export(person(n, n) for n in numbers),
    export(
        person(n + 10, RECORDS + row, "Hull" if n < 5 else "York")
        for row, n in enumerate(shuffled(numbers))
    ),
    f"10 removed, 10 added, {RECORDS - 10 + 5} edited,",
)
check(
    "no key",
    export(cell(n, "noon") for n in numbers),
    export(cell(n, "night") for n in shuffled(numbers)),
    f"0 removed, 0 added, {RECORDS} edited,",
)

# Every tenth row takes the next one's quantity, and that one takes a new quantity.
check(
    "dump",
    export(dump_row(id=n, qty=n, unit="ea") for n in numbers),
    export(
        dump_row(id=n, qty={0: n + 1, 1: -n}.get(n % 10, n), unit="ea") for n in shuffled(numbers)
    ),
    f"0 removed, 0 added, {sum(n % 10 < 2 for n in numbers)} edited,",
)

# No column is the key of both tables. In each, 10 rows leave and 10 arrive, and 200 totals change.
half = RECORDS // 2
for row in dump_row, value_row:
    check(
        f"two tables of {row.__name__}",
        two_tables(row, range(half), raised=[]),
        two_tables(row, range(10, half + 10), raised=range(100, 300)),
        "20 removed, 20 added, 200 edited, 0 moved",
    )


def spelled_row(form, number, is_raised=False):
    columns = {"who": number // 2, "city": (number + 1) // 2, "qty": number % 7 + 10 * is_raised}
    return f"<row>{''.join(form.format(*column) for column in columns.items())}</row>"


# Of 1,000 rows with no key, 10 leave, 10 arrive and 50 are edited.
for form in [
    "<{0}>{1}</{0}>",
    '<{0} type="text">{1}</{0}>',
    '<field name="{}" type="text">{}</field>',
    '<field name="{}" val="{}"/>',
    '<field name="{}" content="{}"/>',
    '<field key="{}" value="{}"/>',
    '<field k="{}" v="{}" type="text"/>',
]:
    check(
        form,
        export(spelled_row(form, n) for n in range(1000)),
        export(spelled_row(form, n, is_raised=100 <= n < 150) for n in range(10, 1010)),
        "10 removed, 10 added, 50 edited, 0 moved",
    )

deep = "<a><a/>" * RECORDS + "{}" + "</a>" * RECORDS
check("deep", deep.format("x"), deep.format("y"), "0 removed, 0 added, 1 edited, 0 moved")

fields = "".join(f"<f{n}>{{0}}{n}</f{n}>" for n in numbers)
first, second = (f"<row>{fields.format(letter)}</row>" for letter in "ab")
check("wide", export([first, second]), export([second, first]), "0 removed, 0 added, 0 edited, 1 moved")

first, second = (dump_row(**{f"f{n}": f"{letter}{n}" for n in numbers}) for letter in "ab")
check("wide dump", export([first, second]), export([second, first]), "0 removed, 0 added, 0 edited, 1 moved")

# A file that's embedded in an export makes one very long token, unless it's text.
blob = "x" * 2000 * RECORDS
for name, form in [("attribute", '<part data="{}"/>'), ("comment", "<part><!--{}--></part>")]:
    check(f"long {name}", export([form.format(blob)]), export([]), "1 removed, 0 added, 0 edited")

# Many groups with no key are merged, so each of them is compared with one very large record.
items = [f"<item>{n}</item>" for n in range(10 * RECORDS)]
check(
    "merged groups",
    export(f"<group>{item}<item/></group>" for item in items),
    export([f"<group>{''.join(items)}</group>"]),
    f"{len(items)} removed, 1 added, 0 edited, {len(items)} moved",
)


def stock(numbers, raised=()):
    rows = (
        f'<row sku="S{n // 20}" site="W{n % 20}" qty="{n * 7 % 50 + (n in raised)}"/>' for n in numbers
    )
    return export([f"<table><name>stock</name><year>1</year>{''.join(rows)}</table>"])


# The rows are known by sku and site. Five leave, and nearly all the rest are edited, so there are
# many paths through one large table that has a key of its own.
rows = range(5 * RECORDS)
check(
    "given keys",
    stock(rows),
    stock((n for n in rows if n % RECORDS), raised=rows[10:]),
    f"5 removed, 0 added, {len(rows) - 14} edited, 0 moved",
    keys=["table/row by @sku + @site", "export/table by name + year"],
)


def answer(values):
    return "<p " + " ".join(f'q{n}="{value}"' for n, value in enumerate(values)) + "/>"


# No value is rare. The first tenth of the answers are deleted, and the rest are edited and reversed.
answers = [[rng.randrange(5) for _ in range(20)] for _ in numbers]
kept = answers[RECORDS // 10 :]
check(
    "survey",
    export(answer(values) for values in answers),
    export(answer([(values[0] + 1) % 5] + values[1:]) for values in reversed(kept)),
    f"{RECORDS // 10} removed, 0 added, {len(kept)} edited, {len(kept) - 1} moved",
)

# Each record is one value, so all of them differ in just one. Only its words tell them apart.
notes = [[f"w{rng.randrange(1000)}" for _ in range(12)] for _ in numbers]
check(
    "notes",
    export(f"<p>on {' '.join(words)}</p>" for words in notes),
    export(f"<p>on {' '.join(words[1:])} w0</p>" for words in reversed(notes)),
    f"0 removed, 0 added, {RECORDS} edited, {RECORDS - 1} moved",
)
