#!/usr/bin/env python3
"""Runs the built program with --ignore on large documents, whose differences are known."""
from known_totals import RECORDS, check, export


def stamped(stamp, raised=()):
    return export(
        f'<c id="{n}"><v>{n + (n in raised)}</v><exported>{stamp}</exported></c>' for n in range(RECORDS)
    )


# Every stamp changes, and 20 records are edited.
check(
    "ignored stamps",
    stamped("Mon"),
    stamped("Tue", raised=range(20)),
    "0 removed, 0 added, 20 edited, 0 moved",
    ignores=["c/exported"],
)

# What's ignored is very deep, or is a long run of siblings whose text has to be joined.
deep = "<a><a/>" * RECORDS + "{}" + "</a>" * RECORDS
for name, form in ("deep", deep), ("run", "<a>{0}</a>and " * 10 * RECORDS):
    check(
        f"ignored {name}",
        export([form.format("x"), "<v>1</v>"]),
        export([form.format("y"), "<v>2</v>"]),
        "0 removed, 0 added, 1 edited, 0 moved",
        ignores=["export/a"],
    )
