"""Helpers for the scripts that check a large report's totals, and replay its change list."""
import os
import subprocess
import time
from pathlib import Path

RECORDS = int(os.environ.get("RECORDS", 20_000))


def run(*args):
    # Each run takes seconds. The limit is for work that grows with the square of the input.
    command = [os.environ["PROGRAM"], *args]
    return subprocess.run(command, capture_output=True, text=True, timeout=60 * RECORDS / 20_000)


def check(name, old, new, totals, keys=(), ignores=()):
    Path("old").write_text(old)
    Path("new").write_text(new)
    start = time.monotonic()
    options = [f"--key={key}" for key in keys] + [f"--ignore={field}" for field in ignores]
    diff = run("diff", "old", "new", "--changes", "list", *options)
    print(f"{name}: {len(old) / 1e6:.1f} MB in {time.monotonic() - start:.1f}s", flush=True)
    assert diff.returncode == 1, diff.stderr
    last_line = diff.stdout.splitlines()[-1]
    assert last_line.startswith(totals), last_line
    assert run("replay", "old", "list", "new").returncode == 0


def export(records):
    return "<export>\n" + "\n".join(records) + "\n</export>"
