#!/usr/bin/env python3
# Runs `held` in the built program, $PROGRAM, with a million resources held at once.
from harness import main_with, toosoon

million = 1_000_000


# Each takes a second or two, and would take hours if its time were quadratic.
def expect_held(name, body, inputs, lines):
    held = toosoon(name, "held", main_with(body), inputs, timeout=60)
    assert held.code == 0, held.stderr
    assert held.stdout.splitlines() == lines, held.stdout[:200]


def expect_million(name, body, step, line):
    first = f"input 1: {million} held at step {step} (line {line})"
    expect_held(name, body, f"{million}", [first, f"  {million} of a, opened on line 4"])


start, again = "n = input;label more;f = open a", "n = sub n 1;if n more"
expect_million("pinned", f"{start};pin f;{again}", 3 * million, 6)
expect_million(
    "tied-list", f"{start};set f next t;tie f;t = handle f;{again};use t", 5 * million - 2, 5
)

expect_held(
    "deep-calls",
    "n = input;call down n;end;"
    "func down n;f = open a;n = sub n 1;if n more;jump out;label more;call down n;label out;keep f",
    f"{million}",
    [f"input 1: {million} held at step {4 * million} (line 7)", f"  {million} of a, opened on line 6"],
)

expect_held(
    "many-opens",
    "f = open a;pin f;" * million + "return",
    "0",
    [f"input 1: {million} held at step {million + 1} (line {2 * million + 2})"]
    + [f"  1 of a, opened on line {2 * i + 2}" for i in range(million)],
)

# An input costs only what it runs, however long the program is.
expect_held(
    "many-inputs",
    "return;" + "f = open a;" * 100_000 + "return",
    "0\n" * 100_000,
    [f"input {i + 1}: none held" for i in range(100_000)],
)
