#!/usr/bin/env python3
# Runs the built program, $PROGRAM, on long programs of random shapes. Few things are live at once
# in any of them, so each takes under a second, where quadratic time would take minutes.
import random

from harness import main_with, repeat, toosoon

many = 50_000


def expect_quick(name, body):
    checked = toosoon(name, "check", main_with(body), timeout=30)
    assert checked.code in (0, 1), checked.stderr
    assert checked.stdout.endswith(", in 3 runs\n" if checked.code else ", in 1 run\n")


# Repeats a few records, most of which a branch could skip.
def long_text(rng):
    sources = [
        "h = handle f",
        "t{i} = handle f;h = copy t{i}",
        "w{i} = open a;h = handle w{i}",
        "f = open a;h = handle f",
    ]
    others = ["use h", "use g", "g = copy h", "h = copy g", "keep f", "call raw h", "if 0 top"]
    records = [rng.choice(sources)] + rng.sample(others, rng.randrange(3))
    rng.shuffle(records)
    block = ";".join(
        f"if 0 l{k}_{{i}};{record};label l{k}_{{i}}" if rng.random() < 0.8 else record
        for k, record in enumerate(records)
    )
    ending = rng.choice(["use h", "use h;keep f", "keep h"])
    blocks = repeat(many, block)
    start = "f = open a;h = handle f;g = copy h;label top"
    return f"{block} ... {ending}", f"{start};{blocks};{ending};end;func raw h;use h"


# Builds a list that leads to the wrapper, and walks it recursively. The wrapper is dead by the time
# that the handle is used, so each use has to look for a variable that could have kept it.
def deep_walk(rng):
    holding = rng.choice(["set node file f", "set node file f;f = copy 0"])
    linking = rng.choice(
        [
            "set node next list;list = copy node",
            "set node next list;set list back node;list = copy node",
            "set last next node;last = copy node",
        ]
    )
    descent = rng.choice(
        [
            "rest = get node next;call walk rest h;rest = copy 0",
            "node = get node next;node = call walk node h",
            "rest = get node next;node = get node file;node = call walk rest h",
            "f = get node file;node = get node next;f = call walk node h",
        ]
    )
    use = rng.choice(["use h", "call raw h", "node = call raw h"])
    return (
        f"{holding} ... {linking} ... {descent};{use}",
        "list = call build;h = get list fd;call walk list h;end;func raw h;use h;end;"
        f"func build;f = open a;h = handle f;list = new;last = copy list;n = copy {4 * many};"
        f"label more;node = new;{holding};{linking};n = sub n 1;if n more;"
        "set list fd h;return list;end;"
        f"func walk node h;if node deeper;return;label deeper;{descent};{use}",
    )


# Makes many objects that are dead by the time of many failures, but that a fix will keep alive.
def kept_by_fix(rng):
    making, ending = rng.choice(
        [
            ("g = open a;g = handle g;use g", "keep n"),
            ("g = open a;set g next list;list = copy g;k = handle g", "use k"),
            ("g = open a;k = handle g;o = new;set o next list;set g all o;list = copy o", "use k"),
        ]
    )
    failing = rng.choice(["use h", "call raw h", "f = open b;h = handle f;use h"])
    return (
        f"{making} ... {failing} ... {ending}",
        f"n = copy {10 * many};label more;{making};n = sub n 1;if n more;f = open b;h = handle f;"
        + f"{failing};" * many
        + f"{ending};end;func raw h;use h",
    )


# The search can't stop at a marked line, so it goes as far as each handle does.
def marked_text(rng):
    name, body = long_text(rng)
    return f"marked: {name}", body.replace(";", " # safe;")


for shape, count in [(long_text, 20), (marked_text, 8), (deep_walk, 20), (kept_by_fix, 6)]:
    for seed in range(count):
        expect_quick(*shape(random.Random(seed)))
