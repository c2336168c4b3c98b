#!/usr/bin/env python3
# Runs the built program, $PROGRAM, on long programs of random shapes. Few things are live at once
# in any of them, so each takes under a second, where quadratic time would take minutes.
import os
import random
import subprocess

many = 50_000


def expect_quick(name, body):
    with open("shape", "w") as file:
        file.write(f"func main;{body};end;".replace(";", "\n"))

    print(name, flush=True)
    arguments = [os.environ["PROGRAM"], "check", "shape"]
    checked = subprocess.run(arguments, capture_output=True, text=True, timeout=30)
    assert checked.returncode in (0, 1), checked.stderr
    assert checked.stdout.endswith(", in 3 runs\n" if checked.returncode else ", in 1 run\n")


# Repeats a few records, most of which a branch could skip.
def long_text(rng):
    sources = [
        "h = handle f",
        "t{i} = handle f;h = copy t{i}",
        "w{i} = open a;h = handle w{i}",
        "f = open a;h = handle f",
    ]
    others = ["use h", "use g", "g = copy h", "h = copy g", "keep f", "call raw h", "if 0 top"]
    records = [rng.choice(sources)] + rng.sample(others, rng.randrange(3))
    rng.shuffle(records)
    block = ";".join(
        f"if 0 l{k}_{{i}};{record};label l{k}_{{i}}" if rng.random() < 0.8 else record
        for k, record in enumerate(records)
    )
    ending = rng.choice(["use h", "use h;keep f", "keep h"])
    blocks = ";".join(block.format(i=i) for i in range(many))
    start = "f = open a;h = handle f;g = copy h;label top"
    return f"{block} ... {ending}", f"{start};{blocks};{ending};end;func raw h;use h"


for seed in range(20):
    expect_quick(*long_text(random.Random(seed)))
