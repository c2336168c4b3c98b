#!/usr/bin/env python3
# Runs the built program, $PROGRAM, on long programs and long runs. For each, it checks the counts
# of failures, suspects and runs, and that the fixed program has just those suspects left.
from harness import main_with, repeat, toosoon


def loop(name, count, records):
    return f"n = copy {count};label {name};{records};n = sub n 1;if n {name}"


# Each command takes a second or two, and would take many minutes if its time were quadratic.
def expect_failures(name, count, body, left_open=0, marked=0):
    source = main_with(body)
    suspects = f"{left_open} unconfirmed" + (f" ({marked} marked safe)" if marked else "")
    checked = toosoon(name, "check", source, timeout=60)
    assert checked.code == 1, checked.stderr
    assert checked.summary() == f"{count} confirmed and {suspects}, in 3 runs", checked.summary()

    fixed = toosoon(name, "fix", source, timeout=60).stdout
    rechecked = toosoon(f"{name}, once fixed", "check", fixed, timeout=60)
    assert rechecked.code == 0, rechecked.stderr
    assert rechecked.summary() == f"0 confirmed and {suspects}, in 1 run", rechecked.summary()


many = 100_000

expect_failures(
    "branches",
    many,
    repeat(many, "f{i} = open a;h{i} = handle f{i};if 0 l{i};use h{i};label l{i}"),
)

expect_failures(
    "all-live-at-once",
    many // 4,
    ";".join(
        repeat(many // 4, part) for part in ["f{i} = open a", "h{i} = handle f{i}", "use h{i}"]
    ),
)

expect_failures(
    "functions",
    many,
    repeat(many, "f = open a;call read{i} f")
    + ";"
    + repeat(many, "end;func read{i} f;h = handle f;use h"),
)

expect_failures(
    "one-handle", many, "f = open a;h = handle f;" + repeat(many, "if 0 l{i};use h;label l{i}")
)

# Only f and h are live, but any of the handles may reach any later use.
expect_failures(
    "refreshed-handle",
    1,
    "f = open a;h = handle f;"
    + repeat(many, "if 0 l{i};h = handle f;label l{i};use h")
    + ";keep f;g = open b;h = handle g;use h",
)

# Each handle is used again where no input goes, after the keep that fixes its first use.
expect_failures(
    "untried-uses",
    many,
    repeat(many, "f = open a;h = handle f;use h;jump l{i};label u{i};use h;label l{i};if 0 u{i}"),
    left_open=many,
)

# Any of the handles may reach any later use, so each is followed past all the marks that are left.
marked_uses = (
    "g = open b;k = handle g;use k;f = open a;pin f;w = copy f;h = handle w;"
    + repeat(many, "w = copy f;if 0 l{i};h = handle w;label l{i};use h # safe")
)
expect_failures("marked-uses", 1, marked_uses, marked=many + 1)
expect_failures("all-marked-but-the-last", 1, marked_uses + ";use h", left_open=many + 1)

expect_failures("long-run", 1, loop("again", 10 * many, "f = open a;h = handle f;use h"))

# Only the head of a long list leads to the wrappers, and their handles are in a second list.
# The last wrapper is also still in f, but the tie that the others need serves it too.
link = "node = new;set node next {0};set node item {1};{0} = copy node"
expect_failures(
    "wrappers-in-a-list",
    1,
    loop("build", many, f"f = open a;h = handle f;{link.format('fs', 'f')};{link.format('hs', 'h')}")
    + ";"
    + loop("drain", many, "h = get hs item;use h;hs = get hs next"),
)

expect_failures(
    "deep-calls",
    1,
    f"f = open a;h = handle f;call down h {10 * many};end;"
    "func down h n;use h;n = sub n 1;if n deeper;return;label deeper;call down h n",
)

# Each call's own `f` is about to be given a result, so only main's can be kept.
expect_failures(
    "deep-results",
    1,
    f"f = open a;h = handle f;call down f h {many};end;"
    "func down f h n;n = sub n 1;if n deeper;f = copy 0;"
    + loop("read", many, "use h")
    + ";return;label deeper;f = call down f h n",
)

# Every node of a list holds the wrapper, and its handle is used on the way back from a walk.
expect_failures(
    "uses-after-a-deep-walk",
    1,
    "list = call build;h = call fd list;call walk list h;end;"
    "func fd node;f = get node item;h = handle f;return h;end;"
    "func build;f = open a;"
    + loop("more", 2 * many, link.format("list", "f"))
    + ";return list;end;"
    "func walk node h;if node deeper;return;label deeper;"
    "rest = get node next;call walk rest h;rest = copy 0;use h",
)

expect_failures(
    "many-tied",
    1 + many // 2,
    loop("again", 10 * many, "f = open a;f = handle f;use f")
    + ";"
    + repeat(many // 2, "f = open b;h = handle f;use h"),
)

# Each wrapper holds the last one's handle. Nothing is live for long, until the tie keeps them all.
expect_failures(
    "many-kept-by-ties",
    1 + many // 2,
    loop("again", 10 * many, "f = open a;set f next last;last = handle f;f = copy 0")
    + ";"
    + repeat(many // 2, "f = open b;h = handle f;use h")
    + ";use last",
)
