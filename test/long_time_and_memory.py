#!/usr/bin/env python3
# Measures `check` and `fix` in the built program, $PROGRAM, on long programs that have few things
# live at once. Each takes a second or two, and memory in proportion to its length.
import random

from harness import main_with, repeat, toosoon

many = 20_000
max_seconds = 15

# Opens a socket, and adds its handle to a list.
listing = "w{i} = open sock;h = handle w{i};c = new;set c fd h;set c next list;list = copy c"


def expect_cheap(name, body, confirmed, unconfirmed=None):
    source = main_with(body)
    max_megabytes = 100 + source.count("\n") // 1000
    checked = toosoon(name, "check", source, timeout=4 * max_seconds)
    fixed = toosoon(name, "fix", source, timeout=4 * max_seconds)
    for result, expected_code in [(checked, min(confirmed, 1)), (fixed, 0)]:
        assert result.processor_seconds < max_seconds, f"{result.processor_seconds:.1f} s"
        assert result.megabytes < max_megabytes, f"{result.megabytes} MB"
        assert result.code == expected_code, result.stderr

    rest = "" if unconfirmed is None else f"{unconfirmed} unconfirmed"
    assert checked.summary().startswith(f"{confirmed} confirmed and {rest}"), checked.summary()


# Once it's fixed, each wrapper's variable is live from the start, and each return drops the rest.
def early_returns():
    block = "if c a{i};w{i} = open a;h = handle w{i};label a{i};use h;if ok b{i};return;label b{i}"
    expect_cheap(
        "early returns",
        f"c = copy 0;ok = copy 1;{repeat(many, block)}",
        confirmed=many,
        unconfirmed=many - 1,
    )


# Once it's fixed, the one `use` is followed by a keep for every socket.
def polling(sockets, rounds):
    expect_cheap(
        f"polling {sockets} sockets",
        f"{repeat(sockets, listing)};r = copy {rounds};label round;p = copy list;"
        "label poll;h = get p fd;use h;p = get p next;if p poll;r = sub r 1;if r round",
        confirmed=sockets,
        unconfirmed=sockets,
    )


# The handle of any of the files may reach any later use.
def picking_a_file():
    block = "if 0 a{i};t{i} = handle f{file};h = copy t{i};label a{i};use h"
    blocks = ";".join(block.format(i=i, file=i % 20) for i in range(many))
    expect_cheap(
        "picking one of 20 files",
        f"{repeat(20, 'f{i} = open a{i}')};h = handle f0;{blocks};{repeat(20, 'keep f{i}')}",
        confirmed=0,
        unconfirmed=0,
    )


# Each block has its own variable for a wrapper, which a keep will make live far from the block,
# and a way out. The handle is used at once, or put in a list for later.
def many_exits(rng):
    opening = rng.choice(["w{i} = open a", "v{i} = open a;w{i} = copy v{i};v{i} = copy 0"])
    leaving = rng.choice(["return", "jump out", "call bare;return", "x{i} = new;return x{i}"])
    using, ending = rng.choice(
        [
            ("use h;h = copy 0", "keep c"),
            ("use h;h = copy 0", "if c top"),
            (
                "o = new;set o fd h;set o next list;list = copy o",
                "label poll;h = get list fd;use h;list = get list next;if list poll",
            ),
        ]
    )
    block = "if c a{i};" + opening + ";h = handle w{i};label a{i};" + using
    block += ";if 1 b{i};" + leaving + ";label b{i}"
    expect_cheap(
        f"{opening} ... {using} ... {leaving} ... {ending}",
        f"c = copy 0;label top;{repeat(many // 2, block)};{ending};label out;end;func bare",
        confirmed=many // 2,
    )


# A busy loop has thousands of records that aren't steps. The fixes add them, or they're there
# already. Either way they mustn't add to the cost of each time around.
def busy_loop(rng):
    sockets = many // 4
    using = rng.choice(["use h", "call raw h", "if h go;label go;use h", "use h;n = copy 0;use h"])
    idle = rng.choice(["", "label l{i}", "keep w{i}", "label l{i};keep w{i};keep r"])
    expect_cheap(
        f"{using};{idle} in a loop",
        f"{repeat(sockets, listing)};r = copy 200;label round;p = copy list;"
        f"label poll;h = get p fd;{using};p = get p next;{repeat(sockets, idle)};if p poll;"
        "r = sub r 1;if r round;end;func raw h;use h",
        confirmed=0 if "keep" in idle else sockets * max(using.count("use h"), 1),
    )


# Files and variables for their handles take turns, so a handle's way to the end is like a much
# earlier one's, and not like the last one's. Then the files are let go one at a time.
def taking_turns(files, holders, is_used_late):
    start = repeat(files, "f{i} = open a;pin f{i}") + ";c = new;" + repeat(holders, "h{i} = handle f0")
    block = "if 0 a{i};t{i} = handle f{file};h{holder} = copy t{i};label a{i};use h{holder}"
    blocks = ";".join(block.format(i=i, file=i % files, holder=i % holders) for i in range(many))
    late_uses = repeat(holders, "use h{i}") if is_used_late else ""
    expect_cheap(
        f"{files} files and {holders} holders" + (", used late" if is_used_late else ""),
        f"{start};{blocks};{repeat(files, 'keep f{i};' + late_uses)}",
        confirmed=0,
        unconfirmed=many + holders if is_used_late else 0,
    )


# Each handle spreads to all the holders, and is followed past every mark.
def marked_copies():
    block = "if 0 a{i};w{i} = get s file;h = handle w{i};label a{i};use h # safe;"
    block += "if 0 b{i};g{holder} = copy h;label b{i}"
    blocks = ";".join(block.format(i=i, holder=i % 20) for i in range(many // 2))
    expect_cheap(
        "marked copies",
        f"s = new;f = open a;set s file f;h = handle f;{blocks};"
        f"if 1 done;{repeat(20, 'use g{i} # safe')};label done;keep s",
        confirmed=0,
        unconfirmed=0,
    )


# Once it's fixed, every wrapper's variable is live all the way around, and so is every handle.
def live_around_a_loop(leaving):
    block = "if c a{i};w{i} = open a;h = handle w{i};label a{i};use h;" + leaving
    expect_cheap(
        f"{leaving} in a loop",
        f"c = copy 0;label top;{repeat(many, block)};if c top",
        confirmed=many,
        unconfirmed=0,
    )


early_returns()
polling(sockets=many, rounds=100)
polling(sockets=1000, rounds=2000)
picking_a_file()

for shape in [many_exits, busy_loop]:
    for seed in range(8):
        shape(random.Random(seed))

for files, holders in [(1, 30), (7, 10), (20, 1), (20, 3), (200, 1)]:
    taking_turns(files, holders, is_used_late=False)
    taking_turns(files, holders, is_used_late=True)

marked_copies()
live_around_a_loop(leaving="keep c")
live_around_a_loop(leaving="if 1 b{i};return;label b{i}")
