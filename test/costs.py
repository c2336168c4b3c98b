#!/usr/bin/env python3
# Measures `check` and `fix` in the built program, $PROGRAM, on long programs that have few things
# live at once. Each takes a second or two, and memory in proportion to its length.
import os
import random
import subprocess
import threading

many = 20_000
max_seconds = 15


def repeat(count, records):
    return ";".join(records.format(i=i) for i in range(count))


# Returns the exit code, and the processor time and the megabytes that the command used.
def measure(command):
    with open(command, "w") as output:
        child = subprocess.Popen([os.environ["PROGRAM"], command, "program"], stdout=output)

    timer = threading.Timer(4 * max_seconds, child.kill)
    timer.start()
    _, status, usage = os.wait4(child.pid, 0)
    timer.cancel()
    return os.waitstatus_to_exitcode(status), usage.ru_utime + usage.ru_stime, usage.ru_maxrss // 1024


def expect_cheap(name, body, confirmed, unconfirmed=None):
    source = f"func main;{body};end;".replace(";", "\n")
    with open("program", "w") as file:
        file.write(source)

    max_megabytes = 100 + source.count("\n") // 1000
    for command, expected_code in [("check", min(confirmed, 1)), ("fix", 0)]:
        code, seconds, megabytes = measure(command)
        cost = f"{command} of {name}: {seconds:.1f} s, {megabytes} MB"
        print(cost, flush=True)
        assert seconds < max_seconds and megabytes < max_megabytes, cost
        assert code == expected_code, code

    with open("check") as report:
        summary = report.read().splitlines()[-1]
    rest = "" if unconfirmed is None else f"{unconfirmed} unconfirmed"
    assert summary.startswith(f"{confirmed} confirmed and {rest}"), summary


# Once it's fixed, each wrapper's variable is live from the start, and each return drops the rest.
expect_cheap(
    "early returns",
    "c = copy 0;ok = copy 1;"
    + repeat(many, "if c a{i};w{i} = open a;h = handle w{i};label a{i};use h;if ok b{i};return;label b{i}"),
    confirmed=many,
    unconfirmed=many - 1,
)

# Once it's fixed, the one `use` is followed by a keep for every socket.
listing = "w{i} = open sock;h = handle w{i};c = new;set c fd h;set c next list;list = copy c"
for sockets, rounds in [(many, 100), (1000, 2000)]:
    expect_cheap(
        f"polling {sockets} sockets",
        f"{repeat(sockets, listing)};r = copy {rounds};label round;p = copy list;"
        "label poll;h = get p fd;use h;p = get p next;if p poll;r = sub r 1;if r round",
        confirmed=sockets,
        unconfirmed=sockets,
    )

# The handle of any of the files may reach any later use.
expect_cheap(
    "picking one of 20 files",
    repeat(20, "f{i} = open a{i}")
    + ";h = handle f0;"
    + ";".join(f"if 0 a{i};t{i} = handle f{i % 20};h = copy t{i};label a{i};use h" for i in range(many))
    + ";"
    + repeat(20, "keep f{i}"),
    confirmed=0,
    unconfirmed=0,
)


# Each block has its own variable for a wrapper, which a keep will make live far from the block,
# and a way out. The handle is used at once, or put in a list for later.
def many_exits(rng):
    opening = rng.choice(["w{i} = open a", "v{i} = open a;w{i} = copy v{i};v{i} = copy 0"])
    leaving = rng.choice(["return", "jump out", "call bare;return", "x{i} = new;return x{i}"])
    using, ending = rng.choice(
        [
            ("use h;h = copy 0", "keep c"),
            ("use h;h = copy 0", "if c top"),
            (
                "o = new;set o fd h;set o next list;list = copy o",
                "label poll;h = get list fd;use h;list = get list next;if list poll",
            ),
        ]
    )
    block = "if c a{i};" + opening + ";h = handle w{i};label a{i};" + using
    block += ";if 1 b{i};" + leaving + ";label b{i}"
    return (
        f"{opening} ... {using} ... {leaving} ... {ending}",
        f"c = copy 0;label top;{repeat(many // 2, block)};{ending};label out;end;func bare",
        many // 2,
    )


# A busy loop has thousands of records that aren't steps. The fixes add them, or they're there
# already. Either way they mustn't add to the cost of each time around.
def busy_loop(rng):
    sockets = many // 4
    using = rng.choice(["use h", "call raw h", "if h go;label go;use h", "use h;n = copy 0;use h"])
    idle = rng.choice(["", "label l{i}", "keep w{i}", "label l{i};keep w{i};keep r"])
    return (
        f"{using};{idle} in a loop",
        f"{repeat(sockets, listing)};r = copy 200;label round;p = copy list;"
        f"label poll;h = get p fd;{using};p = get p next;{repeat(sockets, idle)};if p poll;"
        "r = sub r 1;if r round;end;func raw h;use h",
        0 if "keep" in idle else sockets * max(using.count("use h"), 1),
    )


for shape, count in [(many_exits, 8), (busy_loop, 8)]:
    for seed in range(count):
        expect_cheap(*shape(random.Random(seed)))

# Files and variables for their handles take turns, so a handle's way to the end is like a much
# earlier one's, and not like the last one's. Then the files are let go one at a time.
for files, holders in [(1, 30), (7, 10), (20, 1), (20, 3), (200, 1)]:
    start = repeat(files, "f{i} = open a;pin f{i}") + ";c = new;" + repeat(holders, "h{i} = handle f0")
    block = "if 0 a{i};t{i} = handle f{file};h{holder} = copy t{i};label a{i};use h{holder}"
    blocks = ";".join(block.format(i=i, file=i % files, holder=i % holders) for i in range(many))
    for late_uses, unconfirmed in [("", 0), (repeat(holders, "use h{i}"), many + holders)]:
        expect_cheap(
            f"{files} files and {holders} holders" + (", used late" if late_uses else ""),
            f"{start};{blocks};{repeat(files, 'keep f{i};' + late_uses)}",
            confirmed=0,
            unconfirmed=unconfirmed,
        )

# Each handle spreads to all the holders, and is followed past every mark.
block = "if 0 a{i};w{i} = get s file;h = handle w{i};label a{i};use h # safe;if 0 b{i};g{holder} = copy h;label b{i}"
expect_cheap(
    "marked copies",
    "s = new;f = open a;set s file f;h = handle f;"
    + ";".join(block.format(i=i, holder=i % 20) for i in range(many // 2))
    + ";if 1 done;"
    + repeat(20, "use g{i} # safe")
    + ";label done;keep s",
    confirmed=0,
    unconfirmed=0,
)

# Once it's fixed, every wrapper's variable is live all the way around, and so is every handle.
for leaving in ["keep c", "if 1 b{i};return;label b{i}"]:
    block = "if c a{i};w{i} = open a;h = handle w{i};label a{i};use h;" + leaving
    expect_cheap(
        f"{leaving} in a loop",
        f"c = copy 0;label top;{repeat(many, block)};if c top",
        confirmed=many,
        unconfirmed=0,
    )
