#!/usr/bin/env python3
# Measures `check` and `fix` in the built program, $PROGRAM, on long programs that have few things
# live at once. Each takes a second or two, and memory in proportion to its length.
import os
import subprocess
import threading

many = 20_000
max_seconds = 15


def repeat(count, records):
    return ";".join(records.format(i=i) for i in range(count))


# Returns the exit code, and the processor time and the megabytes that the command used.
def measure(command):
    with open(command, "w") as output:
        child = subprocess.Popen([os.environ["PROGRAM"], command, "program"], stdout=output)

    timer = threading.Timer(4 * max_seconds, child.kill)
    timer.start()
    _, status, usage = os.wait4(child.pid, 0)
    timer.cancel()
    return os.waitstatus_to_exitcode(status), usage.ru_utime + usage.ru_stime, usage.ru_maxrss // 1024


def expect_cheap(name, body, confirmed, unconfirmed=None):
    source = f"func main;{body};end;".replace(";", "\n")
    with open("program", "w") as file:
        file.write(source)

    max_megabytes = 100 + source.count("\n") // 1000
    for command, expected_code in [("check", min(confirmed, 1)), ("fix", 0)]:
        code, seconds, megabytes = measure(command)
        cost = f"{command} of {name}: {seconds:.1f} s, {megabytes} MB"
        print(cost, flush=True)
        assert seconds < max_seconds and megabytes < max_megabytes, cost
        assert code == expected_code, code

    with open("check") as report:
        summary = report.read().splitlines()[-1]
    rest = "" if unconfirmed is None else f"{unconfirmed} unconfirmed"
    assert summary.startswith(f"{confirmed} confirmed and {rest}"), summary


# Once it's fixed, each wrapper's variable is live from the start, and each return drops the rest.
expect_cheap(
    "early returns",
    "c = copy 0;ok = copy 1;"
    + repeat(many, "if c a{i};w{i} = open a;h = handle w{i};label a{i};use h;if ok b{i};return;label b{i}"),
    confirmed=many,
    unconfirmed=many - 1,
)
