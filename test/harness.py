# Writes long programs, and runs the built command, $PROGRAM, on them. A new case belongs in:
#
#   long_exact_counts.py     if `check` has to give exact counts, before and after `fix`
#   long_time_and_memory.py  if `check` and `fix` have to stay within bounds on time and memory
#   long_random_shapes.py    if it's a family of programs, and `check` only has to finish
#   long_held.py             if it's for `held`
import os
import subprocess
import threading
import time
from dataclasses import dataclass
from pathlib import Path


@dataclass
class Result:
    code: int
    stdout: str
    stderr: str
    processor_seconds: float
    megabytes: int

    def summary(self):
        return self.stdout.splitlines()[-1]


def repeat(count, records):
    return ";".join(records.format(i=i) for i in range(count))


# The body has semicolons between its records, and begins on line 2. It may end main early, and go
# on with other functions.
def main_with(body):
    return f"func main;{body};end;".replace(";", "\n")


# Runs one command on the texts of a program and its inputs, and prints what that cost. It fails if
# the command is still running after `timeout` seconds.
def toosoon(name, command, source, inputs=None, *, timeout):
    Path("program").write_text(source)
    arguments = [os.environ["PROGRAM"], command, "program"]
    if inputs is not None:
        Path("inputs").write_text(inputs)
        arguments.append("inputs")

    print(f"{command} of {name}: ", end="", flush=True)
    start = time.monotonic()
    with open("stdout", "w") as stdout, open("stderr", "w") as stderr:
        child = subprocess.Popen(arguments, stdout=stdout, stderr=stderr)

    # Unlike `child.wait`, wait4 says what this one process used.
    timer = threading.Timer(timeout, child.kill)
    timer.start()
    _, status, usage = os.wait4(child.pid, 0)
    timer.cancel()
    assert time.monotonic() - start < timeout, f"it took over {timeout} s"

    result = Result(
        code=os.waitstatus_to_exitcode(status),
        stdout=Path("stdout").read_text(),
        stderr=Path("stderr").read_text(),
        processor_seconds=usage.ru_utime + usage.ru_stime,
        megabytes=usage.ru_maxrss // 1024,
    )
    print(f"{result.processor_seconds:.1f} s, {result.megabytes} MB", flush=True)
    return result
