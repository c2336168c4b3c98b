#!/usr/bin/env python3
# Runs each command that README.md shows with the built program, $PROGRAM, and compares its output.
import os
import re
import shutil
import subprocess
from pathlib import Path

project = Path(__file__).resolve().parent.parent
shutil.copytree(project / "examples", "examples")
os.mkdir("tmp")
os.symlink(os.environ["PROGRAM"], "tmp/toosoon")

# A command's output is the indented or blank lines that follow it, up to the next command.
readme = (project / "README.md").read_text()
examples = re.findall(r"^    \$ (.*)\n((?:    (?!\$ ).*\n|\n)*)", readme, re.MULTILINE)
assert examples
for command, shown in examples:
    ran = subprocess.run(command, shell=True, capture_output=True, text=True, timeout=60)
    expected = re.sub(r"^    ", "", shown, flags=re.MULTILINE)
    assert not ran.stderr, ran.stderr
    assert ran.stdout.rstrip() == expected.rstrip(), f"{command}\n{ran.stdout}"
