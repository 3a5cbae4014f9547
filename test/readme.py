#!/usr/bin/env python3
"""Runs each command that README.md shows after a `$`, and expects the output that's shown below it."""
import re
import subprocess
import textwrap
from pathlib import Path

top = Path(__file__).resolve().parent.parent
examples = re.findall(r"^    \$ (.*)\n((?:\n|    (?!\$ ).*\n)*)", (top / "README.md").read_text(), re.M)
assert examples, "README.md should show a command"
for command, shown in examples:
    script = command.replace("tmp/main", '"$PROGRAM"')
    done = subprocess.run(script, shell=True, cwd=top, capture_output=True, text=True)
    wanted = (0, textwrap.dedent(shown).rstrip("\n") + "\n", "")
    assert (done.returncode, done.stdout, done.stderr) == wanted, f"{command} gave {done}"
