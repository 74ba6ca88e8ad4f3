#!/usr/bin/env python3
# Runs the example in README.md, and compares what it prints with what's shown there.
import pathlib
import re
import subprocess

readme = (pathlib.Path(__file__).resolve().parent.parent / "README.md").read_text()
example = readme.split("## An example\n")[1].split("\n## ")[0]
lines = [line[4:] for line in example.splitlines() if line.startswith("    ")]
commands = [line[2:] for line in lines if line.startswith("$ ")]
shown = [line for line in lines if not line.startswith("$ ")]
assert commands and shown

script = "\n".join(['cameback() { "$PROGRAM" "$@"; }'] + commands)
printed = subprocess.run(["sh", "-ec", script], stdout=subprocess.PIPE, text=True, check=True).stdout


# Only the date that the example sets is the same on every day.
def undated(lines):
    return [re.sub(r"(?!2020-01-01)\d{4}-\d\d-\d\d|\d\d:\d\d", "NOW", line) for line in lines]


assert undated(printed.splitlines()) == undated(shown), printed
