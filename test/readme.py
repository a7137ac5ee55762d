#!/usr/bin/env python3
"""Runs the examples in README.md.

Each command has to print what's shown below it. Each program is run from another project, and its
comments say what it has to print.
"""
import os
import re
import subprocess
from pathlib import Path

project = Path(__file__).resolve().parent.parent
readme = (project / "README.md").read_text()


def blocks(language):
    return re.findall(rf"^```{language}\n(.*?)^```$", readme, re.M | re.S)


assert blocks("json") == [(project / "examples/family.json").read_text()]

commands = []
for session in blocks("console"):
    typed, shown = session.split("\n", 1)
    arguments = typed.removeprefix("$ tmp/main ").split()
    printed = subprocess.check_output([os.environ["PROGRAM"], *arguments], cwd=project, text=True)
    assert printed == shown, printed
    commands.append(arguments[0])

assert commands == ["divide", "statement"]

programs = blocks("stet")

# Their amounts are in different units, so each needs an example.
for built in "Estate", "Inventory":
    assert any(built + " {" in program for program in programs), f"no example builds an {built}"

subprocess.check_call(["stet", "new", "user", "tool", "empty"])
os.chdir("user")
subprocess.check_call(["stet", "add", project, "family/heirlooms"])
for program in programs:
    Path("src/main.stet").write_text(program)
    printed = subprocess.check_output(["stet", "run", "src/main.stet"], text=True)
    assert printed.splitlines() == re.findall(r"Console\.print\(.*\) +// (.*)", program), printed
