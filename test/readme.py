#!/usr/bin/env python3
"""Runs each program in README.md from another project. Its comments say what it has to print."""
import os
import re
import subprocess
from pathlib import Path

project = Path(__file__).resolve().parent.parent
programs = re.findall(r"^```stet\n(.*?)^```$", (project / "README.md").read_text(), re.M | re.S)

# Their amounts are in different units, so each needs an example.
for built in "Estate", "Inventory":
    assert any(built + " {" in program for program in programs), f"no example builds an {built}"

subprocess.check_call(["stet", "new", "user", "tool", "empty"])
os.chdir("user")
subprocess.check_call(["stet", "add", project, "family/heirlooms"])
for program in programs:
    Path("src/main.stet").write_text(program)
    printed = subprocess.check_output(["stet", "run", "src/main.stet"], text=True)
    assert printed.splitlines() == re.findall(r"Console\.print\(.*\) +// (.*)", program), printed
