#!/usr/bin/env python3
"""Runs each command that README.md shows after a $, and compares what it prints."""
import re
import subprocess
from pathlib import Path

root = Path(__file__).parent.parent
examples = re.findall(r"^```console\n\$ (.*?)\n(.*?)^```", (root / "README.md").read_text(), re.M | re.S)
assert examples
for command, shown in examples:
    printed = subprocess.check_output(command.replace("tmp/main", '"$PROGRAM"'), shell=True, cwd=root, text=True)
    assert printed == shown, f"{command} printed:\n{printed}"
