#!/usr/bin/env python3
"""Runs README.md's examples, and checks that they print what it shows."""
import os
import pathlib
import re
import shutil
import subprocess

TOP = pathlib.Path(__file__).resolve().parent.parent
readme = (TOP / "README.md").read_text("utf-8")

schedule = (TOP / "examples/the-pier.json").read_text("utf-8")
assert f"```json\n{schedule}```" in readme, "the schedule that's shown isn't examples/the-pier.json"

shutil.copytree(TOP / "examples", "examples")
os.mkdir("tmp")
examples = re.findall(r"```console\n\$ tmp/main (.*?)\n(.*?)```", readme, re.S)
assert examples, "no example was found"
for arguments, shown in examples:
    run = subprocess.run([os.environ["PROGRAM"], *arguments.split()], capture_output=True, encoding="utf-8")
    assert (run.returncode, run.stdout, run.stderr) == (0, shown, ""), run
