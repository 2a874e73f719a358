#!/usr/bin/env python3
"""Runs each example in README.md with the built program, $PROGRAM. It has to print just what's shown."""
import pathlib
import re
import subprocess

project = pathlib.Path(__file__).parent.parent
readme = (project / "README.md").read_text()
examples = re.findall(r"^```console\n\$ (.+?)\n(.*?)^```$", readme, re.MULTILINE | re.DOTALL)
assert examples and 2 * len(examples) == readme.count("```"), "a block isn't a command and its output"

for command, shown in examples:
    result = subprocess.run(command.replace("./shuttles", '"$PROGRAM"'), shell=True, cwd=project, text=True, capture_output=True)
    assert (result.returncode, result.stdout, result.stderr) == (0, shown, ""), f"{command}: {result.stdout}{result.stderr}"
