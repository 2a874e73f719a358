"""Runs the built program, $PROGRAM, on a day."""
import json
import os
import subprocess

import replay


def run(day, effort):
    command = [os.environ["PROGRAM"], "-", "--effort", str(effort)]
    return subprocess.run(command, input=json.dumps(day), text=True, capture_output=True)


def plan(label, day, effort):
    result = run(day, effort)
    assert result.returncode == 0, f"{label}: {result.stderr}"
    return replay.check(day, result.stdout)
