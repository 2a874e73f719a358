"""Runs the built program, $PROGRAM, on a day."""
import json
import os
import subprocess

import replay


def run(day, effort):
    command = [os.environ["PROGRAM"], "-", "--effort", str(effort)]
    return subprocess.run(command, input=json.dumps(day), text=True, capture_output=True)


def plan(label, day, effort):
    result = run(day, effort)
    assert result.returncode == 0, f"{label}: {result.stderr}"
    return replay.check(day, result.stdout)


def expect_at_most(kind, outcomes, lost, driving):
    totals = sum(each.lost() for each in outcomes), sum(each.driving for each in outcomes)
    assert totals[0] <= lost and totals[1] <= driving, f"{kind}: {totals} minutes lost and driven"
