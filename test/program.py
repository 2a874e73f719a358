"""Runs the built program, $PROGRAM, on a day, and judges its plans."""
import json
import os
import subprocess

import replay


def run(day, effort):
    command = [os.environ["PROGRAM"], "-", "--effort", str(effort)]
    return subprocess.run(command, input=json.dumps(day), text=True, capture_output=True)


def plan(label, day, effort):
    result = run(day, effort)
    assert result.returncode == 0, f"{label}: {result.stderr}"
    return replay.check(day, result.stdout)


def expect_at_most(kind, outcomes, lost_or_on_break, driving):
    """The limits were measured with the guests' breaks in the total. Leaving those out would free their
    minutes for waits and detours, and so let worse plans pass."""
    totals = sum(each.lost() + each.breaks() for each in outcomes), sum(each.driving for each in outcomes)
    assert totals[0] <= lost_or_on_break and totals[1] <= driving, f"{kind}: {totals} minutes lost or on a break, and driven"


def plan_as_well_as_known(label, day, known_driving):
    """Plans a day that has a known plan, in which no guest loses a minute. By NOTES.md, a guest may then
    lose one only to save four minutes of driving."""
    outcome = plan(label, day, effort=1)
    assert 4 * outcome.lost() + outcome.driving <= known_driving, f"{label}: {outcome.lost()} min lost, {outcome.driving} driven"
    return outcome


def expect_average_loss(outcomes, at_most):
    """The known plans drive more than they need to, so doing as well as them would still allow long waits."""
    lost, guests = sum(each.lost() for each in outcomes), sum(len(each.delays) for each in outcomes)
    assert lost <= at_most * guests, f"{guests} guests lost {lost} minutes"
