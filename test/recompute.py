#!/usr/bin/env python3
"""Recomputes the reports for the example, and for briefs that stretch it."""
import os

from helpers.checks import check, check_choice
from helpers.inputs import EXAMPLE
from helpers.program import run
from helpers.reports import stacks_in

# The best that long searches have found for the example is 0.412%.
assert check(EXAMPLE, 0)[0] < 0.45

# Steep light in oil, with a tolerance that can remove a thin layer altogether.
harsh = {**EXAMPLE, "ambient_n": 1.45, "angles_deg": [50, 78], "tolerance_nm": 12.5}
harsh.update(wavelengths_nm=[405, 700], max_layers=3, max_reflection_percent=0.01)
check(harsh, 1)

# Fine sampling: every nanometer of the visible range, at four angles.
fine = {**EXAMPLE, "wavelengths_nm": list(range(400, 701)), "angles_deg": [0, 10, 20, 30]}
check({**fine, "materials": EXAMPLE["materials"][::3], "max_layers": 2}, 1)

# No stack meets the first goal, and ever simpler ones meet the others.
few = {**EXAMPLE, "wavelengths_nm": [450, 550, 650], "angles_deg": [20], "max_layers": 3}
chosen = [check_choice({**few, "max_reflection_percent": goal}) for goal in (0.01, 1.4, 5)]
assert chosen[0] is None and 1 < chosen[1] < chosen[2], chosen

# The cores share the work in no fixed order, which mustn't change the report.
report = run(harsh, "--seed", "7").stdout
assert stacks_in(report) and run(harsh, "--seed", "7").stdout == report

# Nor may their number.
os.environ["STET_CORES"] = "1"
assert run(harsh, "--seed", "7").stdout == report
