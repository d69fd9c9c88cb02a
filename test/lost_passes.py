#!/usr/bin/env python3
"""Checks that a goal for transmission doesn't hide a stack that meets it from the built program.
The arguments are the seeds to try."""
import sys

from helpers.checks import check_stack, passes
from helpers.inputs import EXAMPLE
from helpers.program import run
from helpers.reports import stacks_in

# With no goal for transmission, seed 0 finds a stack that reflects 0.777% and transmits 98.870%.
dense = {**EXAMPLE, "glass": [{"n": 1.8}], "wavelengths_nm": [430, 490, 550, 610, 670], "angles_deg": [0, 30]}
dense.update(tolerance_nm=0.5, max_reflection_percent=0.8, max_layers=4, min_transmission_percent=98.5)
for seed in sys.argv[1:] or ["0", "1"]:
    ran = run(dense, "--seed", seed)
    assert ran.returncode == 0 and passes(dense, check_stack(dense, stacks_in(ran.stdout)[0])), ran
