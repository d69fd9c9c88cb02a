#!/usr/bin/env python3
"""Runs the built program, $PROGRAM, with a goal for transmission, and compares whole reports."""
from reports import expect, expect_refused, material, run, run_given, stack

HAZY = material("Hazy", 1, 10, 150, n=1.38, k=0.01)


def brief_for(reflected, transmitted, materials=(HAZY,), max_layers=1):
    light = {"wavelengths_nm": [500, 550, 600], "angles_deg": [0, 20]}
    goals = {"max_reflection_percent": reflected, "min_transmission_percent": transmitted}
    limits = {"tolerance_nm": 1, "max_layers": max_layers}
    return {"glass": [{"n": 1.52}], "materials": materials, **light, **goals, **limits}


expect_refused(run(brief_for(2.2, 100.5)), '"min_transmission_percent": must be 0 to 100')

# The exact thickness transmits enough, but its thick copy doesn't.
expect(run_given(brief_for(2.2, 96), [stack("Marginal", ("Hazy", 95))]), 1, """\
Goal: at most 2.2% reflected and at least 96% transmitted, for 3 colors at 2 angles, with each layer off by up to 1 nm.
Bare glass reflects up to 5.001%.

#1 FAIL: 1 layer, 1.886% at worst (Marginal)
  Layer  Material  Thickness  Steps  Off alone  In worst case
      1  Hazy          95 nm     95     1.886%  thin
  Variations tested:        3
  Worst sampled reflection: 1.886% at 600 nm, 20 degrees, s-polarized
  With exact thicknesses:   1.859%
  Least transmission:       95.993% (below the goal)
  Closest control:          layer 1 (Hazy)

Passed: 0 of 1 stack given.
""")
