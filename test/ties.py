#!/usr/bin/env python3
"""Runs the built program, $PROGRAM, on stacks that exactly meet the goal for reflection."""
from helpers.inputs import brief, material, stack
from helpers.program import expect, run, run_given

# Each brief's one layer is 100 nm thick, which is a quarter wave of its one color.
EXACT = {"angles_deg": [0], "tolerance_nm": 0, "max_layers": 1}

# It reflects ((1.5544 - 1.16²) / (1.5544 + 1.16²))² = 0.072², which is exactly 0.5184%.
porous = [material("Porous", 1, 100, 100, n=1.16)]
tied = brief(porous, glass_n=1.5544, wavelengths_nm=[464], max_reflection_percent=0.5184, **EXACT)
expect(run(tied), 0, """\
Goal: at most 0.5184% reflected, for 1 color at 1 angle, with each layer off by up to 0 nm.
Bare glass reflects up to 4.711%.

#1 PASS: 1 layer, 0.519% at worst
  Layer  Material  Thickness  Steps  Off alone  In worst case
      1  Porous       100 nm    100     0.519%  exact
  Variations tested:        3
  Worst sampled reflection: 0.519% at 464 nm, head on
  With exact thicknesses:   0.519%
  Least transmission:       99.481%
  Closest control:          none, since the tolerance is 0

Passed: 1 of 1 stack found.
""")

# A billionth of a percent less is no tie.
expect(run({**tied, "max_reflection_percent": 0.518399999}), 1, """\
Goal: at most 0.518399999% reflected, for 1 color at 1 angle, with each layer off by up to 0 nm.
Bare glass reflects up to 4.711%.

#1 FAIL: 1 layer, 0.519% at worst
  Layer  Material  Thickness  Steps  Off alone  In worst case
      1  Porous       100 nm    100     0.519%  exact
  Variations tested:        3
  Worst sampled reflection: 0.519% at 464 nm, head on
  With exact thicknesses:   0.519%
  Least transmission:       99.481%
  Closest control:          none, since the tolerance is 0

Passed: 0 of 1 stack found.
""")

# This one reflects 0.6999999998%.
porous = [material("Porous", 1, 100, 100, n=1.2)]
nearly = brief(porous, glass_n=1.7029587991954735, wavelengths_nm=[480], max_reflection_percent=0.7, **EXACT)
expect(run_given(nearly, [stack("Quarter wave", ("Porous", 100))]), 0, """\
Goal: at most 0.7% reflected, for 1 color at 1 angle, with each layer off by up to 0 nm.
Bare glass reflects up to 6.764%.

#1 PASS: 1 layer, 0.700% at worst (Quarter wave)
  Layer  Material  Thickness  Steps  Off alone  In worst case
      1  Porous       100 nm    100     0.700%  exact
  Variations tested:        3
  Worst sampled reflection: 0.700% at 480 nm, head on
  With exact thicknesses:   0.700%
  Least transmission:       99.300%
  Closest control:          none, since the tolerance is 0

Passed: 1 of 1 stack given.
""")
