#!/usr/bin/env python3
"""Runs the built program, $PROGRAM, on briefs that allow ten layers or more, and compares whole
reports. Each material has just one thickness, so the search has no choice of what it finds."""
from helpers.inputs import brief, material
from helpers.program import expect, run

HEAD_ON = {"wavelengths_nm": [550], "angles_deg": [0]}


def unadjustable(low_nm, high_nm):
    return [material("MgF2", 1, low_nm, low_nm, n=1.38), material("Ta2O5", 1, high_nm, high_nm, n=2.1)]


ELEVEN_LAYERS = """\
  Layer  Material  Thickness  Steps  Off alone  In worst case
      1  Ta2O5         20 nm     20     1.151%  thick
      2  MgF2          63 nm     63     0.967%  thick
      3  Ta2O5         20 nm     20     1.051%  thin
      4  MgF2          63 nm     63     1.008%  thick
      5  Ta2O5         20 nm     20     1.128%  thick
      6  MgF2          63 nm     63     0.977%  thick
      7  Ta2O5         20 nm     20     1.019%  thin
      8  MgF2          63 nm     63     1.019%  thick
      9  Ta2O5         20 nm     20     1.098%  thick
     10  MgF2          63 nm     63     0.985%  thick
     11  Ta2O5         20 nm     20     0.982%  thin
  Variations tested:        2071
  Worst sampled reflection: 2.341% at 550 nm, head on
  With exact thicknesses:   0.946%
  Least transmission:       97.659%
  Closest control:          layer 1 (Ta2O5)
"""

# Few of this stack's corners miss the goal, but one is enough to fail it.
near_miss = brief(unadjustable(63, 20), glass_n=1.9, **HEAD_ON, max_reflection_percent=2.25, max_layers=11)
expect(run(near_miss, "--top", "1"), 1, f"""\
Goal: at most 2.25% reflected, for 1 color at 1 angle, with each layer off by up to 1 nm.
Bare glass reflects up to 9.632%.

#1 FAIL: 11 layers, 2.341% at worst
{ELEVEN_LAYERS}
Passed: 0 of 22 stacks found.
""")

expect(run({**near_miss, "max_reflection_percent": 2.4}, "--top", "1"), 0, f"""\
Goal: at most 2.4% reflected, for 1 color at 1 angle, with each layer off by up to 1 nm.
Bare glass reflects up to 9.632%.

#1 PASS: 11 layers, 2.341% at worst
{ELEVEN_LAYERS}
Passed: 1 of 22 stacks found.
""")

expect(run({**near_miss, "max_layers": 10}, "--top", "1"), 1, """\
Goal: at most 2.25% reflected, for 1 color at 1 angle, with each layer off by up to 1 nm.
Bare glass reflects up to 9.632%.

#1 FAIL: 7 layers, 2.494% at worst
  Layer  Material  Thickness  Steps  Off alone  In worst case
      1  Ta2O5         20 nm     20     1.638%  thick
      2  MgF2          63 nm     63     1.361%  thick
      3  Ta2O5         20 nm     20     1.383%  thin
      4  MgF2          63 nm     63     1.405%  thick
      5  Ta2O5         20 nm     20     1.624%  thick
      6  MgF2          63 nm     63     1.343%  thick
      7  Ta2O5         20 nm     20     1.358%  thin
  Variations tested:        143
  Worst sampled reflection: 2.494% at 550 nm, head on
  With exact thicknesses:   1.304%
  Least transmission:       97.506%
  Closest control:          layer 1 (Ta2O5)

Passed: 0 of 20 stacks found.
""")

# A deep stack's worst corner ranks it behind a shallow one.
rivals = brief(unadjustable(114, 6), glass_n=1.77, **HEAD_ON, max_reflection_percent=0.3, max_layers=11)
expect(run({**rivals, "wavelengths_nm": [450], "tolerance_nm": 0.5}, "--top", "2"), 1, """\
Goal: at most 0.3% reflected, for 1 color at 1 angle, with each layer off by up to 0.5 nm.
Bare glass reflects up to 7.728%.

#1 FAIL: 3 layers, 0.351% at worst
  Layer  Material  Thickness  Steps  Off alone  In worst case
      1  MgF2         114 nm    114     0.319%  thin
      2  Ta2O5          6 nm      6     0.311%  thick
      3  MgF2         114 nm    114     0.307%  thin
  Variations tested:        15
  Worst sampled reflection: 0.351% at 450 nm, head on
  With exact thicknesses:   0.291%
  Least transmission:       99.649%
  Closest control:          layer 1 (MgF2)

#2 FAIL: 11 layers, 0.356% at worst
  Layer  Material  Thickness  Steps  Off alone  In worst case
      1  MgF2         114 nm    114     0.078%  thick
      2  Ta2O5          6 nm      6     0.114%  thick
      3  MgF2         114 nm    114     0.075%  thick
      4  Ta2O5          6 nm      6     0.089%  thin
      5  MgF2         114 nm    114     0.083%  thick
      6  Ta2O5          6 nm      6     0.131%  thin
      7  MgF2         114 nm    114     0.083%  thick
      8  Ta2O5          6 nm      6     0.094%  thick
      9  MgF2         114 nm    114     0.077%  thick
     10  Ta2O5          6 nm      6     0.118%  thick
     11  MgF2         114 nm    114     0.077%  thick
  Variations tested:        2071
  Worst sampled reflection: 0.356% at 450 nm, head on
  With exact thicknesses:   0.075%
  Least transmission:       99.644%
  Closest control:          layer 6 (Ta2O5)

Passed: 0 of 22 stacks found.
""")

# The most layers are allowed, and one is enough.
easy = brief(unadjustable(100, 20), glass_n=1.77, **HEAD_ON, max_reflection_percent=1, max_layers=12)
expect(run({**easy, "angles_deg": [0, 20]}, "--top", "1"), 0, """\
Goal: at most 1% reflected, for 1 color at 2 angles, with each layer off by up to 1 nm.
Bare glass reflects up to 8.868%.

#1 PASS: 1 layer, 0.240% at worst
  Layer  Material  Thickness  Steps  Off alone  In worst case
      1  MgF2         100 nm    100     0.240%  thin
  Variations tested:        3
  Worst sampled reflection: 0.240% at 550 nm, 20 degrees, s-polarized
  With exact thicknesses:   0.225%
  Least transmission:       99.760%
  Closest control:          layer 1 (MgF2)

Passed: 2 of 8 stacks found.
""")
