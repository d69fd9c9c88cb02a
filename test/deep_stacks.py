#!/usr/bin/env python3
"""Runs the built program, $PROGRAM, on briefs that allow ten layers or more, and compares whole
reports. Each material has just one thickness, so the search has no choice of what it finds."""
import json
import os
import subprocess


def brief_for(glass_n, low_nm, high_nm, **rest):
    materials = [
        {"name": name, "index": [{"n": n}], "step_nm": 1, "min_nm": nm, "max_nm": nm}
        for name, n, nm in [("MgF2", 1.38, low_nm), ("Ta2O5", 2.1, high_nm)]
    ]
    light = {"wavelengths_nm": [550], "angles_deg": [0]}
    return {"glass": [{"n": glass_n}], "materials": materials, "tolerance_nm": 1, **light, **rest}


def expect(brief, top, exit_code, report):
    command = [os.environ["PROGRAM"], "--top", str(top), "-"]
    ran = subprocess.run(command, input=json.dumps(brief), capture_output=True, text=True)
    assert (ran.returncode, ran.stdout, ran.stderr) == (exit_code, report, ""), ran.stdout + ran.stderr


ELEVEN_LAYERS = """\
  Layer  Material  Thickness  Steps  Off alone  In worst case
      1  Ta2O5         20 nm     20     1.151%  thick
      2  MgF2          63 nm     63     0.967%  thick
      3  Ta2O5         20 nm     20     1.051%  thin
      4  MgF2          63 nm     63     1.008%  thick
      5  Ta2O5         20 nm     20     1.128%  thick
      6  MgF2          63 nm     63     0.977%  thick
      7  Ta2O5         20 nm     20     1.019%  thin
      8  MgF2          63 nm     63     1.019%  thick
      9  Ta2O5         20 nm     20     1.098%  thick
     10  MgF2          63 nm     63     0.985%  thick
     11  Ta2O5         20 nm     20     0.982%  thin
  Variations tested:        2071
  Worst sampled reflection: 2.341% at 550 nm, head on
  With exact thicknesses:   0.946%
  Least transmission:       97.659%
  Closest control:          layer 1 (Ta2O5)
"""

# Few of this stack's corners miss the goal, but one is enough to fail it.
near_miss = brief_for(1.9, 63, 20, max_reflection_percent=2.25, max_layers=11)
expect(near_miss, 1, 1, f"""\
Goal: at most 2.25% reflected, for 1 color at 1 angle, with each layer off by up to 1 nm.
Bare glass reflects up to 9.632%.

#1 FAIL: 11 layers, 2.341% at worst
{ELEVEN_LAYERS}
Passed: 0 of 22 stacks found.
""")

expect({**near_miss, "max_reflection_percent": 2.4}, 1, 0, f"""\
Goal: at most 2.4% reflected, for 1 color at 1 angle, with each layer off by up to 1 nm.
Bare glass reflects up to 9.632%.

#1 PASS: 11 layers, 2.341% at worst
{ELEVEN_LAYERS}
Passed: 1 of 22 stacks found.
""")

expect({**near_miss, "max_layers": 10}, 1, 1, """\
Goal: at most 2.25% reflected, for 1 color at 1 angle, with each layer off by up to 1 nm.
Bare glass reflects up to 9.632%.

#1 FAIL: 7 layers, 2.494% at worst
  Layer  Material  Thickness  Steps  Off alone  In worst case
      1  Ta2O5         20 nm     20     1.638%  thick
      2  MgF2          63 nm     63     1.361%  thick
      3  Ta2O5         20 nm     20     1.383%  thin
      4  MgF2          63 nm     63     1.405%  thick
      5  Ta2O5         20 nm     20     1.624%  thick
      6  MgF2          63 nm     63     1.343%  thick
      7  Ta2O5         20 nm     20     1.358%  thin
  Variations tested:        143
  Worst sampled reflection: 2.494% at 550 nm, head on
  With exact thicknesses:   1.304%
  Least transmission:       97.506%
  Closest control:          layer 1 (Ta2O5)

Passed: 0 of 20 stacks found.
""")

# A deep stack's worst corner ranks it behind a shallow one.
rivals = brief_for(1.77, 114, 6, max_reflection_percent=0.3, max_layers=11)
expect({**rivals, "wavelengths_nm": [450], "tolerance_nm": 0.5}, 2, 1, """\
Goal: at most 0.3% reflected, for 1 color at 1 angle, with each layer off by up to 0.5 nm.
Bare glass reflects up to 7.728%.

#1 FAIL: 3 layers, 0.351% at worst
  Layer  Material  Thickness  Steps  Off alone  In worst case
      1  MgF2         114 nm    114     0.319%  thin
      2  Ta2O5          6 nm      6     0.311%  thick
      3  MgF2         114 nm    114     0.307%  thin
  Variations tested:        15
  Worst sampled reflection: 0.351% at 450 nm, head on
  With exact thicknesses:   0.291%
  Least transmission:       99.649%
  Closest control:          layer 1 (MgF2)

#2 FAIL: 11 layers, 0.356% at worst
  Layer  Material  Thickness  Steps  Off alone  In worst case
      1  MgF2         114 nm    114     0.078%  thick
      2  Ta2O5          6 nm      6     0.114%  thick
      3  MgF2         114 nm    114     0.075%  thick
      4  Ta2O5          6 nm      6     0.089%  thin
      5  MgF2         114 nm    114     0.083%  thick
      6  Ta2O5          6 nm      6     0.131%  thin
      7  MgF2         114 nm    114     0.083%  thick
      8  Ta2O5          6 nm      6     0.094%  thick
      9  MgF2         114 nm    114     0.077%  thick
     10  Ta2O5          6 nm      6     0.118%  thick
     11  MgF2         114 nm    114     0.077%  thick
  Variations tested:        2071
  Worst sampled reflection: 0.356% at 450 nm, head on
  With exact thicknesses:   0.075%
  Least transmission:       99.644%
  Closest control:          layer 6 (Ta2O5)

Passed: 0 of 22 stacks found.
""")

# The most layers are allowed, and one is enough.
easy = brief_for(1.77, 100, 20, max_reflection_percent=1, max_layers=12)
expect({**easy, "angles_deg": [0, 20]}, 1, 0, """\
Goal: at most 1% reflected, for 1 color at 2 angles, with each layer off by up to 1 nm.
Bare glass reflects up to 8.868%.

#1 PASS: 1 layer, 0.240% at worst
  Layer  Material  Thickness  Steps  Off alone  In worst case
      1  MgF2         100 nm    100     0.240%  thin
  Variations tested:        3
  Worst sampled reflection: 0.240% at 550 nm, 20 degrees, s-polarized
  With exact thicknesses:   0.225%
  Least transmission:       99.760%
  Closest control:          layer 1 (MgF2)

Passed: 2 of 8 stacks found.
""")
