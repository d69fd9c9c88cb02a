#!/usr/bin/env python3
"""Runs the built program, $PROGRAM, on unusual briefs, stacks and options, and compares whole reports."""
import json
import pathlib
import tempfile

from helpers.inputs import brief, material, stack
from helpers.program import expect, expect_refused, run, run_given

FLUORIDE = material("MgF2", 1, 10, 150, n=1.38)

# The last --top counts, and a goal of null is no goal.
unadjustable = [material("MgF2", 1, 98, 98, n=1.38), material("Al2O3", 2, 82, 82, n=1.63)]
no_goal = brief(unadjustable, max_reflection_percent=2, min_transmission_percent=None, max_layers=2)
expect(run(no_goal, "--top", "4", "--top", "1"), 0, """\
Goal: at most 2% reflected, for 3 colors at 2 angles, with each layer off by up to 1 nm.
Bare glass reflects up to 5.001%.

#1 PASS: 2 layers, 0.945% at worst
  Layer  Material  Thickness  Steps  Off alone  In worst case
      1  MgF2          98 nm     98     0.922%  thin
      2  Al2O3         82 nm     41     0.883%  thin
  Variations tested:        9
  Worst sampled reflection: 0.945% at 600 nm, 20 degrees, s-polarized
  With exact thicknesses:   0.860%
  Least transmission:       99.055%
  Closest control:          layer 1 (MgF2)

#2 PASS: 1 layer, 1.709% at worst (the simplest that passes)
  Layer  Material  Thickness  Steps  Off alone  In worst case
      1  MgF2          98 nm     98     1.709%  thin
  Variations tested:        3
  Worst sampled reflection: 1.709% at 600 nm, 20 degrees, s-polarized
  With exact thicknesses:   1.689%
  Least transmission:       98.291%
  Closest control:          layer 1 (MgF2)

Passed: 2 of 4 stacks found.
""")

# Steep light arrives through cement, the indexes come from tables, and --stacks has an = sign.
tantala = material("Ta2O5", 0.5, 5, 200)
tantala["index"] = [{"nm": 400, "n": 2.2, "k": 0.004}, {"nm": 700, "n": 2.05}]
cemented = brief(
    [tantala, material("SiO2", 1, 5, 200, n=1.46)],
    glass=[{"nm": 400, "n": 1.88}, {"nm": 700, "n": 1.82}],
    ambient_n=1.5,
    wavelengths_nm=[525, 565],
    angles_deg=[55],
    max_reflection_percent=1.5,
    max_layers=2,
)
with tempfile.TemporaryDirectory() as folder:
    file = pathlib.Path(folder, "stacks.json")
    file.write_text(json.dumps([stack("Cemented", ("Ta2O5", 17), ("SiO2", 56))]))
    ran = run(cemented, f"--stacks={file}")
expect(ran, 0, """\
Goal: at most 1.5% reflected, for 2 colors at 1 angle, with each layer off by up to 1 nm.
Bare glass reflects up to 5.535%.

#1 PASS: 2 layers, 0.148% at worst (Cemented)
  Layer  Material  Thickness  Steps  Off alone  In worst case
      1  Ta2O5         17 nm     34     0.146%  thin
      2  SiO2          56 nm     56     0.148%  thick
  Variations tested:        9
  Worst sampled reflection: 0.148% at 525 nm, 55 degrees, p-polarized
  With exact thicknesses:   0.146%
  Least transmission:       99.598%
  Closest control:          layer 2 (SiO2)

Passed: 1 of 1 stack given.
""")

# A layer that's thinner than the tolerance is tested as missing.
loose = brief([FLUORIDE, material("TiO2", 0.5, 1, 140, n=2.3)], tolerance_nm=3, max_reflection_percent=1.9, max_layers=2)
expect(run_given(loose, [stack("Seed layer", ("MgF2", 116), ("TiO2", 1.5))]), 1, """\
Goal: at most 1.9% reflected, for 3 colors at 2 angles, with each layer off by up to 3 nm.
Bare glass reflects up to 5.001%.

#1 FAIL: 2 layers, 2.163% at worst (Seed layer)
  Layer  Material  Thickness  Steps  Off alone  In worst case
      1  MgF2         116 nm    116     1.693%  thick
      2  TiO2         1.5 nm      3     2.035%  thin
  Variations tested:        9
  Worst sampled reflection: 2.163% at 500 nm, 20 degrees, s-polarized
  With exact thicknesses:   1.607%
  Least transmission:       97.837%
  Closest control:          layer 2 (TiO2)

Passed: 0 of 1 stack given.
""")

# A stack that transmits exactly the goal passes.
tied = brief(
    [material("Cement", 1, 10, 150, n=1.5), material("Dense", 1, 10, 150, n=1.501)],
    glass_n=1.5,
    wavelengths_nm=[550],
    angles_deg=[0],
    tolerance_nm=0,
    max_reflection_percent=5,
    min_transmission_percent=96,
    max_layers=1,
)
expect(run_given(tied, [stack("Nearly", ("Dense", 90)), stack("Matched", ("Cement", 90))]), 0, """\
Goal: at most 5% reflected and at least 96% transmitted, for 1 color at 1 angle, with each layer off by up to 0 nm.
Bare glass reflects up to 4.000%.

#1 PASS: 1 layer, 4.000% at worst (Matched)
  Layer  Material  Thickness  Steps  Off alone  In worst case
      1  Cement        90 nm     90     4.000%  exact
  Variations tested:        3
  Worst sampled reflection: 4.000% at 550 nm, head on
  With exact thicknesses:   4.000%
  Least transmission:       96.000%
  Closest control:          none, since the tolerance is 0

#2 FAIL: 1 layer, 4.026% at worst (Nearly)
  Layer  Material  Thickness  Steps  Off alone  In worst case
      1  Dense         90 nm     90     4.026%  exact
  Variations tested:        3
  Worst sampled reflection: 4.026% at 550 nm, head on
  With exact thicknesses:   4.026%
  Least transmission:       95.974% (below the goal)
  Closest control:          none, since the tolerance is 0

Passed: 1 of 2 stacks given.
""")

# Retuning reflects more for a PASS, though a layer is fixed.
grayed = brief(
    [material("MgF2", 1, 10, 200, n=1.38), material("Gray", 1, 10, 200, n=1.9, k=0.05)],
    wavelengths_nm=[450, 550, 650],
    angles_deg=[0],
    tolerance_nm=2,
    max_reflection_percent=3,
    min_transmission_percent=96,
    max_layers=2,
)
given = [stack("Dim", ("MgF2", 120), ("Gray", 13), fixed=[1])]
expect(run_given(grayed, given, "--retune", "8"), 0, """\
Goal: at most 3% reflected and at least 96% transmitted, for 3 colors at 1 angle, with each layer off by up to 2 nm.
Bare glass reflects up to 4.258%.

#1 PASS: 2 layers, 1.648% at worst (Dim)
  Layer  Material  Thickness  Steps  Off alone  In worst case
      1  MgF2         120 nm    120     1.595%  thick
      2  Gray          12 nm     12     1.477%  thin
  Variations tested:        9
  Worst sampled reflection: 1.648% at 450 nm, head on
  With exact thicknesses:   1.405%
  Least transmission:       96.087%
  Closest control:          layer 1 (MgF2)
  Before retuning:          120, 13 nm, 1.627% at worst

Passed: 1 of 1 stack given.
""")

# Materials are spelled as in the brief, and a layer whose step is over --retune doesn't move.
coarse = brief([FLUORIDE, material("C\u00e9rine", 5, 10, 150, n=1.7)], max_reflection_percent=1, max_layers=2)
given = [stack("Coarse", (" MgF2 ", 90), ("Ce\u0301rine", 70))]
expect(run_given(coarse, given, "--retune", "4.9990"), 1, """\
Goal: at most 1% reflected, for 3 colors at 2 angles, with each layer off by up to 1 nm.
Bare glass reflects up to 5.001%.

#1 FAIL: 2 layers, 1.698% at worst (Coarse)
  Layer  Material  Thickness  Steps  Off alone  In worst case
      1  MgF2          94 nm     94     1.660%  thin
      2  Cérine        70 nm     14     1.589%  thin
  Variations tested:        9
  Worst sampled reflection: 1.698% at 600 nm, 20 degrees, s-polarized
  With exact thicknesses:   1.551%
  Least transmission:       98.302%
  Closest control:          layer 1 (MgF2)
  Before retuning:          90, 70 nm, 2.163% at worst

Passed: 0 of 1 stack given.
""")

# A stack that's rejected as given isn't retuned.
metal = brief([material("Cr", 1, 1, 50000, n=3.1, k=3.3)], max_reflection_percent=2, max_layers=1)
expect(run_given(metal, [stack("Mirror", ("Cr", 50000))], "--retune", "5"), 1, """\
Goal: at most 2% reflected, for 3 colors at 2 angles, with each layer off by up to 1 nm.
Bare glass reflects up to 5.001%.

Passed: 0 of 1 stack given.
Rejected: Mirror created light or overflowed.
""")

# An index table stops 1 nm short of a color.
zirconia = material("ZrO2", 1, 10, 150)
zirconia["index"] = [{"nm": 400, "n": 2.1}, {"nm": 599, "n": 2.0}]
uncovered = brief([FLUORIDE, zirconia], max_reflection_percent=2, max_layers=2)
expect_refused(run(uncovered), "the index table of ZrO2 doesn't cover 600 nm")
