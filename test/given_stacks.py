#!/usr/bin/env python3
"""Runs the built program, $PROGRAM, on stacks that the designer gives, and compares whole reports."""
from helpers.inputs import EXAMPLE_BEST, WIDER, brief, material, stack
from helpers.program import expect, expect_refused, run_given

MATERIALS = [
    material("MgF2", 1, 10, 150, n=1.38),
    material("Al2O3", 2, 10, 120, n=1.63),
    material("TiO2", 0.5, 6, 140, n=2.3),
]
METAL = material("Cr", 1, 1, 50000, n=3.1, k=3.3)
PLAIN = brief(MATERIALS, max_reflection_percent=1.6, max_layers=3)

# All are shown, whatever --top says, and a tie keeps the file's order.
line_a = stack("Line A", ("MgF2", 97))
trial = stack("Trial", ("MgF2", 98), ("Al2O3", 82))
given = [stack("Old", ("MgF2", 80)), stack("Line B", ("MgF2", 97)), line_a, trial]
expect(run_given(PLAIN, given, "--top", "1"), 0, """\
Goal: at most 1.6% reflected, for 3 colors at 2 angles, with each layer off by up to 1 nm.
Bare glass reflects up to 5.001%.

#1 PASS: 2 layers, 0.945% at worst (Trial)
  Layer  Material  Thickness  Steps  Off alone  In worst case
      1  MgF2          98 nm     98     0.922%  thin
      2  Al2O3         82 nm     41     0.883%  thin
  Variations tested:        9
  Worst sampled reflection: 0.945% at 600 nm, 20 degrees, s-polarized
  With exact thicknesses:   0.860%
  Least transmission:       99.055%
  Closest control:          layer 1 (MgF2)

#2 FAIL: 1 layer, 1.730% at worst (Line B)
  Layer  Material  Thickness  Steps  Off alone  In worst case
      1  MgF2          97 nm     97     1.730%  thin
  Variations tested:        3
  Worst sampled reflection: 1.730% at 600 nm, 20 degrees, s-polarized
  With exact thicknesses:   1.709%
  Least transmission:       98.270%
  Closest control:          layer 1 (MgF2)

#3 FAIL: 1 layer, 1.730% at worst (Line A)
  Layer  Material  Thickness  Steps  Off alone  In worst case
      1  MgF2          97 nm     97     1.730%  thin
  Variations tested:        3
  Worst sampled reflection: 1.730% at 600 nm, 20 degrees, s-polarized
  With exact thicknesses:   1.709%
  Least transmission:       98.270%
  Closest control:          layer 1 (MgF2)

#4 FAIL: 1 layer, 2.263% at worst (Old)
  Layer  Material  Thickness  Steps  Off alone  In worst case
      1  MgF2          80 nm     80     2.263%  thin
  Variations tested:        3
  Worst sampled reflection: 2.263% at 600 nm, 20 degrees, s-polarized
  With exact thicknesses:   2.224%
  Least transmission:       97.737%
  Closest control:          layer 1 (MgF2)

Passed: 1 of 4 stacks given.
""")

expect(run_given(WIDER, [EXAMPLE_BEST]), 1, """\
Goal: at most 0.75% reflected, for 28 colors at 3 angles, with each layer off by up to 1 nm.
Bare glass reflects up to 6.794%.

#1 FAIL: 6 layers, 1.199% at worst (Best)
  Layer  Material  Thickness  Steps  Off alone  In worst case
      1  MgF2          73 nm     73     0.829%  thick
      2  Al2O3         32 nm     16     0.779%  thick
      3  TiO2       101.5 nm    203     0.983%  thick
      4  Al2O3         68 nm     34     0.749%  thin
      5  SiO2         116 nm    116     0.773%  thick
      6  Al2O3        158 nm     79     0.753%  thin
  Variations tested:        77
  Worst sampled reflection: 1.199% at 420 nm, head on
  With exact thicknesses:   0.740%
  Least transmission:       98.329%
  Closest control:          layer 3 (TiO2)

Passed: 0 of 1 stack given.
""")

with_metal = brief(MATERIALS + [METAL], max_reflection_percent=1.8, max_layers=3)
expect(run_given(with_metal, [stack("Mirror", ("Cr", 50000)), line_a]), 0, """\
Goal: at most 1.8% reflected, for 3 colors at 2 angles, with each layer off by up to 1 nm.
Bare glass reflects up to 5.001%.

#1 PASS: 1 layer, 1.730% at worst (Line A)
  Layer  Material  Thickness  Steps  Off alone  In worst case
      1  MgF2          97 nm     97     1.730%  thin
  Variations tested:        3
  Worst sampled reflection: 1.730% at 600 nm, 20 degrees, s-polarized
  With exact thicknesses:   1.709%
  Least transmission:       98.270%
  Closest control:          layer 1 (MgF2)

Passed: 1 of 2 stacks given.
Rejected: Mirror created light or overflowed.
""")

expect_refused(
    run_given(PLAIN, [line_a, stack("Textbook", ("MgF2", 98), ("Al2O3", 83))]),
    'stack "Textbook", layer 2: '
    "Al2O3 can't be 83 nm (steps of 2 nm, from 10 nm to 120 nm). The nearest allowed is 84 nm",
)
expect_refused(
    run_given(PLAIN, [stack("Doubled", ("MgF2", 50), ("MgF2", 47))]),
    'stack "Doubled", layer 2: is MgF2, and so is its neighbor, layer 1',
)

# Ranks are for the retuned thicknesses, which stop at the last whole step within reach.
given = [stack("Thin", ("MgF2", 70)), stack("Locked", ("MgF2", 88), fixed=[1]), stack("Near", ("MgF2", 110))]
expect(run_given({**PLAIN, "max_reflection_percent": 1.8}, given, "--retune", "12.5"), 0, """\
Goal: at most 1.8% reflected, for 3 colors at 2 angles, with each layer off by up to 1 nm.
Bare glass reflects up to 5.001%.

#1 PASS: 1 layer, 1.640% at worst (Near)
  Layer  Material  Thickness  Steps  Off alone  In worst case
      1  MgF2         102 nm    102     1.640%  thick
  Variations tested:        3
  Worst sampled reflection: 1.640% at 500 nm, 20 degrees, s-polarized
  With exact thicknesses:   1.622%
  Least transmission:       98.360%
  Closest control:          layer 1 (MgF2)
  Before retuning:          110 nm, 1.849% at worst

#2 FAIL: 1 layer, 1.975% at worst (Locked)
  Layer  Material  Thickness  Steps  Off alone  In worst case
      1  MgF2          88 nm     88     1.975%  thin
  Variations tested:        3
  Worst sampled reflection: 1.975% at 600 nm, 20 degrees, s-polarized
  With exact thicknesses:   1.943%
  Least transmission:       98.025%
  Closest control:          layer 1 (MgF2)
  Before retuning:          88 nm, 1.975% at worst

#3 FAIL: 1 layer, 2.186% at worst (Thin)
  Layer  Material  Thickness  Steps  Off alone  In worst case
      1  MgF2          82 nm     82     2.186%  thin
  Variations tested:        3
  Worst sampled reflection: 2.186% at 600 nm, 20 degrees, s-polarized
  With exact thicknesses:   2.148%
  Least transmission:       97.814%
  Closest control:          layer 1 (MgF2)
  Before retuning:          70 nm, 2.693% at worst

Passed: 1 of 3 stacks given.
""")

# A layer stops at its material's limit, and a fixed one is still off by the tolerance.
limited = brief([material("MgF2", 1, 10, 120, n=1.38)] + MATERIALS[1:], max_reflection_percent=1.2, max_layers=3)
given = [
    stack("V coat", ("MgF2", 116), ("TiO2", 16)),
    stack("On a hard coat", ("MgF2", 90), ("Al2O3", 70), fixed=[2]),
]
expect(run_given(limited, given, "--retune", "10"), 0, """\
Goal: at most 1.2% reflected, for 3 colors at 2 angles, with each layer off by up to 1 nm.
Bare glass reflects up to 5.001%.

#1 PASS: 2 layers, 1.103% at worst (On a hard coat)
  Layer  Material  Thickness  Steps  Off alone  In worst case
      1  MgF2         100 nm    100     1.079%  thin
      2  Al2O3         70 nm     35     1.039%  thin
  Variations tested:        9
  Worst sampled reflection: 1.103% at 600 nm, 20 degrees, s-polarized
  With exact thicknesses:   1.015%
  Least transmission:       98.897%
  Closest control:          layer 1 (MgF2)
  Before retuning:          90, 70 nm, 1.875% at worst

#2 FAIL: 2 layers, 1.331% at worst (V coat)
  Layer  Material  Thickness  Steps  Off alone  In worst case
      1  MgF2         120 nm    120     1.324%  thin
      2  TiO2         7.5 nm     15     1.275%  thick
  Variations tested:        9
  Worst sampled reflection: 1.331% at 600 nm, 20 degrees, s-polarized
  With exact thicknesses:   1.263%
  Least transmission:       98.669%
  Closest control:          layer 1 (MgF2)
  Before retuning:          116, 16 nm, 2.315% at worst

Passed: 1 of 2 stacks given.
""")
