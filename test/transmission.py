#!/usr/bin/env python3
"""Runs the built program, $PROGRAM, with a goal for transmission, and checks whole reports."""
from helpers.checks import check, check_choice
from helpers.inputs import EXAMPLE, brief, material, stack
from helpers.program import expect, expect_refused, run, run_given

HAZY = brief(
    [material("Hazy", 1, 10, 150, n=1.38, k=0.01)],
    max_reflection_percent=2.2,
    min_transmission_percent=96,
    max_layers=1,
)

expect_refused(run({**HAZY, "min_transmission_percent": 100.5}), '"min_transmission_percent": must be 0 to 100')

# The exact thickness transmits enough, but its thick copy doesn't.
expect(run_given(HAZY, [stack("Marginal", ("Hazy", 95))]), 1, """\
Goal: at most 2.2% reflected and at least 96% transmitted, for 3 colors at 2 angles, with each layer off by up to 1 nm.
Bare glass reflects up to 5.001%.

#1 FAIL: 1 layer, 1.886% at worst (Marginal)
  Layer  Material  Thickness  Steps  Off alone  In worst case
      1  Hazy          95 nm     95     1.886%  thin
  Variations tested:        3
  Worst sampled reflection: 1.886% at 600 nm, 20 degrees, s-polarized
  With exact thicknesses:   1.859%
  Least transmission:       95.993% (below the goal)
  Closest control:          layer 1 (Hazy), for transmission

Passed: 0 of 1 stack given.
""")

# Stacks that are too dark come even after one that reflects too much.
given = [
    stack("Dim", ("Hazy", 105)),
    stack("Thin", ("MgF2", 60)),
    stack("Dimmer", ("Hazy", 115)),
    stack("Line A", ("Hazy", 88)),
]
with_clear = {**HAZY, "materials": HAZY["materials"] + [material("MgF2", 1, 10, 150, n=1.38)]}
expect(run_given(with_clear, given), 0, """\
Goal: at most 2.2% reflected and at least 96% transmitted, for 3 colors at 2 angles, with each layer off by up to 1 nm.
Bare glass reflects up to 5.001%.

#1 PASS: 1 layer, 2.106% at worst (Line A)
  Layer  Material  Thickness  Steps  Off alone  In worst case
      1  Hazy          88 nm     88     2.106%  thin
  Variations tested:        3
  Worst sampled reflection: 2.106% at 600 nm, 20 degrees, s-polarized
  With exact thicknesses:   2.072%
  Least transmission:       96.119%
  Closest control:          layer 1 (Hazy)

#2 FAIL: 1 layer, 3.166% at worst (Thin)
  Layer  Material  Thickness  Steps  Off alone  In worst case
      1  MgF2          60 nm     60     3.166%  thin
  Variations tested:        3
  Worst sampled reflection: 3.166% at 600 nm, 20 degrees, s-polarized
  With exact thicknesses:   3.118%
  Least transmission:       96.834%
  Closest control:          layer 1 (MgF2)

#3 FAIL: 1 layer, 1.672% at worst (Dim)
  Layer  Material  Thickness  Steps  Off alone  In worst case
      1  Hazy         105 nm    105     1.672%  thick
  Variations tested:        3
  Worst sampled reflection: 1.672% at 500 nm, 20 degrees, s-polarized
  With exact thicknesses:   1.654%
  Least transmission:       95.628% (below the goal)
  Closest control:          layer 1 (Hazy), for transmission

#4 FAIL: 1 layer, 1.948% at worst (Dimmer)
  Layer  Material  Thickness  Steps  Off alone  In worst case
      1  Hazy         115 nm    115     1.948%  thick
  Variations tested:        3
  Worst sampled reflection: 1.948% at 500 nm, 20 degrees, s-polarized
  With exact thicknesses:   1.913%
  Least transmission:       95.090% (below the goal)
  Closest control:          layer 1 (Hazy), for transmission

Passed: 1 of 4 stacks given.
""")

# So they do in a search.
unadjustable = [material("MgF2", 1, 90, 90, n=1.38), material("Dark", 1, 144, 144, n=1.7, k=0.3)]
no_choice = brief(unadjustable, max_reflection_percent=2, min_transmission_percent=90, max_layers=2)
expect(run(no_choice, "--top", "4"), 0, """\
Goal: at most 2% reflected and at least 90% transmitted, for 3 colors at 2 angles, with each layer off by up to 1 nm.
Bare glass reflects up to 5.001%.

#1 PASS: 1 layer, 1.913% at worst
  Layer  Material  Thickness  Steps  Off alone  In worst case
      1  MgF2          90 nm     90     1.913%  thin
  Variations tested:        3
  Worst sampled reflection: 1.913% at 600 nm, 20 degrees, s-polarized
  With exact thicknesses:   1.883%
  Least transmission:       98.087%
  Closest control:          layer 1 (MgF2)

#2 FAIL: 2 layers, 1.052% at worst
  Layer  Material  Thickness  Steps  Off alone  In worst case
      1  MgF2          90 nm     90     1.020%  thick
      2  Dark         144 nm    144     0.982%  thin
  Variations tested:        9
  Worst sampled reflection: 1.052% at 500 nm, 20 degrees, s-polarized
  With exact thicknesses:   0.951%
  Least transmission:       32.871% (below the goal)
  Closest control:          layer 2 (Dark), for transmission

#3 FAIL: 1 layer, 7.257% at worst
  Layer  Material  Thickness  Steps  Off alone  In worst case
      1  Dark         144 nm    144     7.257%  thin
  Variations tested:        3
  Worst sampled reflection: 7.257% at 600 nm, 20 degrees, s-polarized
  With exact thicknesses:   7.211%
  Least transmission:       30.798% (below the goal)
  Closest control:          layer 1 (Dark)

#4 FAIL: 2 layers, 8.359% at worst
  Layer  Material  Thickness  Steps  Off alone  In worst case
      1  Dark         144 nm    144     8.341%  thin
      2  MgF2          90 nm     90     8.232%  thin
  Variations tested:        9
  Worst sampled reflection: 8.359% at 600 nm, 20 degrees, s-polarized
  With exact thicknesses:   8.214%
  Least transmission:       30.633% (below the goal)
  Closest control:          layer 1 (Dark)

Passed: 1 of 4 stacks found.
""")

# The search gives up some reflection to meet the goal.
expect(run(HAZY, "--top", "3"), 0, """\
Goal: at most 2.2% reflected and at least 96% transmitted, for 3 colors at 2 angles, with each layer off by up to 1 nm.
Bare glass reflects up to 5.001%.

#1 PASS: 1 layer, 1.915% at worst
  Layer  Material  Thickness  Steps  Off alone  In worst case
      1  Hazy          94 nm     94     1.915%  thin
  Variations tested:        3
  Worst sampled reflection: 1.915% at 600 nm, 20 degrees, s-polarized
  With exact thicknesses:   1.886%
  Least transmission:       96.019%
  Closest control:          layer 1 (Hazy)

Passed: 1 of 1 stack found.
""")

# If no thickness meets it, reflection decides.
expect(run({**HAZY, "min_transmission_percent": 99}, "--top", "3"), 1, """\
Goal: at most 2.2% reflected and at least 99% transmitted, for 3 colors at 2 angles, with each layer off by up to 1 nm.
Bare glass reflects up to 5.001%.

#1 FAIL: 1 layer, 1.672% at worst
  Layer  Material  Thickness  Steps  Off alone  In worst case
      1  Hazy         105 nm    105     1.672%  thick
  Variations tested:        3
  Worst sampled reflection: 1.672% at 500 nm, 20 degrees, s-polarized
  With exact thicknesses:   1.654%
  Least transmission:       95.628% (below the goal)
  Closest control:          layer 1 (Hazy), for transmission

Passed: 0 of 1 stack found.
""")

# Retuning stops before a stack gets too dark, and goes by reflection if it has to stay so.
given = [stack("Line A", ("Hazy", 85)), stack("Thick", ("Hazy", 135))]
expect(run_given({**HAZY, "max_reflection_percent": 2.3}, given, "--retune", "25"), 0, """\
Goal: at most 2.3% reflected and at least 96% transmitted, for 3 colors at 2 angles, with each layer off by up to 1 nm.
Bare glass reflects up to 5.001%.

#1 PASS: 1 layer, 1.915% at worst (Line A)
  Layer  Material  Thickness  Steps  Off alone  In worst case
      1  Hazy          94 nm     94     1.915%  thin
  Variations tested:        3
  Worst sampled reflection: 1.915% at 600 nm, 20 degrees, s-polarized
  With exact thicknesses:   1.886%
  Least transmission:       96.019%
  Closest control:          layer 1 (Hazy)
  Before retuning:          85 nm, 2.215% at worst

#2 FAIL: 1 layer, 1.789% at worst (Thick)
  Layer  Material  Thickness  Steps  Off alone  In worst case
      1  Hazy         110 nm    110     1.789%  thick
  Variations tested:        3
  Worst sampled reflection: 1.789% at 500 nm, 20 degrees, s-polarized
  With exact thicknesses:   1.762%
  Least transmission:       95.379% (below the goal)
  Closest control:          layer 1 (Hazy), for transmission
  Before retuning:          135 nm, 2.892% at worst

Passed: 1 of 2 stacks given.
""")

# It gives up some reflection for a PASS.
given = [stack("Marginal", ("Hazy", 95)), stack("Dim", ("Hazy", 105))]
expect(run_given(HAZY, given, "--retune", "25"), 0, """\
Goal: at most 2.2% reflected and at least 96% transmitted, for 3 colors at 2 angles, with each layer off by up to 1 nm.
Bare glass reflects up to 5.001%.

#1 PASS: 1 layer, 1.915% at worst (Marginal)
  Layer  Material  Thickness  Steps  Off alone  In worst case
      1  Hazy          94 nm     94     1.915%  thin
  Variations tested:        3
  Worst sampled reflection: 1.915% at 600 nm, 20 degrees, s-polarized
  With exact thicknesses:   1.886%
  Least transmission:       96.019%
  Closest control:          layer 1 (Hazy)
  Before retuning:          95 nm, 1.886% at worst

#2 PASS: 1 layer, 1.915% at worst (Dim)
  Layer  Material  Thickness  Steps  Off alone  In worst case
      1  Hazy          94 nm     94     1.915%  thin
  Variations tested:        3
  Worst sampled reflection: 1.915% at 600 nm, 20 degrees, s-polarized
  With exact thicknesses:   1.886%
  Least transmission:       96.019%
  Closest control:          layer 1 (Hazy)
  Before retuning:          105 nm, 1.672% at worst

Passed: 2 of 2 stacks given.
""")

# But not for thicknesses that transmit enough and still fail.
expect(run_given({**HAZY, "max_reflection_percent": 1.9}, given, "--retune", "25"), 1, """\
Goal: at most 1.9% reflected and at least 96% transmitted, for 3 colors at 2 angles, with each layer off by up to 1 nm.
Bare glass reflects up to 5.001%.

#1 FAIL: 1 layer, 1.672% at worst (Marginal)
  Layer  Material  Thickness  Steps  Off alone  In worst case
      1  Hazy         105 nm    105     1.672%  thick
  Variations tested:        3
  Worst sampled reflection: 1.672% at 500 nm, 20 degrees, s-polarized
  With exact thicknesses:   1.654%
  Least transmission:       95.628% (below the goal)
  Closest control:          layer 1 (Hazy), for transmission
  Before retuning:          95 nm, 1.886% at worst

#2 FAIL: 1 layer, 1.672% at worst (Dim)
  Layer  Material  Thickness  Steps  Off alone  In worst case
      1  Hazy         105 nm    105     1.672%  thick
  Variations tested:        3
  Worst sampled reflection: 1.672% at 500 nm, 20 degrees, s-polarized
  With exact thicknesses:   1.654%
  Least transmission:       95.628% (below the goal)
  Closest control:          layer 1 (Hazy), for transmission
  Before retuning:          105 nm, 1.672% at worst

Passed: 0 of 2 stacks given.
""")

# Dim fails only by being too dark, and only its layer 2 can make it so alone. Shiny misses both goals.
grayed = brief(
    [material("MgF2", 1, 10, 200, n=1.38), material("Gray", 1, 10, 200, n=1.9, k=0.05)],
    wavelengths_nm=[450, 550, 650],
    angles_deg=[0],
    tolerance_nm=2,
    max_reflection_percent=3,
    min_transmission_percent=96,
    max_layers=2,
)
given = [
    stack("Dim", ("MgF2", 120), ("Gray", 14)),
    stack("Clear", ("MgF2", 120), ("Gray", 10)),
    stack("Shiny", ("MgF2", 150), ("Gray", 14)),
]
expect(run_given(grayed, given), 0, """\
Goal: at most 3% reflected and at least 96% transmitted, for 3 colors at 1 angle, with each layer off by up to 2 nm.
Bare glass reflects up to 4.258%.

#1 PASS: 2 layers, 1.761% at worst (Clear)
  Layer  Material  Thickness  Steps  Off alone  In worst case
      1  MgF2         120 nm    120     1.648%  thick
      2  Gray          10 nm     10     1.606%  thin
  Variations tested:        9
  Worst sampled reflection: 1.761% at 450 nm, head on
  With exact thicknesses:   1.477%
  Least transmission:       96.409%
  Closest control:          layer 1 (MgF2)

#2 FAIL: 2 layers, 1.667% at worst (Dim)
  Layer  Material  Thickness  Steps  Off alone  In worst case
      1  MgF2         120 nm    120     1.602%  thick
      2  Gray          14 nm     14     1.432%  thick
  Variations tested:        9
  Worst sampled reflection: 1.667% at 450 nm, head on
  With exact thicknesses:   1.390%
  Least transmission:       95.714% (below the goal)
  Closest control:          layer 2 (Gray), for transmission

#3 FAIL: 2 layers, 5.844% at worst (Shiny)
  Layer  Material  Thickness  Steps  Off alone  In worst case
      1  MgF2         150 nm    150     5.399%  thick
      2  Gray          14 nm     14     5.588%  thick
  Variations tested:        9
  Worst sampled reflection: 5.844% at 450 nm, head on
  With exact thicknesses:   5.165%
  Least transmission:       91.649% (below the goal)
  Closest control:          layer 2 (Gray)

Passed: 1 of 3 stacks given.
""")

# With a dark material on offer, the example still finds a stack that passes.
with_dark = {**EXAMPLE, "materials": EXAMPLE["materials"] + [material("Dark", 1, 10, 300, n=1.7, k=0.3)]}
check({**with_dark, "min_transmission_percent": 98}, 0)

# Every stack that's found is recomputed, with its verdict, its rank and the count.
few = {**with_dark, "wavelengths_nm": [450, 550, 650], "angles_deg": [20], "max_layers": 3}
assert check_choice({**few, "max_reflection_percent": 5, "min_transmission_percent": 98}) > 1
