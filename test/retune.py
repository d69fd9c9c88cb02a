#!/usr/bin/env python3
"""Retunes stacks with the built program, and holds the results to the optics in helpers/optics.py."""
import os
import re

from helpers.checks import check_given_back, check_stack
from helpers.inputs import EXAMPLE, EXAMPLE_BEST, WIDER, example, stack
from helpers.program import run_given
from helpers.reports import layers_in, stacks_in


def retuned(brief, given, reach, *options):
    """Returns the stack's part of the report, having checked its figures and how far it moved."""
    ran = run_given(brief, [given], "--retune", str(reach), *options)
    [part] = stacks_in(ran.stdout)
    for layer, (material, nm) in zip(given["layers"], layers_in(part), strict=True):
        assert material == layer["material"], part
        assert abs(nm - layer["nm"]) <= (0 if layer.get("fixed") else reach), part

    details, before = part.split("\n  Before retuning:")
    assert check_stack(brief, details).worst <= float(re.search(r"(\S+)% at worst", before)[1]), part
    check_given_back(brief, [details])
    return part


# README.md's example.
_, line_a = [retuned(EXAMPLE, given, 10) for given in example("stacks.json")]
assert line_a.startswith("#1 PASS: 6 layers, 0.423% at worst (Line A)\n"), line_a

# Single steps stall at 0.82%, and the best that's known is 0.587%.
for seed in "012":
    part = retuned(WIDER, EXAMPLE_BEST, 20, "--seed", seed)
    assert float(re.search(r"(\S+)% at worst", part)[1]) <= 0.62, part
    assert part.endswith("\n  Before retuning:          73, 32, 101.5, 68, 116, 158 nm, 1.199% at worst"), part

# With fine steps and one color, any other random numbers would end at other thicknesses.
fine = {**WIDER, "materials": [{**material, "step_nm": 0.1} for material in WIDER["materials"]]}
fine.update(wavelengths_nm=[550], angles_deg=[0])
hard = stack("Hard", ("MgF2", 90), ("TiO2", 20), ("SiO2", 40), ("TiO2", 20), ("Al2O3", 70), fixed=[5])
alone = retuned(fine, hard, 30, "--seed", "7")
assert retuned(fine, hard, 30, "--seed", "8") != alone

# Neither the file's other stacks nor the number of cores changes the result.
for cores in "14":
    os.environ["STET_CORES"] = cores
    among = run_given(fine, [EXAMPLE_BEST, hard], "--retune", "30", "--seed", "7")
    assert alone.removeprefix("#1") in among.stdout, among
