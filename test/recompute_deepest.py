#!/usr/bin/env python3
"""Recomputes a report that has stacks of 10, 11 and 12 layers, at every corner of each."""
from helpers.checks import check
from helpers.inputs import EXAMPLE, material
from helpers.reports import layer_count

# Films this thin keep helping as they pile up, so the search goes to the most layers allowed.
films = [material("low", 1, 12, 15, n=1.25), material("high", 0.5, 1, 3, n=1.6, k=0.01)]
deep = {**EXAMPLE, "materials": films, "wavelengths_nm": [500, 600], "angles_deg": [20]}
_, parts = check({**deep, "tolerance_nm": 0.4, "max_layers": 12}, 0)
assert {10, 11, 12} <= set(map(layer_count, parts)), parts
