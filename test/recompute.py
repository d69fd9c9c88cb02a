#!/usr/bin/env python3
"""Runs the built program, $PROGRAM, and works out each report again from the thicknesses that it
printed. The optics here sum Fresnel echoes, and share nothing with the program's matrices."""
import cmath
import itertools
import json
import math
import os
import pathlib
import re
import subprocess
from decimal import Decimal

EXAMPLE = json.loads((pathlib.Path(__file__).parent / "../examples/phone_lens.json").read_text())


def index_at(rows, nm):
    values = [complex(row["n"], row.get("k", 0)) for row in rows]
    for i in range(1, len(rows)):
        low, high = rows[i - 1]["nm"], rows[i]["nm"]
        if low <= nm <= high:
            return (values[i - 1] * (high - nm) + values[i] * (nm - low)) / (high - low)
    [only] = values
    return only


def reflection(brief, materials, thicknesses, nm, degrees, polarization):
    tables = [material["index"] for material in materials] + [brief["glass"]]
    media = [brief.get("ambient_n", 1)] + [index_at(table, nm) for table in tables]
    along = media[0] * math.sin(math.radians(degrees))
    normals = [cmath.sqrt(n * n - along * along) for n in media]
    y = normals if polarization == "s" else [n * n / q for n, q in zip(media, normals)]
    r = (y[-2] - y[-1]) / (y[-2] + y[-1])
    for i in reversed(range(len(materials))):
        echo = r * cmath.exp(4j * math.pi * normals[i + 1] * max(thicknesses[i], 0) / nm)
        fresnel = (y[i] - y[i + 1]) / (y[i] + y[i + 1])
        r = (fresnel + echo) / (1 + fresnel * echo)
    return 100 * abs(r) ** 2


def expect_shown(shown, percent):
    assert percent - 1e-9 <= float(shown) < percent + 0.001 + 1e-9, (shown, percent)


def check_stack(brief, text):
    """Checks one stack's part of the report, and returns its worst reflection."""
    by_name = {material["name"]: material for material in brief["materials"]}
    rows = re.findall(r"^ +\d+ +(\S+) +(\S+) nm +(\d+) +(\S+)% +(\w+)$", text, re.M)
    assert 1 <= len(rows) <= brief["max_layers"], text
    materials = [by_name[row[0]] for row in rows]
    for material, (_, nm, steps, _, _) in zip(materials, rows):
        assert Decimal(nm) == int(steps) * Decimal(str(material["step_nm"])), text
        assert material["min_nm"] <= float(nm) <= material["max_nm"], text

    def copy(signs):
        return [float(row[1]) + sign * brief["tolerance_nm"] for row, sign in zip(rows, signs)]

    def peak(signs):
        samples = itertools.product(brief["wavelengths_nm"], brief["angles_deg"], "sp")
        return max(reflection(brief, materials, copy(signs), *sample) for sample in samples)

    count = len(rows)
    exact = peak([0] * count)
    alone = [max(peak([s * (j == i) for j in range(count)]) for s in (-1, 1)) for i in range(count)]
    worst = max(exact, *alone, *map(peak, itertools.product((-1, 1), repeat=count)))

    verdict, headline = re.match(r"#\d+ (\w+): \d+ layers?, (\S+)% at worst", text).groups()
    assert verdict == ("PASS" if worst <= brief["max_reflection_percent"] else "FAIL"), text
    expect_shown(headline, worst)
    expect_shown(re.search(r"exact thicknesses: +(\S+)%", text)[1], exact)
    for row, percent in zip(rows, alone):
        expect_shown(row[3], percent)
    critical = int(re.search(r"Closest control: +layer (\d+)", text)[1])
    assert alone[critical - 1] >= max(alone) - 1e-9, text

    # The copy, color and angle that are named as the worst really reflect that much.
    where = re.search(r"reflection: (\S+)% at (\S+) nm, (?:head on|(\S+) degrees, (.))", text)
    signs = [{"thin": -1, "exact": 0, "thick": 1}[row[4]] for row in rows]
    sample = float(where[2]), float(where[3] or 0), where[4] or "s"
    expect_shown(where[1], reflection(brief, materials, copy(signs), *sample))
    return worst


def run(brief, *options):
    command = [os.environ["PROGRAM"], *options, "-"]
    return subprocess.run(command, input=json.dumps(brief), capture_output=True, text=True)


def check(brief, exit_code):
    """Checks a whole report, and returns its best stack's worst reflection."""
    ran = run(brief, "--top", "5")
    assert (ran.returncode, ran.stderr) == (exit_code, ""), ran
    worsts = [check_stack(brief, part) for part in ran.stdout.split("\n\n") if part.startswith("#")]
    assert len(worsts) >= 4 and all(a <= b + 1e-9 for a, b in zip(worsts, worsts[1:])), worsts
    return worsts[0]


# The best that long searches have found for the example is 0.412%.
assert check(EXAMPLE, 0) < 0.45

# Steep light in oil, with a tolerance that can remove a thin layer altogether.
harsh = {**EXAMPLE, "ambient_n": 1.45, "angles_deg": [50, 78], "tolerance_nm": 12.5}
harsh.update(wavelengths_nm=[405, 700], max_layers=3, max_reflection_percent=0.01)
check(harsh, 1)

# Fine sampling: every nanometer of the visible range, at four angles.
fine = {**EXAMPLE, "wavelengths_nm": list(range(400, 701)), "angles_deg": [0, 10, 20, 30]}
check({**fine, "materials": EXAMPLE["materials"][::3], "max_layers": 2}, 1)

# The cores share the work in no fixed order, which mustn't change the report.
assert run(harsh, "--seed", "7").stdout == run(harsh, "--seed", "7").stdout
