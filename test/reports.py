"""Runs the built program, $PROGRAM, and works out each report again from the thicknesses that it
printed. The optics here sum Fresnel echoes, and share nothing with the program's matrices."""
import cmath
import itertools
import json
import math
import os
import pathlib
import re
import subprocess
import tempfile
from collections import namedtuple
from decimal import Decimal

EXAMPLE = json.loads((pathlib.Path(__file__).parent / "../examples/phone_lens.json").read_text())
WIDER = {**EXAMPLE, "wavelengths_nm": list(range(420, 691, 10))}

Light = namedtuple("Light", "reflected transmitted")
Rank = namedtuple("Rank", "is_too_dark worst")


def index_at(rows, nm):
    values = [complex(row["n"], row.get("k", 0)) for row in rows]
    for i in range(1, len(rows)):
        low, high = rows[i - 1]["nm"], rows[i]["nm"]
        if low <= nm <= high:
            return (values[i - 1] * (high - nm) + values[i] * (nm - low)) / (high - low)
    [only] = values
    return only


def light(brief, materials, thicknesses, nm, degrees, polarization):
    """Returns the percentages that are reflected and that enter the glass."""
    tables = [material["index"] for material in materials] + [brief["glass"]]
    media = [brief.get("ambient_n", 1)] + [index_at(table, nm) for table in tables]
    along = media[0] * math.sin(math.radians(degrees))
    normals = [cmath.sqrt(n * n - along * along) for n in media]
    y = normals if polarization == "s" else [n * n / q for n, q in zip(media, normals)]
    r = (y[-2] - y[-1]) / (y[-2] + y[-1])
    t = 1 + r
    for i in reversed(range(len(materials))):
        crossing = cmath.exp(2j * math.pi * normals[i + 1] * max(thicknesses[i], 0) / nm)
        echo = r * crossing**2
        fresnel = (y[i] - y[i + 1]) / (y[i] + y[i + 1])
        r = (fresnel + echo) / (1 + fresnel * echo)
        t *= crossing * (1 + fresnel) / (1 + fresnel * echo)
    return Light(100 * abs(r) ** 2, 100 * abs(t) ** 2 * y[-1].real / y[0].real)


def worst_of(lights):
    reflected, transmitted = zip(*lights)
    return Light(max(reflected), min(transmitted))


def worst_sample(brief, materials, thicknesses):
    samples = itertools.product(brief["wavelengths_nm"], brief["angles_deg"], "sp")
    return worst_of(light(brief, materials, thicknesses, *sample) for sample in samples)


def expect_shown(shown, percent):
    assert percent - 1e-9 <= float(shown) < percent + 0.001 + 1e-9, (shown, percent)


def passes(brief, rank):
    return not rank.is_too_dark and round(rank.worst, 9) <= round(brief["max_reflection_percent"], 9)


def expect_in_order(ranks):
    assert all(a <= (b.is_too_dark, b.worst + 1e-9) for a, b in zip(ranks, ranks[1:])), ranks


def check_stack(brief, text):
    """Checks one stack's part of the report, and returns what it's ranked by."""
    by_name = {material["name"]: material for material in brief["materials"]}
    rows = re.findall(r"^ +\d+ +(\S+) +(\S+) nm +(\d+) +(\S+)% +(\w+)$", text, re.M)
    assert 1 <= len(rows) <= brief["max_layers"], text
    materials = [by_name[row[0]] for row in rows]
    for material, (_, nm, steps, _, _) in zip(materials, rows):
        assert Decimal(nm) == int(steps) * Decimal(str(material["step_nm"])), text
        assert material["min_nm"] <= float(nm) <= material["max_nm"], text

    def copy(signs):
        return [float(row[1]) + sign * brief["tolerance_nm"] for row, sign in zip(rows, signs)]

    def peak(signs):
        return worst_sample(brief, materials, copy(signs))

    count = len(rows)
    exact = (0,) * count
    pairs = [[tuple(s * (j == i) for j in range(count)) for s in (-1, 1)] for i in range(count)]
    corners = set(itertools.product((-1, 1), repeat=count))
    singles = {exact, *itertools.chain(*pairs)}
    peaks = {signs: peak(signs) for signs in singles | corners}
    named = tuple({"thin": -1, "exact": 0, "thick": 1}[row[4]] for row in rows)

    assert re.search(r"Variations tested: +(.+)", text)[1] == str(len(peaks)), text
    worst, least = worst_of(peaks.values())
    rank = Rank(round(least, 9) < round(brief.get("min_transmission_percent", 0), 9), worst)

    first_line = re.match(r"#\d+ (\w+): (\d+) layers?, (\S+)% at worst", text)
    verdict, layers, headline = first_line.groups()
    assert verdict == ("PASS" if passes(brief, rank) else "FAIL"), text
    assert int(layers) == count, text
    expect_shown(headline, worst)
    expect_shown(re.search(r"exact thicknesses: +(\S+)%", text)[1], peaks[exact].reflected)

    # It's rounded down.
    transmission = float(re.search(r"Least transmission: +(\S+)%", text)[1])
    assert least - 0.001 - 1e-9 < transmission <= least + 1e-9, text
    assert ("% (below the goal)\n" in text) == rank.is_too_dark, text

    alone = [max(peaks[signs].reflected for signs in pair) for pair in pairs]
    for row, percent in zip(rows, alone):
        expect_shown(row[3], percent)
    critical, name, remark = re.search(r"Closest control: +layer (\d+) \((.+)\)(.*)", text).groups()
    is_only_too_dark = rank.is_too_dark and passes(brief, Rank(False, worst))
    assert remark == (", for transmission" if is_only_too_dark else ""), text
    lost = [100 - min(peaks[signs].transmitted for signs in pair) for pair in pairs]
    harms = lost if is_only_too_dark else alone
    assert harms[int(critical) - 1] >= max(harms) - 1e-9, text
    assert name == rows[int(critical) - 1][0], text

    # The copy, color and angle that are named as the worst really reflect that much.
    where = re.search(r"reflection: (\S+)% at (\S+) nm, (?:head on|(\S+) degrees, (.))", text)
    sample = float(where[2]), float(where[3] or 0), where[4] or "s"
    assert where[1] == headline, text
    expect_shown(where[1], light(brief, materials, copy(named), *sample).reflected)
    return rank


def run(brief, *options):
    command = [os.environ["PROGRAM"], *options, "-"]
    return subprocess.run(command, input=json.dumps(brief), capture_output=True, text=True)


def expect(ran, exit_code, report):
    assert (ran.returncode, ran.stdout, ran.stderr) == (exit_code, report, ""), ran.stdout + ran.stderr


def expect_refused(ran, message):
    assert (ran.returncode, ran.stdout) == (2, "") and ran.stderr.endswith(f": {message}\n"), ran


def material(name, step_nm, min_nm, max_nm, **index):
    return {"name": name, "index": [index], "step_nm": step_nm, "min_nm": min_nm, "max_nm": max_nm}


def stack(name, *layers, fixed=()):
    """Each layer is a material's name and a thickness, and `fixed` has layers' numbers."""
    written = [{"material": material, "nm": nm} for material, nm in layers]
    for number in fixed:
        written[number - 1]["fixed"] = True
    return {"name": name, "layers": written}


EXAMPLE_BEST = stack(
    "Best", ("MgF2", 73), ("Al2O3", 32), ("TiO2", 101.5), ("Al2O3", 68), ("SiO2", 116), ("Al2O3", 158)
)


def run_given(brief, stacks, *options):
    with tempfile.NamedTemporaryFile("w") as file:
        json.dump(stacks, file)
        file.flush()
        return run(brief, "--stacks", file.name, *options)


def layers_in(part):
    return [(name, float(nm)) for name, nm in re.findall(r"^ +\d+ +(\S+) +(\S+) nm ", part, re.M)]


def check_given_back(brief, parts):
    """Gives the program the stacks of one of its own reports, which have to get the same figures."""
    ran = run_given(brief, [stack(f"S{at}", *layers_in(part)) for at, part in enumerate(parts)])
    expected = [re.sub("at worst.*", f"at worst (S{at})", part, count=1) for at, part in enumerate(parts)]
    assert parts and stacks_in(ran.stdout) == expected, ran


def stacks_in(report):
    return [part for part in report.split("\n\n") if part.startswith("#")]


def layer_count(part):
    return int(part.split()[2])


def check(brief, exit_code):
    """Checks a whole report, and returns the best stack's worst reflection and each stack's part."""
    ran = run(brief, "--top", "5")
    assert (ran.returncode, ran.stderr) == (exit_code, ""), ran
    bare = re.search(r"Bare glass reflects up to (\S+)%", ran.stdout)[1]
    expect_shown(bare, worst_sample(brief, [], []).reflected)
    parts = stacks_in(ran.stdout)
    ranks = [check_stack(brief, part) for part in parts]
    assert len(ranks) >= 4, ranks
    expect_in_order(ranks)
    return ranks[0].worst, parts


def check_choice(brief):
    """Recomputes every stack that was found, and works out which a shorter report has to show.
    Returns the position of the simplest that passes, if any does."""
    parts = stacks_in(run(brief, "--top", "1000000").stdout)
    ranks = [check_stack(brief, part) for part in parts]
    expect_in_order(ranks)
    assert all(part.startswith(f"#{at + 1} ") for at, part in enumerate(parts)), parts
    check_given_back(brief, parts)
    passing = [at for at, rank in enumerate(ranks) if passes(brief, rank)]
    simplest = min(passing, key=lambda at: layer_count(parts[at]), default=None)

    # These put the simplest far outside the best, just outside them, and just among them.
    for top in {1, simplest, simplest + 1} if simplest else {1}:
        expected = parts[:top]
        if passing and simplest >= top:
            expected.append(parts[simplest].replace("\n", " (the simplest that passes)\n", 1))
        ran = run(brief, "--top", str(top))
        assert stacks_in(ran.stdout) == expected, ran.stdout
        assert ran.stdout.endswith(f"\nPassed: {len(passing)} of {len(parts)} stacks found.\n"), ran
        assert ran.returncode == (0 if passing else 1), ran
    return simplest
