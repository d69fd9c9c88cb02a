"""Reads a report, without judging it."""
import re
from collections import namedtuple
from decimal import Decimal

# A row of a stack's table. Its sign in the worst case is -1 for thin, 0 for exact and 1 for thick.
Row = namedtuple("Row", "material nm steps off_alone worst_sign")
Sample = namedtuple("Sample", "nm degrees polarization")
Control = namedtuple("Control", "layer material remark")

# All that a stack's part of the report says. The figures are percentages.
Shown = namedtuple(
    "Shown",
    "verdict layer_count headline rows variation_count worst sample exact least is_below_goal control",
)

SIGNS = {"thin": -1, "exact": 0, "thick": 1}


def stacks_in(report):
    return [part for part in report.split("\n\n") if part.startswith("#")]


def rows_in(part):
    rows = re.findall(r"^ +\d+ +(\S+) +(\S+) nm +(\d+) +(\S+)% +(\w+)$", part, re.M)
    return [Row(name, Decimal(nm), int(steps), float(alone), SIGNS[drift]) for name, nm, steps, alone, drift in rows]


def layers_in(part):
    return [(row.material, float(row.nm)) for row in rows_in(part)]


def layer_count(part):
    return int(part.split()[2])


def read_stack(part):
    verdict, count, headline = re.match(r"#\d+ (\w+): (\d+) layers?, (\S+)% at worst", part).groups()
    worst, nm, degrees, polarization = re.search(
        r"reflection: (\S+)% at (\S+) nm, (?:head on|(\S+) degrees, (.))", part
    ).groups()
    layer, material, remark = re.search(r"Closest control: +layer (\d+) \((.+)\)(.*)", part).groups()
    return Shown(
        verdict=verdict,
        layer_count=int(count),
        headline=float(headline),
        rows=rows_in(part),
        variation_count=int(re.search(r"Variations tested: +([1-9]\d*)$", part, re.M)[1]),
        worst=float(worst),
        sample=Sample(float(nm), float(degrees or 0), polarization or "s"),
        exact=float(re.search(r"exact thicknesses: +(\S+)%", part)[1]),
        least=float(re.search(r"Least transmission: +(\S+)%", part)[1]),
        is_below_goal="% (below the goal)\n" in part,
        control=Control(int(layer), material, remark),
    )
