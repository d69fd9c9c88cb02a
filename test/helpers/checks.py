"""Works out each report again from the thicknesses that it printed, and checks what it says."""
import itertools
import re
from collections import namedtuple
from decimal import Decimal

from .inputs import stack
from .optics import light, worst_of, worst_sample
from .program import run, run_given
from .reports import layer_count, layers_in, stacks_in

Rank = namedtuple("Rank", "is_too_dark worst")


def expect_shown(shown, percent):
    assert percent - 1e-9 <= float(shown) < percent + 0.001 + 1e-9, (shown, percent)


def passes(brief, rank):
    return not rank.is_too_dark and round(rank.worst, 9) <= round(brief["max_reflection_percent"], 9)


def expect_in_order(ranks):
    assert all(a <= (b.is_too_dark, b.worst + 1e-9) for a, b in zip(ranks, ranks[1:])), ranks


def check_stack(brief, text):
    """Checks one stack's part of the report, and returns what it's ranked by."""
    by_name = {material["name"]: material for material in brief["materials"]}
    rows = re.findall(r"^ +\d+ +(\S+) +(\S+) nm +(\d+) +(\S+)% +(\w+)$", text, re.M)
    assert 1 <= len(rows) <= brief["max_layers"], text
    materials = [by_name[row[0]] for row in rows]
    for material, (_, nm, steps, _, _) in zip(materials, rows):
        assert Decimal(nm) == int(steps) * Decimal(str(material["step_nm"])), text
        assert material["min_nm"] <= float(nm) <= material["max_nm"], text

    def copy(signs):
        return [float(row[1]) + sign * brief["tolerance_nm"] for row, sign in zip(rows, signs)]

    def peak(signs):
        return worst_sample(brief, materials, copy(signs))

    count = len(rows)
    exact = (0,) * count
    pairs = [[tuple(s * (j == i) for j in range(count)) for s in (-1, 1)] for i in range(count)]
    corners = set(itertools.product((-1, 1), repeat=count))
    singles = {exact, *itertools.chain(*pairs)}
    peaks = {signs: peak(signs) for signs in singles | corners}
    named = tuple({"thin": -1, "exact": 0, "thick": 1}[row[4]] for row in rows)

    assert re.search(r"Variations tested: +(.+)", text)[1] == str(len(peaks)), text
    worst, least = worst_of(peaks.values())
    rank = Rank(round(least, 9) < round(brief.get("min_transmission_percent", 0), 9), worst)

    first_line = re.match(r"#\d+ (\w+): (\d+) layers?, (\S+)% at worst", text)
    verdict, layers, headline = first_line.groups()
    assert verdict == ("PASS" if passes(brief, rank) else "FAIL"), text
    assert int(layers) == count, text
    expect_shown(headline, worst)
    expect_shown(re.search(r"exact thicknesses: +(\S+)%", text)[1], peaks[exact].reflected)

    # It's rounded down.
    transmission = float(re.search(r"Least transmission: +(\S+)%", text)[1])
    assert least - 0.001 - 1e-9 < transmission <= least + 1e-9, text
    assert ("% (below the goal)\n" in text) == rank.is_too_dark, text

    alone = [max(peaks[signs].reflected for signs in pair) for pair in pairs]
    for row, percent in zip(rows, alone):
        expect_shown(row[3], percent)
    critical, name, remark = re.search(r"Closest control: +layer (\d+) \((.+)\)(.*)", text).groups()
    is_only_too_dark = rank.is_too_dark and passes(brief, Rank(False, worst))
    assert remark == (", for transmission" if is_only_too_dark else ""), text
    lost = [100 - min(peaks[signs].transmitted for signs in pair) for pair in pairs]
    harms = lost if is_only_too_dark else alone
    assert harms[int(critical) - 1] >= max(harms) - 1e-9, text
    assert name == rows[int(critical) - 1][0], text

    # The copy, color and angle that are named as the worst really reflect that much.
    where = re.search(r"reflection: (\S+)% at (\S+) nm, (?:head on|(\S+) degrees, (.))", text)
    sample = float(where[2]), float(where[3] or 0), where[4] or "s"
    assert where[1] == headline, text
    expect_shown(where[1], light(brief, materials, copy(named), *sample).reflected)
    return rank


def check_given_back(brief, parts):
    """Gives the program the stacks of one of its own reports, which have to get the same figures."""
    ran = run_given(brief, [stack(f"S{at}", *layers_in(part)) for at, part in enumerate(parts)])
    expected = [re.sub("at worst.*", f"at worst (S{at})", part, count=1) for at, part in enumerate(parts)]
    assert parts and stacks_in(ran.stdout) == expected, ran


def check(brief, exit_code):
    """Checks a whole report, and returns the best stack's worst reflection and each stack's part."""
    ran = run(brief, "--top", "5")
    assert (ran.returncode, ran.stderr) == (exit_code, ""), ran
    bare = re.search(r"Bare glass reflects up to (\S+)%", ran.stdout)[1]
    expect_shown(bare, worst_sample(brief, [], []).reflected)
    parts = stacks_in(ran.stdout)
    ranks = [check_stack(brief, part) for part in parts]
    assert len(ranks) >= 4, ranks
    expect_in_order(ranks)
    return ranks[0].worst, parts


def check_choice(brief):
    """Recomputes every stack that was found, and works out which a shorter report has to show.
    Returns the position of the simplest that passes, if any does."""
    parts = stacks_in(run(brief, "--top", "1000000").stdout)
    ranks = [check_stack(brief, part) for part in parts]
    expect_in_order(ranks)
    assert all(part.startswith(f"#{at + 1} ") for at, part in enumerate(parts)), parts
    check_given_back(brief, parts)
    passing = [at for at, rank in enumerate(ranks) if passes(brief, rank)]
    simplest = min(passing, key=lambda at: layer_count(parts[at]), default=None)

    # These put the simplest far outside the best, just outside them, and just among them.
    for top in {1, simplest, simplest + 1} if simplest else {1}:
        expected = parts[:top]
        if passing and simplest >= top:
            expected.append(parts[simplest].replace("\n", " (the simplest that passes)\n", 1))
        ran = run(brief, "--top", str(top))
        assert stacks_in(ran.stdout) == expected, ran.stdout
        assert ran.stdout.endswith(f"\nPassed: {len(passing)} of {len(parts)} stacks found.\n"), ran
        assert ran.returncode == (0 if passing else 1), ran
    return simplest
