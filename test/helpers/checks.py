"""Works out each report again from the thicknesses that it printed, and checks what it says."""
import re
from collections import namedtuple
from decimal import Decimal

from .inputs import stack
from .optics import full_test, light, perturbed, worst_sample
from .program import run, run_given
from .reports import layer_count, layers_in, read_stack, stacks_in

Rank = namedtuple("Rank", "is_too_dark worst")


def expect_shown(shown, percent):
    assert percent - 1e-9 <= float(shown) < percent + 0.001 + 1e-9, (shown, percent)


def passes(brief, rank):
    return not rank.is_too_dark and round(rank.worst, 9) <= round(brief["max_reflection_percent"], 9)


def expect_in_order(ranks):
    assert all(a <= (b.is_too_dark, b.worst + 1e-9) for a, b in zip(ranks, ranks[1:])), ranks


def check_stack(brief, part):
    """Checks one stack's part of the report, and returns what it's ranked by."""
    shown = read_stack(part)
    by_name = {material["name"]: material for material in brief["materials"]}
    materials = [by_name[row.material] for row in shown.rows]
    expect_can_be_made(brief, materials, shown)

    thicknesses = [float(row.nm) for row in shown.rows]
    tested = full_test(brief, materials, thicknesses)
    is_too_dark = round(tested.worst.transmitted, 9) < round(brief.get("min_transmission_percent", 0), 9)
    rank = Rank(is_too_dark, tested.worst.reflected)
    assert shown.verdict == ("PASS" if passes(brief, rank) else "FAIL"), part
    assert shown.is_below_goal == is_too_dark, part
    expect_figures(shown, tested)
    expect_closest_control(shown, tested, is_too_dark and passes(brief, Rank(False, rank.worst)))

    # The copy, color and angle that are named as the worst really reflect that much.
    named = perturbed(brief, thicknesses, [row.worst_sign for row in shown.rows])
    expect_shown(shown.worst, light(brief, materials, named, *shown.sample).reflected)
    return rank


def expect_can_be_made(brief, materials, shown):
    assert 1 <= len(shown.rows) == shown.layer_count <= brief["max_layers"], shown
    for material, row in zip(materials, shown.rows):
        assert row.nm == row.steps * Decimal(str(material["step_nm"])), shown
        assert material["min_nm"] <= float(row.nm) <= material["max_nm"], shown


def expect_figures(shown, tested):
    assert shown.variation_count == tested.variation_count, shown
    assert shown.worst == shown.headline, shown
    expect_shown(shown.headline, tested.worst.reflected)
    expect_shown(shown.exact, tested.exact.reflected)
    for row, alone in zip(shown.rows, tested.alone):
        expect_shown(row.off_alone, alone.reflected)

    # It's rounded down.
    least = tested.worst.transmitted
    assert least - 0.001 - 1e-9 < shown.least <= least + 1e-9, shown


def expect_closest_control(shown, tested, is_only_too_dark):
    harms = [100 - alone.transmitted if is_only_too_dark else alone.reflected for alone in tested.alone]
    at = shown.control.layer - 1
    assert harms[at] >= max(harms) - 1e-9, shown
    assert shown.control.material == shown.rows[at].material, shown
    assert shown.control.remark == (", for transmission" if is_only_too_dark else ""), shown


def check_given_back(brief, parts):
    """Gives the program the stacks of one of its own reports, which have to get the same figures."""
    ran = run_given(brief, [stack(f"S{at}", *layers_in(part)) for at, part in enumerate(parts)])
    expected = [re.sub("at worst.*", f"at worst (S{at})", part, count=1) for at, part in enumerate(parts)]
    assert parts and stacks_in(ran.stdout) == expected, ran


def check(brief, exit_code):
    """Checks a whole report, and returns the best stack's worst reflection and each stack's part."""
    ran = run(brief, "--top", "5")
    assert (ran.returncode, ran.stderr) == (exit_code, ""), ran
    bare = re.search(r"Bare glass reflects up to (\S+)%", ran.stdout)[1]
    expect_shown(bare, worst_sample(brief, [], []).reflected)
    parts = stacks_in(ran.stdout)
    ranks = [check_stack(brief, part) for part in parts]
    assert len(ranks) >= 4, ranks
    expect_in_order(ranks)
    return ranks[0].worst, parts


def check_choice(brief):
    """Recomputes every stack that was found, and works out which a shorter report has to show.
    Returns the position of the simplest that passes, if any does."""
    parts = stacks_in(run(brief, "--top", "1000000").stdout)
    ranks = [check_stack(brief, part) for part in parts]
    expect_in_order(ranks)
    assert all(part.startswith(f"#{at + 1} ") for at, part in enumerate(parts)), parts
    check_given_back(brief, parts)
    passing = [at for at, rank in enumerate(ranks) if passes(brief, rank)]
    simplest = min(passing, key=lambda at: layer_count(parts[at]), default=None)

    # These put the simplest far outside the best, just outside them, and just among them.
    for top in {1, simplest, simplest + 1} if simplest else {1}:
        expected = parts[:top]
        if passing and simplest >= top:
            expected.append(parts[simplest].replace("\n", " (the simplest that passes)\n", 1))
        ran = run(brief, "--top", str(top))
        assert stacks_in(ran.stdout) == expected, ran.stdout
        assert ran.stdout.endswith(f"\nPassed: {len(passing)} of {len(parts)} stacks found.\n"), ran
        assert ran.returncode == (0 if passing else 1), ran
    return simplest
