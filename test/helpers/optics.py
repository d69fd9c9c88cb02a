"""Works out what a stack does to light. It sums Fresnel echoes, and shares nothing with the program's
matrices, so that it can check them."""
import cmath
import itertools
import math
from collections import namedtuple

Light = namedtuple("Light", "reflected transmitted")

# A stack's full test. The last three are the worst light of the exact copy, of the two copies in
# which each layer alone is off, and of all the copies.
FullTest = namedtuple("FullTest", "variation_count exact alone worst")


def index_at(rows, nm):
    values = [complex(row["n"], row.get("k", 0)) for row in rows]
    for i in range(1, len(rows)):
        low, high = rows[i - 1]["nm"], rows[i]["nm"]
        if low <= nm <= high:
            return (values[i - 1] * (high - nm) + values[i] * (nm - low)) / (high - low)
    [only] = values
    return only


def light(brief, materials, thicknesses, nm, degrees, polarization):
    """Returns the percentages that are reflected and that enter the glass."""
    tables = [material["index"] for material in materials] + [brief["glass"]]
    media = [brief.get("ambient_n", 1)] + [index_at(table, nm) for table in tables]
    along = media[0] * math.sin(math.radians(degrees))
    normals = [cmath.sqrt(n * n - along * along) for n in media]
    y = normals if polarization == "s" else [n * n / q for n, q in zip(media, normals)]
    r = (y[-2] - y[-1]) / (y[-2] + y[-1])
    t = 1 + r
    for i in reversed(range(len(materials))):
        crossing = cmath.exp(2j * math.pi * normals[i + 1] * max(thicknesses[i], 0) / nm)
        echo = r * crossing**2
        fresnel = (y[i] - y[i + 1]) / (y[i] + y[i + 1])
        r = (fresnel + echo) / (1 + fresnel * echo)
        t *= crossing * (1 + fresnel) / (1 + fresnel * echo)
    return Light(100 * abs(r) ** 2, 100 * abs(t) ** 2 * y[-1].real / y[0].real)


def worst_of(lights):
    reflected, transmitted = zip(*lights)
    return Light(max(reflected), min(transmitted))


def worst_sample(brief, materials, thicknesses):
    samples = itertools.product(brief["wavelengths_nm"], brief["angles_deg"], "sp")
    return worst_of(light(brief, materials, thicknesses, *sample) for sample in samples)


def perturbed(brief, thicknesses, signs):
    return [nm + sign * brief["tolerance_nm"] for nm, sign in zip(thicknesses, signs)]


def full_test(brief, materials, thicknesses):
    count = len(materials)
    exact = (0,) * count
    pairs = [[tuple(s * (j == i) for j in range(count)) for s in (-1, 1)] for i in range(count)]
    variations = {exact, *itertools.chain(*pairs), *itertools.product((-1, 1), repeat=count)}
    peaks = {signs: worst_sample(brief, materials, perturbed(brief, thicknesses, signs)) for signs in variations}
    alone = [worst_of(peaks[signs] for signs in pair) for pair in pairs]
    return FullTest(len(peaks), peaks[exact], alone, worst_of(peaks.values()))
