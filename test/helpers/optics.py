"""Works out what a stack does to light. It sums Fresnel echoes, and shares nothing with the program's
matrices, so that it can check them."""
import cmath
import itertools
import math
from collections import namedtuple

Light = namedtuple("Light", "reflected transmitted")


def index_at(rows, nm):
    values = [complex(row["n"], row.get("k", 0)) for row in rows]
    for i in range(1, len(rows)):
        low, high = rows[i - 1]["nm"], rows[i]["nm"]
        if low <= nm <= high:
            return (values[i - 1] * (high - nm) + values[i] * (nm - low)) / (high - low)
    [only] = values
    return only


def light(brief, materials, thicknesses, nm, degrees, polarization):
    """Returns the percentages that are reflected and that enter the glass."""
    tables = [material["index"] for material in materials] + [brief["glass"]]
    media = [brief.get("ambient_n", 1)] + [index_at(table, nm) for table in tables]
    along = media[0] * math.sin(math.radians(degrees))
    normals = [cmath.sqrt(n * n - along * along) for n in media]
    y = normals if polarization == "s" else [n * n / q for n, q in zip(media, normals)]
    r = (y[-2] - y[-1]) / (y[-2] + y[-1])
    t = 1 + r
    for i in reversed(range(len(materials))):
        crossing = cmath.exp(2j * math.pi * normals[i + 1] * max(thicknesses[i], 0) / nm)
        echo = r * crossing**2
        fresnel = (y[i] - y[i + 1]) / (y[i] + y[i + 1])
        r = (fresnel + echo) / (1 + fresnel * echo)
        t *= crossing * (1 + fresnel) / (1 + fresnel * echo)
    return Light(100 * abs(r) ** 2, 100 * abs(t) ** 2 * y[-1].real / y[0].real)


def worst_of(lights):
    reflected, transmitted = zip(*lights)
    return Light(max(reflected), min(transmitted))


def worst_sample(brief, materials, thicknesses):
    samples = itertools.product(brief["wavelengths_nm"], brief["angles_deg"], "sp")
    return worst_of(light(brief, materials, thicknesses, *sample) for sample in samples)
