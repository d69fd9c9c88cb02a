"""Builds the briefs and the stacks that the scripts give to the program."""
import json
import pathlib


def example(name):
    return json.loads((pathlib.Path(__file__).parent / "../../examples" / name).read_text())


def material(name, step_nm, min_nm, max_nm, **index):
    return {"name": name, "index": [index], "step_nm": step_nm, "min_nm": min_nm, "max_nm": max_nm}


def brief(materials, glass_n=1.52, **fields):
    """The other arguments are the brief's own fields. The light and the tolerance may be left out."""
    usual = {"wavelengths_nm": [500, 550, 600], "angles_deg": [0, 20], "tolerance_nm": 1}
    return {"glass": [{"n": glass_n}], "materials": materials, **usual, **fields}


def stack(name, *layers, fixed=()):
    """Each layer is a material's name and a thickness, and `fixed` has layers' numbers."""
    written = [{"material": material, "nm": nm} for material, nm in layers]
    for number in fixed:
        written[number - 1]["fixed"] = True
    return {"name": name, "layers": written}


EXAMPLE = example("phone_lens.json")
WIDER = {**EXAMPLE, "wavelengths_nm": list(range(420, 691, 10))}
EXAMPLE_BEST = stack(
    "Best", ("MgF2", 73), ("Al2O3", 32), ("TiO2", 101.5), ("Al2O3", 68), ("SiO2", 116), ("Al2O3", 158)
)
