// Briefs, stacks and made-up figures that the tests share.
import ./assessment { Assessment }
import ./brief { Brief, Material }
import ./medium { IndexRow }
import ./optics { Light, Optics }
import ./recipes { Recipe }
import ./stack { Layer, Stack }
import ./variations

pub const small_json = """
  \{
    "glass": [\{"n": 1.52}],
    "materials": [
      \{"name": "MgF2", "index": [\{"n": 1.38}], "step_nm": 5, "min_nm": 12, "max_nm": 150},
      \{
        "name": "ZrO2",
        "index": [\{"nm": 400, "n": 2.1, "k": 0.001}, \{"nm": 700, "n": 2.0}],
        "step_nm": 7.5, "min_nm": 15, "max_nm": 160
      }
    ],
    "wavelengths_nm": [500, 600],
    "angles_deg": [0, 20],
    "tolerance_nm": 2,
    "max_reflection_percent": 1,
    "max_layers": 2
  }
  """

pub fn small() -> Brief {
  brief.parse(small_json) catch e { panic("{e.message}") }
}

pub fn reflecting_at_most(max_reflection_percent: brief.Percent) -> Brief {
  Brief { ..small(), max_reflection_percent }
}

// Hazy absorbs a little. One layer of it reflects least at 105 nm, but transmits 96% only up to
// 94 nm. MgF2 is the same but clear.
pub fn hazy(min_transmission_percent: brief.Percent?) -> Brief {
  Brief {
    glass: [IndexRow { n: 1.52 }],
    materials: [absorbing("Hazy", 1.38, 0.01), clear("MgF2", 1.38)],
    wavelengths_nm: [500.0, 550.0, 600.0],
    angles_deg: [0.0, 20.0],
    tolerance_nm: 1,
    max_reflection_percent: 2.2,
    min_transmission_percent,
    max_layers: 1,
  }
}

pub fn absorbing(name: Str, n: F64, k: F64) -> Material {
  Material { ..clear(name, n), index: Frozen.of([IndexRow { n, k }]) }
}

// A material that absorbs nothing, and has one index for every color.
pub fn clear(name: Str, n: F64, max_nm: brief.Thickness = 200) -> Material {
  Material { name, index: Frozen.of([IndexRow { n }]), step_nm: 1, min_nm: 10, max_nm }
}

// A table as fine as a measured one, from 400 nm up in steps of 0.2 nm. Each row takes 32 bytes.
pub fn measured_table(n: F64, row_count: Int) -> medium.IndexTable {
  List.filled_by(row_count, i => IndexRow { nm: 400.0 + F64(i) / 5.0, n })
}

fn material_named(wanted: Brief, name: Str) -> Material {
  wanted.materials.first_where(each => each.name == name) else panic("the brief has no {name}")
}

// Builds a stack from pairs of a material's name and a thickness.
pub fn stack_of(wanted: Brief, layers: [(Str, F64)]) -> Stack {
  Stack.of(layers.map(((name, nm)) => Layer.nearest(material_named(wanted, name), nm)))
    else panic("neighbors have to differ")
}

// For the small brief.
pub fn two_layers(wanted: Brief) -> Stack { stack_of(wanted, [("MgF2", 120.0), ("ZrO2", 15.0)]) }

// Has a layer for each thickness, of the brief's first two materials by turns.
pub fn alternating(wanted: Brief, thicknesses_nm: [F64]) -> Stack {
  stack_of(
    wanted,
    List.filled_by(thicknesses_nm.size, i => (wanted.materials[i % 2].name[..], thicknesses_nm[i])),
  )
}

// Returns every stack of these materials that the factory can make.
pub fn every_thickness(wanted: Brief, names: [Str]) -> List<Stack> {
  var all: List<List<Layer>> = [[]]
  for name in names {
    material = material_named(wanted, name)
    most_steps = material.max_nm.units / material.step_nm.units
    choices = List
      .filled_by(most_steps + 1, steps => material.step_nm * steps)
      .filter_map(thickness => Layer.exactly(material, thickness))
    all = all.flat_map(outer => choices.map(layer => outer + [layer]))
  }

  all.map(layers => Stack.of(layers) else panic("neighbors have to differ"))
}

// Returns the least worst reflection that any thicknesses of these materials have.
pub fn least_possible(wanted: Brief, names: [Str]) -> F64 {
  every_thickness(wanted, names)
      .map(each => assessment.assess(wanted, each).worst_reflection())
      .min()
    else panic("every material has a thickness")
}

// A given stack with no layer fixed.
pub fn recipe(wanted: Brief, name: Str, layers: [(Str, F64)]) -> Recipe {
  Recipe { name, stack: stack_of(wanted, layers), is_fixed: List.filled(layers.size, false) }
}

// Tests a stack with answers that are made up in place of the C's. The function gets a variation's
// position in the test, and returns its lights.
pub fn made_up(wanted: Brief, stack: Stack, answer_for: fn(Int) -> List<Light>) -> Assessment {
  for at, _ in variations.to_test(stack.layers.size) { Optics.shine.answer_next([answer_for(at)]) }
  assessment.assess(wanted, stack)
}

// The same light for each of the small brief's two colors, two angles and two polarizations.
pub fn lights(reflected: F64, transmitted: F64) -> List<Light> {
  List.filled(8, Light { reflected, transmitted })
}

// Writes a variation as a sign for each layer, as in "-0+".
pub fn spelled(variation: variations.Variation) -> Text { variation.map(sign_of).join("") }

table sign_of(drift: variations.Drift) -> Str {
  :thin  => "-"
  :exact => "0"
  :thick => "+"
}
