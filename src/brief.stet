// The designer's brief: the materials, the light and the factory's tolerance.
import json { Json }
import unicode
import ./medium { IndexTable, Positive }

// Thicknesses are exact decimals, so that a step of 0.1 nm never drifts.
pub type Nanometers = Decimal(3)
pub type Thickness = Nanometers where it > 0, "must be above 0"
pub type Tolerance = Nanometers where it >= 0, "must be 0 or more"
pub type Angle = F64 where 0.0 <= it < 90.0, "must be at least 0 and below 90"
pub type Percent = F64 where 0.0 <= it <= 100.0, "must be 0 to 100"
pub type Count = Int where it >= 1

pub fn nanometers(length: Nanometers) -> Text { "{length.text().without_trailing_zeros()} nm" }

// Each layer doubles the number of corners that a stack has.
pub const layer_limit = 12
pub type Depth = Int where 1 <= it <= layer_limit, "must be 1 to 12"

pub type Name = Text
  where not it.is_blank() and not it.chars.any(c => c < ' ' or c.is_unsafe_to_print()),
    "can't be blank or have control characters"

// Two names are one if their keys are. This isn't unicode.name_key, because case matters in a
// formula.
pub fn name_key(name: Str) -> Text { unicode.nfc(unicode.trim(name)) }

pub data Material {
  name: Name,
  index: Frozen<IndexTable>,  // shared, since every layer of every stack holds its material
  step_nm: Thickness,
  min_nm: Thickness,
  max_nm: Thickness,
}
  where max_nm.units / step_nm.units * step_nm.units >= min_nm.units,
    "has no whole number of steps from min_nm to max_nm"

pub type Materials = List<Material> where it.size > 0, "can't be empty"
pub type Wavelengths = List<Positive> where it.size > 0, "can't be empty"
pub type Angles = List<Angle> where it.size > 0, "can't be empty"

pub data Brief {
  ambient_n: Positive = 1.0,
  glass: IndexTable,
  materials: Materials,
  wavelengths_nm: Wavelengths,
  angles_deg: Angles,
  tolerance_nm: Tolerance,
  max_reflection_percent: Percent,
  min_transmission_percent: Percent? = none,
  max_layers: Depth,
}

Brief is Json

pub data InvalidBrief { message: Text }

pub fn parse(source: [u8]) -> Brief {
  brief = json.decode_strict<Brief>(source, accepts_non_finite: false) catch e {
    // A number such as 1e3, or one too long for an Int, is refused before it gets to Depth's rule.
    if e.path == "max_layers" and e.cause is :invalid and not e.has_own_message() {
      fail InvalidBrief { message: "{e} (the limit is {layer_limit})" }
    }

    fail InvalidBrief { message: "{e}" }
  }

  brief.check_covered("the glass", brief.glass)
  var names = Set<Text>()
  for material in brief.materials {
    name = name_key(material.name)
    if names.has(name) {
      fail InvalidBrief { message: "two materials are named {name}" }
    }

    names.add(name)
    brief.check_covered(material.name, material.index)
  }

  brief
}

fn Brief.check_covered(self, name: Str, index: IndexTable) {
  for wavelength_nm in @wavelengths_nm {
    if medium.index_at(index, wavelength_nm) is none {
      fail InvalidBrief { message: "the index table of {name} doesn't cover {wavelength_nm} nm" }
    }
  }
}
