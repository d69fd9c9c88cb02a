// The perturbed copies on which a stack is tested.
import random
import ./brief { Tolerance }

// Up to this many layers, every corner is tested. A deeper stack gets a sample of the same size.
const exhaustive_layers = 10
const sampled_corners = 1 << exhaustive_layers

// How one layer comes out of the factory.
pub table Drift | sign: F64 | symbol: Str {
  thin          | -1.0      | "-"
  exact         | 0.0       | "0"
  thick         | 1.0       | "+"
}

// One drift for each layer.
pub type Variation = List<Drift>

// Returns the exact stack first, then each layer off by itself, and then the corners, in which
// every layer is off at once.
pub fn to_test(layer_count: Size) -> List<Variation> {
  var all: List<Variation> = [List.filled(layer_count, Drift.exact)]
  for layer in 0..layer_count {
    all.push(alone(layer_count, layer, :thin))
    all.push(alone(layer_count, layer, :thick))
  }

  // With one layer, the corners are already there.
  if layer_count > 1 { all.append(corners(layer_count)) }
  all
}

pub fn alone(layer_count: Size, layer: Int, drift: Drift) -> Variation {
  List.filled_by(layer_count, i => if i == layer { drift } else { Drift.exact })
}

// A miscalibrated machine makes every layer err the same way.
pub fn all_alike(layer_count: Size) -> List<Variation> {
  [List.filled(layer_count, Drift.thin), List.filled(layer_count, Drift.thick)]
}

pub fn has_every_corner(layer_count: Size) -> Bool { layer_count <= exhaustive_layers }

fn corners(layer_count: Size) -> List<Variation> {
  if has_every_corner(layer_count) {
    return List.filled_by(
      1 << layer_count,
      bits => corner(layer_count, i => ((bits >> i) & 1) == 1),
    )
  }

  // The seed is fixed, so that a stack gets the same verdict in every run.
  var rng = random.new(0), chosen = Set.of(all_alike(layer_count))
  while chosen.size < sampled_corners { chosen.add(corner(layer_count, _ => rng.chance(0.5))) }
  chosen.keys()
}

fn corner(layer_count: Size, is_thick: fn(Int) -> Bool) -> Variation {
  List.filled_by(layer_count, i => if is_thick(i) { Drift.thick } else { Drift.thin })
}

// Returns a copy's thicknesses. They aren't rounded, since errors don't come in whole steps. A
// layer that's thinner than the tolerance can be missing altogether, but can't be thinner than
// that.
pub fn perturbed(thicknesses_nm: [F64], variation: [Drift], tolerance: Tolerance) -> List<F64> {
  require variation.size == thicknesses_nm.size

  List.filled_by(
    variation.size,
    i => max(thicknesses_nm[i] + variation[i].sign * F64(tolerance), 0.0),
  )
}
