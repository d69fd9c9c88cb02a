// The perturbed copies on which a stack is tested.
import ./brief { Tolerance }

part proofs/variations

// How one layer comes out of the factory.
pub type Drift = thin | exact | thick

// One drift for each layer.
pub type Variation = List<Drift>

pub spec fn is_all(variation: [Drift], drift: Drift) -> Bool {
  every each in variation { each == drift }
}

pub spec fn is_alone(variation: [Drift], layer: Int, drift: Drift) -> Bool {
  every i in 0..variation.size {
    variation[i] == if i == layer { drift } else { Drift.exact }
  }
}

pub spec fn is_corner(variation: [Drift], layer_count: Int) -> Bool {
  variation.size == layer_count and every drift in variation { drift is not :exact }
}

pub spec fn are_all_corners(corners: [Variation], layer_count: Size) -> Bool {
  corners.size == 1 << layer_count
    and (every variation in corners { is_corner(variation, layer_count) })
    and every wanted: Variation {
      if is_corner(wanted, layer_count) { corners.has(wanted) }
    }
}

// What a stack has to be tested on, however many layers it has.
pub spec fn is_full_test(tested: [Variation], layer_count: Size) -> Bool {
  tested.size > 2 * layer_count
    and (every variation in tested { variation.size == layer_count })
    and is_all(tested[0], :exact)
    and (every layer in 0..layer_count { is_alone(tested[1 + 2 * layer], layer, :thin) })
    and (every layer in 0..layer_count { is_alone(tested[2 + 2 * layer], layer, :thick) })
    and if layer_count > 1 {
      are_all_corners(tested[1 + 2 * layer_count..], layer_count)
    } else {
      tested.size == 1 + 2 * layer_count
    }
}

// Returns the exact stack first, then each layer off by itself, and then the corners, in which
// every layer is off at once.
pub fn to_test(layer_count: Size) -> List<Variation> {
  claim is_full_test(result, layer_count)

  var all: List<Variation> = [List.filled(layer_count, Drift.exact)]
  for layer in 0..layer_count {
    all.push(alone(layer_count, layer, :thin))
    all.push(alone(layer_count, layer, :thick))
  }

  // With one layer, the corners are already there.
  if layer_count > 1 { all.append(every_corner(layer_count)) }

  all
}

// Returns where `to_test` has this layer alone too thin, and alone too thick.
pub fn positions_alone(layer: Size) -> (Int, Int) { (1 + 2 * layer, 2 + 2 * layer) }

fn alone(layer_count: Size, layer: Int, drift: Drift) -> Variation {
  claim result.size == layer_count and is_alone(result, layer, drift)

  List.filled_by(layer_count, i => if i == layer { drift } else { Drift.exact })
}

// A miscalibrated machine makes every layer err the same way.
pub fn all_alike(layer_count: Size) -> List<Variation> {
  [List.filled(layer_count, Drift.thin), List.filled(layer_count, Drift.thick)]
}

fn every_corner(layer_count: Size) -> List<Variation> {
  require layer_count <= brief.layer_limit

  claim are_all_corners(result, layer_count)

  all = List.filled_by(1 << layer_count, bits => numbered_corner(layer_count, bits))
  prove every wanted: Variation {
    if is_corner(wanted, layer_count) { all.has(wanted) }
  } by {
    number_has_bits(wanted)
    prove all[number_of(wanted)] == wanted
  }

  all
}

fn numbered_corner(layer_count: Size, bits: Int) -> Variation {
  require layer_count <= brief.layer_limit

  claim is_corner(result, layer_count)
  claim every i, drift in result { (drift is :thick) == has_bit(bits, i) }

  List.filled_by(layer_count, i => if ((bits >> i) & 1) == 1 { Drift.thick } else { Drift.thin })
}

spec fn has_bit(bits: Int, i: Int) -> Bool { i >= 0 and ((bits >> i) & 1) == 1 }

// Returns a copy's thicknesses. They aren't rounded, since errors don't come in whole steps. A
// layer that's thinner than the tolerance can be missing altogether, but can't be thinner than
// that.
pub fn perturbed(thicknesses_nm: [F64], variation: [Drift], tolerance: Tolerance) -> List<F64> {
  require variation.size == thicknesses_nm.size

  claim result.size == thicknesses_nm.size
  claim every i, made in result {
    match variation[i] {
      :thin => identical(made, max(thicknesses_nm[i] - F64(tolerance), 0.0))
      :exact => identical(made, max(thicknesses_nm[i], 0.0))
      :thick => identical(made, max(thicknesses_nm[i] + F64(tolerance), 0.0))
    }
  }

  List.filled_by(variation.size, i => {
    made_nm = match variation[i] {
      :thin => thicknesses_nm[i] - F64(tolerance)
      :exact => thicknesses_nm[i]
      :thick => thicknesses_nm[i] + F64(tolerance)
    }

    max(made_nm, 0.0)
  })
}
