// Stacks that the factory can make. Only this module can build one, so its claims hold for them
// all.
import ./brief { Brief, Material, Nanometers, Thickness }

pub type Layer { pub readonly material: Material, pub readonly thickness: Nanometers }
  claim @thickness.units % @material.step_nm.units == 0
  claim @material.min_nm <= @thickness <= @material.max_nm

// The layers run from the outside to the glass.
pub type Stack { pub readonly layers: List<Layer> }
  // Two neighbors of one material would really be one layer, and could be over its limit.
  claim every i in 1..@layers.size { @layers[i - 1].material.name != @layers[i].material.name }

// Rounds to a whole number of steps. A wish that's beyond a limit gets the last step inside it.
pub fn nearest_thickness(material: Material, wanted_nm: F64) -> Nanometers {
  claim result.units % material.step_nm.units == 0
  claim material.min_nm <= result <= material.max_nm

  step = material.step_nm
  fewest = material.min_nm.units.ceil_div(step.units)
  most = material.max_nm.units / step.units
  step * (wanted_nm / F64(step)).round().to_int_clamped(fewest, most)
}

pub fn Layer.nearest(material: Material, wanted_nm: F64) -> Layer {
  Layer { material, thickness: nearest_thickness(material, wanted_nm) }
}

// Returns none if the factory can't make this very thickness.
pub fn Layer.exactly(material: Material, thickness: Nanometers) -> Layer? {
  claim (result is not none) == can_be_made(material, thickness.units)
  claim if result is some(made) {
    identical(made.material, material) and made.thickness == thickness
  }

  if thickness < material.min_nm or thickness > material.max_nm { return none }
  if thickness % material.step_nm != 0 { return none }

  Layer { material, thickness }
}

pub spec fn can_be_made(material: Material, units: Int) -> Bool {
  units % material.step_nm.units == 0 and material.min_nm.units <= units <= material.max_nm.units
}

pub fn Stack.bare() -> Stack { Stack { layers: [] } }

// Returns none if two neighbors have the same material.
pub fn Stack.of(take layers: List<Layer>) -> Stack? {
  claim if result is some(made) { identical(made.layers, old layers) }
  claim (result is none) == any i in 1..(old layers).size {
    (old layers)[i - 1].material.name == (old layers)[i].material.name
  }

  for i in 1..layers.size {
    if layers[i - 1].material.name == layers[i].material.name { return none }
  }

  Stack { layers }
}

// Returns the same materials, as near to these thicknesses as they can be made.
pub fn Stack.resized(self, wanted_nm: [F64]) -> Stack {
  require wanted_nm.size == @layers.size

  claim result.has_materials_of(self) and result.material_names() == @material_names()

  Stack {
    layers: List.filled_by(@layers.size, i => Layer.nearest(@layers[i].material, wanted_nm[i])),
  }
}

// Returns the same stack to light, with each layer's limits narrowed to where it may move. No layer
// can be outside its limits, so nothing that's made from the result can move further.
pub fn Stack.confined(self, reach: Thickness, is_fixed: [Bool]) -> Stack {
  require is_fixed.size == @layers.size

  claim result.layers.size == @layers.size
  claim every i, layer in @layers {
    result.layers[i].is_confined(layer, if is_fixed[i] { 0 } else { reach.units })
  }

  Stack {
    layers: List.filled_by(
      @layers.size,
      i => @layers[i].confined(if is_fixed[i] { 0 } else { reach }),
    ),
  }
}

// Only the limits differ, and they allow all that's within both the old ones and the reach.
pub spec fn Layer.is_confined(self, given: Layer, reach_units: Int) -> Bool {
  @thickness == given.thickness
    and @material.name == given.material.name
    and identical(@material.index, given.material.index)
    and @material.step_nm == given.material.step_nm
    and @material.min_nm.units == max(given.material.min_nm.units, @thickness.units - reach_units)
    and @material.max_nm.units == min(given.material.max_nm.units, @thickness.units + reach_units)
}

fn Layer.confined(self, reach: Nanometers) -> Layer {
  require reach >= 0

  claim result.is_confined(self, reach.units)

  min_nm = @thickness - min(reach, @thickness - @material.min_nm)
  max_nm = @thickness + min(reach, @material.max_nm - @thickness)
  Layer { material: Material { ..@material, min_nm, max_nm }, thickness: @thickness }
}

pub spec fn Stack.is_move_of(self, other: Stack, at: Int, change_units: Int) -> Bool {
  @has_materials_of(other) and every i, layer in @layers {
    layer.thickness.units
      == other.layers[i].thickness.units + if i == at { change_units } else { 0 }
  }
}

// The move is among these stacks, unless the factory can't make it.
pub spec fn has_move(stacks: [Stack], start: Stack, at: Int, change_units: Int) -> Bool {
  layer = start.layers.get(at) else return true
  not can_be_made(layer.material, layer.thickness.units + change_units)
    or any each in stacks { each.is_move_of(start, at, change_units) }
}

// Returns every stack that moves one layer by one step.
pub fn Stack.one_step_away(self) -> List<Stack> {
  claim every each in result { each.has_materials_of(self) }
  claim every at, layer in @layers {
    has_move(result, self, at, -layer.material.step_nm.units)
      and has_move(result, self, at, layer.material.step_nm.units)
  }

  var all = List<Stack>()
  for at, layer in @layers {
    if @moved(at, -layer.material.step_nm) is some(thinner) { all.push(thinner) }
    if @moved(at, layer.material.step_nm) is some(thicker) { all.push(thicker) }
  }

  all
}

// Returns none if the factory can't make that.
fn Stack.moved(self, at: Int, change: Nanometers) -> Stack? {
  require 0 <= at < @layers.size

  claim (result is not none)
    == can_be_made(@layers[at].material, @layers[at].thickness.units + change.units)
  claim if result is some(made) { made.is_move_of(self, at, change.units) }

  thickness = try @layers[at].thickness.checked_add(change)
  var layers = copy @layers
  layers[at] = try Layer.exactly(@layers[at].material, thickness)
  Stack { layers }
}

pub fn Stack.thicknesses_nm(self) -> List<F64> {
  claim result.size == @layers.size
  claim every i, layer in @layers { identical(result[i], F64(layer.thickness)) }

  @layers.map(layer => F64(layer.thickness))
}

pub fn Stack.material_names(self) -> List<Text> {
  claim result.size == @layers.size
  claim every i, layer in @layers { result[i] == layer.material.name }

  @layers.map(layer => layer.material.name)
}

pub spec fn Stack.has_materials_of(self, other: Stack) -> Bool {
  @layers.size == other.layers.size
    and every i, layer in @layers { identical(layer.material, other.layers[i].material) }
}

pub spec fn is_supplied(brief: Brief, layer: Layer) -> Bool {
  any material in brief.materials { identical(layer.material, material) }
}
