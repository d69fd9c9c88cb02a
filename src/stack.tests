import sim
import ./samples

test "a thickness is rounded to the nearest step" {
  zirconia = samples.small().materials[1]
  expect nearest_thickness(zirconia, 26.2) == 22.5 and nearest_thickness(zirconia, 26.3) == 30
}

test "limits that fall between steps are rounded inward" {
  [fluoride, zirconia] = samples.small().materials else panic("the sample has two materials")
  expect nearest_thickness(fluoride, each(12.0, -3.0, -F64.infinity())) == 15
  expect nearest_thickness(zirconia, each(160.0, 1e300)) == 157.5
}

test "any material gives a thickness for any wish" (material: Material, wanted_nm: F64) {
  thickness = nearest_thickness(material, wanted_nm)
  expect thickness % material.step_nm == 0 and material.min_nm <= thickness <= material.max_nm
}

test "neighbors can't share a material, though other layers can" {
  materials = samples.small().materials
  low = Layer.nearest(materials[0], 100.0)
  high = Layer.nearest(materials[1], 30.0)
  expect Stack.of([high, low, low]) is none

  stack = Stack.of([low, high, low]) else panic("these alternate")
  expect stack.thicknesses_nm() == [100.0, 30.0, 100.0]
  expect stack.resized([51.0, 51.0, 999.0]).thicknesses_nm() == [50.0, 52.5, 150.0]
}

test "a stack at new thicknesses doesn't get its own copy of a long index table" {
  var wanted = samples.small()
  wanted.materials[0].index = Frozen.of(samples.measured_table(1.38, 2000))
  start = samples.stack_of(wanted, [("MgF2", 100.0)])
  expect sim.bytes_allocated(() => { expect start.resized([50.0]).layers.size == 1 }) < 2000
}

test "a confined stack can't be resized beyond its reach or its limits" {
  start = samples.stack_of(samples.small(), [("MgF2", 20.0), ("ZrO2", 150.0), ("MgF2", 100.0)])
  near = start.confined(14.999, [false, false, true])
  expect near.resized([0.0, 0.0, 0.0]).thicknesses_nm() == [15.0, 142.5, 100.0]
  expect near.resized([999.0, 999.0, 999.0]).thicknesses_nm() == [30.0, 157.5, 100.0]
  expect start.confined(Nanometers.units(Int.max_value()), [false, false, false]) == start
}

test "each layer can take a step either way, unless it's at a limit" {
  start = samples.stack_of(samples.small(), [("MgF2", 15.0), ("ZrO2", 157.5), ("MgF2", 100.0)])
  expect start.one_step_away().map(each => each.thicknesses_nm())
    == [[20.0, 157.5, 100.0], [15.0, 150.0, 100.0], [15.0, 157.5, 95.0], [15.0, 157.5, 105.0]]
}

test "the tests that try every thickness miss none" {
  all = samples.every_thickness(samples.small(), ["MgF2", "ZrO2"])
    .map(each => each.thicknesses_nm())
  expect all.size == 28 * 20 and all[0] == [15.0, 15.0] and all[all.size - 1] == [150.0, 157.5]
}
