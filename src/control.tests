import ./assessment { assess }
import ./medium
import ./samples { two_layers }

test "the critical layer is the one whose error does most harm" {
  // An outer layer with the index of air can have any thickness.
  var wanted = samples.small()
  wanted.materials[0].index = Frozen.of([medium.IndexRow { n: 1.0 }])
  tested = assess(wanted, two_layers(wanted))
  expect critical_layer(tested, wanted) == 1
  expect tested.off_alone(0).reflected.is_near(tested.exact_reflection(), 1e-12)

  // So can an inner layer with the index of the glass.
  wanted = samples.small()
  wanted.materials[1].index = Frozen.of(wanted.glass)
  expect critical_layer(assess(wanted, two_layers(wanted)), wanted) == 0
}

test "of two layers that mirror each other, the outer one is named for closest control" {
  var wanted = Brief { ..samples.small(), ambient_n: 1.52 }
  wanted.materials = [samples.clear("high", 2.3), samples.clear("spacer", 1.52)]
  nm = F64(each(10..30))
  tested = assess(wanted, samples.stack_of(wanted, [("high", nm), ("spacer", 10.0), ("high", nm)]))
  expect critical_layer(tested, wanted) != 2
}
