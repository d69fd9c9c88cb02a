import ./medium { IndexRow }
import ./ranking
import ./samples

fn tuned(wanted: Brief, layers: [(Str, F64)], spread: Spread = :anywhere, seed: Int = 0) -> Tuned {
  var rng = random.new(seed)
  aim = Aim { min_transmission_percent: wanted.min_transmission_percent }
  tune(wanted, aim, samples.stack_of(wanted, layers), spread, 8, edit rng)
}

fn best_tuned(wanted: Brief, layers: [(Str, F64)], spread: Spread, seed: Int = 0) -> Assessment? {
  tuned(wanted, layers, spread, seed).tests.min_by(each => ranking.rank_key(each, wanted))
}

// Returns the best of several tries.
fn best_of(wanted: Brief, layers: [(Str, F64)]) -> Assessment {
  tries = [0, 1, 2, 3].filter_map(seed => best_tuned(wanted, layers, :anywhere, seed))
  tries.min_by(each => each.worst_reflection()) else panic("nothing here creates light")
}

test "one layer settles on a quarter wave, however thick it may be" {
  var wanted = Brief { ..samples.small(), angles_deg: [0.0] }
  wanted.wavelengths_nm = [500.0, 552.0, 616.071]  // These are symmetric in frequency.
  wanted.materials[0].max_nm = each(150, 1_000_000)
  expect best_of(wanted, [("MgF2", 20.0)]).stack.thicknesses_nm() == [100.0]
}

test "a nearby search stays in its valley" {
  var wanted = Brief { ..samples.small(), wavelengths_nm: [552.0], angles_deg: [0.0] }
  wanted.materials[0].max_nm = 1000
  expect best_tuned(wanted, [("MgF2", 480.0)], :nearby)?.stack.thicknesses_nm() == [500.0]
}

test "two layers do as well as trying every pair of thicknesses" {
  wanted = Brief { ..samples.small(), tolerance_nm: each(0, 2, 20) }
  least = samples.least_possible(wanted, ["MgF2", "ZrO2"])
  expect best_of(wanted, [("MgF2", 20.0), ("ZrO2", 80.0)]).worst_reflection() == least
}

test "a loose tolerance gives up some ideal performance for a design that survives it" {
  exact = Brief { ..samples.small(), wavelengths_nm: [550.0], tolerance_nm: 0 }
  loose = Brief { ..exact, tolerance_nm: 15 }
  fragile = assessment.assess(loose, best_of(exact, [("MgF2", 20.0), ("ZrO2", 80.0)]).stack)
  sturdy = best_of(loose, [("MgF2", 20.0), ("ZrO2", 80.0)])
  expect fragile.exact_reflection() < sturdy.exact_reflection()
  expect sturdy.worst_reflection() < fragile.worst_reflection()
}

test "stacks whose calculation breaks down are counted and never chosen" {
  var wanted = samples.small()
  wanted.materials[0].index = Frozen.of([IndexRow { n: 1.2, k: 1.0 }])
  wanted.materials[0].max_nm = 1_000_000
  some_rejected = tuned(wanted, [("MgF2", 28_250.0)], :nearby)
  expect some_rejected.rejected_count > 0 and not some_rejected.tests.is_empty()

  wanted.materials[0].min_nm = 500_000
  expect tuned(wanted, [("MgF2", 900_000.0)]).tests.is_empty()
}

test "a row in the far ultraviolet doesn't make a layer for visible light any thicker" {
  var wanted = Brief { ..samples.small(), wavelengths_nm: [430.0, 490.0, 550.0, 610.0, 670.0] }
  wanted.materials[0] = Material { ..wanted.materials[0], min_nm: 150, max_nm: 3000 }
  visible: List<IndexRow> = [IndexRow { nm: 400.0, n: 1.38 }, IndexRow { nm: 700.0, n: 1.38 }]
  wanted.materials[0].index = Frozen.of(visible)
  expected = best_of(wanted, [("MgF2", 150.0)]).stack.thicknesses_nm()

  wanted.materials[0].index = Frozen.of([IndexRow { nm: 60.0, n: 0.4 }] + visible)
  expect best_of(wanted, [("MgF2", 150.0)]).stack.thicknesses_nm() == expected
}

test "thicknesses that transmit enough are preferred, and otherwise reflection decides" {
  expect best_of(samples.hazy(96.0), [("Hazy", 20.0)]).stack.thicknesses_nm() == [94.0]
  expect best_of(samples.hazy(each(none, 95.0, 99.0)), [("Hazy", 20.0)]).stack.thicknesses_nm()
    == [105.0]
}

test "thicknesses that transmit enough are found though they're few and reflect most" {
  // Only about 10 to 11 nm will do.
  var wanted = samples.hazy(93.52)
  wanted.materials[0] = Material { ..samples.absorbing("smoky", 1.38, 0.05), step_nm: 0.1 }
  found = best_tuned(wanted, [("smoky", 100.0)], each(Spread.all), each(0..4))
    else panic("no light is made")
  expect not found.is_too_dark(wanted) and found.stack.layers[0].thickness < 12
}
