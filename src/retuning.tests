import ./medium { IndexRow }
import ./optics { Light, Optics, Ray }
import ./samples

// Returns the test of a stack whose layers may each move this far.
fn confined(wanted: Brief, layers: [(Str, F64)], reach: brief.Thickness) -> Assessment {
  recipe = samples.recipe(wanted, "given", layers)
  assessment.assess(wanted, recipe.stack.confined(reach, recipe.is_fixed))
}

fn retuned_nm(wanted: Brief, layers: [(Str, F64)], reach: brief.Thickness) -> List<F64> {
  retune(wanted, confined(wanted, layers, reach), 0).stack.thicknesses_nm()
}

test "a layer moves toward its best thickness, by as many whole steps as it may" {
  wanted = samples.small()
  expect retuned_nm(wanted, [("MgF2", 70.0)], 4.999) == [70.0]
  expect retuned_nm(wanted, [("MgF2", 70.0)], each(10, 14.999)) == [80.0]
  expect retuned_nm(wanted, [("MgF2", 130.0)], 15) == [115.0]
  expect retuned_nm(wanted, [("MgF2", 130.0)], 1000) == [100.0]
}

test "two layers move together where neither can gain alone" {
  wanted = samples.small()
  least = samples.least_possible(wanted, ["MgF2", "ZrO2"])
  stalled = samples.every_thickness(wanted, ["MgF2", "ZrO2"])
    .map(stack => assessment.assess(wanted, stack.confined(1000, [false, false])))
    .filter(tested => better_by_one_step(wanted, tested, tested.worst_reflection()) is none)

  expect stalled.any(given => given.worst_reflection() > least)
  for given in stalled { expect retune(wanted, given, 0).worst_reflection() == least }
}

test "thicknesses stay if others are only as good" {
  var wanted = samples.small()
  wanted.materials[0].index = Frozen.of(wanted.glass)
  expect retuned_nm(wanted, [("MgF2", 70.0)], 50) == [70.0]
}

test "thicknesses that overflow are skipped" {
  var wanted = samples.small()
  wanted.materials[1].index = Frozen.of([IndexRow { n: 3.1, k: 3.3 }])
  wanted.materials[1].max_nm = 60_000
  wanted.materials[1].step_nm = 1000
  expect assessment.unless_rejected(wanted, samples.stack_of(wanted, [("ZrO2", 9000.0)])) is none

  [outer, metal] =
    retuned_nm(wanted, [("MgF2", 30.0), ("ZrO2", 8000.0)], 5000) else panic("layers stay")
  expect outer == 85.0 and metal <= 8000.0
}

test "a walk down tens of thousands of fine steps takes few calculations" {
  var wanted = Brief {
    ..samples.small(),
    wavelengths_nm: [550.0],
    angles_deg: [0.0],
    tolerance_nm: 0,
  }

  for edit material in wanted.materials { material.step_nm = 0.001 }
  start = assessment.assess(wanted, samples.stack_of(wanted, [("MgF2", 70.0), ("ZrO2", 15.0)]))
  expect start.worst_reflection() > 0.03
  expect descend(wanted, start, start.worst_reflection()).worst_reflection() < 1e-8
  expect Optics.shine.calls.size < 300
}

// One layer reflects least at 101 nm, but creates light at exactly 100 nm, which no probe sees.
shared type FlawedOptics {}

FlawedOptics is Optics {
  fn shine(self, rays: [Ray], copies: [List<F64>]) -> List<List<Light>> {
    copies.map(nm => {
      transmitted = if nm[0] == 100.0 { 2.0 } else { 0.0 }
      List.filled(2 * rays.size, Light { reflected: (nm[0] - 101.0).abs() / 1000.0, transmitted })
    })
  }
}

test "the best thicknesses are skipped if only their full test rejects them"
    with Optics = FlawedOptics {} {
  expect retuned_nm(samples.small(), [("MgF2", 130.0)], 30) == [105.0]
}

test "the result is no worse, is within reach, and can't be bettered by one step" (
  given_nm: [u8; 3],
  is_fixed: [Bool; 3],
  extra_reach: u8,
  seed: Int,
) {
  wanted = samples.small()
  start = samples.alternating(wanted, given_nm.map(nm => F64(nm)))
  reach = brief.Nanometers.units(500 * (1 + Int(extra_reach)))
  result = retune(wanted, assessment.assess(wanted, start.confined(reach, is_fixed)), seed)
  expect result.worst_reflection() <= assessment.assess(wanted, start).worst_reflection()

  found_nm = result.stack.thicknesses_nm()
  expect result.trials == assessment.assess(wanted, start.resized(found_nm)).trials
  for i, layer in start.layers {
    allowed_nm = if is_fixed[i] { 0.0 } else { F64(reach) }
    expect (found_nm[i] - F64(layer.thickness)).abs() <= allowed_nm
    for steps in [-1.0, 1.0] {
      var moved_nm = copy found_nm
      moved_nm[i] += steps * F64(layer.material.step_nm)
      if (moved_nm[i] - F64(layer.thickness)).abs() > allowed_nm { continue }

      moved = assessment.assess(wanted, start.resized(moved_nm))
      expect moved.worst_reflection() >= result.worst_reflection()
    }
  }
}

test "a layer stops at the last step that transmits enough" {
  expect retuned_nm(samples.hazy(96.0), [("Hazy", each(70.0, 85.0, 94.0))], 25) == [94.0]
}

test "a dark stack gets thicknesses that pass, even if they reflect more than it did" {
  expect retuned_nm(samples.hazy(96.0), [("Hazy", each(95.0, 105.0, 112.0, 115.0))], 25) == [94.0]
}

test "where none pass, it gets some that transmit enough, if they reflect no more than it did" {
  wanted = Brief { ..samples.hazy(96.0), max_reflection_percent: 1.9 }
  expect retuned_nm(wanted, [("Hazy", 115.0)], 25) == [94.0]

  // 94 nm transmits enough, but reflects more than the goal and any of these.
  expect retuned_nm(wanted, [("Hazy", each(95.0, 105.0, 112.0))], 25) == [105.0]
}

test "with a goal for transmission, a pass is kept or gained, and no step is left" (
  given_nm: [u8; 2],
  margin: i8,
  extra_reach: u8,
  seed: Int,
) {
  var wanted = Brief { ..samples.hazy(none), wavelengths_nm: [500.0, 600.0], angles_deg: [20.0] }
  wanted.materials[1] = samples.absorbing("ZrO2", 2.0, 0.02)
  layers = [("Hazy", F64(given_nm[0])), ("ZrO2", F64(given_nm[1]))]
  given = confined(wanted, layers, brief.Nanometers.units(500 * (2 + Int(extra_reach))))

  // The given stack just passes, unless the margin makes it too dark.
  wanted.max_reflection_percent = 100.0 * given.worst_reflection() + 0.001
  goal = 100.0 * given.least_transmission() - (F64(margin) + 0.5) / 50.0
  wanted.min_transmission_percent = min(goal, 100.0)
  expect given.passes(wanted) == (margin >= 0)

  result = retune(wanted, given, seed)
  expect result.passes(wanted) or margin < 0
  expect result.worst_reflection() <= given.worst_reflection()
    or (margin < 0 and result.passes(wanted))
  expect_no_step_is_left(wanted, given, result)
}

test "a step that mends a dark stack but reflects more is taken only if it passes" {
  var wanted = samples.hazy(95.65)
  given = confined(wanted, [("Hazy", 105.0)], 1)
  expect given.is_too_dark(wanted) and confined(wanted, [("Hazy", 104.0)], 1).passes(wanted)
  expect retune(wanted, given, 0).stack.thicknesses_nm() == [104.0]

  wanted.max_reflection_percent = 100.0 * given.worst_reflection()
  result = retune(wanted, given, 0)
  expect result.stack.thicknesses_nm() == [105.0]
  expect_no_step_is_left(wanted, given, result)
}

fn expect_no_step_is_left(wanted: Brief, given: Assessment, result: Assessment) {
  for moved in result.stack.one_step_away().map(stack => assessment.assess(wanted, stack)) {
    if moved.is_too_dark(wanted) == result.is_too_dark(wanted) {
      expect moved.worst_reflection() >= result.worst_reflection()
    } else if result.is_too_dark(wanted) {
      expect moved.worst_reflection() > given.worst_reflection() and not moved.passes(wanted)
    }
  }
}

type Steps = Int where -2 <= it <= 2

test "a pass is found if there's one within reach, and only a pass may reflect more" (
  given_nm: [u8; 2],
  moves: [Steps; 2],
  is_lenient: Bool,
  seed: Int,
) {
  var wanted = Brief { ..samples.hazy(none), wavelengths_nm: [500.0, 600.0], angles_deg: [20.0] }

  // These absorb so much that less light is often reflected only at the cost of a darker stack.
  wanted.materials = [samples.absorbing("smoky", 1.38, 0.1), samples.absorbing("ZrO2", 2.0, 0.2)]
  given = confined(wanted, [("smoky", F64(given_nm[0])), ("ZrO2", F64(given_nm[1]))], 2)
  from_nm = given.stack.thicknesses_nm()
  moved = given.stack.resized(List.filled_by(2, i => from_nm[i] + F64(moves[i])))
  known = assessment.assess(wanted, moved)

  // A stack within reach just transmits enough, and just passes or just fails.
  wanted.min_transmission_percent = 100.0 * known.least_transmission()
  wanted.max_reflection_percent = 100.0 * known.worst_reflection()
    - if is_lenient { 0.0 } else { 0.001 }

  result = retune(wanted, given, seed)
  if is_lenient {
    expect result.passes(wanted) and result.worst_reflection() <= known.worst_reflection()
  }

  expect result.worst_reflection() <= given.worst_reflection()
    or (result.passes(wanted) and not given.passes(wanted))
  expect_no_step_is_left(wanted, given, result)
}

// The outer layer reflects less as it thickens, but only one stack transmits anything.
shared type NeedleOptics { clear_nm: List<F64> }

NeedleOptics is Optics {
  fn shine(self, rays: [Ray], copies: [List<F64>]) -> List<List<Light>> {
    copies.map(nm => {
      transmitted = if nm == @clear_nm { 0.9 } else { 0.0 }
      List.filled(2 * rays.size, Light { reflected: (200.0 - nm[0]) / 20_000.0, transmitted })
    })
  }
}

test "a lone pass is found one step from the given stack"
    with Optics = NeedleOptics { clear_nm: [45.0, 90.0, 70.0, 60.0] } {
  wanted = Brief { ..samples.small(), tolerance_nm: 0, min_transmission_percent: 90.0 }
  expect retuned_nm(wanted, [("MgF2", 50.0), ("ZrO2", 90.0), ("MgF2", 70.0), ("ZrO2", 60.0)], 1000)
    == [45.0, 90.0, 70.0, 60.0]
}
