import ./samples { reflecting_at_most }

// A stack of two layers, and then a worse one of one layer.
fn two_stacks(wanted: Brief) -> List<Assessment> {
  [
    assessment.assess(wanted, samples.stack_of(wanted, [("MgF2", 125.0), ("ZrO2", 22.5)])),
    assessment.assess(wanted, samples.stack_of(wanted, [("MgF2", 100.0)])),
  ]
}

test "the report gives each stack's verdict, layers, worst case and critical layer" {
  wanted = Brief { ..samples.small(), max_reflection_percent: 1.4 }
  bare = assessment.assess(wanted, Stack.bare())
  findings = Findings { ranked: two_stacks(wanted), rejected_count: 2 }
  expect text(wanted, bare, of_search(wanted, findings, 3)) == """
    Goal: at most 1.4% reflected, for 2 colors at 2 angles, with each layer off by up to 2 nm.
    Bare glass reflects up to 5.001%.

    #1 PASS: 2 layers, 1.338% at worst
      Layer  Material  Thickness  Steps  Off alone  In worst case
          1  MgF2         125 nm     25     1.018%  thick
          2  ZrO2        22.5 nm      3     1.098%  thick
      Variations tested:        9
      Worst sampled reflection: 1.338% at 500 nm, head on
      With exact thicknesses:   0.807%
      Least transmission:       98.610%
      Closest control:          layer 2 (ZrO2)

    #2 FAIL: 1 layer, 1.689% at worst
      Layer  Material  Thickness  Steps  Off alone  In worst case
          1  MgF2         100 nm     20     1.689%  thin
      Variations tested:        3
      Worst sampled reflection: 1.689% at 600 nm, 20 degrees, s-polarized
      With exact thicknesses:   1.653%
      Least transmission:       98.311%
      Closest control:          layer 1 (MgF2)

    Passed: 1 of 2 stacks found.
    Rejected: 2 calculations that created light or overflowed.

    """
}

test "the simplest stack that passes is shown even if it isn't among the best" {
  ranked = two_stacks(samples.small())
  expect shortlist(ranked, 1, reflecting_at_most(2.0)) == [0, 1]
  expect shortlist(ranked, 1, reflecting_at_most(each(0.0, 1.4))) == [0]
  expect shortlist(ranked, each(2, 99), reflecting_at_most(2.0)) == [0, 1]
  expect shortlist([], 3, reflecting_at_most(2.0)) == []
}

test "a deep stack's count of variations has every corner" {
  (layer_count, count) = each((11, 2071), (12, 4121))
  wanted = samples.small()
  deep = assessment.assess(wanted, samples.alternating(wanted, List.filled(layer_count, 30.0)))
  expect details(wanted, deep).contains("Variations tested:        {count}\n")
}

test "with no tolerance, no layer needs control" {
  wanted = Brief { ..samples.small(), tolerance_nm: 0 }
  expect closest_control(wanted, two_stacks(wanted)[0]) == "none, since the tolerance is 0"
}

test "figures are rounded against the design" {
  expect reflection(0.0050001) == "0.501%" and transmission(0.9999999) == "99.999%"
  expect reflection(0.2 * 0.2) == "4.000%" and transmission(1.0 - 0.2 * 0.2) == "96.000%"
  expect reflection(0.0) == "0.000%" and transmission(-1e-10) == "0.000%"
}

test "the simplest is the best of the passing stacks with the fewest layers" {
  wanted = samples.small()
  var ranked = List<Assessment>()
  for rank, layer_count in [3, 4, 2, 2, 1] {
    stack = samples.alternating(wanted, List.filled(layer_count, 30.0))
    ranked.push(samples.made_up(wanted, stack, _ => samples.lights(F64(rank + 1) / 100.0, 0.5)))
  }

  expect shortlist(ranked, 1, reflecting_at_most(2.5)) == [0]
  expect shortlist(ranked, 1, reflecting_at_most(5.5)) == [0, 4]
  expect shortlist(ranked, 1, reflecting_at_most(4.5)) == [0, 2]
  expect shortlist(ranked, each(2, 3), reflecting_at_most(4.5)) == [0, 1, 2]
}

test "each sample is named by its own color, angle and polarization" {
  wanted = Brief { ..samples.small(), wavelengths_nm: [600.0, 500.0], angles_deg: [20.0, 0.0] }
  expect List.filled_by(8, sample => light(wanted, Stack.bare(), sample)) == [
    "600 nm, 20 degrees, s-polarized",
    "600 nm, 20 degrees, p-polarized",
    "600 nm, head on",
    "600 nm, head on",
    "500 nm, 20 degrees, s-polarized",
    "500 nm, 20 degrees, p-polarized",
    "500 nm, head on",
    "500 nm, head on",
  ]
}

test "a stack that's too dark isn't the simplest that passes" {
  wanted = samples.hazy(96.0)
  ranked = [
    assessment.assess(wanted, samples.stack_of(wanted, [("Hazy", 10.0), ("MgF2", 92.0)])),
    assessment.assess(wanted, samples.stack_of(wanted, [("Hazy", 105.0)])),
  ]
  expect shortlist(ranked, 1, wanted) == [0]
  expect shortlist(ranked, 1, samples.hazy(each(none, 95.0))) == [0, 1]
}

// There are few levels, so that layers often tie. The noise is far below a billionth of a percent.
type Level = Int where 0 <= it <= 3
data Answer { shine: Level, shade: Level, noise: Level }

test "the layer to watch is the one whose error alone does most harm to the goal that matters" (
  answers: [Answer; 15],
  most_shine: Level,
  most_shade: Level?,
) {
  wanted = Brief {
    ..reflecting_at_most(F64(most_shine)),
    min_transmission_percent: most_shade.map(shade => F64(90 - shade)),
  }

  tested = samples.made_up(wanted, samples.alternating(wanted, [50.0, 30.0, 50.0]), at => {
    answer = answers[at]
    transmitted = F64(90 - answer.shade) / 100.0 + F64(answer.noise) * 1e-13
    samples.lights(F64(answer.shine) / 100.0, transmitted)
  })

  is_only_too_dark = most_shade is some(limit)
    and answers.any(answer => answer.shade > limit)
    and answers.all(answer => answer.shine <= most_shine)

  // The exact stack comes first, and then each layer's thin and thick copies.
  harms = answers[1..7].map(answer => if is_only_too_dark { answer.shade } else { answer.shine })
  worst = harms.max() else panic("there are six")
  layer = (harms.find(worst) else panic("it's one of them")) / 2
  remark = if is_only_too_dark { ", for transmission" } else { "" }
  expect closest_control(wanted, tested)
    == "layer {layer + 1} ({tested.stack.layers[layer].material.name}){remark}"
  expect closest_control(Brief { ..wanted, tolerance_nm: 0 }, tested)
    == "none, since the tolerance is 0"
}
