import ./control { critical_layer }
import ./samples { reflecting_at_most, two_layers }

test "every color is paired with every angle, and has its own indexes" {
  wanted = samples.small()
  rays = rays_for(wanted, two_layers(wanted))
  expect rays.map(ray => (ray.wavelength_nm, ray.angle_deg))
    == [(500.0, 0.0), (500.0, 20.0), (600.0, 0.0), (600.0, 20.0)]
  expect rays.map(ray => ray.layers[1].n.to_fixed(3)) == ["2.067", "2.067", "2.033", "2.033"]
  expect rays.all(ray => ray.layers[0].n == 1.38 and ray.glass.n == 1.52 and ray.ambient_n == 1.0)
}

test "bare glass has one trial and no layer to control" {
  bare = assess(Brief { ..samples.small(), angles_deg: [0.0] }, Stack.bare())
  expect bare.trials.size == 1 and critical_layer(bare, samples.small()) is none
  expect bare.worst_reflection().is_near((0.52 / 2.52).powi(2), 1e-12)
  expect bare.least_transmission().is_near(1.0 - (0.52 / 2.52).powi(2), 1e-12)
}

test "a design fails if only a corner fails" {
  tested = assess(samples.small(), two_layers(samples.small()))
  alone = max(tested.off_alone(0).reflected, tested.off_alone(1).reflected)
  expect tested.exact_reflection() < alone < tested.worst_reflection()
  expect not tested.worst().variation.has(:exact)
  expect not tested.passes(reflecting_at_most(100.0 * (alone + tested.worst_reflection()) / 2.0))
  expect tested.passes(reflecting_at_most(100.0 * tested.worst_reflection() + 1e-9))
}

test "eleven layers fail for a corner in which layers 3, 5, 6, 7 and 9 are thick" {
  wanted = Brief {
    glass: [medium.IndexRow { n: 1.52 }],
    materials: [samples.clear("Ta2O5", 2.1), samples.clear("SiO2", 1.46)],
    wavelengths_nm: List.filled_by(13, i => 400.0 + 50.0 * F64(i)),
    angles_deg: [0.0],
    tolerance_nm: 0.5,
    max_reflection_percent: 2.65,
    max_layers: 12,
  }

  nm = [10.0, 60.0, 10.0, 21.0, 40.0, 22.0, 60.0, 33.0, 31.0, 55.0, 10.0]
  tested = assess(wanted, samples.alternating(wanted, nm))
  expect not tested.passes(wanted) and 0.02659 < tested.worst_reflection() <= 0.0266
  expect samples.spelled(tested.worst().variation) == "--+-+++-+--"
}

test "one copy that creates light rejects the stack" {
  wanted = samples.small()
  sound = samples.lights(0.001, 0.999)
  var unsound = sound
  unsound[7].transmitted = 1.0
  flawed = each(0..9)
  expect samples.made_up(wanted, two_layers(wanted), at => if at == flawed {
    unsound
  } else {
    sound
  }) fails energy.CreatedEnergy {}
}

test "each figure comes from the answer for its own variation" {
  // The answers are for 00, -0, +0, 0-, 0+, --, +-, -+ and ++.
  reflections = [0.01, 0.04, 0.02, 0.03, 0.05, 0.06, 0.09, 0.07, 0.08]
  wanted = samples.small()
  tested = samples.made_up(wanted, two_layers(wanted), at => {
    var lights = samples.lights(0.0, 0.9)
    lights[at % 8].reflected = reflections[at]
    if at == 3 { lights[5].transmitted = 0.5 }
    lights
  })

  expect Optics.shine.calls[6].args.copies == [[122.0, 13.0]]
  expect tested.worst().variation == [:thick, :thin] and tested.worst().peak.sample == 6
  expect tested.exact_reflection() == 0.01 and tested.worst_reflection() == 0.09
  expect tested.off_alone(0).reflected == 0.04 and tested.off_alone(1).reflected == 0.05
  expect tested.least_transmission() == 0.5 and critical_layer(tested, wanted) == 1
}

test "a tie for closest control goes to the outer layer, and a tie with the goal passes" {
  wanted = samples.small()
  tested = samples.made_up(wanted, two_layers(wanted), _ => samples.lights(0.25, 0.75))
  expect critical_layer(tested, wanted) == 0
  expect tested.passes(reflecting_at_most(25.0))
    and not tested.passes(reflecting_at_most(24.999999))
}

test "one sample of one copy that transmits too little fails the stack" {
  wanted = Brief { ..samples.small(), min_transmission_percent: 90.0 }
  (dark_copy, dark_sample) = (each(0..9), each(0..8))
  tested = samples.made_up(wanted, two_layers(wanted), at => {
    var lights = samples.lights(0.0, 0.95)
    if at == dark_copy { lights[dark_sample].transmitted = 0.899 }
    lights
  })

  expect tested.is_too_dark(wanted) and not tested.passes(wanted)
  expect tested.passes(Brief { ..wanted, min_transmission_percent: each(none, 0.0, 89.9) })
}

test "a stack that transmits just the goal passes, whatever the arithmetic's errors" {
  // A layer with the glass's index changes nothing, however thick it is.
  (n, percent) = each((1.5, 96.0), (4.0, 64.0), (1.0, 100.0))
  wanted = Brief {
    ..reflecting_at_most(100.0),
    glass: [medium.IndexRow { n }],
    materials: [samples.clear("glass", n)],
    angles_deg: [0.0],
    min_transmission_percent: percent,
  }

  for nm in 10..60 {
    expect assess(wanted, samples.stack_of(wanted, [("glass", F64(nm))])).passes(wanted)
  }
}

// Returns whether one layer passes, if the C always gives this answer.
fn passes_with(wanted: Brief, reflected: F64, transmitted: F64) -> Bool {
  stack = samples.stack_of(wanted, [("MgF2", 100.0)])
  samples.made_up(wanted, stack, _ => samples.lights(reflected, transmitted)).passes(wanted)
}

type Billionths = Int where 1 <= it < 100_000_000_000  // of a percent
type Tenths = Int where -5 <= it <= 5

test "whatever the goal, a tie meets it, and a billionth of a percent worse doesn't" (
  figure: Billionths,
  offset: Tenths,
) {
  // The figure is the goal's nearest billionth of a percent, or one of two that are as near.
  goal = F64(10 * figure + offset) / 1e10
  share = F64(figure) / 1e11

  shiny = reflecting_at_most(goal)
  expect passes_with(shiny, reflected: share, transmitted: 0.0)
  expect passes_with(shiny, reflected: share + 1e-11, transmitted: 0.0) == (offset == 5)

  dark = Brief { ..samples.small(), min_transmission_percent: goal }
  expect passes_with(dark, reflected: 0.0, transmitted: share)
  expect passes_with(dark, reflected: 0.0, transmitted: share - 1e-11) == (offset == -5)
}
