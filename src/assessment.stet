// Tests a stack's perturbed copies, and gives the verdict. Every reported figure comes from here.
import ./brief { Brief }
import ./energy { Peak }
import ./goals { reflects_little, transmits_enough }
import ./medium { Index, IndexTable }
import ./optics { Light, Optics, Ray }
import ./stack { Stack }
import ./variations { Variation }

pub data Trial { variation: Variation, peak: Peak }

pub type Assessment {
  pub readonly stack: Stack,
  pub readonly trials: Frozen<List<Trial>>,  // shared, since a deep stack has thousands
  worst_at: Size,
}
  claim variations.is_full_test(@trials.map(trial => trial.variation), @stack.layers.size)
  claim every trial in @trials { not trial.peak.least_transmitted.is_nan() }
  claim @worst_at < @trials.size
  claim every trial in @trials { trial.peak.reflected <= @trials[@worst_at].peak.reflected }

// The ray has this color and angle, and meets each medium's own index at that color.
spec fn is_ray(ray: Ray, brief: Brief, stack: Stack, wavelength_nm: F64, angle_deg: F64) -> Bool {
  identical(ray.wavelength_nm, wavelength_nm)
    and identical(ray.angle_deg, angle_deg)
    and identical(ray.ambient_n, brief.ambient_n)
    and is_index(ray.glass, brief.glass, wavelength_nm)
    and ray.layers.size == stack.layers.size
    and every i, layer in stack.layers {
      is_index(ray.layers[i], layer.material.index, wavelength_nm)
    }
}

spec fn is_index(index: Index, rows: IndexTable, wavelength_nm: F64) -> Bool {
  medium.index_at(rows, wavelength_nm) is some(found) and identical(index, found)
}

// Returns a ray for each of the brief's colors at each of its angles.
pub fn rays_for(brief: Brief, stack: Stack) -> List<Ray> {
  claim result.size == brief.wavelengths_nm.size * brief.angles_deg.size
  claim every color, wavelength_nm in brief.wavelengths_nm {
    every angle, angle_deg in brief.angles_deg {
      is_ray(result[color * brief.angles_deg.size + angle], brief, stack, wavelength_nm, angle_deg)
    }
  }

  var rays = List<Ray>()
  spec angle_count = brief.angles_deg.size
  for color, wavelength_nm in brief.wavelengths_nm {
    layers = stack.layers.map(layer => medium.covered_index(layer.material.index, wavelength_nm))
    glass = medium.covered_index(brief.glass, wavelength_nm)
    for angle, angle_deg in brief.angles_deg {
      invariant rays.size == color * angle_count + angle
      invariant every at, ray in rays {
        is_ray(
          ray,
          brief,
          stack,
          brief.wavelengths_nm[at / angle_count],
          brief.angles_deg[at % angle_count],
        )
      }

      rays.push(Ray { wavelength_nm, angle_deg, ambient_n: brief.ambient_n, layers, glass })
    }
  }

  rays
}

spec fn are_the_answers(trials: [Trial], calls: [CallOf<Optics.shine>]) -> Bool {
  trials.size == calls.size and every at, trial in trials {
    calls[at].result is some([lights]) and energy.is_peak_of(trial.peak, lights)
  }
}

// Fails if any copy's calculation creates light.
pub fn assess(brief: Brief, stack: Stack) -> Assessment {
  // C is asked about each variation of this very stack in turn, and none is skipped.
  claim before Optics.shine(rays, copies) {
    variation = variations.to_test(stack.layers.size)[Optics.shine.calls.size]
    identical(rays, rays_for(brief, stack))
      and copies.size == 1
      and identical(
        copies[0],
        variations.perturbed(stack.thicknesses_nm(), variation, brief.tolerance_nm),
      )
  }

  claim if succeeds {
    Optics.shine.calls.size == variations.to_test(stack.layers.size).size
  }

  claim if succeeds { identical(result.stack, stack) }

  // Each trial has the variation that C was asked about, and the figures of that very answer.
  claim if succeeds {
    result.trials.map(trial => trial.variation) == variations.to_test(stack.layers.size)
      and are_the_answers(result.trials, Optics.shine.calls)
  }

  // A stack is rejected only for an answer that creates light.
  claim if fails {
    any Optics.shine(_, _) returned answer {
      any light in answer[0] { not energy.is_physical(light) }
    }
  }

  // Nothing that C answered creates light, or is worse than the worst that's reported.
  claim if succeeds {
    every Optics.shine(_, _) returned answer {
      every light in answer[0] {
        energy.is_physical(light) and light.reflected <= result.worst_reflection()
      }
    }
  }

  // And that worst is one of C's answers.
  claim if succeeds {
    any Optics.shine(_, _) returned answer {
      any light in answer[0] { identical(light.reflected, result.worst_reflection()) }
    }
  }

  rays = rays_for(brief, stack)
  thicknesses_nm = stack.thicknesses_nm()
  var trials = List<Trial>(), worst_at: Size = 0
  for at, variation in variations.to_test(stack.layers.size) {
    invariant trials.size == at and Optics.shine.calls.size == at
    invariant every i, trial in trials {
      trial.variation == variations.to_test(stack.layers.size)[i]
    }

    // Each trial so far has the figures of its own call.
    invariant are_the_answers(trials, Optics.shine.calls)
    invariant every trial in trials { not trial.peak.least_transmitted.is_nan() }
    invariant worst_at < max(at, 1)
    invariant every trial in trials { trial.peak.reflected <= trials[worst_at].peak.reflected }
    invariant every Optics.shine(_, _) returned answer {
      at > 0 and every light in answer[0] {
        energy.is_physical(light) and light.reflected <= trials[worst_at].peak.reflected
      }
    }

    lights =
      Optics.shine(rays, [variations.perturbed(thicknesses_nm, variation, brief.tolerance_nm)])[0]
    trials.push(Trial { variation, peak: energy.peak_of(lights) })
    if trials[at].peak.reflected > trials[worst_at].peak.reflected { worst_at = at }
  }

  Assessment { stack, trials: Frozen.of(trials), worst_at }
}

// Returns none where `assess` fails.
pub fn unless_rejected(brief: Brief, stack: Stack) -> Assessment? {
  claim before assess(given, tried) { identical(given, brief) and identical(tried, stack) }
  claim (result is none) == assess failed _
  claim if result is some(kept) {
    identical(kept.stack, stack) and any assess(_, _) returned tested { identical(kept, tested) }
  }

  assess(brief, stack) catch _ { none }
}

pub fn Assessment.worst(self) -> read Trial {
  claim any trial in @trials { identical(result, trial) }
  claim every trial in @trials { trial.peak.reflected <= result.peak.reflected }

  @trials[@worst_at]
}

pub fn Assessment.worst_reflection(self) -> F64 {
  claim identical(result, @worst().peak.reflected) and not result.is_nan()

  // There's no corner that the factory could make and that's worse than this.
  claim every corner: Variation {
    if variations.is_corner(corner, @stack.layers.size) {
      any trial in @trials { trial.variation == corner and trial.peak.reflected <= result }
    }
  }

  @worst().peak.reflected
}

pub fn Assessment.exact_reflection(self) -> F64 {
  claim any trial in @trials {
    variations.is_all(trial.variation, :exact) and identical(result, trial.peak.reflected)
  }

  @trials[0].peak.reflected
}

pub fn Assessment.darkest(self) -> read Trial {
  @trials.min_by(trial => trial.peak.least_transmitted) else panic("there's always a trial")
}

pub fn Assessment.least_transmission(self) -> F64 {
  claim any trial in @trials { identical(result, trial.peak.least_transmitted) }
  claim every trial in @trials { result <= trial.peak.least_transmitted }

  @darkest().peak.least_transmitted
}

// Some variation misses the goal for reflection.
fn Assessment.is_too_shiny(self, brief: Brief) -> Bool {
  not goals.meets_reflection(@worst_reflection(), brief.max_reflection_percent)
}

// Some variation misses the goal for transmission.
pub fn Assessment.is_too_dark(self, brief: Brief) -> Bool {
  claim result == any trial in @trials { not transmits_enough(trial.peak.least_transmitted, brief) }

  goal = brief.min_transmission_percent else return false
  @trials.any(trial => not goals.meets_transmission(trial.peak.least_transmitted, goal))
}

pub fn Assessment.passes(self, brief: Brief) -> Bool {
  claim result == every trial in @trials { goals.meets_goals(trial.peak, brief) }

  // A figure that's the goal to the nearest billionth of a percent meets it, and no worse one does.
  claim if @trials.all(trial => goals.ties_or_beats_goals(trial.peak, brief)) { result }
  claim if result {
    every trial in @trials { not goals.clearly_misses_a_goal(trial.peak, brief) }
  }

  proof goals.ties_meet_goals(brief)
  not @is_too_shiny(brief) and not @is_too_dark(brief)
}

// It meets the goal for reflection, and would pass if it transmitted more.
pub fn Assessment.is_only_too_dark(self, brief: Brief) -> Bool {
  claim result
    == (@is_too_dark(brief)
      and every trial in @trials { reflects_little(trial.peak.reflected, brief) })

  not @is_too_shiny(brief) and @is_too_dark(brief)
}

// Returns the worst figures when this layer is off, either way, and the others are exact.
pub fn Assessment.off_alone(self, layer: Int) -> Light {
  require 0 <= layer < @stack.layers.size

  claim any thin in @trials {
    any thick in @trials {
      variations.is_alone(thin.variation, layer, :thin)
        and variations.is_alone(thick.variation, layer, :thick)
        and identical(result.reflected, max(thin.peak.reflected, thick.peak.reflected))
        and identical(
          result.transmitted,
          min(thin.peak.least_transmitted, thick.peak.least_transmitted),
        )
    }
  }

  (thin_at, thick_at) = variations.positions_alone(layer)
  thinner = @trials[thin_at].peak
  thicker = @trials[thick_at].peak
  Light {
    reflected: max(thinner.reflected, thicker.reflected),
    transmitted: min(thinner.least_transmitted, thicker.least_transmitted),
  }
}
