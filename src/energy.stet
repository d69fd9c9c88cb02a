// Checks the figures that come from C, and boils them down to their worst.
import ./optics { Light }

// The C's rounding is over a hundred times smaller than this.
const numerical_tolerance = 1e-9

pub data CreatedEnergy {}

// The worst of one copy's samples.
pub data Peak {
  reflected: F64,
  sample: Size,  // the position of the light that reflects that much
  least_transmitted: F64,
}

// Each comparison is false for a NaN, so a calculation that overflowed doesn't conserve energy.
fn conserves_energy(light: Light) -> Bool {
  light.reflected >= 0.0
    and light.transmitted >= -numerical_tolerance
    and light.reflected + light.transmitted <= 1.0 + numerical_tolerance
}

// No more light leaves than arrived, and no negative share hides an excess in the other.
pub spec fn is_physical(light: Light) -> Bool {
  light.reflected + light.transmitted <= 1.0 + 1e-9
    and light.reflected >= 0.0
    and light.transmitted >= -1e-9
}

// The peak has the highest reflection of these lights, its place, and their lowest transmission.
pub spec fn is_peak_of(peak: Peak, lights: [Light]) -> Bool {
  peak.sample < lights.size
    and identical(peak.reflected, lights[peak.sample].reflected)
    and (every light in lights { light.reflected <= peak.reflected })
    and (any light in lights { identical(peak.least_transmitted, light.transmitted) })
    and (every light in lights { peak.least_transmitted <= light.transmitted })
}

pub fn peak_of(lights: [Light]) -> Peak {
  require lights.size > 0

  claim succeeds == every light in lights { is_physical(light) }
  claim if succeeds { is_peak_of(result, lights) }

  var sample: Size = 0, least_transmitted = F64.infinity()
  for at, light in lights {
    invariant sample < max(at, 1)

    invariant if at == 0 {
      least_transmitted == F64.infinity()
    } else {
      any seen in lights[..at] { identical(least_transmitted, seen.transmitted) }
    }

    if not conserves_energy(light) { fail CreatedEnergy {} }
    if light.reflected > lights[sample].reflected { sample = at }
    least_transmitted = min(least_transmitted, light.transmitted)
  }

  Peak { reflected: lights[sample].reflected, sample, least_transmitted }
}
