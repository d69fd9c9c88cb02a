// Interference in a stack of thin films. optics.c answers the port, with the C library's complex
// functions. Nothing is known about its figures until the energy module has checked them.
import ./medium { Index }

// Light of one color and angle, with each medium's index at that color.
pub data Ray {
  wavelength_nm: F64,
  angle_deg: F64,
  ambient_n: F64,
  layers: List<Index>,  // from the outside to the glass
  glass: Index,
}

// The shares of the incoming power that come back and that enter the glass.
pub data Light { reflected: F64, transmitted: F64 }

pub port Optics {
  // Shines every ray on every copy of a stack. A copy is a list of thicknesses in nanometers. Each
  // copy's answer has two entries for each ray, the s polarization and then the p.
  shine(rays: [Ray], copies: [List<F64>]) readonly -> List<List<Light>>
    require every ray in rays {
      every thicknesses in copies { thicknesses.size == ray.layers.size }
    }
    guarded claim result.size == copies.size
    guarded claim every lights in result { lights.size == 2 * rays.size }
}
