// The C side of optics.stet: the characteristic matrix method for thin films.
// cc: -O2 -lm
#include <complex.h>
#include <math.h>
#include "stet.h"

static const double pi = 3.14159265358979323846;

enum { s_polarized, p_polarized, polarization_count };

// How a ray travels in one medium.
typedef struct {
  double complex normal_index;  // The index times the cosine of the ray's angle in this medium.
  // The p polarization is solved for its magnetic field, which gives it the equations of s with the
  // admittance divided by the permittivity. Unlike the usual form, that's finite at a critical angle.
  double complex divisor[polarization_count];
  double complex admittance[polarization_count];
} Medium;

// A layer's characteristic matrix at one thickness.
typedef struct {
  double thickness_nm;
  double complex diagonal, upper[polarization_count], lower[polarization_count];
} Matrix;

// Perturbed copies give a layer only three thicknesses, so it keeps its last three matrices.
enum { kept_count = 3 };

typedef struct {
  Medium medium;
  Matrix kept[kept_count];
  size_t made_count;
} Layer;

static double squared_magnitude(double complex z) { return creal(z) * creal(z) + cimag(z) * cimag(z); }

// Rounds to 11 places. Reflections are compared to choose stacks and layers, and without this the
// arithmetic's own errors would decide between those that are really the same.
static double without_noise(double share) { return rint(share * 1e11) / 1e11; }

static Medium medium_of(Index index, const Ray *ray) {
  // Snell's law, arranged to stay accurate at grazing angles.
  double ambient_normal = ray->ambient_n * cos(ray->angle_deg * (pi / 180));
  double contrast = (index.n - ray->ambient_n) * (index.n + ray->ambient_n) - index.k * index.k;
  double complex normal = csqrt(CMPLX(contrast + ambient_normal * ambient_normal, 2 * index.n * index.k));
  // A k of -0 picks the root whose wave grows with depth.
  if (index.k == 0 && cimag(normal) < 0) normal = conj(normal);

  double complex permittivity = CMPLX(index.n, index.k) * CMPLX(index.n, index.k);
  return (Medium){normal, {1, permittivity}, {normal, normal / permittivity}};
}

static const Matrix *matrix_of(Layer *layer, double thickness_nm, double wavelength_nm) {
  for (size_t i = 0; i < kept_count && i < layer->made_count; i++) {
    if (layer->kept[i].thickness_nm == thickness_nm) return &layer->kept[i];
  }

  const Medium *medium = &layer->medium;
  double vacuum_phase = 2 * pi * thickness_nm / wavelength_nm;
  double complex phase = vacuum_phase * medium->normal_index;
  double complex sine = csin(phase);
  // At the critical angle this is 0 / 0, whose limit is the vacuum phase.
  double complex sine_over_normal = medium->normal_index == 0 ? vacuum_phase : sine / medium->normal_index;

  Matrix *matrix = &layer->kept[layer->made_count++ % kept_count];
  matrix->thickness_nm = thickness_nm;
  matrix->diagonal = ccos(phase);
  for (int p = 0; p < polarization_count; p++) {
    matrix->upper[p] = -I * sine_over_normal * medium->divisor[p];
    matrix->lower[p] = -I * sine * medium->admittance[p];
  }
  return matrix;
}

// Writes the light of each polarization. Transmission is worked out from the fields, and not as
// what's left after reflection, so that their sum is a real check of the calculation.
static void solve(const Medium *ambient, Layer *layers, const Medium *glass, F64List thicknesses,
                  double wavelength_nm, Light lights[polarization_count]) {
  // The two tangential fields, carried outward from the glass.
  double complex first[] = {1, 1};
  double complex second[] = {glass->admittance[s_polarized], glass->admittance[p_polarized]};
  for (size_t i = thicknesses.size; i-- > 0;) {
    const Matrix *matrix = matrix_of(&layers[i], thicknesses.data[i], wavelength_nm);
    for (int p = 0; p < polarization_count; p++) {
      double complex outer = matrix->diagonal * first[p] + matrix->upper[p] * second[p];
      second[p] = matrix->lower[p] * first[p] + matrix->diagonal * second[p];
      first[p] = outer;
    }
  }

  for (int p = 0; p < polarization_count; p++) {
    double admittance = creal(ambient->admittance[p]);
    double incoming = squared_magnitude(admittance * first[p] + second[p]);
    // Dividing by a power that overflowed would look like a perfect coating.
    if (isinf(incoming)) incoming = NAN;
    lights[p].reflected = without_noise(squared_magnitude(admittance * first[p] - second[p]) / incoming);
    lights[p].transmitted = 4 * admittance * creal(glass->admittance[p]) / incoming;
  }
}

static LightListList optics_shine(RayList rays, F64ListList copies) {
  LightListList result = {stet_allocate(copies.size * sizeof(LightList)), copies.size};
  if (copies.size == 0) return result;

  size_t light_count = polarization_count * rays.size;
  Light *lights = stet_allocate(copies.size * light_count * sizeof(Light));
  for (size_t c = 0; c < copies.size; c++) result.data[c] = (LightList){lights + c * light_count, light_count};

  // The port requires every copy and every ray to have this many layers.
  size_t layer_count = copies.data[0].size;
  Layer *layers = stet_allocate(layer_count * sizeof(Layer));
  for (size_t r = 0; r < rays.size; r++) {
    const Ray *ray = &rays.data[r];
    Medium ambient = medium_of((Index){ray->ambient_n, 0}, ray), glass = medium_of(ray->glass, ray);
    for (size_t i = 0; i < layer_count; i++) {
      layers[i].medium = medium_of(ray->layers.data[i], ray);
      layers[i].made_count = 0;
    }

    for (size_t c = 0; c < copies.size; c++) {
      solve(&ambient, layers, &glass, copies.data[c], ray->wavelength_nm,
            result.data[c].data + polarization_count * r);
    }
  }
  return result;
}
