import math { pi }
import random

fn clear(n: F64) -> Index { Index { n, k: 0.0 } }

fn green_ray(take layers: List<Index>, angle_deg: F64 = 0.0) -> Ray {
  Ray { wavelength_nm: 550.0, angle_deg, ambient_n: 1.0, layers, glass: clear(1.5) }
}

fn shine_one(ray: Ray, thicknesses: List<F64>) -> List<Light> {
  Optics.shine([ray], [thicknesses])[0]
}

fn reflections(ray: Ray, thicknesses: List<F64>) -> List<F64> {
  shine_one(ray, thicknesses).map(light => light.reflected)
}

fn is_close(a: F64, b: F64) -> Bool { (a - b).abs() < 1e-10 }

test "bare glass reflects 4% head on, and no p light at Brewster's angle" {
  for light in shine_one(green_ray([]), []) {
    expect is_close(light.reflected, 0.04) and is_close(light.transmitted, 0.96)
  }

  lights = shine_one(green_ray([], F64.atan(1.5).to_degrees()), [])
  expect is_close(lights[0].reflected, 25.0 / 169.0) and is_close(lights[1].reflected, 0.0)
}

test "the ideal quarter wave cancels the reflection, and a half wave does nothing" {
  n = F64.sqrt(1.5)
  expect is_close(shine_one(green_ray([clear(n)]), [550.0 / 4.0 / n])[0].reflected, 0.0)
  expect is_close(shine_one(green_ray([clear(n)]), [550.0 / 2.0 / n])[0].reflected, 0.04)
}

test "layers are listed from the outside to the glass" {
  ray = green_ray([clear(1.38), clear(1.7)])
  admittance = 1.38 * 1.38 * 1.5 / (1.7 * 1.7)
  lights = shine_one(ray, [550.0 / 4.0 / 1.38, 550.0 / 4.0 / 1.7])
  expect is_close(lights[0].reflected, ((1.0 - admittance) / (1.0 + admittance)).powi(2))
}

test "past the critical angle everything is reflected, whichever zero k is" {
  ray = Ray { ..green_ray([Index { n: 1.8, k: 0.1 }], 70.0), ambient_n: 2.0 }
  expect shine_one(Ray { ..ray, glass: Index { n: 1.5, k: -0.0 } }, [50.0])
    == shine_one(ray, [50.0])
  for light in shine_one(ray, [0.0]) {
    expect is_close(light.reflected, 1.0) and light.transmitted == 0.0
  }
}

test "a layer at its critical angle conserves energy" {
  ray = Ray {
    ..green_ray([clear(1.0)], each(30.0, 29.999999999999996, 30.000000000000004)),
    ambient_n: 2.0,
  }

  for light in shine_one(ray, [100.0]) { expect is_close(light.reflected + light.transmitted, 1.0) }
}

test "an opaque layer reflects as its bulk does, or gives no number, but never looks perfect" {
  ray = green_ray([Index { n: 1.0, k: 1.0 }])
  for thickness in 30_900..31_200 {
    reflected = shine_one(ray, [F64(thickness)])[0].reflected
    expect reflected.is_nan() or is_close(reflected, 0.2)
  }

  expect is_close(shine_one(ray, [30_900.0])[0].reflected, 0.2)
  expect shine_one(ray, [31_200.0])[0].reflected.is_nan()
}

// The seeds are fixed, because about one tie in 100,000 falls on the edge between two rounded
// figures, as it would with any rounding.
test "stacks that light can't tell apart reflect the very same figure" {
  var rng = random.new(each(0..100))
  layers = List.filled_by(1 + rng.below(6), _ => clear(1.2 + rng.float()))
  nm = layers.map(_ => 200.0 * rng.float())
  extra_nm = nm[0] * rng.float()
  ray = green_ray(layers, 60.0 * rng.float())
  expected = reflections(ray, nm)

  // A layer of air on top, a layer of glass below, and one layer made in two parts.
  expect reflections(Ray { ..ray, layers: [clear(1.0)] + layers }, [extra_nm] + nm) == expected
  expect reflections(Ray { ..ray, layers: layers + [ray.glass] }, nm + [extra_nm]) == expected
  expect reflections(
    Ray { ..ray, layers: [layers[0]] + layers },
    [extra_nm, nm[0] - extra_nm] + nm[1..],
  ) == expected

  // With air on both sides, a clear stack reflects the same from either.
  film = Ray { ..ray, glass: clear(1.0) }
  expect reflections(Ray { ..film, layers: layers.reversed() }, nm.reversed())
    == reflections(film, nm)
}

// The model sums the echoes between Fresnel's interfaces, and shares no formula with the matrices.
data Complex { re: F64, im: F64 = 0.0 }

fn Complex.plus(self, z: Complex) -> Complex { Complex { re: @re + z.re, im: @im + z.im } }
fn Complex.minus(self, z: Complex) -> Complex { Complex { re: @re - z.re, im: @im - z.im } }
fn Complex.norm(self) -> F64 { @re * @re + @im * @im }

fn Complex.times(self, z: Complex) -> Complex {
  Complex { re: @re * z.re - @im * z.im, im: @re * z.im + @im * z.re }
}

fn Complex.over(self, z: Complex) -> Complex {
  @times(Complex { re: z.re / z.norm(), im: -z.im / z.norm() })
}

fn polar(radius: F64, angle: F64) -> Complex {
  Complex { re: radius * angle.cos(), im: radius * angle.sin() }
}

fn model(ray: Ray, thicknesses: [F64], is_p: Bool) -> Light {
  var media: List<Index> = [clear(ray.ambient_n)]
  media.extend(ray.layers)
  media.push(ray.glass)

  along = ray.ambient_n * ray.angle_deg.to_radians().sin()
  var normals = List<Complex>(), admittances = List<Complex>()
  for index in media {
    squared = Complex { re: index.n * index.n - index.k * index.k, im: 2.0 * index.n * index.k }
    rest = squared.minus(Complex { re: along * along })
    normal = polar(rest.norm().pow(0.25), rest.im.atan2(rest.re) / 2.0)
    normals.push(normal)
    admittances.push(if is_p { squared.over(normal) } else { normal })
  }

  one = Complex { re: 1.0 }
  var r = Complex { re: 0.0 }, t = one
  for i in reverse 0..media.size - 1 {
    fresnel = admittances[i].minus(admittances[i + 1]).over(admittances[i].plus(admittances[i + 1]))
    depth = 2.0 * pi * (thicknesses.get(i) else 0.0) / ray.wavelength_nm
    crossing = polar((-depth * normals[i + 1].im).exp(), depth * normals[i + 1].re)
    echo = r.times(crossing).times(crossing)
    echoes = one.plus(fresnel.times(echo))
    r = fresnel.plus(echo).over(echoes)
    t = t.times(crossing).times(one.plus(fresnel)).over(echoes)
  }

  transmitted = t.norm() * admittances[media.size - 1].re / admittances[0].re
  Light { reflected: r.norm(), transmitted }
}

data Film { n: u8, k: u8, thickness: u8 }
type Films = List<Film> where it.size <= 12
type Degrees = Int where 0 <= it < 90

fn Film.index(self) -> Index { Index { n: 1.003 + F64(@n) / 100.0, k: F64(@k) / 200.0 } }

test "a batch agrees with the sum of echoes" (
  films: Films,
  glass: Film,
  angle: Degrees,
  is_immersed: Bool,
) {
  blue = Ray {
    wavelength_nm: 430.0,
    angle_deg: F64(angle),
    ambient_n: if is_immersed { 1.6 } else { 1.0 },
    layers: films.map(film => film.index()),
    glass: glass.index(),
  }

  rays = [blue, Ray { ..blue, wavelength_nm: 650.0, layers: blue.layers.reversed() }]

  // These repeat some thicknesses, and have more of them than the C keeps matrices for.
  copies =
    [0.0, 1.0, 0.0, 2.0, 3.0, 0.0, 3.0].map(extra => films.map(film => F64(film.thickness) + extra))
  for c, lights in Optics.shine(rays, copies) {
    for i, light in lights {
      expected = model(rays[i / 2], copies[c], i % 2 == 1)
      expect is_close(light.reflected, expected.reflected)
      expect is_close(light.transmitted, expected.transmitted)
    }
  }
}
