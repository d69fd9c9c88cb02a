fn light(reflected: F64, transmitted: F64) -> Light { Light { reflected, transmitted } }

test "the peak is the first of the brightest samples" {
  lights = [light(0.1, 0.5), light(0.25, 0.75), light(0.25, 0.7), light(0.0, 1.0)]
  expect peak_of(lights) == Peak { reflected: 0.25, sample: 1, least_transmitted: 0.5 }
}

test "an excess as small as rounding is allowed" {
  expect peak_of([light(0.5, 0.5 + 1e-12)]).reflected == 0.5
}

test "one sample that creates light, or isn't a number, rejects the calculation" {
  bad = each(
    light(0.001, 0.999 + 1e-8),
    light(1.5, -0.5),
    light(-0.5, 1.5),
    light(F64.nan(), 0.0),
    light(0.0, F64.nan()),
    light(F64.infinity(), -F64.infinity()),
  )
  expect peak_of([light(0.25, 0.75), bad, light(0.25, 0.75)]) fails CreatedEnergy {}
}
