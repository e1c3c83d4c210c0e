import ./problem { BadInput }

pub data Options {
  // The standard deviation of one measurement, if you know it. Uncertainties come from this or from
  // the points' own scatter, whichever gives more.
  point_noise: F64 = 0.0,
}

pub fn validate(options: Options) {
  if not (options.point_noise >= 0.0) { fail BadInput.option("point_noise") }
}
