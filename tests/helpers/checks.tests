// Whether an answer is the one that a test expects.

import formfit { BareRadius, Radius }
import ./point_makers { V3 }

// Whether each value is right to within 0.0001, as the owner's cases are.
pub fn are_near(values: [F64], expected: [F64]) -> Bool {
  values.size == expected.size
    and List.filled_by(values.size, i => values[i] - expected[i]).all(miss => miss.abs() <= 1e-4)
}

pub fn is_pinned_at(radius: BareRadius, expected: F64) -> Bool {
  radius is :pinned(value) and value.is_near(expected, 1e-4)
}

pub fn is_pinned_within(radius: Radius, value: F64, uncertainty: F64) -> Bool {
  radius is :pinned(found) and are_near([found.value, found.uncertainty], [value, uncertainty])
}

// Whether `hits` of 400 trials is about 19 in 20. This allows three standard deviations.
pub fn is_about_95_percent(hits: Int) -> Bool { 367 <= hits <= 393 }

// Whether it's a unit vector whose largest component is positive, or one that ties with that.
pub fn points_as_reported(way: V3) -> Bool {
  way.length().is_near(1.0, 1e-12)
    and max(way.x, max(way.y, way.z)) >= way.max_abs_component() - 1e-6
}
