// Cylinders through eight points or fewer, which can't show their own noise.

import formfit { Options, fit_cylinder, simplest_surface }
import vectors { vec3 }
import ./samples { V3 }

// Three probings of a bore of radius 12.5 about the z axis.
const rings_of_three: List<V3> = [
  vec3(12.5, 0.001, 0.001),
  vec3(-6.25, 10.825, 0.002),
  vec3(-6.249, -10.824, 0.003),
  vec3(12.502, 0.0, 20.0),
  vec3(-6.249, 10.828, 19.999),
  vec3(-6.252, -10.826, 20.0),
]

const rings_of_four: List<V3> = [
  vec3(12.501, 0.001, 0.0),
  vec3(-0.001, 12.502, -0.001),
  vec3(-12.502, -0.001, 0.0),
  vec3(-0.001, -12.501, -0.001),
  vec3(12.499, 0.0, 19.999),
  vec3(-0.002, 12.5, 20.0),
  vec3(-12.5, 0.0, 19.999),
  vec3(0.001, -12.502, 19.999),
]

const staggered_rings: List<V3> = [
  vec3(12.501, 0.0, 0.0),
  vec3(0.0, 12.499, 0.0),
  vec3(-12.5, 0.0, 0.0),
  vec3(0.0, -12.501, 0.0),
  vec3(8.839, 8.839, 20.0),
  vec3(-8.838, 8.839, 20.0),
  vec3(-8.839, -8.84, 20.0),
  vec3(8.839, -8.838, 20.0),
]

const along_bore = vec3(0.0, 0.0, 1.0)
const across_bore = vec3(1.0, 0.0, 0.0)

test "two rings of three are flagged, in millimetres or metres" {
  unit = each(1.0, 1000.0)
  cylinder = fit_cylinder(rings_of_three.map(point => point / unit)).shape
  expect cylinder.radius is :too_uncertain(radius)
    and (radius.value * unit).is_near(13.7066, 1e-4)
    and radius.uncertainty * unit >= 1.2
  expect cylinder.axis.uncertainty >= 1.5
}

test "two rings of four are flagged" {
  expect fit_cylinder(rings_of_four).shape.radius is :too_uncertain(radius)
    and radius.value.is_near(13.3466, 1e-4)
    and radius.uncertainty >= 0.84
}

test "a hint along the bore pins it, in millimetres or metres" {
  (points, expected) = each((rings_of_three, 12.5006), (rings_of_four, 12.5009))
  unit = each(1.0, 1000.0)
  options = Options { axis_hint: along_bore }
  cylinder = fit_cylinder(points.map(point => point / unit), options).shape
  expect cylinder.radius is :pinned(radius) and (radius.value * unit).is_near(expected, 1e-4)
  expect cylinder.axis.value.cross(along_bore).length() < 0.001
}

test "the simplest surface for two rings of three is the flagged cylinder" {
  expect simplest_surface(rings_of_three, 0.01, [:plane, :cylinder]).chosen is some(fit)
    and fit.shape is :cylinder(cylinder)
    and cylinder.radius is :too_uncertain(_)
    and cylinder == fit_cylinder(rings_of_three).shape
}

test "staggered rings pin the bore, even against a hint" {
  options = each(Options {}, Options { axis_hint: across_bore })
  cylinder = fit_cylinder(staggered_rings, options).shape
  expect cylinder.radius is :pinned(radius)
    and radius.value.is_near(12.5002, 1e-4)
    and radius.uncertainty < 0.001
  expect cylinder.axis.value.cross(along_bore).length() < 0.001
}
