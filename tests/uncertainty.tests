// Every uncertainty of every shape, and what `point_noise` does to it.

import formfit { CurveKind, Estimate, Options, SurfaceKind }
import formfit { fit_curve, fit_surface }
import math { tau }
import random { Rng }
import vectors { Vec3, vec3 }
import ./helpers/point_makers { Pose, V3, arc, cap, elliptic_arc, heading, reread, shaken, uniform }
import ./helpers/slow_models { centroid }

type Kind = curve(CurveKind) | surface(SurfaceKind)

const kinds: List<Kind> =
  CurveKind.all.map(kind => Kind.curve(kind)) + SurfaceKind.all.map(kind => Kind.surface(kind))

fn Kind.needed(self) -> Int {
  match self {
    :curve(kind) => kind.parameters
    :surface(kind) => kind.parameters
  }
}

// Nine points that are exactly on a shape of this kind. A curve's have a z of 0.
fn exact_points(kind: Kind, edit rng: Rng) -> List<V3> {
  pose = Pose.random(edit rng)
  angle = uniform(edit rng, 0.0, tau)
  match kind {
    :curve(:line) => List.filled_by(9, i => Vec3.of(heading(angle) * F64(i * i), 0.0))
    :curve(:circle) => arc(pose.origin.xy(), 5.0, angle, 100.0, 9).map(flat => Vec3.of(flat, 0.0))
    :curve(:ellipse) =>
      elliptic_arc(10.0, 6.0, angle, 1.0, 280.0, 9).map(flat => Vec3.of(flat, 0.0))
    :surface(:plane) => List.filled_by(9, i => pose.at(F64(i), F64(i * i % 7), 0.0))
    :surface(:sphere) => cap(pose, 5.0, 100.0, 9, edit rng)
    :surface(:cylinder) => List.filled_by(9, i => {
      around = heading(0.35 * F64(i * 4 % 9)) * 5.0
      pose.at(around.x, around.y, F64(i * i) / 5.0)
    })
  }
}

// A length is held as a vector too, so that one model serves lengths and directions.
data Dimension { value: V3, uncertainty: F64 }

fn length(estimate: Estimate) -> Dimension {
  Dimension { value: vec3(estimate.value, 0.0, 0.0), uncertainty: estimate.uncertainty }
}

// Lists all that a fit gives an uncertainty for. A line's or a plane's offset is taken at `middle`,
// and so is the place along a cylinder's axis.
fn dimensions(kind: Kind, points: [V3], middle: V3, noise: F64) -> List<Dimension> {
  // A few random points can be too flat to have any uncertainties, unless every arc is allowed.
  options = Options { point_noise: noise, min_arc: 0.0 }
  match kind {
    :curve(curve) => {
      fit = fit_curve(points.map(point => point.xy()), curve, options)
      match fit.shape {
        :line(line) => [
          length(Estimate {
            value: fit.deviation_of(middle.xy()),
            uncertainty: line.offset_uncertainty,
          }),
          Dimension {
            value: Vec3.of(line.direction.value, 0.0),
            uncertainty: line.direction.uncertainty,
          },
        ]
        :circle(circle) =>
          [circle.center.x(), circle.center.y(), circle.radius.even_if_flagged()].map(length)
        :ellipse(ellipse) => [
          length(ellipse.center.x()),
          length(ellipse.center.y()),
          length(ellipse.semi_major.even_if_flagged()),
          length(ellipse.semi_minor.even_if_flagged()),
          Dimension {
            value: Vec3.of(ellipse.major_axis.value, 0.0),
            uncertainty: ellipse.major_axis.uncertainty,
          },
        ]
      }
    }
    :surface(surface) => {
      fit = fit_surface(points, surface, options)
      match fit.shape {
        :plane(plane) => [
          length(Estimate {
            value: fit.deviation_of(middle),
            uncertainty: plane.offset_uncertainty,
          }),
          Dimension { value: plane.normal.value, uncertainty: plane.normal.uncertainty },
        ]
        :sphere(sphere) => [
          sphere.center.x(),
          sphere.center.y(),
          sphere.center.z(),
          sphere.radius.even_if_flagged(),
        ].map(length)
        :cylinder(cylinder) => {
          axis = cylinder.axis.value
          var center = copy cylinder.center
          center.value += axis * axis.dot(middle - center.value)
          [center.x(), center.y(), center.z(), cylinder.radius.even_if_flagged()].map(length)
            + [Dimension { value: axis, uncertainty: cylinder.axis.uncertainty }]
        }
      }
    }
  }
}

fn uncertainties(kind: Kind, points: [V3], noise: F64) -> List<F64> {
  dimensions(kind, points, centroid(points), noise).map(dimension => dimension.uncertainty)
}

// The model nudges each coordinate in turn and fits again. Independent errors add in squares.
test "an uncertainty is 1.96 times what the given noise moves its dimension by" (seed: u32) {
  set_time_limit(120s)
  var rng = random.new(seed)
  kind = each(kinds)
  points = exact_points(kind, edit rng)
  (middle, noise, nudge) = (centroid(points), 1e-4, 1e-6)
  stated = dimensions(kind, points, middle, noise)
  var variances = List.filled(stated.size, 0.0)
  for i in 0..points.size {
    for step in [vec3(nudge, 0.0, 0.0), vec3(0.0, nudge, 0.0), vec3(0.0, 0.0, nudge)] {
      var nudged = copy points
      nudged[i] += step
      for j, moved in dimensions(kind, nudged, middle, noise) {
        variances[j] += ((moved.value - stated[j].value) * (noise / nudge)).length_squared()
      }
    }
  }

  for j, variance in variances {
    expect (stated[j].uncertainty / variance.sqrt()).is_near(1.96, 0.002)
  }
}

test "uncertainties come from the given noise or the scatter, whichever gives more" (seed: u32) {
  var rng = random.new(seed)
  kind = each(kinds)
  exact = exact_points(kind, edit rng)
  points = shaken(exact, 1e-6, edit rng)
  expect uncertainties(kind, points, 1e-11) == uncertainties(kind, points, 0.0)
  from_noise = uncertainties(kind, exact, 1e-4)
  for j, uncertainty in uncertainties(kind, points, 1e-4) {
    expect (uncertainty / from_noise[j]).is_near(1.0, 1e-3)
  }
}

test "just the points that a shape needs have uncertainties only if their noise is given" {
  var rng = random.new(1)
  kind = each(kinds)
  points = exact_points(kind, edit rng)[..kind.needed()]
  expect uncertainties(kind, points, 0.0).all(uncertainty => uncertainty == F64.infinity())
  expect uncertainties(kind, points, 1e-6).all(uncertainty => 0.0 < uncertainty < F64.infinity())
}

// Errors of this standard deviation that cancel exactly, so that luck has no part in the fit.
fn evenly_shaken(exact: [V3], noise: F64, kind: Kind) -> List<V3> {
  ways: List<V3> = [vec3(1.0, 0.0, 0.0), vec3(0.0, 1.0, 0.0), vec3(0.0, 0.0, 1.0)]
  axes = ways.first_items(if kind is :curve(_) { 2 } else { 3 })
  steps = axes.flat_map(axis => [axis, -axis].list()).map(way => way * F64(axes.size).sqrt())
  exact.flat_map(point => steps.map(step => point + step * noise))
}

// More points make the chance error as small as one likes, but don't shrink any other. Four times
// as many halve it, which tells the two apart.
test "an uncertainty allows for whatever error more points wouldn't remove" {
  set_time_limit(120s)
  var rng = random.new(each(0..10))
  kind = each(kinds)
  exact = exact_points(kind, edit rng)
  middle = centroid(exact)
  truth = dimensions(kind, exact, middle, 0.0)

  // The noise that's given is a little over the scatter, so that it's the one that counts.
  points = evenly_shaken(exact, 0.0099, kind)
  fewer = dimensions(kind, reread(points, 25), middle, 0.01)
  more = dimensions(kind, reread(points, 100), middle, 0.01)
  for j, fitted in more {
    error = (fitted.value - truth[j].value).length()
    lasting = 2.0 * fitted.uncertainty - fewer[j].uncertainty
    expect lasting.is_near(error, 0.05 * error + 1e-7)
  }
}
