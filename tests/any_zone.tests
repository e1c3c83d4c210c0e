// What has to hold for every zone and gauge.

import formfit {
  Extreme, Gauge, NoFit, NoGauge, Shape, Zone, circle_plug, circle_ring, circle_zone,
}
import formfit { cylinder_plug, cylinder_ring, cylinder_zone, fit_curve, fit_surface, line_zone }
import formfit { plane_zone, sphere_plug, sphere_ring, sphere_zone }
import random
import vectors { vec3 }
import ./helpers/checks { points_as_reported }
import ./helpers/point_makers { Cells, Pose, V3, cap, on_grid, shaken, sleeve }
import ./helpers/slow_models { Goal, centroid, range_of }

type Kind = line | circle | plane | sphere | cylinder

const calls: List<(Kind, Goal)> = [
  (:line, :zone),
  (:plane, :zone),
  (:circle, :zone),
  (:circle, :plug),
  (:circle, :ring),
  (:sphere, :zone),
  (:sphere, :plug),
  (:sphere, :ring),
  (:cylinder, :zone),
  (:cylinder, :plug),
  (:cylinder, :ring),
]

// `shape` is the whole shape, as it prints.
data Report {
  shape: Text,
  deviations: List<F64>,
  highest: Extreme,
  lowest: Extreme,
  width: F64?,
  form_error: F64,
}

fn of_zone<S: Shape + Shown, Fitted: Shape>(zone: Zone<S, Fitted>) -> Report {
  Report {
    shape: "{zone.shape}",
    deviations: zone.deviations,
    highest: zone.highest,
    lowest: zone.lowest,
    width: zone.width,
    form_error: zone.least_squares.form_error(),
  }
}

fn of_gauge<S: Shape + Shown, Fitted: Shape>(gauge: Gauge<S, Fitted>) -> Report {
  Report {
    shape: "{gauge.shape}",
    deviations: gauge.deviations,
    highest: gauge.highest,
    lowest: gauge.lowest,
    width: none,
    form_error: gauge.least_squares.form_error(),
  }
}

// A curve gets the points as seen along z.
fn report(kind: Kind, goal: Goal, points: [V3]) -> Report {
  flat = points.map(point => point.xy())
  match (kind, goal) {
    (:line, _) => of_zone(line_zone(flat))
    (:plane, _) => of_zone(plane_zone(points))
    (:circle, :zone) => of_zone(circle_zone(flat))
    (:circle, :plug) => of_gauge(circle_plug(flat))
    (:circle, :ring) => of_gauge(circle_ring(flat))
    (:sphere, :zone) => of_zone(sphere_zone(points))
    (:sphere, :plug) => of_gauge(sphere_plug(points))
    (:sphere, :ring) => of_gauge(sphere_ring(points))
    (:cylinder, :zone) => of_zone(cylinder_zone(points))
    (:cylinder, :plug) => of_gauge(cylinder_plug(points))
    (:cylinder, :ring) => of_gauge(cylinder_ring(points))
  }
}

fn refusal(kind: Kind, points: [V3]) -> NoFit? {
  flat = points.map(point => point.xy())
  {
    match kind {
      :line => _ = fit_curve(flat, :line)
      :circle => _ = fit_curve(flat, :circle)
      :plane => _ = fit_surface(points, :plane)
      :sphere => _ = fit_surface(points, :sphere)
      :cylinder => _ = fit_surface(points, :cylinder)
    }
  } catch NoFit(why) {
    return why
  }

  none
}

fn good_part(kind: Kind, count: Size, edit rng: random.Rng) -> List<V3> {
  exact = match kind {
    :line | :plane => List.filled_by(count, _ => vec3(rng.normal(), 0.0, rng.normal()))
    :circle | :cylinder => sleeve(Pose.upright(), 5.0, 12.0, 360.0, count, edit rng)
    :sphere => cap(Pose.upright(), 5.0, 340.0, count, edit rng)
  }

  shaken(exact, 0.001, edit rng)
}

// A zone that's all but flat has a huge radius, and so a rounding of about 1e-7.
fn keeps_the_rules(points: [V3], rounding: F64) -> Bool {
  calls.all(((kind, goal)) => {
    found = report(kind, goal, points) catch e {
      return match e {
        NoFit(why) => refusal(kind, points) == why
        NoGauge(_) => refusal(kind, points) is none
        else => false
      }
    }

    (high, low) = (found.highest.deviation, found.lowest.deviation)
    refusal(kind, points) is none and found.deviations.size == points.size and match goal {
      :zone => found.width is some(width)
        and found.deviations.all(deviation => deviation.abs() <= width / 2.0)
        and width <= found.form_error + rounding
        and (high + low).abs() <= rounding
      :plug => low == 0.0
      :ring => high == 0.0
    }
  })
}

test "points on a small grid get what least squares does, and a zone that's no wider" (
  cells: Cells,
) {
  set_time_limit(120s)
  expect keeps_the_rules(on_grid(cells), 1e-7)
}

test "coordinates of wildly different sizes get what least squares does, and no wider a zone" (
  cells: Cells,
  powers: (i8, i8, i8),
) {
  set_time_limit(120s)
  scale =
    vec3(F64(powers.0), F64(powers.1), F64(powers.2)).map(power => F64(10.0).pow(0.75 * power))
  points = on_grid(cells).map(point => point * scale)
  expect keeps_the_rules(points, 1e-7 * scale.max_abs_component())
}

test "a repeated point changes nothing, and gets its own deviation" {
  var rng = random.new(each(1..=2))
  (kind, goal) = each(calls)
  once = good_part(kind, 60, edit rng) + [vec3(5.0, 0.0, 0.0)]
  again = List.filled_by(400, _ => rng.below(once.size))
  first = report(kind, goal, once)
  second = report(kind, goal, once + again.map(i => once[i]) + [vec3(5.0, -0.0, -0.0)])
  expect second.shape == first.shape and second.width == first.width
  expect second.highest == first.highest and second.lowest == first.lowest
  expect second.deviations == first.deviations + (again + [60]).map(i => first.deviations[i])
}

test "deviations follow the points when they're reversed, moved and rescaled" {
  var rng = random.new(3)
  ((kind, goal), scale) = (each(calls), each(1e-90, 25.4, 1e90))
  points = good_part(kind, 40, edit rng)
  before = report(kind, goal, points)
  after = report(kind, goal, points.reversed().map(point => (point + vec3(1e6, -3e6, 0.0)) * scale))
  for i, deviation in before.deviations.reversed() {
    expect (after.deviations[i] / scale).is_near(deviation, 1e-6)
  }
}

// Only a few points are looked at in each step, so this could miss the ones that matter.
test "a large scan gets what its worst points alone would" {
  var rng = random.new(4)
  (kind, goal) = each(calls)
  points = good_part(kind, 5000, edit rng)
  whole = report(kind, goal, points)
  band = 0.3 * range_of(whole.deviations)
  (high, low) = (whole.highest.deviation - band, whole.lowest.deviation + band)
  worst = List.filled_by(5000, i => i).filter(i => not (low < whole.deviations[i] < high))
  part = report(kind, goal, worst.map(i => points[i]))
  for k, i in worst {
    expect part.deviations[k].is_near(whole.deviations[i], 1e-10)
  }
}

test "a cylinder's axis points as a fit's does, and its center is nearest the centroid" {
  var rng = random.new(each(0..10))
  points = shaken(sleeve(Pose.random(edit rng), 5.0, 12.0, 360.0, 40, edit rng), 0.05, edit rng)
  for shape in [
    cylinder_zone(points).shape,
    cylinder_plug(points).shape,
    cylinder_ring(points).shape,
  ] {
    expect points_as_reported(shape.axis)
      and (shape.center - centroid(points)).dot(shape.axis).abs() < 1e-10
  }
}
