// Several cylinders can fit the same points about equally well. This finds them, lets a hint pick
// among them, and stretches the best one's intervals to reach the rest.

import ../numeric/axis_search
import ../numeric/cloud { Cloud, V3 }
import ../numeric/directions { angle_between_axes }
import ../numeric/noise { Noise, may_hide_noise }
import ../numeric/round { Round }
import ../numeric/search
import ../numeric/solver { Solution }
import ../numeric/valley
import ../report/estimate { Estimate }
import ../report/options { Options }
import ./dimensions { Dimensions }

// A cylinder can all but hit this few points by luck.
const max_lucky_for_cylinder = 8

// If that may hide their noise, a miss of this share of their greatest distance may be just noise.
const max_miss = 0.001

// A hint only rules out an axis that's this much farther from it than another, in radians.
const hint_slack = 0.2

// Returns the cylinders that the part may be, with the best first, or nothing if the best is flat.
pub fn candidates(cloud: Cloud, options: Options) -> List<Solution<Round>> {
  left_by_hint(plausible(cloud, options.point_noise), options.axis_hint, cloud)
}

// Returns the cylinders that fit about equally well, with the best first, or nothing if the best is
// flat. Common probing patterns have several: two rings of four points lie on three cylinders.
fn plausible(cloud: Cloud, point_noise: F64) -> List<Solution<Round>> {
  claim is_best_first(result)

  minima =
    search.minima(axis_search.guesses(cloud), cloud, cost => tying_cost(cost, cloud, point_noise))
  best = minima.first() else panic("there's always the flat start")

  // An exact ring lies on its plane as well as on its cylinder, and rounding mustn't choose.
  best_round = minima.first_where(each => not each.model.is_flat()) else return []
  if best_round.cost > best.cost + cloud.rounding_cost() { return [] }

  limit = tying_cost(best.cost, cloud, point_noise)
  var tied = minima.filter(each => each.cost <= limit)
  if may_hide_noise(cloud, max_lucky_for_cylinder, point_noise) {
    tied += near_misses(minima.filter(each => each.cost > limit), cloud)
  }

  tied.retain(each => not each.model.is_flat())
  tied.sorted_by(each => each.cost)
}

fn tying_cost(best_cost: F64, cloud: Cloud, point_noise: F64) -> F64 {
  Noise.of(cloud, best_cost, point_noise).tying_cost(best_cost, cloud)
}

// Follows each fit until it's the best near its own axis, and returns those that are then close to
// every point.
fn near_misses(fits: [Solution<Round>], cloud: Cloud) -> List<Solution<Round>> {
  limit = max_miss * cloud.greatest_distance()
  fits
    .map(each => valley.bottom(each.model, cloud.points))
    .filter(each => cloud.points.all(point => each.model.distance(point).0.abs() <= limit))
}

// Returns the cylinders whose axes are about as near to the hint as any.
fn left_by_hint(tied: [Solution<Round>], axis_hint: V3?, cloud: Cloud) -> List<Solution<Round>> {
  // A hint only picks among them, and the best of those that it leaves is still first.
  claim every kept in result {
    any each in tied { identical(kept, each) }
  }

  claim if is_best_first(tied) { is_best_first(result) }
  claim if axis_hint is none { identical(result[..], tied) }

  hint = axis_hint else return copy tied
  nearest = tied.map(each => angle_to_hint(each.model, hint, cloud)).min() else return []
  tied.filter(each => angle_to_hint(each.model, hint, cloud) <= nearest + hint_slack)
}

fn angle_to_hint(model: Round, hint: V3, cloud: Cloud) -> F64 {
  angle_between_axes(cloud.direction(model.along), hint / hint.max_abs_component())
}

spec fn is_best_first(fits: [Solution<Round>]) -> Bool {
  every i in 0..fits.size {
    every j in i..fits.size { not (fits[j].cost < fits[i].cost) }
  }
}

// Returns the best cylinder's dimensions. The part may be any of the others, so each interval holds
// theirs too.
pub fn reaching(
  best: Solution<Round>,
  others: [Solution<Round>],
  cloud: Cloud,
  point_noise: F64,
) -> Dimensions<Estimate> {
  var found = dimensions.of_round(best, cloud, Noise.of(cloud, best.cost, point_noise))
  for other in others {
    its = dimensions.of_round(other, cloud, Noise.of(cloud, other.cost, point_noise))
    shift = (its.center.value - found.center.value).abs() + its.center.uncertainty.map(overhang)
    growth = (its.radius.value - found.radius.value).abs() + overhang(its.radius.uncertainty)
    tilt = angle_between_axes(other.model.along, best.model.along) + overhang(its.axis.uncertainty)
    found.center.uncertainty = found.center.uncertainty.max(shift)
    found.radius.uncertainty = max(found.radius.uncertainty, growth)
    found.axis.uncertainty = max(found.axis.uncertainty, tilt)
  }

  found
}

// How far to reach past a rival that has this uncertainty. One that has no bound is usually just a
// start that was slow to settle, so it's reached and no more.
fn overhang(uncertainty: F64) -> F64 {
  if uncertainty.is_finite() { uncertainty } else { 0.0 }
}
