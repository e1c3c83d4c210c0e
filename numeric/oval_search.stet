// Finds the best ellipse. Rough points have many local minima, so those get more starts.

import vectors { vec2 }
import ./center_search
import ./cloud { Cloud }
import ./directions { golden_angle }
import ./oval { Oval }
import ./search
import ./solver { Solution }

// In trials, no false minimum was nearer to the points than this share of their narrower spread.
const max_smooth_scatter = 0.03

// With more points each start takes too long, so they're first followed on the landmarks.
const max_unscouted_points = 100
const max_scouted = 4

// How far each start lies from the centroid, and its semi-axes, in units of the points' spread.
const sizes = [(0.0, 2.0, 0.7), (0.8, 2.0, 1.2), (2.0, 4.0, 1.0), (20.0, 21.0, 3.0)]

pub fn solve(cloud: Cloud, parabola_start: Oval?) -> Solution<Oval> {
  found = search.best(starts(cloud, parabola_start), cloud)
  is_smooth = (found.cost / F64(cloud.points.size)).sqrt() <= max_smooth_scatter * cloud.spread.y
  if is_smooth { return found }
  if cloud.points.size <= max_unscouted_points {
    return search.improve(found, more_starts(cloud), cloud)
  }

  scouted = search.scout(more_starts(cloud), search.landmarks(cloud), cloud)
  lower = search.minima(scouted.first_items(max_scouted), cloud, _ => found.cost).first()
  if lower is some(rival) and rival.cost < found.cost { rival } else { found }
}

// The best parabola and circle keep the result from being worse than those. The ellipse that has
// the points' own spread is there for when the others don't exist.
fn starts(cloud: Cloud, parabola_start: Oval?) -> List<Oval> {
  round = center_search.solve(:circle, cloud).model
  long = cloud.spread.x * F64(2.0).sqrt()
  short = min(cloud.spread.y * F64(2.0).sqrt(), long)
  [
    Oval.guess(cloud),
    parabola_start,
    Oval.of(round.center().xy(), vec2(1.0, 0.0), round.radius(), round.radius()),
    Oval.of(vec2(0.0, 0.0), vec2(1.0, 0.0), long, short),
  ].filter_map(start => start)
}

// Ellipses of a few sizes, which point every way, and lie ever farther off the centroid.
fn more_starts(cloud: Cloud) -> List<Oval> {
  ovals = List.filled_by(40, i => {
    (shift, long, short) = sizes[i % sizes.size]
    turn = golden_angle * F64(i)
    Oval.stretched(cloud.spread.xy(), vec2(turn.cos(), turn.sin()), shift, long, short)
  })

  ovals.filter_map(oval => oval)
}
