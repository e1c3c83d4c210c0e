// Finds the narrowest zone between two circles, spheres or cylinders.

import ./cloud { Cloud }
import ./hub { Hub }
import ./minimax { Goal }
import ./round { Round }

// Starts from the least-squares shape's hub. Both hubs are in the caller's frame.
pub fn narrowest(fitted: Hub, cloud: Cloud) -> Hub {
  hub = fitted.into(cloud)
  radius = Goal.zone.level(cloud.points.map(point => hub.way_to(point).length()))
  start = Round.of(hub.kind, hub.center, hub.axis, radius)
  found = minimax.settle(start, :zone, start.strides(), cloud.points).with_a_bend()
  Hub { ..hub, center: found.center(), axis: found.along }.out_of(cloud)
}
