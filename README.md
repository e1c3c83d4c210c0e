# formfit
Fits shapes to measured points by true perpendicular distance.
