import system { FakeStdout }

test "the demo prints its reports" {
  var stdout = FakeStdout.new()
  code = with Console = edit stdout { main() }
  expect code == 0
  expect stdout.out.utf8_lossy().trim_end() == """
    The rim of a coin, to within 1 px
      the best line misses by 110.701
      the best circle misses by 19.158
      an ellipse with semi-axes 119.99 ± 0.13 and 89.920 ± 0.099
      centered at x = 320.05 ± 0.12, y = 240.004 ± 0.082
      the points span 83% of it
      point 23 is highest, at 0.4852
      point 35 is lowest, at -0.5015
    A glimpse of a corner, to within 1 px
      the best line misses by 2.634
      a circle of radius 189 ± 11 (the arc is too short to trust this)
      the points span 7% of it
      point 8 is highest, at 0.4004
      point 12 is lowest, at -0.4445
    A bore, to within 0.01 mm
      the best plane misses by 5.000
      the best sphere misses by 0.646
      a cylinder of radius 12.5000 ± 0.0015
      whose axis passes through x = 40.0000 ± 0.0021, y = 25.0000 ± 0.0021
      the points span 86% of it
      point 14 is highest, at 0.0040
      point 1 is lowest, at -0.0038
    The same bore, to within 0.002 mm
      the best plane misses by 5.000
      the best sphere misses by 0.646
      the best cylinder misses by 0.004
      no shape meets the tolerance
    """
}
