import ../rules/helpers { vehicle_with }

test "an axle's wheels are drawn from left to right, without overlapping" {
  for axles in ["S2", "D4"] {
    across = vehicle_with("T1", axles).wheels().map(wheel => center(wheel).x)
    for i in 1..across.size { expect across[i] - across[i - 1] >= wheel_width }
  }
}

test "the two arrows of a swap bow apart" {
  left = Point { x: 0.0, y: 0.0 }
  right = Point { x: 100.0, y: 0.0 }
  expect curve_between(left, right).middle().y < -20.0
  expect curve_between(right, left).middle().y > 20.0
}
