import ../rules/helpers { vehicle_with }

test "an axle's wheels are drawn from left to right, without overlapping" {
  for axles in ["S2", "D4"] {
    across = vehicle_with("T1", axles).wheels().map(wheel => center(wheel).x)
    for i in 1..across.size { expect across[i] - across[i - 1] >= wheel_width }
  }
}

test "the two arrows of a swap bow apart" {
  left = Point { x: 0.0, y: 0.0 }
  right = Point { x: 100.0, y: 0.0 }
  expect curve_between(left, right).at(0.5).y < -20.0
  expect curve_between(right, left).at(0.5).y > 20.0
}

test "no arrow's number touches a wheel's label, on a vehicle or between two" {
  for axles in ["S2-D4-D4-T2-T4-T4", "T2-T2-T2-T2-T2-T2", "T4-T4-T4-T4-T4-T4"] {
    near = vehicle_with("T1", axles).wheels().map(center)
    labels = near + near.map(point => Point { ..point, x: point.x + 300.0 })
    for from in labels {
      for to in labels.filter(point => point != from) {
        number = curve_between(from, to).place_for_number(labels)
        expect labels.all(it => (it.x - number.x).abs() >= 25.0 or (it.y - number.y).abs() >= 18.0)
      }
    }
  }
}
