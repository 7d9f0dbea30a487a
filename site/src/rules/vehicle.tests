import ./helpers { vehicle_with, wheel }

expect read_axles("s2 - d4") == [Axle.steer, :drive_dual]
expect read_axles("S2-X9") is none
expect read_axles("") is none
expect vehicle_with("R1", "T4-T4").is_trailer() and not vehicle_with("T1", "S2-D2").is_trailer()

test "a walk goes down the left side and back up the right" {
  codes = vehicle_with("T1", "S2-D4").walk().map(it => it.code())
  expect codes == ["1L", "2LO", "2LI", "2RO", "2RI", "1R"]
}

test "a vehicle has only the wheels on its axles" {
  truck = vehicle_with("T1", "S2-D4")
  expect truck.wheels().all(it => truck.has(it))
  for label in ["T1 1LO", "T1 2L", "T1 3L", "T2 1L"] { expect not truck.has(wheel(label)) }
}

test "axle codes read back" (vehicle: Vehicle) {
  expect read_axles(vehicle.axle_codes()) == vehicle.axles
}
