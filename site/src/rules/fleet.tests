import ./helpers { fitted, fleet_of, stored, vehicle_with, wheel }

test "the records refuse a second copy of a tire, a taken wheel and one that doesn't exist" {
  var fleet = fleet_of([fitted("T1 1L", "A1", 9.0)])
  expect fleet.save_tire(fitted("T1 1R", "A1", 9.0)) fails Refusal.serial_taken
  expect fleet.save_tire(fitted("T1 1L", "B2", 9.0)) fails Refusal.wheel_taken("A1")
  expect fleet.save_tire(fitted("T1 3L", "B2", 9.0)) fails Refusal.no_such_wheel
  expect fleet.add_vehicle(vehicle_with("T1", "T2")) fails Refusal.name_taken
}

test "a record can be corrected, even in its serial" {
  var fleet = fleet_of([fitted("T1 1L", "A1", 9.0)])
  fleet.save_tire(fitted("T1 1L", "A7", 8.0), replacing: fitted("T1 1L", "A1", 9.0))
  expect fleet.tires.keys() == ["A7"]
  expect fleet.tire_at(wheel("T1 1L"))?.tread == 8.0
}

test "a vehicle leaves with its own tires alone" {
  var fleet = fleet_of([fitted("T1 1L", "A1", 9.0), fitted("R1 1L", "B2", 9.0), stored("C3", 9.0)])
  fleet.remove_vehicle("T1")
  expect fleet.vehicles.keys() == ["R1", "R2"] and fleet.tires.keys() == ["B2", "C3"]
}

test "a vehicle's last odometer is the highest of its tires', until one is kept" {
  later = Tire { ..fitted("T1 1L", "A1", 9.0), odometer: 120_000 }
  var fleet = fleet_of([later, fitted("T1 1R", "B2", 9.0)])
  expect fleet.last_odometer("T1") == 120_000 and fleet.last_odometer("R1") is none
  fleet.keep_odometers(Map())
  fleet.remove_tire(later)
  expect fleet.last_odometer("T1") == 120_000 and fleet.last_odometer("R1") is none
}

test "a new vehicle doesn't get the reading of one that had its name" {
  var fleet = fleet_of([fitted("T1 1L", "A1", 9.0)])
  fleet.keep_odometers(Map())
  fleet.remove_vehicle("T1")
  fleet.add_vehicle(vehicle_with("T1", "S2"))
  expect fleet.last_odometer("T1") is none
}

test "saved records with two tires on one wheel, or one on no wheel, aren't read" {
  saved = json.encode(fleet_of([fitted("T1 1L", "A1", 9.0), fitted("T1 1R", "B2", 9.0)]))
  expect json.try_decode<Fleet>(saved) is not none
  expect json.try_decode<Fleet>(saved.replace(`"right"`, `"left"`)) is none
  expect json.try_decode<Fleet>(saved.replace(`"right"`, `"right_outer"`)) is none
}
