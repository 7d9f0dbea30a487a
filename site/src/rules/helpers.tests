// Short ways to write the values that the rules' tests need.
import ./audit { Audit }
import ./fleet { Fleet }
import ./tire { Depth, NewWork, Odometer, Reading, Timing, Tire, Work }
import ./vehicle { Name, Vehicle, Wheel }

pub const usual_size = "315/80R22.5"

pub fn vehicle_with(name: Str, axles: Str) -> Vehicle {
  Vehicle { name, axles: vehicle.read_axles(axles) else panic("those aren't axles") }
}

// Takes a label such as "T1 2LO".
pub fn wheel(label: Str) -> Wheel {
  (name, code) = label.cut(' ')
  vehicle.read_wheel(name, code else "") else panic("that isn't a wheel")
}

// The tire was measured when its vehicle showed 100,000 km.
pub fn fitted(label: Str, serial: Str, tread: Depth) -> Tire {
  Tire { serial, size: usual_size, place: :fitted(wheel(label)), tread, odometer: 100_000 }
}

pub fn stored(serial: Str, tread: Depth) -> Tire {
  Tire { serial, size: usual_size, place: :in_store, tread }
}

pub fn reading(pattern: Str, tread: Depth) -> Reading {
  Reading { serial: pattern, size: usual_size, tread }
}

// The fleet has a truck, T1, and two trailers, R1 and R2.
pub fn fleet_of(tires: [Tire]) -> Fleet {
  var fleet = Fleet()
  fleet.add_vehicle(vehicle_with("T1", "S2-D4"))
  fleet.add_vehicle(vehicle_with("R1", "T2-T2"))
  fleet.add_vehicle(vehicle_with("R2", "T2-T2"))
  for tire in tires { fleet.save_tire(tire) }

  fleet
}

// Each thing that's found is a wheel's label, what was read of the serial, and the tread.
pub fn audit_of(tires: [Tire], found: [(Str, Str, Depth)]) -> Audit {
  var audit = Audit(fleet_of(tires))
  for (label, pattern, tread) in found { audit.enter(wheel(label), :tire(reading(pattern, tread))) }

  audit
}

// The records that the owner's own examples start from.
pub fn three_tires() -> List<Tire> {
  [
    fitted("T1 1L", "MX730417", 9.0),
    fitted("T1 1R", "GY271049", 4.0),
    fitted("R1 1L", "BR518206", 10.0),
  ]
}

pub fn tagged(label: Str, tag: Str, read_as: Str, tread: Depth) -> Tire {
  Tire { ..fitted(label, tag, tread), read_as }
}

// The records that the owner's examples of the workshop list start from.
pub fn workshop_tires() -> List<Tire> {
  three_tires() + [
    fitted("T1 2LO", "DA100001", 12.0),
    fitted("T1 2LI", "DB200002", 8.0),
    stored("SA500001", 15.0),
    stored("SB600002", 9.0),
    Tire { ..stored("SC700003", 3.0), work: Work { kind: :retreaded, tread: 16.0 } },
  ]
}

// The owner's later examples have no retread in the store, and give only T1's odometer.
pub fn truck_at(km: Odometer, found: [(Str, Str, Depth)]) -> Audit {
  var audit = audit_of(workshop_tires().filter(tire => not tire.has_work()), found)
  audit.set_odometer("T1", km)
  audit
}

// T1 and R1 have both gone 10,000 km.
pub fn driven(tires: [Tire], found: [(Str, Str, Depth)]) -> Audit {
  var audit = audit_of(tires, found)
  for name in ["T1", "R1"] { audit.set_odometer(name, 110_000) }

  audit
}

pub fn regroove(edit audit: Audit, serial: Str, tread: Depth, timing: Timing) {
  before = copy audit.fleet.tires[serial]
  done = NewWork { work: Work { kind: :regrooved, tread }, timing }
  audit.save_tire(Tire { ..before, new_work: before.new_work + [done] }, before)
}

// The owner's example in which there are more worn tires than spares.
pub fn four_worn() -> Audit {
  var audit = driven(workshop_tires(), [
    ("T1 1L", "MX730417", 2.5), ("T1 1R", "GY271049", 2.0), ("R1 1L", "BR518206", 1.0),
  ])
  audit.enter(
    wheel("R1 1R"),
    :tire(Reading { serial: "ZZ900009", size: "385/65R22.5", tread: 1.5 }),
  )
  audit
}
