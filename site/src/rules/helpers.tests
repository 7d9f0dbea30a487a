// Short ways to write the values that the tests need.
import ./audit { Audit }
import ./fleet { Fleet }
import ./tire { Depth, NewWork, Odometer, Reading, Timing, Tire, Work }
import ./vehicle { Name, Vehicle, Wheel }

pub const usual_size = "315/80R22.5"

pub fn vehicle_with(name: Str, axles: Str) -> Vehicle {
  Vehicle { name, axles: vehicle.read_axles(axles) else panic("those aren't axles") }
}

// Takes a label such as "T1 2LO".
pub fn wheel(label: Str) -> Wheel {
  (name, code) = label.cut(' ')
  vehicle.read_wheel(name, code else "") else panic("that isn't a wheel")
}

// The tire was measured when its vehicle showed 100,000 km.
pub fn fitted(label: Str, serial: Str, tread: Depth) -> Tire {
  Tire { serial, size: usual_size, place: :fitted(wheel(label)), tread, odometer: 100_000 }
}

pub fn tagged(label: Str, tag: Str, read_as: Str, tread: Depth) -> Tire {
  Tire { ..fitted(label, tag, tread), read_as }
}

pub fn stored(serial: Str, tread: Depth) -> Tire {
  Tire { serial, size: usual_size, place: :in_store, tread }
}

pub fn reading(pattern: Str, tread: Depth) -> Reading {
  Reading { serial: pattern, size: usual_size, tread }
}

// The fleet has a truck, T1, and two trailers, R1 and R2.
pub fn fleet_of(tires: [Tire]) -> Fleet {
  var fleet = Fleet()
  fleet.add_vehicle(vehicle_with("T1", "S2-D4"))
  fleet.add_vehicle(vehicle_with("R1", "T2-T2"))
  fleet.add_vehicle(vehicle_with("R2", "T2-T2"))
  for tire in tires { fleet.save_tire(tire) }

  fleet
}

// Each thing that's found is a wheel's label, what was read of the serial, and the tread.
pub fn audit_of(tires: [Tire], found: [(Str, Str, Depth)]) -> Audit {
  var audit = Audit(fleet_of(tires))
  for (label, pattern, tread) in found { audit.enter(wheel(label), :tire(reading(pattern, tread))) }

  audit
}

// T1 has gone as far as its odometer says, and no other vehicle's is entered.
pub fn truck_at(km: Odometer, tires: [Tire], found: [(Str, Str, Depth)]) -> Audit {
  var audit = audit_of(tires, found)
  audit.set_odometer("T1", km)
  audit
}

// T1 and R1 have both gone 10,000 km.
pub fn driven(tires: [Tire], found: [(Str, Str, Depth)]) -> Audit {
  var audit = truck_at(110_000, tires, found)
  audit.set_odometer("R1", 110_000)
  audit
}

pub fn regroove(edit audit: Audit, serial: Str, tread: Depth, timing: Timing) {
  before = copy audit.fleet.tires[serial]
  done = NewWork { work: Work { kind: :regrooved, tread }, timing }
  audit.save_tire(Tire { ..before, new_work: before.new_work + [done] }, before)
}

// T1's two steer tires, of which the right one is nearly worn out, and one tire on R1.
pub fn three_tires() -> List<Tire> {
  [
    fitted("T1 1L", "MX730417", 9.0),
    fitted("T1 1R", "GY271049", 4.0),
    fitted("R1 1L", "BR518206", 10.0),
  ]
}

// Those three, a pair of twins on T1, and two spares in the store.
pub fn tires_with_spares() -> List<Tire> {
  three_tires() + [
    fitted("T1 2LO", "DA100001", 12.0),
    fitted("T1 2LI", "DB200002", 8.0),
    stored("SA500001", 15.0),
    stored("SB600002", 9.0),
  ]
}

// Those, and a retread in the store. It's the deepest spare, but can't go on a steer axle.
pub fn tires_with_retread() -> List<Tire> {
  tires_with_spares()
    + [Tire { ..stored("SC700003", 3.0), work: Work { kind: :retreaded, tread: 16.0 } }]
}

// T1 1R is read at its minimum, so SA500001 is proposed in place of GY271049.
pub fn one_worn() -> Audit { driven(tires_with_retread(), [("T1 1R", "GY271049", 3.0)]) }

// Four wheels are read as worn out. Three get a spare, and the store has none of R1 1R's size.
pub fn four_worn() -> Audit {
  var audit = driven(tires_with_retread(), [
    ("T1 1L", "MX730417", 2.5), ("T1 1R", "GY271049", 2.0), ("R1 1L", "BR518206", 1.0),
  ])
  audit.enter(
    wheel("R1 1R"),
    :tire(Reading { serial: "ZZ900009", size: "385/65R22.5", tread: 1.5 }),
  )
  audit
}
