// A made-up yard of any size whose true history is known, to try the inference on.
import random
import ./audit { Audit }
import ./fleet { Fleet }
import ./helpers { reading, usual_size, vehicle_with }
import ./serial { Serial }
import ./tire { Millimeters, Tire }
import ./vehicle { Wheel }

pub data Yard { audit: Audit, truth: Map<Wheel, Serial> }

// Each truck has ten wheels and has gone 30,000 km. About one tire in ten has been swapped, and of
// each serial the fitter can read the last 0 to `most_read` digits.
pub fn big_yard(trucks: Int, most_read: Int, seed: u64) -> Yard {
  var rng = random.new(seed), fleet = Fleet()
  for truck in 0..trucks { fleet.add_vehicle(vehicle_with("T{truck}", "S2-D4-D4")) }

  wheels = fleet.wheels()
  for index, wheel in wheels {
    fleet.save_tire(Tire {
      serial: "MX{(index * 7919 % 1_000_000).zero_pad(6)}",
      size: usual_size,
      place: :fitted(wheel),
      tread: Millimeters.units(60 + rng.below(100)),
      odometer: 100_000,
    })
  }

  var tires = fleet.tires.values()
  for _ in 0..tires.size / 20 { tires.swap(rng.below(tires.size), rng.below(tires.size)) }

  var audit = Audit(fleet), truth = Map<Wheel, Serial>()
  for index, wheel in wheels {
    tire = tires[index]
    digits = tire.serial.bytes[8 - rng.below(most_read + 1)..].utf8_lossy()
    audit.enter(
      wheel,
      :tire(reading("*{digits}", tire.tread - Millimeters.units(22 + rng.below(12)))),
    )
    audit.set_odometer(wheel.vehicle, 130_000)
    truth[wheel] = tire.serial
  }

  Yard { audit, truth }
}
