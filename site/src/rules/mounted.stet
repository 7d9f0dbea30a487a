// What the workshop needs to know of the tire on each wheel: its depth, and how fast that's going.
import json { Json }
import ./audit { Audit }
import ./corrections
import ./identify { Verdict }
import ./limits { Limits }
import ./plausibility
import ./serial { Pattern, Serial }
import ./tire { Depth, Millimeters, Odometer, Reading, Tire, TireSize }
import ./vehicle { Axle, Wheel }

// Over a shorter run, the gauge's error would swamp a tire's own wear.
const shortest_telling_run = 10_000

// So many tenths of a millimeter are worn away over so many km.
pub data Rate { tenths: Int, km: Odometer } where 1 <= tenths <= 400
pub Rate is Json

// Until a wheel is settled it has no `serial`, and `read_as` is the reading. After that, `read_as`
// is what a tagged tire keeps.
pub data Mounted {
  key wheel: Wheel,
  axle: Axle,
  serial: Serial?,
  read_as: Pattern?,
  size: TireSize,
  depth: Depth,
  is_read: Bool,
  is_estimated: Bool = false,
  rate: Rate,
}

pub Mounted is Json

pub fn usual_rate(axle: Axle) -> Rate { Rate { tenths: axle.wear, km: 100_000 } }

// Whether this much tread is at or below the axle's minimum by the end of the look-ahead.
pub fn Rate.uses_up(self, depth: Depth, axle: Axle, limits: Limits) -> Bool {
  tenths_left(depth, axle, limits) * @km <= limits.look_ahead * @tenths
}

pub fn Mounted.is_worn_out(self, limits: Limits) -> Bool { @depth <= limits.minimum(@axle) }

pub fn Mounted.is_due_soon(self, limits: Limits) -> Bool {
  not @is_worn_out(limits) and @rate.uses_up(@depth, @axle, limits)
}

// This is in millimeters of road. A rate has at most 400 tenths, so two distances that differ at
// all are over 6 mm apart, and rounding never makes them tie.
pub fn Mounted.road_left(self, limits: Limits) -> Int {
  tenths_left(@depth, @axle, limits) * @rate.km * 1_000_000 / @rate.tenths
}

// It's rounded down to 100, so it's only for showing.
pub fn Mounted.km_left(self, limits: Limits) -> Int { @road_left(limits) / 100_000_000 * 100 }

fn tenths_left(depth: Depth, axle: Axle, limits: Limits) -> Int {
  depth.units - limits.minimum(axle).units
}

// Has the wheels that have a tire, in the order of the exported records.
pub fn in_yard(audit: Audit, verdicts: Map<Wheel, Verdict>) -> Map<Wheel, Mounted> {
  claim every wheel, tire in result { tire.wheel == wheel }
  claim every wheel: Wheel {
    result.get(wheel)
      == if audit.fleet.has_wheel(wheel) { mounted_at(audit, verdicts, wheel) } else { none }
  }

  var yard = Map<Wheel, Mounted>()
  wheels = audit.fleet.vehicles.values().flat_map(vehicle => vehicle.wheels())
  prove every wheel: Wheel { wheels.has(wheel) == audit.fleet.has_wheel(wheel) }
  for at, wheel in wheels {
    invariant every done: Wheel {
      yard.get(done)
        == if wheels[..at].has(done) { mounted_at(audit, verdicts, done) } else { none }
    }

    if mounted_at(audit, verdicts, wheel) is some(found) { yard[wheel] = found }
  }

  yard
}

pub fn mounted_at(audit: Audit, verdicts: Map<Wheel, Verdict>, wheel: Wheel) -> Mounted? {
  claim result?.depth.units == depth_at(audit, verdicts, wheel)
  claim if result is some(tire) {
    tire.wheel == wheel
      and tire.axle == audit.fleet.axle_of(wheel)
      and tire.is_read == audit.findings.has(wheel)
      and tire.size == (audit.reading_at(wheel)?.size else audit.fleet.tire_at(wheel)?.size)
  }

  axle = try audit.fleet.axle_of(wheel)
  match audit.findings.get(wheel) {
    some(:bare) => none
    some(:tire(reading)) => as_read(audit, wheel, axle, reading, verdicts.get(wheel))
    none => as_recorded(audit, wheel, axle)
  }
}

// A wheel's depth in tenths of a millimeter, or none if it has no tire.
pub spec fn depth_at(audit: Audit, verdicts: Map<Wheel, Verdict>, wheel: Wheel) -> Int? {
  axle = try audit.fleet.axle_of(wheel)
  if audit.reading_at(wheel) is some(reading) {
    settled = audit.confirmed.get(wheel) else in_place_at(audit, verdicts, wheel)
    serial = settled else return reading.tread.units
    tire = audit.fleet.tires.get(serial) else return reading.tread.units
    return tire.work_after()?.tread.units
      else min(reading.tread.units, tire.tread_before_reading().units)
  }

  tire = try audit.fleet.tire_at(wheel)
  if audit.findings.has(wheel) or any _, serial in audit.confirmed { serial == tire.serial } {
    return none
  }

  latest = audit.entered_odometers.get(wheel.vehicle) else audit.fleet.last_odometer(wheel.vehicle)
  km = if latest is some(now) and tire.odometer is some(then) { max(now - then, 0) } else { 0 }
  tire.work_after()?.tread.units
    else max(tire.tread_before_reading().units - km * axle.wear / 100_000, 0)
}

spec fn in_place_at(audit: Audit, verdicts: Map<Wheel, Verdict>, wheel: Wheel) -> Serial? {
  tire = try audit.fleet.tire_at(wheel)
  if verdicts.get(wheel)?.identity() == :recorded(tire.serial) { tire.serial } else { none }
}

fn as_read(
  audit: Audit,
  wheel: Wheel,
  axle: Axle,
  reading: Reading,
  verdict: read Verdict?,
) -> Mounted {
  unsettled = Mounted {
    wheel,
    axle,
    serial: none,
    read_as: reading.serial,
    size: reading.size,
    depth: reading.tread,
    is_read: true,
    rate: usual_rate(axle),
  }

  settled = audit.confirmed.get(wheel) else verdict?.tire_in_place(audit.fleet, wheel)
  serial = settled else return unsettled
  found = corrections.as_found(audit, wheel, serial, reading)
  Mounted {
    ..unsettled,
    serial,
    read_as: found.read_as,
    depth: found.tread_after_all_work(),
    rate: faster_own_rate(audit, wheel, axle, found) else usual_rate(axle),
  }
}

// A tire's own wear is judged as its identity is, so only by an odometer that was entered.
fn faster_own_rate(audit: Audit, wheel: Wheel, axle: Axle, found: Tire) -> Rate? {
  before = try audit.fleet.tires.get(found.serial)
  if before.place != :fitted(wheel) or before.has_work() { return none }
  km = try audit.distance_for_identifying(wheel.vehicle, before.odometer)
  tenths = before.tread.units - found.tread.units
  is_faster = tenths * 100_000 > axle.wear * km
  if km >= shortest_telling_run and is_faster { Rate { tenths, km } } else { none }
}

fn as_recorded(audit: Audit, wheel: Wheel, axle: Axle) -> Mounted? {
  tire = try audit.fleet.tire_at(wheel)
  if audit.wheel_confirmed_for(tire.serial) is not none { return none }
  distance = audit.distance_for_estimating(wheel.vehicle, tire.odometer) else 0

  // Work that came after this audit's measurement is too recent to have worn.
  is_estimated = tire.work_after() is none
  wear: Millimeters = if is_estimated { plausibility.usual_wear(axle, distance) } else { 0 }
  last_known: Millimeters = tire.tread_after_all_work()
  Mounted {
    wheel,
    axle,
    serial: tire.serial,
    read_as: tire.read_as,
    size: tire.size,
    depth: max(last_known - wear, 0),
    is_read: false,
    is_estimated,
    rate: usual_rate(axle),
  }
}
