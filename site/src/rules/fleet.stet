// The haulier's records.
import json { Json }
import ./serial { Pattern, Serial, is_tag, is_whole }
import ./tire { Odometer, Reading, Tire }
import ./vehicle { Axle, Name, Vehicle, Wheel }

pub type Refusal =
  | name_taken
  | serial_taken
  | no_such_wheel
  | wheel_taken(by: Serial)
  | record_changed
  | audit_changed

pub fn Refusal.message(self) -> Text {
  match self {
    :name_taken => "There's already a vehicle with that name."
    :serial_taken => "There's already a tire with that serial."
    :no_such_wheel => "The vehicle has no such position."
    :wheel_taken(serial) => "{serial} is already recorded in that position."
    :record_changed => "This record has changed since you opened it. Cancel, and open it again."
    :audit_changed =>
      "An audit has begun or ended since you opened this. Cancel, and open it again."
  }
}

pub type Fleet {
  pub readonly vehicles: Map<Name, Vehicle> = Map(),
  pub readonly tires: Map<Serial, Tire> = Map(),
  // What each vehicle showed when the last audit closed. Its tires may all be from before that.
  pub readonly kept_odometers: Map<Name, Odometer> = Map(),
  // A tire may still bear its tag after the record has been renamed or removed.
  retired_tags: Set<Serial> = Set(),
}
  // A tire has one record, with one place in it, so it's never in two positions at once.
  claim every serial, tire in @tires { tire.serial == serial }
  // No position holds two tires.
  // allow(slow-guard): a fleet that one fitter walks round has hundreds of tires, not millions.
  claim every _, one in @tires {
    every _, other in @tires {
      one.serial == other.serial or one.place is not :fitted(_) or one.place != other.place
    }
  }
  claim every name, vehicle in @vehicles { vehicle.name == name }
  // No tire is fitted to a wheel that doesn't exist, where no audit or export would reach it.
  claim every _, tire in @tires {
    if tire.place is :fitted(wheel) { is_on(@vehicles, wheel) }
  }

pub Fleet is Json { kept_odometers as "odometers" }

pub fn Fleet.new() -> Fleet { Fleet {} }

pub fn Fleet.is_empty(self) -> Bool { @vehicles.is_empty() and @tires.is_empty() }

pub fn Fleet.has_used(self, tag: Serial) -> Bool { @tires.has(tag) or @retired_tags.has(tag) }

pub spec fn Fleet.remembers_the_tags_of(self, earlier: Fleet) -> Bool {
  every tag: Serial {
    if is_tag(tag) and earlier.has_used(tag) { @has_used(tag) }
  }
}

pub fn Fleet.has_wheel(self, wheel: Wheel) -> Bool { is_on(@vehicles, wheel) }

fn is_on(vehicles: Map<Name, Vehicle>, wheel: Wheel) -> Bool {
  vehicles.get(wheel.vehicle) is some(vehicle) and vehicle.has(wheel)
}

pub fn Fleet.axle_of(self, wheel: Wheel) -> Axle? {
  @vehicles.get(wheel.vehicle)?.axles.get(wheel.axle - 1)
}

// Lists every wheel in the order that a fitter walks round the yard.
pub fn Fleet.wheels(self) -> List<Wheel> {
  claim every wheel: Wheel { result.has(wheel) == @has_wheel(wheel) }

  @vehicles.values().flat_map(vehicle => vehicle.walk())
}

pub fn Fleet.free_wheels(self) -> List<Wheel> {
  taken = Set.of(@tires.values().filter_map(tire => tire.wheel()))
  @vehicles.values().flat_map(vehicle => vehicle.wheels()).filter(wheel => not taken.has(wheel))
}

pub fn Fleet.tire_at(self, wheel: Wheel) -> read Tire? {
  claim every _, tire in @tires { (tire.place == :fitted(wheel)) == (result == tire) }
  claim if result is some(tire) { @tires.get(tire.serial) == tire }

  for _, tire in @tires {
    if tire.place is :fitted(at) and at == wheel { return tire }
  }

  none
}

// Whether a reading is this tire's whole serial. A tagged tire's is the one that it keeps, unless
// that has a record of its own.
pub fn Fleet.is_read_in_full(self, tire: Tire, pattern: Pattern) -> Bool {
  pattern == tire.serial
    or (tire.read_as == pattern and is_whole(pattern) and not @tires.has(pattern))
}

// The tire that a whole serial is on record for. Nothing decides between two tags that keep it.
pub fn Fleet.owner_of(self, pattern: Pattern) -> Serial? {
  claim if result is some(owner) { @tires.has(owner) }
  claim every serial, tire in @tires {
    (result == serial)
      == (@is_read_in_full(tire, pattern) and every other, rival in @tires {
        other == serial or not @is_read_in_full(rival, pattern)
      })
  }

  whole = try Serial.of(pattern)
  if @tires.has(whole) { return whole }
  var owner: Serial? = none
  for serial, tire in @tires {
    invariant if owner is some(it) { @tires.has(it) and not _rest.has(it) }
    invariant every done, keeper in @tires {
      _rest.has(done) or (keeper.read_as == pattern) == (owner == done)
    }

    if tire.read_as != pattern { continue }
    if owner is not none { return none }
    owner = serial
  }

  owner
}

// A whole serial is still the same tire's after tires have moved or left, so long as none that it
// could name has left.
pub proof fn Fleet.keeps_the_owner(self, before: Fleet, pattern: Pattern) {
  require every serial, tire in @tires {
    before.tires.get(serial) is some(earlier) and earlier.read_as == tire.read_as
  }

  require every serial, tire in before.tires {
    if before.is_read_in_full(tire, pattern) { @tires.has(serial) }
  }

  claim @owner_of(pattern) == before.owner_of(pattern)

  prove @tires.has(pattern) == before.tires.has(pattern)
}

// Whether a reading can be of this tire, given what else is on record.
pub fn Fleet.allows(self, tire: Tire, reading: Reading) -> Bool {
  claim if result { tire.fits(reading) }

  // A whole serial that's on record is only ever that record's tire.
  claim if result and @tires.has(reading.serial) { tire.serial == reading.serial }
  claim if result and @owner_of(reading.serial) is some(owner) { tire.serial == owner }

  // Nothing else rules out a tire that fits.
  claim if tire.fits(reading) and not result {
    any serial, other in @tires {
      serial != tire.serial and @is_read_in_full(other, reading.serial)
    }
  }

  tire.fits(reading) and (@owner_of(reading.serial) else tire.serial) == tire.serial
}

// A vehicle's last recorded reading. Until an audit has kept one, it's its tires' highest.
pub fn Fleet.last_odometer(self, name: Str) -> Odometer? {
  claim if @kept_odometers.get(name) is some(kept) { result == kept }
  claim @kept_odometers.has(name) or every _, tire in @tires {
    if tire.wheel()?.vehicle == name and tire.odometer is some(reading) {
      result is some(last) and reading <= last
    }
  }

  claim @kept_odometers.has(name)
    or result is none
    or any _, tire in @tires { tire.wheel()?.vehicle == name and tire.odometer == result }

  if @kept_odometers.get(name) is some(kept) { return kept }
  @tire_odometers(name).max()
}

// Keeps each vehicle's reading: the one that was entered, even a lower one, or else its last.
pub fn Fleet.keep_odometers(edit self, entered: Map<Name, Odometer>) {
  claim identical(self, Fleet { ..old self, kept_odometers: @kept_odometers })
  claim every name, _ in @vehicles {
    @kept_odometers.get(name) == (entered.get(name) else old @last_odometer(name))
  }

  var kept = Map<Name, Odometer>()
  for name, _ in @vehicles {
    if (entered.get(name) else @last_odometer(name)) is some(reading) { kept[name] = reading }
  }

  @kept_odometers = kept
}

// The odometer reading since which nobody has seen a wheel, so that another tire may have been on
// it. The vehicle's last reading is too late, since an audit may have skipped this wheel.
pub fn Fleet.unseen_since(self, wheel: Wheel) -> Odometer? {
  @tire_at(wheel)?.odometer else @lowest_odometer(wheel.vehicle)
}

fn Fleet.lowest_odometer(self, name: Str) -> Odometer? {
  claim every _, tire in @tires {
    if tire.wheel()?.vehicle == name and tire.odometer is some(reading) {
      result is some(first) and first <= reading
    }
  }

  claim result is none
    or any _, tire in @tires { tire.wheel()?.vehicle == name and tire.odometer == result }

  @tire_odometers(name).min()
}

// The readings at which the tires on a vehicle were last measured.
fn Fleet.tire_odometers(self, name: Str) -> List<Odometer> {
  claim every reading: Odometer {
    result.has(reading)
      == any _, tire in @tires { tire.wheel()?.vehicle == name and tire.odometer == reading }
  }

  var readings = List<Odometer>()
  for _, tire in @tires {
    if tire.place is :fitted(wheel) and wheel.vehicle == name and tire.odometer is some(reading) {
      readings.push(reading)
    }
  }

  readings
}

pub fn Fleet.add_vehicle(edit self, vehicle: Vehicle) {
  claim identical(@tires, old @tires) and identical(@kept_odometers, old @kept_odometers)
  claim @remembers_the_tags_of(old self)
  claim fails == old @vehicles.has(vehicle.name)
  claim if succeeds { @vehicles.get(vehicle.name) == vehicle }
  claim every name, other in old @vehicles { @vehicles.get(name) == other }

  if @vehicles.has(vehicle.name) { fail Refusal.name_taken }
  @vehicles[vehicle.name] = vehicle
}

// A vehicle that leaves the fleet takes its tires and its odometer reading with it.
pub fn Fleet.remove_vehicle(edit self, name: Str) {
  claim every other: Name {
    @kept_odometers.get(other) == if other == name { none } else { old @kept_odometers.get(other) }
  }

  claim every other: Name {
    @vehicles.get(other) == if other == name { none } else { old @vehicles.get(other) }
  }

  claim every serial, tire in old @tires {
    @tires.get(serial)
      == if tire.place is :fitted(wheel) and wheel.vehicle == name { none } else { tire }
  }

  claim every serial, _ in @tires { (old @tires).has(serial) }
  claim @remembers_the_tags_of(old self)

  var retired = copy @retired_tags
  for serial, tire in @tires {
    invariant every tag in @retired_tags { retired.has(tag) }
    invariant every done, leaver in @tires {
      _rest.has(done) or if leaver.wheel()?.vehicle == name and is_tag(done) { retired.has(done) }
    }

    if tire.wheel()?.vehicle == name and is_tag(serial) { retired.add(serial) }
  }

  @retired_tags = retired
  @vehicles.retain((other, _) => other != name)
  @kept_odometers.retain((other, _) => other != name)
  @tires.retain((_, tire) => tire.wheel()?.vehicle != name)
}

// Adds a tire, or with `replacing`, corrects a record. That's the record as the caller last saw it.
pub fn Fleet.save_tire(edit self, tire: Tire, replacing: Tire? = none) {
  claim if fails { identical(self, old self) } else { @tires.get(tire.serial) == tire }

  // No record is overwritten by someone who hasn't seen it as it stands.
  claim every serial, other in old @tires { other == replacing or @tires.get(serial) == other }
  claim identical(@vehicles, old @vehicles) and identical(@kept_odometers, old @kept_odometers)
  claim @remembers_the_tags_of(old self)
  claim every serial, _ in @tires { serial == tire.serial or (old @tires).has(serial) }
  claim if succeeds and replacing is some(seen) {
    seen.serial == tire.serial or not @tires.has(seen.serial)
  }

  // It's refused only for a record that has changed, a serial or a wheel that's taken, or a wheel
  // that doesn't exist.
  claim succeeds
    == ((if replacing is some(seen) { old @tires.get(seen.serial) == seen })
      and (tire.serial == replacing?.serial or not old @tires.has(tire.serial))
      and if tire.place is :fitted(wheel) {
        @has_wheel(wheel)
          and every _, other in old @tires { other == replacing or other.place != tire.place }
      })

  if replacing is some(seen) and @tires.get(seen.serial) != seen { fail Refusal.record_changed }
  if tire.serial != replacing?.serial and @tires.has(tire.serial) { fail Refusal.serial_taken }
  if tire.place is :fitted(wheel) {
    if not @has_wheel(wheel) { fail Refusal.no_such_wheel }
    if @tire_at(wheel) is some(other) and other.serial != replacing?.serial {
      fail Refusal.wheel_taken(other.serial)
    }
  }

  if replacing is some(seen) and seen.serial != tire.serial { @remove_tire(seen) }
  @tires[tire.serial] = tire
}

// Nor is a record removed by someone who hasn't seen it as it stands.
pub fn Fleet.remove_tire(edit self, seen: Tire) {
  claim succeeds == (old @tires.get(seen.serial) == seen)
  claim identical(@kept_odometers, old @kept_odometers)
  claim @remembers_the_tags_of(old self)
  claim every serial: Serial {
    @tires.get(serial) == if old @tires.get(serial) == seen { none } else { old @tires.get(serial) }
  }

  if @tires.get(seen.serial) != seen { fail Refusal.record_changed }
  if is_tag(seen.serial) { @retired_tags.add(seen.serial) }
  @tires.retain((serial, _) => serial != seen.serial)
}

// Marks every tire that's on one of these wheels as missing from it.
pub fn Fleet.vacate(edit self, wheels: Set<Wheel>) {
  claim @remembers_the_tags_of(old self)
  claim identical(@vehicles, old @vehicles) and identical(@kept_odometers, old @kept_odometers)
  claim every serial, _ in @tires { (old @tires).has(serial) }
  claim every serial, tire in old @tires {
    @tires.get(serial)
      == if tire.place is :fitted(wheel) and wheels.has(wheel) {
        Tire { ..tire, place: :missing(wheel) }
      } else {
        tire
      }
  }

  for _, edit tire in @tires {
    if tire.wheel() is some(wheel) and wheels.has(wheel) { tire.place = :missing(wheel) }
  }
}

pub fn Fleet.file_work(edit self) {
  claim @remembers_the_tags_of(old self)
  claim identical(@vehicles, old @vehicles) and identical(@kept_odometers, old @kept_odometers)
  claim every serial, _ in @tires { (old @tires).has(serial) }
  claim every serial, tire in old @tires { @tires.get(serial) == tire.with_work_filed() }

  for _, edit tire in @tires { tire = tire.with_work_filed() }
}
