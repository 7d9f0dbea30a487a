// An audit in progress: the records, what the fitter has found, and what he has confirmed.
import json { Json }
import ./fleet { Fleet }
import ./serial { Serial, is_readable, is_tag }
import ./tire { Odometer, Reading, Tire }
import ./vehicle { Name, Wheel }

pub type Finding = tire(Reading) | bare

// Which tire a reading is of. One that's `unrecorded` was fitted without anyone logging it.
pub type Identity = recorded(Serial) | unrecorded

pub type Refusal = nothing_read | does_not_fit | confirmed_elsewhere | already_on_record

pub type Audit {
  pub readonly fleet: Fleet,
  pub readonly findings: Map<Wheel, Finding> = Map(),
  // What the fitter has read off each vehicle in this audit.
  pub readonly entered_odometers: Map<Name, Odometer> = Map(),
  pub readonly confirmed: Map<Wheel, Serial> = Map(),
}
  // No tire is confirmed at two wheels.
  // allow(slow-guard): a fleet that one fitter walks round has hundreds of tires, not millions.
  claim every wheel, serial in @confirmed {
    every other_wheel, other in @confirmed { wheel == other_wheel or serial != other }
  }
  // Not even the fitter can confirm a recorded tire that his own reading rules out, or a new one
  // whose serial is on record.
  claim every wheel, serial in @confirmed {
    @findings.get(wheel) is some(:tire(reading)) and allows(@fleet, serial, reading)
  }
  // Nothing is found at a wheel that the fleet doesn't have, where it could never be settled.
  claim every wheel, _ in @findings { @fleet.has_wheel(wheel) }

pub Audit is Json {
  version = 2
  entered_odometers as "odometers"

  // Version 1 could confirm a tire whose tread had grown since its regroove. That confirmation is
  // dropped, so that the rest of the audit can still be read.
  fn upgrade(take old: AuditV1) -> Audit {
    AuditV1 { fleet, findings, odometers, confirmed } = take old
    var found = findings, kept = copy confirmed
    found.retain((wheel, _) => fleet.has_wheel(wheel))
    kept.retain((wheel, serial) => {
      found.get(wheel) is some(:tire(reading))
        and allows(fleet, serial, reading)
        and confirmed.all((at, other) => at == wheel or other != serial)
    })

    Audit { fleet, findings: found, entered_odometers: odometers, confirmed: kept }
  }
}

type AuditV1 {
  fleet: Fleet,
  findings: Map<Wheel, Finding> = Map(),
  odometers: Map<Name, Odometer> = Map(),
  confirmed: Map<Wheel, Serial> = Map(),
}

pub AuditV1 is Json

fn allows(fleet: Fleet, serial: Str, reading: Reading) -> Bool {
  if fleet.tires.get(serial) is some(tire) {
    fleet.allows(tire, reading)
  } else {
    fleet.owner_of(reading.serial) is none
  }
}

pub fn Audit.new(fleet: Fleet) -> Audit { Audit { fleet } }

pub fn Audit.reading_at(self, wheel: Wheel) -> Reading? {
  claim every reading: Reading {
    (result == reading) == (@findings.get(wheel) == :tire(reading))
  }

  if @findings.get(wheel) is some(:tire(reading)) { reading } else { none }
}

pub fn Audit.confirmed_identity(self, wheel: Wheel) -> Identity? {
  serial = try @confirmed.get(wheel)
  if @fleet.tires.has(serial) { :recorded(serial) } else { :unrecorded }
}

pub fn Audit.wheel_confirmed_for(self, serial: Str) -> Wheel? {
  claim (result is none) == every _, other in @confirmed { other != serial }
  claim if result is some(wheel) { @confirmed.get(wheel) == serial }

  for wheel, other in @confirmed {
    if other == serial { return wheel }
  }

  none
}

// A confirmation was made on the old finding, so it doesn't outlast a change to that.
pub fn Audit.enter(edit self, wheel: Wheel, finding: Finding?) {
  claim identical(@fleet, old @fleet) and identical(@entered_odometers, old @entered_odometers)
  claim if @fleet.has_wheel(wheel) { @findings.get(wheel) == finding }
  claim every other: Wheel {
    other == wheel or @findings.get(other) == old @findings.get(other)
  }

  claim every at: Wheel {
    @confirmed.get(at)
      == if @findings.get(at) == old @findings.get(at) { old @confirmed.get(at) } else { none }
  }

  if not @fleet.has_wheel(wheel) or @findings.get(wheel) == finding { return }
  @unconfirm(wheel)
  if finding is some(found) { @findings[wheel] = found } else { _ = @findings.swap_remove(wheel) }
}

pub fn Audit.set_odometer(edit self, vehicle: Name, odometer: Odometer?) {
  claim identical(self, Audit { ..old self, entered_odometers: @entered_odometers })
  claim every name: Name {
    @entered_odometers.get(name)
      == if name == vehicle { odometer } else { old @entered_odometers.get(name) }
  }

  if odometer is some(reading) {
    @entered_odometers[vehicle] = reading
  } else {
    _ = @entered_odometers.swap_remove(vehicle)
  }
}

// How far a vehicle has gone since it showed `earlier`, for judging a tread that was read today. So
// it's unknown until today's odometer is entered, or if that has gone back, as it does when a
// hubometer is replaced.
pub fn Audit.distance_for_identifying(self, vehicle: Str, earlier: Odometer?) -> Odometer? {
  Odometer.of((try @entered_odometers.get(vehicle)) - (try earlier))
}

// How far a vehicle has gone at the least, for estimating a tread that wasn't read. With no
// odometer entered, that's up to its last recorded reading.
pub fn Audit.distance_for_estimating(self, vehicle: Str, earlier: Odometer?) -> Odometer? {
  latest = @entered_odometers.get(vehicle) else try @fleet.last_odometer(vehicle)
  Odometer.of(latest - (try earlier))
}

pub fn Audit.confirm(edit self, wheel: Wheel, identity: Identity) {
  claim identical(self, Audit { ..old self, confirmed: @confirmed })
  claim if fails { identical(self, old self) } else { @confirmed_identity(wheel) == identity }
  claim every other: Wheel {
    other == wheel or @confirmed.get(other) == old @confirmed.get(other)
  }

  // A recorded tire is accepted whenever the reading allows it and it isn't confirmed at another
  // wheel.
  claim if identity is :recorded(serial) {
    succeeds
      == (@reading_at(wheel) is some(reading)
        and @fleet.tires.get(serial) is some(tire)
        and @fleet.allows(tire, reading)
        and every at, other in old @confirmed { at == wheel or other != serial })
  }

  // A new tire is recorded under its own serial, if that was read in full.
  claim if succeeds and identity is :unrecorded and @reading_at(wheel) is some(reading) {
    not reading.serial.bytes.all(is_readable) or @confirmed.get(wheel) == reading.serial
  }

  // Otherwise it's always accepted, under a tag that has never been on record, and wasn't read on
  // any tire in the yard.
  claim if identity is :unrecorded
      and @reading_at(wheel) is some(reading)
      and not reading.serial.bytes.all(is_readable) {
    succeeds
      and (@confirmed.get(wheel) is some(tag) and is_tag(tag) and not @fleet.has_used(tag))
      and every at, _ in @findings { @reading_at(at)?.serial != @confirmed.get(wheel) }
  }

  reading = @reading_at(wheel) else fail Refusal.nothing_read
  serial = match identity {
    :recorded(serial) => serial
    :unrecorded => Serial.of(reading.serial) else @unused_tag()
  }

  if identity is :unrecorded and @fleet.owner_of(reading.serial) is not none {
    fail Refusal.already_on_record
  }

  if identity is :recorded(_)
      and not (@fleet.tires.has(serial) and allows(@fleet, serial, reading)) {
    fail Refusal.does_not_fit
  }

  if @wheel_confirmed_for(serial) is some(other) and other != wheel {
    fail Refusal.confirmed_elsewhere
  }

  @confirmed[wheel] = serial
}

pub fn Audit.unconfirm(edit self, wheel: Wheel) {
  claim identical(self, Audit { ..old self, confirmed: @confirmed })
  claim every at: Wheel {
    @confirmed.get(at) == if at == wheel { none } else { old @confirmed.get(at) }
  }

  _ = @confirmed.swap_remove(wheel)
}

// A new tire whose serial can't be read in full needs a number of the fleet's own. A tire may
// bear a tag that the records have since lost, so one that was read in the yard is in use too.
fn Audit.unused_tag(self) -> Serial {
  var number = 1
  loop {
    tag: Serial = "TAG{number.zero_pad(4)}"
    is_in_use = @fleet.has_used(tag)
      or @wheel_confirmed_for(tag) is not none
      or @findings.any((_, finding) => finding is :tire(reading) and reading.serial == tag)
    if not is_in_use { return tag }
    number += 1
  }
}

// Whether work on a tire has to be placed before this audit's measurement or after it. An answer
// can still be changed while every reading is cleared.
pub fn Audit.asks_when_work_came(self, tire: read Tire?) -> Bool {
  @findings.any((_, finding) => finding is :tire(_))
    or (tire is some(seen) and not seen.new_work.is_empty())
}

// A dialog may have been opened before the audit's first reading, or before it closed.
pub fn Audit.save_tire(edit self, tire: Tire, replacing: Tire?) {
  claim if fails { identical(self, old self) }

  // Once there's a reading, no work is recorded without saying when it came.
  claim if succeeds and any wheel: Wheel { old @reading_at(wheel) is not none } {
    @fleet.tires.get(tire.serial) is some(saved)
      and (saved.work is none or saved.work == replacing?.work)
      and saved.new_work == tire.new_work
  }

  // Renaming a record drops what was read of its serial, and nothing else changes on the way.
  spec kept = if replacing is some(seen) and seen.serial != tire.serial {
    none
  } else {
    tire.read_as
  }

  claim if succeeds {
    @fleet.tires.get(tire.serial) == Tire { ..tire, read_as: kept }
  }

  var records = copy @fleet, saved = copy tire
  if replacing is some(seen) and seen.serial != tire.serial { saved.read_as = none }
  records.save_tire(saved, replacing: replacing)
  is_in_step = if @asks_when_work_came(replacing) {
    tire.work is none or tire.work == replacing?.work
  } else {
    tire.new_work.is_empty()
  }

  if not is_in_step { fail fleet.Refusal.audit_changed }
  @change_records(records)
}

// Records can be corrected in the middle of an audit. What no longer holds is then dropped.
pub fn Audit.change_records(edit self, fleet: Fleet) {
  claim identical(@fleet, fleet)
  claim every wheel: Wheel {
    @findings.get(wheel) == if fleet.has_wheel(wheel) { old @findings.get(wheel) } else { none }
  }

  claim every name: Name {
    @entered_odometers.get(name)
      == if fleet.vehicles.has(name) { old @entered_odometers.get(name) } else { none }
  }

  // What stays confirmed means what it did: a new tire doesn't become a recorded one, or the
  // reverse.
  claim every wheel, serial in @confirmed {
    old @confirmed.get(wheel) == serial
      and @confirmed_identity(wheel) == old @confirmed_identity(wheel)
  }

  // A confirmation that the new records allow is kept.
  claim every wheel, serial in old @confirmed {
    if @reading_at(wheel) is some(reading)
        and fleet.tires.has(serial) == old @fleet.tires.has(serial) {
      @confirmed.has(wheel) == allows(fleet, serial, reading)
    }
  }

  @confirmed.retain((wheel, serial) => {
    fleet.has_wheel(wheel)
      and fleet.tires.has(serial) == @fleet.tires.has(serial)
      and @findings.get(wheel) is some(:tire(reading))
      and allows(fleet, serial, reading)
  })

  @findings.retain((wheel, _) => fleet.has_wheel(wheel))
  @entered_odometers.retain((name, _) => fleet.vehicles.has(name))
  @fleet = fleet
}
