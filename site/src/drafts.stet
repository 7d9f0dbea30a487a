// What has been typed in the yard and not yet saved. It waits in its field if the fitter looks
// elsewhere, or his phone drops the page.
import json { Json }
import storage
import ./rules/serial
import ./rules/tire { Reading }
import ./rules/vehicle { Name, Wheel }
import ./state

pub data Draft { serial: Text = "", tread: Text = "", size: Text = "" }
pub Draft is Json

pub table Mistake | message: Str {
  serial          | "A serial has up to 24 letters and digits, with ? or * for what you can't read."
  tread           | tire.bad_tread_message
  size            | tire.bad_size_message
}

data Drafts { readings: Map<Wheel, Draft> = Map(), odometers: Map<Name, Text> = Map() }
Drafts is Json { is_saved = true }

// These are kept apart from the audit, so that a keystroke isn't a step for Undo.
live store = storage.slot("tire-audit-drafts", Drafts {}, area: :unsent)
live drafts = @store.value

pub fn Draft.reading(self) -> Reading fails Mistake {
  Reading {
    serial: serial.read_pattern(@serial) else fail Mistake.serial,
    tread: tire.read_depth(@tread) else fail Mistake.tread,
    size: tire.read_size(@size) else fail Mistake.size,
  }
}

pub fn draft_at(wheel: Wheel) -> Draft { @drafts.readings.get(wheel) else as_saved(wheel) }

pub fn is_unsaved(wheel: Wheel) -> Bool { draft_at(wheel) != as_saved(wheel) }

// The size seldom changes, so it starts as the recorded one, or else as another on the vehicle.
fn likely_size(wheel: Wheel) -> Text {
  if state.fleet.tire_at(wheel) is some(tire) { return tire.size }
  for other, finding in state.audit.findings {
    if other.vehicle == wheel.vehicle and finding is :tire(reading) { return reading.size }
  }

  ""
}

fn as_saved(wheel: Wheel) -> Draft {
  reading = state.audit.reading_at(wheel) else return Draft { size: likely_size(wheel) }

  Draft { serial: reading.serial, tread: "{reading.tread}", size: reading.size }
}

pub fn keep(wheel: Wheel, draft: Draft) {
  if draft == as_saved(wheel) { return discard(wheel) }
  @store.change(it => it.readings[wheel] = draft)
}

pub fn discard(wheel: Wheel) { _ = @store.change(it => it.readings.swap_remove(wheel)) }

pub fn odometer_of(vehicle: Name) -> Text {
  @drafts.odometers.get(vehicle) else saved_odometer(vehicle)
}

pub fn is_odometer_unsaved(vehicle: Name) -> Bool {
  odometer_of(vehicle) != saved_odometer(vehicle)
}

fn saved_odometer(vehicle: Name) -> Text {
  state.audit.entered_odometers.get(vehicle).map(reading => reading.with_commas()) else ""
}

pub fn keep_odometer(vehicle: Name, typed: Text) {
  if typed == saved_odometer(vehicle) { return discard_odometer(vehicle) }
  @store.change(it => it.odometers[vehicle] = typed)
}

pub fn discard_odometer(vehicle: Name) {
  _ = @store.change(it => it.odometers.swap_remove(vehicle))
}

pub fn has_any() -> Bool {
  @drafts.readings.any((wheel, _) => state.fleet.has_wheel(wheel) and is_unsaved(wheel))
    or state.fleet.vehicles.any((name, _) => is_odometer_unsaved(name))
}

pub fn discard_all() { @store.set(Drafts {}) }
