// What has been typed for a wheel and not yet saved. It waits there if the fitter looks elsewhere.
import ./rules/serial
import ./rules/tire { Reading }
import ./rules/vehicle { Wheel }
import ./state

pub data Draft { serial: Text = "", tread: Text = "", size: Text = "" }

pub table Mistake | message: Str {
  serial          | "A serial has up to 24 letters and digits, with ? or * for what you can't read."
  tread           | "Give the tread in mm, from 0 to 40, to one decimal place."
  size            | "Give the size from the sidewall, such as 315/80R22.5."
}

var drafts = Map<Wheel, Draft>()

pub fn Draft.reading(self) -> Reading fails Mistake {
  Reading {
    serial: serial.read_pattern(@serial) else fail Mistake.serial,
    tread: tire.read_depth(@tread) else fail Mistake.tread,
    size: tire.read_size(@size) else fail Mistake.size,
  }
}

pub fn draft_at(wheel: Wheel) -> Draft { @drafts.get(wheel) else as_saved(wheel) }

pub fn is_unsaved(wheel: Wheel) -> Bool { draft_at(wheel) != as_saved(wheel) }

// The size seldom changes, so it starts as the recorded one, or else as another on the vehicle.
fn likely_size(wheel: Wheel) -> Text {
  if state.fleet.tire_at(wheel) is some(tire) { return tire.size }
  for other, finding in state.audit.findings {
    if other.vehicle == wheel.vehicle and finding is :tire(reading) { return reading.size }
  }

  ""
}

fn as_saved(wheel: Wheel) -> Draft {
  reading = state.audit.reading_at(wheel) else return Draft { size: likely_size(wheel) }

  Draft { serial: reading.serial, tread: "{reading.tread}", size: reading.size }
}

pub fn keep(wheel: Wheel, draft: Draft) {
  if draft == as_saved(wheel) { discard(wheel) } else { @drafts[wheel] = draft }
}

pub fn discard(wheel: Wheel) { _ = @drafts.swap_remove(wheel) }

pub fn has_any() -> Bool {
  @drafts.any((wheel, _) => state.fleet.has_wheel(wheel) and is_unsaved(wheel))
}

pub fn discard_all() { @drafts.clear() }
