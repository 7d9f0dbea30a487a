// Corrects the records once the workshop has fitted a spare from a closed report's list.
import ./audit { Audit }
import ./finds
import ./fleet { Fleet }
import ./identify { Verdict }
import ./serial { Serial }
import ./spares { Change }
import ./tire { Tire }
import ./vehicle { Wheel }

// The records or the report may have changed since closing, and what came later isn't overruled.
// The last three are for what the open audit has found.
pub type Refusal =
  | not_listed
  | not_in_store(Serial)
  | no_such_wheel
  | wheel_taken(by: Serial)
  | found_elsewhere(Serial, Wheel)
  | wheel_checked(Serial, Wheel)
  | would_be_found(Serial, Wheel)

pub fn Refusal.message(self) -> Text {
  match self {
    :not_listed => "The report has been replaced in another tab."
    :not_in_store(serial) => "The records no longer have {serial} in the store."
    :no_such_wheel => "The records no longer have that wheel."
    :wheel_taken(serial) => "The records now have {serial} at that wheel."
    :found_elsewhere(serial, wheel) => "This audit may have found {serial} at {wheel.label()}."
    :wheel_checked(serial, wheel) => "This audit has checked {wheel.label()}. If that was before {serial} went on, clear the reading. If the reading is of {serial}, confirm it there."
    :would_be_found(serial, wheel) => "The tire at {wheel.label()} would then be taken for {serial}. Confirm which tire that is first."
  }
}

pub fn is_fitted(fleet: Fleet, change: Change) -> Bool {
  claim result
    == (change.spare is some(spare) and fleet.tire_at(change.tire.wheel)?.serial == spare.serial)

  change.spare is some(spare) and fleet.tires.get(spare.serial)?.place == :fitted(change.tire.wheel)
}

pub fn mark_fitted(edit audit: Audit, change: Change) {
  spec before = old audit.fleet
  spec wheel = change.tire.wheel

  // No tire is added or lost, and none's tread, work or note changes.
  claim every serial, _ in audit.fleet.tires { before.tires.has(serial) }
  claim every serial, tire in before.tires {
    audit.fleet.tires.get(serial) is some(after)
      and after == Tire {
        ..tire,
        place: after.place,
        odometer: after.odometer,
        needs_measuring: after.needs_measuring,
      }
  }

  // No tire is taken off another wheel, and this one isn't left empty.
  claim every serial, tire in before.tires {
    if tire.wheel() is some(at) and at != wheel { audit.fleet.tires.get(serial) == tire }
  }

  claim if succeeds { is_fitted(audit.fleet, change) }

  // The spare goes on and the worn tire to the store, and every other record stays as it was.
  claim if fails or is_fitted(before, change) {
    identical(audit, old audit)
  } else {
    every serial, tire in before.tires {
      audit.fleet.tires.get(serial) == after_fitting(tire, before, change)
    }
  }

  // Nobody knows what's left on a tire that came off on an estimate, so it isn't among the spares.
  claim if succeeds and change.tire.is_estimated and before.tire_at(wheel) is some(worn) {
    every verdicts: Map<Wheel, Verdict> {
      spares.in_store(audit, verdicts).all(spare => spare.serial != worn.serial)
    }
  }

  // It never fits a spare that the open audit has found elsewhere.
  spec has_fitted = succeeds and not is_fitted(before, change)
  claim if has_fitted and change.spare is some(spare) {
    every at, verdict in identify.identify(old audit) {
      at == wheel or not finds.may_be_at(old audit, at, verdict, spare.serial)
    }
  }

  // Nor does it turn a reading of another tire into one of the spare. Any that's taken for the
  // spare afterwards was already confirmed as the spare, or is its whole serial.
  claim if has_fitted and change.spare is some(spare) {
    every at, verdict in identify.identify(audit) {
      if verdict.identity() == :recorded(spare.serial) { is_known_at(old audit, at, spare.serial) }
    }
  }

  // It's refused only if the spare has left the store, the wheel has gone or has another tire, or
  // the open audit stands in the way.
  claim succeeds
    == (is_fitted(before, change)
      or (change.spare is some(spare)
        and before.tires.get(spare.serial)?.place == :in_store
        and before.has_wheel(wheel)
        and every serial, tire in before.tires {
          tire.place != :fitted(wheel) or serial == change.tire.serial
        }
        and is_free_to_fit(old audit, spare.serial, wheel)
        and after_the_press(old audit, change) returns after
        and every at, verdict in identify.identify(after) {
          at == wheel or verdict.identity() != :recorded(spare.serial)
        }))

  claim identical(audit.fleet.vehicles, before.vehicles)
  claim identical(audit.fleet.kept_odometers, before.kept_odometers)
  claim audit.fleet.remembers_the_tags_of(before)

  // An open audit keeps what it has found and confirmed.
  claim every at: Wheel {
    audit.findings.get(at) == old audit.findings.get(at)
      and audit.confirmed.get(at) == old audit.confirmed.get(at)
  }

  // Another tab may just have done it.
  if is_fitted(audit.fleet, change) { return }
  serial = change.spare?.serial else fail Refusal.not_listed
  after = after_the_press(audit, change)
  check_readings(audit, serial, change.tire.wheel)

  // On a wheel, the spare is judged by other wear than in the store, and may then win a reading.
  for at, verdict in identify.identify(after) {
    if at != change.tire.wheel and verdict.identity() == :recorded(serial) {
      fail Refusal.would_be_found(serial, at)
    }
  }

  audit = after
}

fn check_readings(audit: Audit, serial: Serial, wheel: Wheel) {
  claim succeeds == is_free_to_fit(audit, serial, wheel)

  spare = audit.fleet.tires.get(serial) else panic("the records were checked first")
  found = finds.locate(audit, identify.identify(audit), [spare])
  if found.first_where(find => find.wheel != wheel) is some(find) {
    fail Refusal.found_elsewhere(serial, find.wheel)
  }

  if not audit.findings.has(wheel) or audit.confirmed.get(wheel) == serial { return }
  is_its_serial =
    audit.reading_at(wheel) is some(own) and audit.fleet.owner_of(own.serial) == serial
  if not is_its_serial { fail Refusal.wheel_checked(serial, wheel) }
}

spec fn is_free_to_fit(audit: Audit, serial: Serial, wheel: Wheel) -> Bool {
  (not audit.findings.has(wheel) or is_known_at(audit, wheel, serial))
    and every at, verdict in identify.identify(audit) {
      at == wheel or not finds.may_be_at(audit, at, verdict, serial)
    }
}

fn after_the_press(audit: Audit, change: Change) -> Audit {
  spec before = audit.fleet
  fleet = with_spare_fitted(audit.fleet, change)
  prove every at, _ in audit.confirmed {
    if audit.reading_at(at) is some(reading) {
      fleet.owner_of(reading.serial) == before.owner_of(reading.serial)
    }
  } by {
    if audit.reading_at(at) is some(reading) { fleet.keeps_the_owner(before, reading.serial) }
  }

  var after = copy audit
  after.change_records(fleet)
  after
}

// The tire is confirmed at this wheel, or a whole serial that's its alone was read there.
spec fn is_known_at(audit: Audit, wheel: Wheel, serial: Serial) -> Bool {
  audit.confirmed.get(wheel) == serial
    or (audit.reading_at(wheel) is some(reading) and audit.fleet.owner_of(reading.serial) == serial)
}

spec fn after_fitting(tire: Tire, before: Fleet, change: Change) -> Tire {
  wheel = change.tire.wheel
  if tire.serial == change.spare?.serial {
    Tire { ..tire, place: :fitted(wheel), odometer: before.last_odometer(wheel.vehicle) }
  } else if tire.serial == change.tire.serial and tire.place == :fitted(wheel) {
    Tire {
      ..tire,
      place: :in_store,
      odometer: none,
      needs_measuring: tire.needs_measuring or change.tire.is_estimated,
    }
  } else {
    tire
  }
}

fn with_spare_fitted(before: Fleet, change: Change) -> Fleet {
  wheel = change.tire.wheel
  serial = change.spare?.serial else fail Refusal.not_listed
  spare = before.tires.get(serial) else fail Refusal.not_in_store(serial)
  if spare.place is not :in_store { fail Refusal.not_in_store(serial) }
  if not before.has_wheel(wheel) { fail Refusal.no_such_wheel }

  var after = copy before
  if before.tire_at(wheel) is some(worn) {
    if worn.serial != change.tire.serial { fail Refusal.wheel_taken(worn.serial) }
    needs_measuring = worn.needs_measuring or change.tire.is_estimated
    stored = Tire { ..worn, place: :in_store, odometer: none, needs_measuring }
    after.save_tire(stored, replacing: copy worn) catch _ {
      prove false  // Neither this nor the panic below can be reached.
      panic("the store takes any tire")
    }
  }

  fitted = Tire { ..spare, place: :fitted(wheel), odometer: before.last_odometer(wheel.vehicle) }
  after.save_tire(fitted, replacing: copy spare) catch _ {
    prove false
    panic("the wheel is free")
  }

  after
}
