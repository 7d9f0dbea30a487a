// Corrects the records once the workshop has fitted a spare from a closed report's list.
import ./audit { Audit }
import ./fleet { Fleet }
import ./serial { Serial }
import ./spares { Change }
import ./tire { Tire }

// The records or the report may have changed since closing, and what came later isn't overruled.
pub type Refusal = not_listed | not_in_store(Serial) | no_such_wheel | wheel_taken(by: Serial)

pub fn Refusal.message(self) -> Text {
  match self {
    :not_listed => "The report has been replaced in another tab."
    :not_in_store(serial) => "The records no longer have {serial} in the store."
    :no_such_wheel => "The records no longer have that wheel."
    :wheel_taken(serial) => "The records now have {serial} at that wheel."
  }
}

pub fn is_fitted(fleet: Fleet, change: Change) -> Bool {
  change.spare is some(spare) and fleet.tires.get(spare.serial)?.place == :fitted(change.tire.wheel)
}

pub fn mark_fitted(edit audit: Audit, change: Change) {
  // Another tab may just have done it.
  if is_fitted(audit.fleet, change) { return }
  audit.change_records(with_spare_fitted(audit.fleet, change))
}

fn with_spare_fitted(before: Fleet, change: Change) -> Fleet {
  wheel = change.tire.wheel
  serial = change.spare?.serial else fail Refusal.not_listed
  spare = before.tires.get(serial) else fail Refusal.not_in_store(serial)
  if spare.place is not :in_store { fail Refusal.not_in_store(serial) }
  if not before.has_wheel(wheel) { fail Refusal.no_such_wheel }

  var after = copy before
  if before.tire_at(wheel) is some(worn) {
    if worn.serial != change.tire.serial { fail Refusal.wheel_taken(worn.serial) }
    stored = Tire { ..worn, place: :in_store, odometer: none }
    after.save_tire(stored, replacing: copy worn) catch _ { panic("the store takes any tire") }
  }

  fitted = Tire { ..spare, place: :fitted(wheel), odometer: before.last_odometer(wheel.vehicle) }
  after.save_tire(fitted, replacing: copy spare) catch _ { panic("the wheel is free") }
  after
}
