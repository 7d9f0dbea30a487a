// "Mark as fitted", which corrects the records once the workshop has fitted a spare from a closed
// report's list.
import ./audit { Audit }
import ./finds
import ./fleet { Fleet }
import ./identify { Verdict }
import ./serial { Serial }
import ./spares { Proposal }
import ./tire { Tire }
import ./vehicle { Wheel }

// The report, the records and the open audit may all have changed since closing, and what came
// later isn't overruled. If several of these apply, the fitter is shown the first.
pub type Refusal =
  | report_replaced
  | not_in_store(Serial)
  | no_such_wheel
  | wheel_taken(by: Serial)
  | found_elsewhere(Serial, Wheel)
  | wheel_checked(Serial, Wheel)
  | would_be_found(Serial, Wheel)

pub fn Refusal.message(self) -> Text {
  match self {
    :report_replaced => "The report has been replaced in another tab."
    :not_in_store(serial) => "The records no longer have {serial} in the store."
    :no_such_wheel => "The records no longer have that wheel."
    :wheel_taken(serial) => "The records now have {serial} at that wheel."
    :found_elsewhere(serial, wheel) => "This audit may have found {serial} at {wheel.label()}."
    :wheel_checked(serial, wheel) => "This audit has checked {wheel.label()}. If that was before {serial} went on, clear the reading. If the reading is of {serial}, confirm it there."
    :would_be_found(serial, wheel) => "The tire at {wheel.label()} would then be taken for {serial}. Confirm which tire that is first."
  }
}

pub fn is_fitted(fleet: Fleet, proposal: Proposal) -> Bool {
  claim result == (fleet.tire_at(proposal.worn.wheel)?.serial == proposal.spare.serial)

  fleet.tires.get(proposal.spare.serial)?.place == :fitted(proposal.worn.wheel)
}

// The caller, which has the report, first refuses a proposal that's no longer in it.
pub fn mark_fitted(edit audit: Audit, proposal: Proposal) {
  spec before = old audit
  spec has_changed = succeeds and not is_fitted(before.fleet, proposal)

  // When it's refused: only if the records or the open audit stand in the way.
  claim succeeds
    == (is_fitted(before.fleet, proposal)
      or (records_allow(before.fleet, proposal)
        and readings_allow(before, proposal)
        and is_named_nowhere_else(audit_with_spare_on(before, proposal), proposal)))

  // What it does: the spare goes on and the worn tire to the store, or else nothing changes.
  claim if succeeds { is_fitted(audit.fleet, proposal) }
  claim if has_changed {
    every serial, tire in before.fleet.tires {
      audit.fleet.tires.get(serial) == expected_record(tire, before.fleet, proposal)
    }
  } else {
    identical(audit, before)
  }

  // What it leaves alone.
  claim has_only_moved_tires(audit.fleet, before.fleet)
  claim every serial, tire in before.fleet.tires {
    if tire.wheel() is some(at) and at != proposal.worn.wheel {
      audit.fleet.tires.get(serial) == tire
    }
  }

  claim identical(audit.fleet.vehicles, before.fleet.vehicles)
  claim identical(audit.fleet.kept_odometers, before.fleet.kept_odometers)
  claim audit.fleet.remembers_the_tags_of(before.fleet)
  claim every at: Wheel {
    audit.findings.get(at) == before.findings.get(at)
      and audit.confirmed.get(at) == before.confirmed.get(at)
  }

  // What must never happen: it fits a spare that the open audit has found elsewhere, turns a
  // reading of another tire into one of the spare, or makes a spare of a tire whose tread nobody
  // knows.
  claim if has_changed { is_found_nowhere_else(before, proposal) }
  claim if has_changed {
    every at, verdict in identify.identify(audit) {
      if verdict.identity() == :recorded(proposal.spare.serial) {
        is_known_at(before, at, proposal.spare.serial)
      }
    }
  }

  claim if succeeds
      and proposal.worn.is_estimated
      and before.fleet.tire_at(proposal.worn.wheel) is some(worn) {
    every verdicts: Map<Wheel, Verdict> {
      spares.in_store(audit, verdicts).all(spare => spare.serial != worn.serial)
    }
  }

  // Another tab may just have done it.
  if is_fitted(audit.fleet, proposal) { return }

  // The order of these checks picks the reason that's shown, so it follows that of `Refusal`.
  (serial, wheel) = (proposal.spare.serial, proposal.worn.wheel)
  if audit.fleet.tires.get(serial)?.place != :in_store { fail Refusal.not_in_store(serial) }
  if not audit.fleet.has_wheel(wheel) { fail Refusal.no_such_wheel }
  if audit.fleet.tire_at(wheel) is some(other) and other.serial != proposal.worn.serial {
    fail Refusal.wheel_taken(other.serial)
  }

  if found_elsewhere(audit, proposal) is some(at) { fail Refusal.found_elsewhere(serial, at) }
  if has_another_finding(audit, proposal) { fail Refusal.wheel_checked(serial, wheel) }

  // On a wheel, the spare is judged by other wear than in the store, and may then win a reading.
  after = audit_with_spare_on(audit, proposal)
  if named_elsewhere(after, proposal) is some(at) { fail Refusal.would_be_found(serial, at) }

  audit = after
}

// The first other wheel at which the audit may have found the spare.
fn found_elsewhere(audit: Audit, proposal: Proposal) -> Wheel? {
  proved require audit.fleet.tires.has(proposal.spare.serial)
  claim (result is none) == is_found_nowhere_else(audit, proposal)

  found = finds.locate(audit, identify.identify(audit), [audit.fleet.tires[proposal.spare.serial]])
  found.first_where(find => find.wheel != proposal.worn.wheel)?.wheel
}

// The audit has checked the spare's own wheel, and what's there isn't known to be the spare.
fn has_another_finding(audit: Audit, proposal: Proposal) -> Bool {
  (serial, wheel) = (proposal.spare.serial, proposal.worn.wheel)
  if not audit.findings.has(wheel) or audit.confirmed.get(wheel) == serial { return false }
  reading = audit.reading_at(wheel) else return true
  audit.fleet.owner_of(reading.serial) != serial
}

// The first other wheel at which the spare is confirmed or suggested.
fn named_elsewhere(audit: Audit, proposal: Proposal) -> Wheel? {
  for at, verdict in identify.identify(audit) {
    if at != proposal.worn.wheel and verdict.identity() == :recorded(proposal.spare.serial) {
      return at
    }
  }

  none
}

fn audit_with_spare_on(audit: Audit, proposal: Proposal) -> Audit {
  proved require records_allow(audit.fleet, proposal)

  fleet = records_with_spare_on(audit.fleet, proposal)
  prove every at, _ in audit.confirmed {
    if audit.reading_at(at) is some(reading) {
      fleet.owner_of(reading.serial) == audit.fleet.owner_of(reading.serial)
    }
  } by {
    if audit.reading_at(at) is some(reading) { fleet.keeps_the_owner(audit.fleet, reading.serial) }
  }

  var after = copy audit
  after.change_records(fleet)
  after
}

fn records_with_spare_on(before: Fleet, proposal: Proposal) -> Fleet {
  proved require records_allow(before, proposal)

  wheel = proposal.worn.wheel
  var after = copy before
  if before.tire_at(wheel) is some(worn) {
    needs_measuring = worn.needs_measuring or proposal.worn.is_estimated
    stored = Tire { ..worn, place: :in_store, odometer: none, needs_measuring }
    after.save_tire(stored, replacing: copy worn) catch _ {
      prove false  // Neither this nor the panic below can be reached.
      panic("the store takes any tire")
    }
  }

  spare = before.tires[proposal.spare.serial]
  fitted = Tire { ..spare, place: :fitted(wheel), odometer: before.last_odometer(wheel.vehicle) }
  after.save_tire(fitted, replacing: copy spare) catch _ {
    prove false
    panic("the wheel is free")
  }

  after
}

// The spare is still in the store, and its wheel is still there, with no tire but the worn one.
spec fn records_allow(fleet: Fleet, proposal: Proposal) -> Bool {
  fleet.tires.get(proposal.spare.serial)?.place == :in_store
    and fleet.has_wheel(proposal.worn.wheel)
    and every serial, tire in fleet.tires {
      tire.place != :fitted(proposal.worn.wheel) or serial == proposal.worn.serial
    }
}

spec fn readings_allow(audit: Audit, proposal: Proposal) -> Bool {
  wheel = proposal.worn.wheel
  (not audit.findings.has(wheel) or is_known_at(audit, wheel, proposal.spare.serial))
    and is_found_nowhere_else(audit, proposal)
}

// The tire is confirmed at this wheel, or a whole serial that's its alone was read there.
spec fn is_known_at(audit: Audit, wheel: Wheel, serial: Serial) -> Bool {
  audit.confirmed.get(wheel) == serial
    or (audit.reading_at(wheel) is some(reading) and audit.fleet.owner_of(reading.serial) == serial)
}

spec fn is_found_nowhere_else(audit: Audit, proposal: Proposal) -> Bool {
  every at, verdict in identify.identify(audit) {
    at == proposal.worn.wheel or not finds.may_be_at(audit, at, verdict, proposal.spare.serial)
  }
}

spec fn is_named_nowhere_else(audit: Audit, proposal: Proposal) -> Bool {
  every at, verdict in identify.identify(audit) {
    at == proposal.worn.wheel or verdict.identity() != :recorded(proposal.spare.serial)
  }
}

// What a tire's record has to be once the spare is on.
spec fn expected_record(tire: Tire, before: Fleet, proposal: Proposal) -> Tire {
  wheel = proposal.worn.wheel
  if tire.serial == proposal.spare.serial {
    Tire { ..tire, place: :fitted(wheel), odometer: before.last_odometer(wheel.vehicle) }
  } else if tire.serial == proposal.worn.serial and tire.place == :fitted(wheel) {
    Tire {
      ..tire,
      place: :in_store,
      odometer: none,
      needs_measuring: tire.needs_measuring or proposal.worn.is_estimated,
    }
  } else {
    tire
  }
}

// No tire is added or lost, and none's tread, work or note changes.
spec fn has_only_moved_tires(after: Fleet, before: Fleet) -> Bool {
  (every serial, _ in after.tires { before.tires.has(serial) })
    and every serial, tire in before.tires {
      after.tires.get(serial) is some(moved)
        and moved == Tire {
          ..tire,
          place: moved.place,
          odometer: moved.odometer,
          needs_measuring: moved.needs_measuring,
        }
    }
}
