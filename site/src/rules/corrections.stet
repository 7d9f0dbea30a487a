// What an audit's confirmed readings do to the records.
import ./audit { Audit }
import ./fleet { Fleet }
import ./serial { Pattern, Serial, agrees, is_tag, readable_count }
import ./tire { Reading, Tire }
import ./vehicle { Wheel }

// Closing confirms the tires that are in place before it calls this.
pub fn corrected(audit: Audit) -> Fleet {
  claim identical(result.vehicles, audit.fleet.vehicles)
  claim result.remembers_the_tags_of(audit.fleet)
  claim keeps_the_odometers(result, audit)
  claim every wheel, serial in audit.confirmed {
    is_recorded_as_found(result, audit, serial, wheel)
  }

  claim every serial, tire in audit.fleet.tires {
    is_confirmed(audit, serial) or result.tires.get(serial) == left_over(audit, tire)
  }

  claim every serial, _ in result.tires {
    audit.fleet.tires.has(serial) or is_confirmed(audit, serial)
  }

  var fleet = audit.fleet
  fleet.keep_odometers(audit.entered_odometers)
  fleet.file_work()
  fleet.vacate(Set.of(audit.findings.keys()))
  for wheel, serial in audit.confirmed {
    invariant identical(fleet.vehicles, audit.fleet.vehicles)
    invariant fleet.remembers_the_tags_of(audit.fleet)
    invariant keeps_the_odometers(fleet, audit)

    // The prover can do without this, but only after a long search.
    invariant every at, done in audit.confirmed {
      _rest.has(at) or is_recorded_as_found(fleet, audit, done, at)
    }

    invariant every held, tire in fleet.tires {
      if tire.place is :fitted(at) and audit.findings.has(at) { audit.confirmed.get(at) == held }
    }

    reading = audit.reading_at(wheel) else panic("a confirmed wheel has a reading")
    before = copy fleet.tires.get(serial)
    fleet.save_tire(as_found(audit, wheel, serial, reading), replacing: before) catch _ {
      prove false  // This line can't be reached, so no correction is refused.
      panic("every checked wheel has been vacated")
    }
  }

  fleet
}

// The new measurement takes in any earlier work, which can't explain growth a second time.
pub fn as_found(audit: Audit, wheel: Wheel, serial: Serial, reading: Reading) -> Tire {
  before: read Tire? = audit.fleet.tires.get(serial)
  Tire {
    serial,
    read_as: reading_to_keep(before, serial, reading.serial),
    size: reading.size,
    place: :fitted(wheel),
    // Tread that seems to have grown is measuring error, which mustn't add up over audits.
    tread: min(reading.tread, before?.tread_before_reading() else reading.tread),
    odometer: audit.entered_odometers.get(wheel.vehicle),
    work: before?.work_after(),
    new_work: [],
    needs_measuring: false,
    note: before?.note else "",
  }
}

fn reading_to_keep(before: read Tire?, serial: Serial, pattern: Pattern) -> Pattern? {
  tire = before else return if is_tag(serial) and pattern != serial { pattern } else { none }
  kept = try tire.read_as
  is_better = not agrees(pattern, serial) and readable_count(pattern) > readable_count(kept)
  if is_better { pattern } else { kept }
}

// Lists the tires that are recorded at a wheel which nobody checked, and were confirmed at another.
// Closing takes each off its old wheel, since it can't be at both.
pub fn taken_from_unchecked(audit: Audit) -> List<Tire> {
  claim result.all(tire => audit.fleet.tires.get(tire.serial) == tire)
  claim result.all_distinct(tire => tire.serial)
  claim every serial, tire in audit.fleet.tires {
    result.has(tire)
      == (tire.place is :fitted(wheel)
        and not audit.findings.has(wheel)
        and is_confirmed(audit, serial))
  }

  audit.fleet.tires.values().filter(tire => {
    tire.wheel() is some(wheel)
      and not audit.findings.has(wheel)
      and audit.wheel_confirmed_for(tire.serial) is not none
  })
}

// The next audit starts from today's tread and odometer, with any earlier work used up.
pub spec fn is_recorded_as_found(fleet: Fleet, audit: Audit, serial: Serial, wheel: Wheel) -> Bool {
  fleet.tires.get(serial) is some(tire)
    and audit.reading_at(wheel) is some(reading)
    and tire.place == :fitted(wheel)
    and tire.size == reading.size
    and tire.odometer == audit.entered_odometers.get(wheel.vehicle)
    and tire.work == audit.fleet.tires.get(serial)?.work_after()
    and tire.new_work.is_empty()
    and not tire.needs_measuring
    and if audit.fleet.tires.get(serial) is some(before) {
      tire.tread == min(reading.tread, before.tread_before_reading())
        and tire.note == before.note
        and keeps_the_better_reading(before, tire, reading.serial)
    } else {
      tire.tread == reading.tread
        and if is_tag(serial) and reading.serial != serial { tire.read_as == reading.serial }
    }
}

// The earlier reading stays unless the new one has more characters, and isn't a reading of the tag.
spec fn keeps_the_better_reading(before: Tire, after: Tire, pattern: Pattern) -> Bool {
  if agrees(pattern, before.serial) { return after.read_as == before.read_as }
  before.read_as is some(kept)
    and after.read_as
      == if readable_count(kept) >= readable_count(pattern) { kept } else { pattern }
}

// Each vehicle has the odometer that was entered, or else its reading as it was.
pub spec fn keeps_the_odometers(fleet: Fleet, audit: Audit) -> Bool {
  every name, _ in audit.fleet.vehicles {
    fleet.kept_odometers.get(name)
      == (audit.entered_odometers.get(name) else audit.fleet.last_odometer(name))
  }
}

pub spec fn is_confirmed(audit: Audit, serial: Serial) -> Bool {
  any _, other in audit.confirmed { other == serial }
}

// What becomes of the record of a tire that wasn't found.
pub spec fn left_over(audit: Audit, tire: Tire) -> Tire {
  if tire.place is :fitted(wheel) and audit.findings.has(wheel) {
    Tire { ..tire.with_work_filed(), place: :missing(wheel) }
  } else {
    tire.with_work_filed()
  }
}
