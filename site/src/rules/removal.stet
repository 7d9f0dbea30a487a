// Takes a vehicle out of the fleet, perhaps in the middle of an audit.
import ./audit { Audit }
import ./fleet { Fleet }
import ./identify { Verdict }
import ./serial { Pattern, Serial }
import ./tire { Tire }
import ./vehicle { Wheel }

// A recorded tire, and a wheel at which the audit may have found it.
pub data Find { serial: Serial, wheel: Wheel }

pub data FoundElsewhere { finds: List<Find> }

pub fn remove_vehicle(edit audit: Audit, name: Str) {
  // No tire that the audit has found on another vehicle loses its record, or its confirmation.
  claim every wheel, verdict in identify.identify(old audit) {
    every serial, tire in old audit.fleet.tires {
      if wheel.vehicle != name and is_found_at(old audit, wheel, verdict, serial) {
        audit.fleet.tires.get(serial) == tire
      }
    }
  }

  claim every wheel, serial in old audit.confirmed {
    wheel.vehicle == name or audit.confirmed.get(wheel) == serial
  }

  // Nothing else stops a removal, and one that's refused changes nothing.
  claim fails == any wheel, verdict in identify.identify(old audit) {
    any serial: Serial { has_left_for(old audit, name, wheel, verdict, serial) }
  }

  claim if fails { identical(audit, old audit) } else { not audit.fleet.vehicles.has(name) }

  verdicts = identify.identify(audit)
  finds = found_elsewhere(audit, verdicts, name)
  if finds.first() is some(first) {
    prove verdicts.get(first.wheel) is some(verdict)
      and has_left_for(audit, name, first.wheel, verdict, first.serial)
    fail FoundElsewhere { finds }
  }

  prove every wheel, verdict in verdicts {
    every serial: Serial { not has_left_for(audit, name, wheel, verdict, serial) }
  } by {
    prove not finds.has(Find { serial, wheel })
  }

  var fleet = copy audit.fleet
  fleet.remove_vehicle(name)
  prove every wheel, verdict in verdicts {
    if wheel.vehicle != name and audit.reading_at(wheel) is some(reading) {
      fleet.owner_of(reading.serial) == audit.fleet.owner_of(reading.serial)
    }
  } by {
    if wheel.vehicle != name and audit.reading_at(wheel) is some(reading) {
      prove every serial, tire in audit.fleet.tires {
        if audit.fleet.is_read_in_full(tire, reading.serial) { fleet.tires.get(serial) == tire }
      } by {
        prove not has_left_for(audit, name, wheel, verdict, serial)
      }

      the_owner_stays(audit.fleet, fleet, reading.serial)
    }
  }

  audit.change_records(fleet)
}

// A whole serial is still the same tire's, so long as no tire that it could name has left.
proof fn the_owner_stays(before: Fleet, after: Fleet, pattern: Pattern) {
  require every serial, tire in after.tires { before.tires.get(serial) == tire }
  require every serial, tire in before.tires {
    if before.is_read_in_full(tire, pattern) { after.tires.get(serial) == tire }
  }

  claim after.owner_of(pattern) == before.owner_of(pattern)

  prove after.tires.has(pattern) == before.tires.has(pattern)
}

// Lists the tires that are recorded on a vehicle, and that may have been found on another.
pub fn found_elsewhere(audit: Audit, verdicts: Map<Wheel, Verdict>, name: Str) -> List<Find> {
  claim every find: Find {
    result.has(find)
      == (verdicts.get(find.wheel) is some(verdict)
        and has_left_for(audit, name, find.wheel, verdict, find.serial))
  }

  own = audit.fleet.tires.values().filter(tire => tire.wheel()?.vehicle == name)
  prove every serial: Serial {
    own.any(tire => tire.serial == serial) == is_recorded_on(audit, name, serial)
  }

  var finds = List<Find>()
  for wheel, verdict in verdicts {
    invariant every find: Find {
      finds.has(find)
        == (not _rest.has(find.wheel)
          and verdicts.get(find.wheel) is some(done)
          and has_left_for(audit, name, find.wheel, done, find.serial))
    }

    if wheel.vehicle != name { finds.extend(finds_at(audit, wheel, verdict, own)) }
  }

  finds
}

fn finds_at(audit: Audit, wheel: Wheel, verdict: Verdict, tires: [Tire]) -> List<Find> {
  proved require tires.all(tire => audit.fleet.tires.get(tire.serial) == tire)
  claim every find: Find {
    result.has(find)
      == (find.wheel == wheel
        and tires.any(tire => tire.serial == find.serial)
        and is_found_at(audit, wheel, verdict, find.serial))
  }

  identities = verdict.identities()
  reading = audit.reading_at(wheel)
  tires
    .filter(
      tire => identities.has(:recorded(tire.serial))
        or (reading is some(it) and audit.fleet.is_read_in_full(tire, it.serial))
    )
    .map(tire => Find { serial: tire.serial, wheel })
}

spec fn is_recorded_on(audit: Audit, name: Str, serial: Serial) -> Bool {
  audit.fleet.tires.get(serial)?.place is some(:fitted(wheel)) and wheel.vehicle == name
}

spec fn has_left_for(
  audit: Audit,
  name: Str,
  wheel: Wheel,
  verdict: Verdict,
  serial: Serial,
) -> Bool {
  is_recorded_on(audit, name, serial)
    and wheel.vehicle != name
    and is_found_at(audit, wheel, verdict, serial)
}

// The tire is confirmed, suggested, in a tie or read in full at this wheel.
pub spec fn is_found_at(audit: Audit, wheel: Wheel, verdict: Verdict, serial: Serial) -> Bool {
  verdict.identities().has(:recorded(serial))
    or (audit.reading_at(wheel) is some(reading)
      and audit.fleet.tires.get(serial) is some(tire)
      and audit.fleet.is_read_in_full(tire, reading.serial))
}
