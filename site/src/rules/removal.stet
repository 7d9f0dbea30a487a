// Takes a vehicle out of the fleet, perhaps in the middle of an audit.
import ./audit { Audit }
import ./finds { Find }
import ./identify { Verdict }
import ./serial { Serial }
import ./vehicle { Wheel }

pub data FoundElsewhere { finds: List<Find> }

pub fn remove_vehicle(edit audit: Audit, name: Str) {
  // No tire that the audit has found on another vehicle loses its record, or its confirmation.
  claim every wheel, verdict in identify.identify(old audit) {
    every serial, tire in old audit.fleet.tires {
      if wheel.vehicle != name and finds.may_be_at(old audit, wheel, verdict, serial) {
        audit.fleet.tires.get(serial) == tire
      }
    }
  }

  claim every wheel, serial in old audit.confirmed {
    wheel.vehicle == name or audit.confirmed.get(wheel) == serial
  }

  // Nothing else stops a removal, and one that's refused changes nothing.
  claim fails == any wheel, verdict in identify.identify(old audit) {
    any serial: Serial { has_left_for(old audit, name, wheel, verdict, serial) }
  }

  claim if fails { identical(audit, old audit) } else { not audit.fleet.vehicles.has(name) }

  verdicts = identify.identify(audit)
  elsewhere = found_elsewhere(audit, verdicts, name)
  if elsewhere.first() is some(first) {
    prove verdicts.get(first.wheel) is some(verdict)
      and has_left_for(audit, name, first.wheel, verdict, first.serial)
    fail FoundElsewhere { finds: elsewhere }
  }

  prove every wheel, verdict in verdicts {
    every serial: Serial { not has_left_for(audit, name, wheel, verdict, serial) }
  } by {
    prove not elsewhere.has(Find { serial, wheel })
  }

  var fleet = copy audit.fleet
  fleet.remove_vehicle(name)
  prove every wheel, verdict in verdicts {
    if wheel.vehicle != name and audit.reading_at(wheel) is some(reading) {
      fleet.owner_of(reading.serial) == audit.fleet.owner_of(reading.serial)
    }
  } by {
    if wheel.vehicle != name and audit.reading_at(wheel) is some(reading) {
      prove every serial, tire in audit.fleet.tires {
        if audit.fleet.is_read_in_full(tire, reading.serial) { fleet.tires.get(serial) == tire }
      } by {
        prove not has_left_for(audit, name, wheel, verdict, serial)
      }

      fleet.keeps_the_owner(audit.fleet, reading.serial)
    }
  }

  audit.change_records(fleet)
}

// Lists the tires that are recorded on a vehicle, and that may have been found on another.
pub fn found_elsewhere(audit: Audit, verdicts: Map<Wheel, Verdict>, name: Str) -> List<Find> {
  claim every find: Find {
    result.has(find)
      == (verdicts.get(find.wheel) is some(verdict)
        and has_left_for(audit, name, find.wheel, verdict, find.serial))
  }

  own = audit.fleet.tires.values().filter(tire => tire.wheel()?.vehicle == name)
  finds.locate(audit, verdicts, own).filter(find => find.wheel.vehicle != name)
}

spec fn is_recorded_on(audit: Audit, name: Str, serial: Serial) -> Bool {
  audit.fleet.tires.get(serial)?.place is some(:fitted(wheel)) and wheel.vehicle == name
}

spec fn has_left_for(
  audit: Audit,
  name: Str,
  wheel: Wheel,
  verdict: Verdict,
  serial: Serial,
) -> Bool {
  is_recorded_on(audit, name, serial)
    and wheel.vehicle != name
    and finds.may_be_at(audit, wheel, verdict, serial)
}
