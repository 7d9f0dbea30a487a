// Takes a vehicle out of the fleet, perhaps in the middle of an audit.
import ./audit { Audit }
import ./identify { Verdict }
import ./serial { Serial }
import ./vehicle { Wheel }

pub fn remove_vehicle(edit audit: Audit, name: Str) {
  // No tire that the audit has found on another vehicle loses its record, or its confirmation.
  claim every wheel, verdict in identify.identify(old audit) {
    every serial, tire in old audit.fleet.tires {
      if wheel.vehicle != name and is_found_at(old audit, wheel, verdict, serial) {
        audit.fleet.tires.get(serial) == tire
      }
    }
  }

  claim every wheel, serial in old audit.confirmed {
    wheel.vehicle == name or audit.confirmed.get(wheel) == serial
  }

  var fleet = copy audit.fleet
  fleet.remove_vehicle(name)
  audit.change_records(fleet)
}

// The tire is confirmed, suggested, in a tie or read in full at this wheel.
spec fn is_found_at(audit: Audit, wheel: Wheel, verdict: Verdict, serial: Serial) -> Bool {
  verdict.identities().has(:recorded(serial)) or audit.reading_at(wheel)?.serial == serial
}
