// The closed report bears out what the page told the fitter before he closed.
part of closing

// The report lists a tire just if it wasn't found, and had been missing or was on a checked wheel.
// That's the list that the fitter was shown before he closed.
pub proof fn the_report_lists_what_was_not_found(audit: Audit, date: time.Date, limits: Limits) {
  claim if close(audit, date, limits) returns some(report) {
    every serial, tire in audit.fleet.tires {
      is_absent =
        tire.place is :missing(_) or (tire.place is :fitted(wheel) and audit.findings.has(wheel))
      report.unaccounted().any(lost => lost.serial == serial)
        == (is_absent and not is_found(audit, serial))
    }
  }

  claim if identify.identify(audit) returns verdicts
      and close(audit, date, limits) returns some(report) {
    every serial: Serial {
      report.unaccounted().any(lost => lost.serial == serial)
        == moves.unaccounted(audit, verdicts).any(lost => lost.serial == serial)
    }
  }

  if identify.identify(audit) returns verdicts and close(audit, date, limits) returns some(report) {
    prove every wheel, verdict in verdicts {
      every serial, _ in audit.fleet.tires {
        ends_up_at(audit, serial, wheel) == (verdict.identity() == :recorded(serial))
      }
    }

    // The prover can do without this, but only after a long search.
    prove every wheel, _ in audit.findings {
      every serial, _ in audit.fleet.tires {
        if ends_up_at(audit, serial, wheel) {
          verdicts.get(wheel) is some(verdict) and verdict.identity() == :recorded(serial)
        }
      }
    }

    prove every serial, _ in audit.fleet.tires {
      is_found(audit, serial) == moves.is_accounted_for(audit, verdicts, serial)
    }

    // A tire that's new to the records was confirmed at a wheel, so it isn't missing.
    prove every wheel, serial in audit.confirmed {
      ends_up_at(audit, serial, wheel) and report.fleet.tires.get(serial)?.place == :fitted(wheel)
    }

    prove every serial, tire in report.fleet.tires {
      tire.place is not :missing(_) or audit.fleet.tires.has(serial)
    }
  }
}

// This is what the page promises before it closes with wheels unchecked. Such a wheel keeps its
// record, unless its tire is one that the fitter was warned of, and then it's left empty.
pub proof fn unchecked_wheels_stay_as_promised(
  audit: Audit,
  date: time.Date,
  limits: Limits,
  wheel: Wheel,
) {
  require not audit.findings.has(wheel)
  claim if close(audit, date, limits) returns some(report) {
    if audit.fleet.tire_at(wheel) is some(tire)
        and not corrections.taken_from_unchecked(audit).has(tire) {
      report.fleet.tire_at(wheel) == tire.with_work_filed()
    } else {
      report.fleet.tire_at(wheel) is none
    }
  }

  if close(audit, date, limits) returns some(report) {
    // Nothing arrives at the wheel, and its tire is found just if it was confirmed somewhere.
    prove every serial, tire in report.fleet.tires {
      if tire.place == :fitted(wheel) { audit.fleet.tires.get(serial)?.place == :fitted(wheel) }
    }

    prove every serial, tire in audit.fleet.tires {
      if tire.place == :fitted(wheel) { is_found(audit, serial) == is_confirmed(audit, serial) }
    }

    prove every serial, tire in audit.fleet.tires {
      if tire.place == :fitted(wheel) {
        if is_confirmed(audit, serial) {
          report.fleet.tires.get(serial)?.place != :fitted(wheel)
        } else {
          report.fleet.tires.get(serial) == tire.with_work_filed()
        }
      }
    }
  }
}
