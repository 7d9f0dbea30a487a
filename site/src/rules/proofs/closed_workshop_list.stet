// The workshop list agrees with the records that closing leaves.
part of closing

// A wheel that was read is listed by the depth that its record has once the audit is closed.
pub proof fn the_list_agrees_with_the_records(
  audit: Audit,
  date: time.Date,
  limits: Limits,
  wheel: Wheel,
) {
  require audit.reading_at(wheel) is not none
  claim if identify.identify(audit) returns verdicts
      and close(audit, date, limits) returns some(report) {
    report.fleet.tire_at(wheel) is some(tire)
      and mounted.depth_at(audit, verdicts, wheel) == tire.tread_before_reading().units
  }

  if identify.identify(audit) returns verdicts and close(audit, date, limits) returns some(report) {
    if verdicts.get(wheel) is some(verdict) {
      prove is_settled(audit, wheel, verdict)
      if (audit.confirmed.get(wheel) else audit.fleet.tire_at(wheel)?.serial) is some(serial) {
        prove ends_up_at(audit, serial, wheel)
        prove is_recorded_as_found(report.fleet, audit, serial, wheel)
        prove report.fleet.tire_at(wheel) == report.fleet.tires.get(serial)

        // The prover can do without these, but only after a long search.
        prove audit.confirmed.has(wheel) or verdict.identity() == :recorded(serial)
        prove mounted.depth_at(audit, verdicts, wheel)
          == report.fleet.tires.get(serial)?.tread_before_reading().units
      }
    }
  }
}

// The next audit starts with every wheel on "Change now" that was there before closing.
pub proof fn closing_takes_no_wheel_off_change_now(
  audit: Audit,
  date: time.Date,
  limits: Limits,
  wheel: Wheel,
) {
  claim if close(audit, date, limits) returns some(report)
      and report.workshop_list is some(before)
      and identify.identify(Audit(report.fleet)) returns verdicts
      and workshop.draw_up(Audit(report.fleet), verdicts, limits) returns after {
    if before.now.any(change => change.tire.wheel == wheel) {
      after.now.any(change => change.tire.wheel == wheel)
    }
  }

  closing_adds_no_depth(audit, date, limits, wheel)
}

proof fn closing_adds_no_depth(audit: Audit, date: time.Date, limits: Limits, wheel: Wheel) {
  claim if identify.identify(audit) returns verdicts
      and close(audit, date, limits) returns some(report)
      and mounted.depth_at(audit, verdicts, wheel) is some(before) {
    every later: Map<Wheel, Verdict> {
      mounted.depth_at(Audit(report.fleet), later, wheel) is some(after) and after <= before
    }
  }

  if audit.reading_at(wheel) is not none {
    the_list_agrees_with_the_records(audit, date, limits, wheel)
  } else if not audit.findings.has(wheel) {
    unchecked_wheels_stay_as_promised(audit, date, limits, wheel)
  }
}
