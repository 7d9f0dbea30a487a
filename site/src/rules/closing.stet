// Closes an audit, which gives the corrected records and a report.
import time
import ./audit { Audit }
import ./corrections { is_confirmed, is_recorded_as_found, keeps_the_odometers, left_over }
import ./identify { Verdict }
import ./limits { Limits }
import ./mounted
import ./moves
import ./report { Report }
import ./serial { Serial }
import ./status { is_settled }
import ./vehicle { Wheel }
import ./workshop

part proofs/closed_report
part proofs/closed_workshop_list

pub fn close(audit: Audit, date: time.Date, limits: Limits) -> Report? {
  // The limits go into the workshop list, and change nothing else about closing.
  spec judged = identify.identify(audit)
  claim if report_on(audit, judged, date) is some(report) {
    identical(result, some(Report {
      ..report,
      workshop_list: workshop.draw_up(audit, judged, limits),
    }))
  } else {
    result is none
  }

  verdicts = identify.identify(audit)
  report = try report_on(audit, verdicts, date)
  Report { ..report, workshop_list: workshop.draw_up(audit, verdicts, limits) }
}

// This is all of closing but the workshop list, and it's never given the limits.
fn report_on(audit: Audit, verdicts: Map<Wheel, Verdict>, date: time.Date) -> Report? {
  proved require identify.identify(audit) returns _
    and identical(verdicts, identify.identify(audit))

  // A tie, a recheck or an unconfirmed move stops the closing, and nothing else does.
  claim (result is not none)
    == every wheel, verdict in verdicts { is_settled(audit, wheel, verdict) }

  // Each tire that was found is recorded as it was found, whether it moved or stayed put.
  claim if result is some(report) {
    every wheel, _ in audit.findings {
      every serial: Serial {
        if ends_up_at(audit, serial, wheel) {
          is_recorded_as_found(report.fleet, audit, serial, wheel)
        }
      }
    }
  }

  // Any other is unaccounted for if its wheel was checked, and is otherwise left as it was, with
  // its last work.
  claim if result is some(report) {
    every serial, tire in audit.fleet.tires {
      is_found(audit, serial) or report.fleet.tires.get(serial) == left_over(audit, tire)
    }
  }

  // No tire is made up, and a checked wheel has a tire on record just if it had one in the yard.
  claim if result is some(report) {
    every serial, _ in report.fleet.tires {
      audit.fleet.tires.has(serial) or is_confirmed(audit, serial)
    }
  }

  claim if result is some(report) {
    every wheel, finding in audit.findings {
      (finding is :bare) == every _, tire in report.fleet.tires { tire.place != :fitted(wheel) }
    }
  }

  claim if result is some(report) { keeps_the_odometers(report.fleet, audit) }
  claim if result is some(report) { identical(report.fleet.vehicles, audit.fleet.vehicles) }
  claim if result is some(report) { report.fleet.remembers_the_tags_of(audit.fleet) }

  claim if result is some(report) {
    report.date == date
      and report.checked == audit.findings.size
      and identical(report.stories, moves.stories(audit, verdicts))
  }

  // No tire's record is lost.
  claim if result is some(report) {
    every serial, _ in audit.fleet.tires { report.fleet.tires.has(serial) }
  }

  // Work that came after the measurement is still on record, and is earlier work to the next audit.
  claim if result is some(report) {
    every serial, before in audit.fleet.tires {
      report.fleet.tires.get(serial) is some(after)
        and after.new_work.is_empty()
        and if before.new_work.last_where(it => it.timing is :after) is some(last) {
          after.work == last.work
        }
    }
  }

  // No audit adds tread to a record, other than by the work that followed its measurement. So no
  // run of them lets it grow beyond one measuring error.
  claim if result is some(report) {
    every serial, before in audit.fleet.tires {
      report.fleet.tires.get(serial) is some(after)
        and after.tread_before_reading()
          <= (before.work_after()?.tread else before.tread_before_reading())
    }
  }

  // A tire is recorded on a wheel only if it was before, or if the fitter confirmed it there.
  claim if result is some(report) {
    every serial, tire in report.fleet.tires {
      tire.place is not :fitted(_) or was_at(audit, serial, tire.wheel())
    }
  }

  var settled = audit
  for wheel, verdict in verdicts {
    invariant identical(settled.fleet, audit.fleet)
    invariant identical(settled.findings, audit.findings)
    invariant identical(settled.entered_odometers, audit.entered_odometers)
    invariant every at, serial in settled.confirmed { ends_up_at(audit, serial, at) }
    invariant every at, _ in audit.confirmed { settled.confirmed.has(at) }
    invariant every at, done in verdicts {
      _rest.has(at) or (is_settled(audit, at, done) and settled.confirmed.has(at))
    }

    if verdict is :confirmed(_) { continue }
    serial = try verdict.tire_in_place(audit.fleet, wheel)
    settled.confirm(wheel, :recorded(serial)) catch _ {
      prove false  // This line can't be reached, so a settled audit isn't refused by a panic.
      panic("a suggestion keeps the rules")
    }
  }

  Report {
    date,
    checked: audit.findings.size,
    stories: moves.stories(audit, verdicts),
    fleet: corrections.corrected(settled),
  }
}

// In an audit that can close, a tire that wasn't confirmed is the one on record at its wheel.
spec fn ends_up_at(audit: Audit, serial: Serial, wheel: Wheel) -> Bool {
  if audit.confirmed.get(wheel) is some(confirmed) { return confirmed == serial }
  audit.reading_at(wheel) is not none and audit.fleet.tires.get(serial)?.place == :fitted(wheel)
}

spec fn is_found(audit: Audit, serial: Serial) -> Bool {
  any wheel, _ in audit.findings { ends_up_at(audit, serial, wheel) }
}

spec fn was_at(audit: Audit, serial: Serial, wheel: Wheel?) -> Bool {
  wheel is some(at)
    and (audit.confirmed.get(at) == serial or audit.fleet.tires.get(serial)?.place == :fitted(at))
}
