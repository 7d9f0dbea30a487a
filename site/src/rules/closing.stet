// Closes an audit, which gives the corrected records and a report.
import json { Json }
import time
import ./audit { Audit }
import ./fleet { Fleet }
import ./identify { Verdict }
import ./moves { Story }
import ./serial { Serial }
import ./tire { Reading, Tire }
import ./vehicle { Wheel }

// `fleet` has the records as the audit left them.
pub data Report { date: time.Date, checked: Size, stories: List<Story>, fleet: Fleet }
pub Report is Json

// Where a wheel stands in the audit.
pub table Status | label: Str    | holds_up_closing: Bool {
  unchecked      | "Not checked" | false
  in_place       | "In place"    | false
  bare           | "No tire"     | false
  moved          | "To confirm"  | true
  confirmed      | "Confirmed"   | false
  undecided      | "Your call"   | true
  recheck        | "Recheck"     | true
}

pub fn status(audit: Audit, wheel: Wheel, verdict: Verdict?) -> Status {
  known = verdict else return if audit.findings.has(wheel) { :bare } else { :unchecked }
  match known {
    :undecided(_) => :undecided
    :recheck(_) => :recheck
    _ if moves.move_to(audit, wheel, known) is none => :in_place
    :confirmed(_) => :confirmed
    :suggested(_) => :moved
  }
}

// It's none while any move is unconfirmed, or any identity is open.
pub fn close(audit: Audit, date: time.Date) -> Report? {
  // No tire's record is lost.
  claim if result is some(report) {
    every serial, _ in audit.fleet.tires { report.fleet.tires.has(serial) }
  }

  // A tire is recorded on a wheel only if it was before, or if the fitter confirmed it there.
  claim if result is some(report) {
    every serial, tire in report.fleet.tires {
      tire.place is not :fitted(_) or was_at(audit, serial, tire.wheel())
    }
  }

  verdicts = identify.identify(audit)
  var settled = audit
  for wheel, verdict in verdicts {
    invariant identical(settled.fleet, audit.fleet)
    invariant every at, serial in settled.confirmed { was_at(audit, serial, at) }

    if verdict is :confirmed(_) { continue }
    :suggested(:recorded(serial)) = verdict else return none
    if audit.fleet.tires.get(serial)?.place != :fitted(wheel) { return none }
    settled.confirm(wheel, :recorded(serial)) catch _ { panic("a suggestion keeps the rules") }
  }

  Report {
    date,
    checked: audit.findings.size,
    stories: moves.stories(audit, verdicts),
    fleet: corrected(settled),
  }
}

spec fn was_at(audit: Audit, serial: Serial, wheel: Wheel?) -> Bool {
  wheel is some(at)
    and (audit.confirmed.get(at) == serial or audit.fleet.tires.get(serial)?.place == :fitted(at))
}

fn corrected(audit: Audit) -> Fleet {
  // A tire that was identified is recorded where it was found, with the tread that was measured.
  claim every wheel, serial in audit.confirmed {
    result.tires.get(serial) is some(tire)
      and tire.place == :fitted(wheel)
      and tire.tread == audit.reading_at(wheel)?.tread
  }

  // Any other is unaccounted for if its wheel was checked, and is otherwise left as it was.
  claim every serial, tire in audit.fleet.tires {
    is_identified(audit, serial) or result.tires.get(serial) == left_over(audit, tire)
  }

  claim every serial, _ in result.tires {
    audit.fleet.tires.has(serial) or is_identified(audit, serial)
  }

  var fleet = audit.fleet
  fleet.vacate(Set.of(audit.findings.keys()))
  for wheel, serial in audit.confirmed {
    reading = audit.reading_at(wheel) else panic("a confirmed wheel has a reading")
    fleet.save_tire(as_found(audit, wheel, serial, reading), replacing: serial) catch _ {
      panic("every checked wheel has been vacated")
    }
  }

  fleet
}

spec fn is_identified(audit: Audit, serial: Serial) -> Bool {
  any _, other in audit.confirmed { other == serial }
}

spec fn left_over(audit: Audit, tire: Tire) -> Tire {
  if tire.place is :fitted(wheel) and audit.findings.has(wheel) {
    Tire { ..tire, place: :missing(wheel) }
  } else {
    tire
  }
}

// The new measurement takes in any recorded work, which can't explain growth a second time.
fn as_found(audit: Audit, wheel: Wheel, serial: Serial, reading: Reading) -> Tire {
  note = audit.fleet.tires.get(serial)?.note
    else if reading.serial == serial { "" } else { "Serial read as {reading.serial}" }

  Tire {
    serial,
    size: reading.size,
    place: :fitted(wheel),
    tread: reading.tread,
    odometer: audit.odometers.get(wheel.vehicle),
    work: none,
    note,
  }
}

pub fn Report.unaccounted(self) -> List<Tire> {
  @fleet.tires.values().filter(tire => tire.place is :missing(_))
}
