// Closes an audit, which gives the corrected records and a report.
import json { Json }
import time
import ./audit { Audit }
import ./fleet { Fleet }
import ./identify { Verdict }
import ./limits { Limits }
import ./moves { Story }
import ./serial { Pattern, Serial, agrees, is_tag, readable_count }
import ./status { is_settled }
import ./tire { Reading, Tire }
import ./vehicle { Wheel }
import ./workshop { WorkshopList }
import ./mounted

pub data Report {
  date: time.Date,
  checked: Size,
  stories: List<Story>,
  fleet: Fleet,                         // These are the records as the audit left them.
  workshop_list: WorkshopList? = none,  // Older versions didn't make one.
}

pub Report is Json

pub fn close(audit: Audit, date: time.Date, limits: Limits) -> Report? {
  // The limits go into the workshop list, and change nothing else about closing.
  spec judged = identify.identify(audit)
  claim if report_on(audit, judged, date) is some(report) {
    identical(result, some(Report {
      ..report,
      workshop_list: workshop.draw_up(audit, judged, limits),
    }))
  } else {
    result is none
  }

  verdicts = identify.identify(audit)
  report = try report_on(audit, verdicts, date)
  Report { ..report, workshop_list: workshop.draw_up(audit, verdicts, limits) }
}

// This is all of closing but the workshop list, and it's never given the limits.
fn report_on(audit: Audit, verdicts: Map<Wheel, Verdict>, date: time.Date) -> Report? {
  proved require identify.identify(audit) returns _
    and identical(verdicts, identify.identify(audit))

  // A tie, a recheck or an unconfirmed move stops the closing, and nothing else does.
  claim (result is not none)
    == every wheel, verdict in verdicts { is_settled(audit, wheel, verdict) }

  // Each tire that was found is recorded as it was found, whether it moved or stayed put.
  claim if result is some(report) {
    every wheel, _ in audit.findings {
      every serial: Serial {
        if ends_up_at(audit, serial, wheel) {
          is_recorded_as_found(report.fleet, audit, serial, wheel)
        }
      }
    }
  }

  // Any other is unaccounted for if its wheel was checked, and is otherwise left as it was, with
  // its last work.
  claim if result is some(report) {
    every serial, tire in audit.fleet.tires {
      is_found(audit, serial) or report.fleet.tires.get(serial) == left_over(audit, tire)
    }
  }

  // No tire is made up, and a checked wheel has a tire on record just if it had one in the yard.
  claim if result is some(report) {
    every serial, _ in report.fleet.tires {
      audit.fleet.tires.has(serial) or is_identified(audit, serial)
    }
  }

  claim if result is some(report) {
    every wheel, finding in audit.findings {
      (finding is :bare) == every _, tire in report.fleet.tires { tire.place != :fitted(wheel) }
    }
  }

  claim if result is some(report) { keeps_the_odometers(report.fleet, audit) }
  claim if result is some(report) { identical(report.fleet.vehicles, audit.fleet.vehicles) }
  claim if result is some(report) { report.fleet.remembers_the_tags_of(audit.fleet) }

  claim if result is some(report) {
    report.date == date
      and report.checked == audit.findings.size
      and identical(report.stories, moves.stories(audit, verdicts))
  }

  // No tire's record is lost.
  claim if result is some(report) {
    every serial, _ in audit.fleet.tires { report.fleet.tires.has(serial) }
  }

  // Work that came after the measurement is still on record, and is earlier work to the next audit.
  claim if result is some(report) {
    every serial, before in audit.fleet.tires {
      report.fleet.tires.get(serial) is some(after)
        and after.new_work.is_empty()
        and if before.new_work.last_where(it => it.timing is :after) is some(last) {
          after.work == last.work
        }
    }
  }

  // No audit adds tread to a record, other than by the work that followed its measurement. So no
  // run of them lets it grow beyond one measuring error.
  claim if result is some(report) {
    every serial, before in audit.fleet.tires {
      report.fleet.tires.get(serial) is some(after)
        and after.tread_before_reading()
          <= (before.work_after()?.tread else before.tread_before_reading())
    }
  }

  // A tire is recorded on a wheel only if it was before, or if the fitter confirmed it there.
  claim if result is some(report) {
    every serial, tire in report.fleet.tires {
      tire.place is not :fitted(_) or was_at(audit, serial, tire.wheel())
    }
  }

  var settled = audit
  for wheel, verdict in verdicts {
    invariant identical(settled.fleet, audit.fleet)
    invariant identical(settled.findings, audit.findings)
    invariant identical(settled.entered_odometers, audit.entered_odometers)
    invariant every at, serial in settled.confirmed { ends_up_at(audit, serial, at) }
    invariant every at, _ in audit.confirmed { settled.confirmed.has(at) }
    invariant every at, done in verdicts {
      _rest.has(at) or (is_settled(audit, at, done) and settled.confirmed.has(at))
    }

    if verdict is :confirmed(_) { continue }
    serial = try verdict.tire_in_place(audit.fleet, wheel)
    settled.confirm(wheel, :recorded(serial)) catch _ {
      prove false  // This line can't be reached, so a settled audit isn't refused by a panic.
      panic("a suggestion keeps the rules")
    }
  }

  Report {
    date,
    checked: audit.findings.size,
    stories: moves.stories(audit, verdicts),
    fleet: corrected(settled),
  }
}

// In an audit that can close, a tire that wasn't confirmed is the one on record at its wheel.
spec fn ends_up_at(audit: Audit, serial: Serial, wheel: Wheel) -> Bool {
  if audit.confirmed.get(wheel) is some(confirmed) { return confirmed == serial }
  audit.reading_at(wheel) is not none and audit.fleet.tires.get(serial)?.place == :fitted(wheel)
}

spec fn is_found(audit: Audit, serial: Serial) -> Bool {
  any wheel, _ in audit.findings { ends_up_at(audit, serial, wheel) }
}

// The next audit starts from today's tread and odometer, with any earlier work used up.
spec fn is_recorded_as_found(fleet: Fleet, audit: Audit, serial: Serial, wheel: Wheel) -> Bool {
  fleet.tires.get(serial) is some(tire)
    and audit.reading_at(wheel) is some(reading)
    and tire.place == :fitted(wheel)
    and tire.size == reading.size
    and tire.odometer == audit.entered_odometers.get(wheel.vehicle)
    and tire.work == audit.fleet.tires.get(serial)?.work_after()
    and tire.new_work.is_empty()
    and not tire.needs_measuring
    and if audit.fleet.tires.get(serial) is some(before) {
      tire.tread == min(reading.tread, before.tread_before_reading())
        and tire.note == before.note
        and keeps_the_better_reading(before, tire, reading.serial)
    } else {
      tire.tread == reading.tread
        and if is_tag(serial) and reading.serial != serial { tire.read_as == reading.serial }
    }
}

// The earlier reading stays unless the new one has more characters, and isn't a reading of the tag.
spec fn keeps_the_better_reading(before: Tire, after: Tire, pattern: Pattern) -> Bool {
  if agrees(pattern, before.serial) { return after.read_as == before.read_as }
  before.read_as is some(kept)
    and after.read_as
      == if readable_count(kept) >= readable_count(pattern) { kept } else { pattern }
}

// Each vehicle has the odometer that was entered, or else its reading as it was.
spec fn keeps_the_odometers(fleet: Fleet, audit: Audit) -> Bool {
  every name, _ in audit.fleet.vehicles {
    fleet.kept_odometers.get(name)
      == (audit.entered_odometers.get(name) else audit.fleet.last_odometer(name))
  }
}

spec fn was_at(audit: Audit, serial: Serial, wheel: Wheel?) -> Bool {
  wheel is some(at)
    and (audit.confirmed.get(at) == serial or audit.fleet.tires.get(serial)?.place == :fitted(at))
}

fn corrected(audit: Audit) -> Fleet {
  claim identical(result.vehicles, audit.fleet.vehicles)
  claim result.remembers_the_tags_of(audit.fleet)
  claim keeps_the_odometers(result, audit)
  claim every wheel, serial in audit.confirmed {
    is_recorded_as_found(result, audit, serial, wheel)
  }

  claim every serial, tire in audit.fleet.tires {
    is_identified(audit, serial) or result.tires.get(serial) == left_over(audit, tire)
  }

  claim every serial, _ in result.tires {
    audit.fleet.tires.has(serial) or is_identified(audit, serial)
  }

  var fleet = audit.fleet
  fleet.keep_odometers(audit.entered_odometers)
  fleet.file_work()
  fleet.vacate(Set.of(audit.findings.keys()))
  for wheel, serial in audit.confirmed {
    invariant identical(fleet.vehicles, audit.fleet.vehicles)
    invariant fleet.remembers_the_tags_of(audit.fleet)
    invariant keeps_the_odometers(fleet, audit)

    // The prover can do without this, but only after a long search.
    invariant every at, done in audit.confirmed {
      _rest.has(at) or is_recorded_as_found(fleet, audit, done, at)
    }

    invariant every held, tire in fleet.tires {
      if tire.place is :fitted(at) and audit.findings.has(at) { audit.confirmed.get(at) == held }
    }

    reading = audit.reading_at(wheel) else panic("a confirmed wheel has a reading")
    before = copy fleet.tires.get(serial)
    fleet.save_tire(as_found(audit, wheel, serial, reading), replacing: before) catch _ {
      prove false  // This line can't be reached, so no correction is refused.
      panic("every checked wheel has been vacated")
    }
  }

  fleet
}

spec fn is_identified(audit: Audit, serial: Serial) -> Bool {
  any _, other in audit.confirmed { other == serial }
}

spec fn left_over(audit: Audit, tire: Tire) -> Tire {
  if tire.place is :fitted(wheel) and audit.findings.has(wheel) {
    Tire { ..tire.with_work_filed(), place: :missing(wheel) }
  } else {
    tire.with_work_filed()
  }
}

// The new measurement takes in any earlier work, which can't explain growth a second time.
pub fn as_found(audit: Audit, wheel: Wheel, serial: Serial, reading: Reading) -> Tire {
  before: read Tire? = audit.fleet.tires.get(serial)
  Tire {
    serial,
    read_as: reading_to_keep(before, serial, reading.serial),
    size: reading.size,
    place: :fitted(wheel),
    // Tread that seems to have grown is measuring error, which mustn't add up over audits.
    tread: min(reading.tread, before?.tread_before_reading() else reading.tread),
    odometer: audit.entered_odometers.get(wheel.vehicle),
    work: before?.work_after(),
    new_work: [],
    needs_measuring: false,
    note: before?.note else "",
  }
}

fn reading_to_keep(before: read Tire?, serial: Serial, pattern: Pattern) -> Pattern? {
  tire = before else return if is_tag(serial) and pattern != serial { pattern } else { none }
  kept = try tire.read_as
  is_better = not agrees(pattern, serial) and readable_count(pattern) > readable_count(kept)
  if is_better { pattern } else { kept }
}

// Lists the tires that are recorded at a wheel which nobody checked, and were confirmed at another.
// Closing takes each off its old wheel, since it can't be at both.
pub fn taken_from_unchecked(audit: Audit) -> List<Tire> {
  claim result.all(tire => audit.fleet.tires.get(tire.serial) == tire)
  claim result.all_distinct(tire => tire.serial)
  claim every serial, tire in audit.fleet.tires {
    result.has(tire)
      == (tire.place is :fitted(wheel)
        and not audit.findings.has(wheel)
        and is_identified(audit, serial))
  }

  audit.fleet.tires.values().filter(tire => {
    tire.wheel() is some(wheel)
      and not audit.findings.has(wheel)
      and audit.wheel_confirmed_for(tire.serial) is not none
  })
}

pub fn Report.unaccounted(self) -> List<Tire> {
  claim result.all(tire => @fleet.tires.get(tire.serial) == tire)
  claim result.all_distinct(tire => tire.serial)
  claim every _, tire in @fleet.tires { result.has(tire) == (tire.place is :missing(_)) }

  @fleet.tires.values().filter(tire => tire.place is :missing(_))
}

// The report lists a tire just if it wasn't found, and had been missing or was on a checked wheel.
// That's the list that the fitter was shown before he closed.
pub proof fn the_report_lists_what_was_not_found(audit: Audit, date: time.Date, limits: Limits) {
  claim if close(audit, date, limits) returns some(report) {
    every serial, tire in audit.fleet.tires {
      is_absent =
        tire.place is :missing(_) or (tire.place is :fitted(wheel) and audit.findings.has(wheel))
      report.unaccounted().any(lost => lost.serial == serial)
        == (is_absent and not is_found(audit, serial))
    }
  }

  claim if identify.identify(audit) returns verdicts
      and close(audit, date, limits) returns some(report) {
    every serial: Serial {
      report.unaccounted().any(lost => lost.serial == serial)
        == moves.unaccounted(audit, verdicts).any(lost => lost.serial == serial)
    }
  }

  if identify.identify(audit) returns verdicts and close(audit, date, limits) returns some(report) {
    prove every wheel, verdict in verdicts {
      every serial, _ in audit.fleet.tires {
        ends_up_at(audit, serial, wheel) == (verdict.identity() == :recorded(serial))
      }
    }

    // The prover can do without this, but only after a long search.
    prove every wheel, _ in audit.findings {
      every serial, _ in audit.fleet.tires {
        if ends_up_at(audit, serial, wheel) {
          verdicts.get(wheel) is some(verdict) and verdict.identity() == :recorded(serial)
        }
      }
    }

    prove every serial, _ in audit.fleet.tires {
      is_found(audit, serial) == moves.is_accounted_for(audit, verdicts, serial)
    }

    // A tire that's new to the records was confirmed at a wheel, so it isn't missing.
    prove every wheel, serial in audit.confirmed {
      ends_up_at(audit, serial, wheel) and report.fleet.tires.get(serial)?.place == :fitted(wheel)
    }

    prove every serial, tire in report.fleet.tires {
      tire.place is not :missing(_) or audit.fleet.tires.has(serial)
    }
  }
}

// This is what the page promises before it closes with wheels unchecked. Such a wheel keeps its
// record, unless its tire is one that the fitter was warned of, and then it's left empty.
pub proof fn unchecked_wheels_stay_as_promised(
  audit: Audit,
  date: time.Date,
  limits: Limits,
  wheel: Wheel,
) {
  require not audit.findings.has(wheel)
  claim if close(audit, date, limits) returns some(report) {
    if audit.fleet.tire_at(wheel) is some(tire) and not taken_from_unchecked(audit).has(tire) {
      report.fleet.tire_at(wheel) == tire.with_work_filed()
    } else {
      report.fleet.tire_at(wheel) is none
    }
  }

  if close(audit, date, limits) returns some(report) {
    // Nothing arrives at the wheel, and its tire is found just if it was confirmed somewhere.
    prove every serial, tire in report.fleet.tires {
      if tire.place == :fitted(wheel) { audit.fleet.tires.get(serial)?.place == :fitted(wheel) }
    }

    prove every serial, tire in audit.fleet.tires {
      if tire.place == :fitted(wheel) { is_found(audit, serial) == is_identified(audit, serial) }
    }

    prove every serial, tire in audit.fleet.tires {
      if tire.place == :fitted(wheel) {
        if is_identified(audit, serial) {
          report.fleet.tires.get(serial)?.place != :fitted(wheel)
        } else {
          report.fleet.tires.get(serial) == tire.with_work_filed()
        }
      }
    }
  }
}

// A wheel that was read is listed by the depth that its record has once the audit is closed.
pub proof fn the_list_agrees_with_the_records(
  audit: Audit,
  date: time.Date,
  limits: Limits,
  wheel: Wheel,
) {
  require audit.reading_at(wheel) is not none
  claim if identify.identify(audit) returns verdicts
      and close(audit, date, limits) returns some(report) {
    report.fleet.tire_at(wheel) is some(tire)
      and mounted.depth_at(audit, verdicts, wheel) == tire.tread_before_reading().units
  }

  if identify.identify(audit) returns verdicts and close(audit, date, limits) returns some(report) {
    if verdicts.get(wheel) is some(verdict) {
      prove is_settled(audit, wheel, verdict)
      if (audit.confirmed.get(wheel) else audit.fleet.tire_at(wheel)?.serial) is some(serial) {
        prove ends_up_at(audit, serial, wheel)
        prove is_recorded_as_found(report.fleet, audit, serial, wheel)
        prove report.fleet.tire_at(wheel) == report.fleet.tires.get(serial)
      }
    }
  }
}

// The next audit starts with every wheel on "Change now" that was there before closing.
pub proof fn closing_takes_no_wheel_off_change_now(
  audit: Audit,
  date: time.Date,
  limits: Limits,
  wheel: Wheel,
) {
  claim if close(audit, date, limits) returns some(report)
      and report.workshop_list is some(before)
      and identify.identify(Audit(report.fleet)) returns verdicts
      and workshop.draw_up(Audit(report.fleet), verdicts, limits) returns after {
    if before.now.any(change => change.tire.wheel == wheel) {
      after.now.any(change => change.tire.wheel == wheel)
    }
  }

  closing_adds_no_depth(audit, date, limits, wheel)
}

proof fn closing_adds_no_depth(audit: Audit, date: time.Date, limits: Limits, wheel: Wheel) {
  claim if identify.identify(audit) returns verdicts
      and close(audit, date, limits) returns some(report)
      and mounted.depth_at(audit, verdicts, wheel) is some(before) {
    every later: Map<Wheel, Verdict> {
      mounted.depth_at(Audit(report.fleet), later, wheel) is some(after) and after <= before
    }
  }

  if audit.reading_at(wheel) is not none {
    the_list_agrees_with_the_records(audit, date, limits, wheel)
  } else if not audit.findings.has(wheel) {
    unchecked_wheels_stay_as_promised(audit, date, limits, wheel)
  }
}
