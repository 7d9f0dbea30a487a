// Works out which tire is on each wheel. The whole yard is weighed at once, since a tire that's
// needed to explain one wheel can't also explain another.
import ./assignment { Option }
import ./audit { Audit, Identity }
import ./options { are_distinct, free_tires, identity_of, open_sightings, rows_for }
import ./plausibility { Sighting, margin }
import ./pricing { is_plan, total }
import ./serial { Serial }
import ./shortlist
import ./tire { Objection, Tire }
import ./vehicle { Wheel }

// Why a serial that was read in full can't be taken at its word.
pub type Conflict = read_twice(Wheel) | confirmed_at(Wheel) | ruled_out(Objection)

pub type Verdict =
  | confirmed(Identity)
  | suggested(Identity)
  | undecided(List<Identity>)
  | recheck(Conflict)

pub fn Verdict.identity(self) -> Identity? {
  if self is :confirmed(identity) | :suggested(identity) { identity } else { none }
}

// The one identity that a verdict names, or those that it leaves the fitter to choose from.
pub fn Verdict.identities(self) -> List<Identity> {
  match self {
    :confirmed(identity) | :suggested(identity) => [identity]
    :undecided(choices) => choices
    :recheck(_) => []
  }
}

spec fn Verdict.offers(self, serial: Serial) -> Bool { @identities().has(:recorded(serial)) }

// Gives a verdict for each wheel on which a tire was found.
pub fn identify(audit: Audit) -> Map<Wheel, Verdict> {
  // Every tire that's suggested, or offered as a choice, fits what was read.
  claim every wheel, verdict in result {
    every serial: Serial {
      if verdict.offers(serial) { can_be(audit, wheel, serial) }
    }
  }

  claim names_no_tire_twice(result)
  claim every wheel, finding in audit.findings { finding is :bare or result.has(wheel) }

  sightings = open_sightings(audit)
  tires = free_tires(audit)
  weighed = weigh(rows_for(audit, sightings, tires), tires)
  var verdicts = Map<Wheel, Verdict>()
  for wheel, _ in audit.confirmed {
    invariant every at, _ in audit.confirmed { _rest.has(at) or verdicts.has(at) }
    invariant every at, verdict in verdicts {
      verdict.identity() == audit.confirmed_identity(at) and verdict is :confirmed(_)
    }

    if audit.confirmed_identity(wheel) is some(identity) { verdicts[wheel] = :confirmed(identity) }
  }

  for row, sighting in sightings {
    invariant every at, _ in audit.confirmed { verdicts.has(at) }
    invariant every done in 0..row { verdicts.has(sightings[done].wheel) }
    invariant names_no_tire_twice(verdicts)
    invariant every _, verdict in verdicts {
      every later in row..sightings.size { are_compatible(verdict, weighed[later]) }
    }

    verdicts[sighting.wheel] = if conflict(audit, sighting) is some(found) {
      :recheck(found)
    } else {
      weighed[row]
    }
  }

  verdicts
}

spec fn names_no_tire_twice(verdicts: Map<Wheel, Verdict>) -> Bool {
  every wheel, verdict in verdicts {
    every other_wheel, other in verdicts { wheel == other_wheel or are_compatible(verdict, other) }
  }
}

spec fn are_compatible(one: Verdict, other: Verdict) -> Bool {
  one.identity() is not some(:recorded(_)) or one.identity() != other.identity()
}

spec fn can_be(audit: Audit, wheel: Wheel, serial: Serial) -> Bool {
  audit.reading_at(wheel) is some(reading)
    and audit.fleet.tires.get(serial) is some(tire)
    and tire.fits(reading)
}

// An account of the yard is plausible unless another beats it by more than the margin.
spec fn is_plausible(plan: [Option], rows: [List<Option>], columns: Int) -> Bool {
  is_plan(plan, rows, columns) and every other: List<Option> {
    if is_plan(other, rows, columns) { total(plan) <= total(other) + margin }
  }
}

fn weigh(rows: [List<Option>], tires: [Tire]) -> List<Verdict> {
  proved require are_distinct(tires)
  claim result.size == rows.size

  // An identity is suggested only if every plausible account of the yard has it. Otherwise the
  // fitter gets all that those accounts have.
  claim every plan: List<Option> {
    if is_plausible(plan, rows, tires.size + rows.size) {
      every row, verdict in result {
        identity = identity_of(plan[row], tires)
        verdict == :suggested(identity)
          or (verdict is :undecided(choices) and choices.has(identity))
      }
    }
  }

  claim every row, verdict in result {
    every serial: Serial {
      if verdict.offers(serial) {
        rows[row].any(option => identity_of(option, tires) == :recorded(serial))
      }
    }
  }

  claim every row, verdict in result {
    every other in 0..row { are_compatible(verdict, result[other]) }
  }

  outcome = shortlist.shortlists(rows, tires.size + rows.size, margin)
  List.filled_by(rows.size, row => judge(outcome.plan[row], outcome.shortlists[row], tires))
}

fn judge(pick: Option, shortlist: [Option], tires: [Tire]) -> Verdict {
  if shortlist.all(option => option == pick) { return :suggested(identity_of(pick, tires)) }
  :undecided(shortlist.sorted_by(option => option.cost).map(option => identity_of(option, tires)))
}

fn conflict(audit: Audit, sighting: Sighting) -> Conflict? {
  serial = try Serial.of(sighting.reading.serial)
  for wheel, finding in audit.findings {
    if finding is :tire(other) and other.serial == serial and wheel != sighting.wheel {
      return :read_twice(wheel)
    }
  }

  if audit.wheel_confirmed_for(serial) is some(wheel) { return :confirmed_at(wheel) }
  :ruled_out(try (try audit.fleet.tires.get(serial)).objection(sighting.reading))
}
