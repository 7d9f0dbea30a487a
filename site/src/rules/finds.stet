// Where the open audit may have found a recorded tire. Until that's settled, the tire isn't
// proposed as a spare, marked as fitted at another wheel, or removed with its vehicle.
import ./audit { Audit }
import ./fleet { Fleet }
import ./identify { Verdict }
import ./serial { Pattern, Serial }
import ./tire { Tire }
import ./vehicle { Wheel }

// A recorded tire, and a wheel at which the audit may have found it.
pub data Find { serial: Serial, wheel: Wheel }

// The tire is confirmed, suggested, in a tie or read in full at this wheel. A whole serial that two
// tags keep counts for both, since it may be either. In `moves.accounts_for` it counts for neither.
pub spec fn may_be_at(audit: Audit, wheel: Wheel, verdict: Verdict, serial: Serial) -> Bool {
  verdict.identities().has(:recorded(serial))
    or (audit.reading_at(wheel) is some(reading)
      and audit.fleet.tires.get(serial) is some(tire)
      and audit.fleet.is_read_in_full(tire, reading.serial))
}

pub spec fn may_be_on_a_wheel(audit: Audit, verdicts: Map<Wheel, Verdict>, serial: Serial) -> Bool {
  any wheel, verdict in verdicts { may_be_at(audit, wheel, verdict, serial) }
}

// Lists where each of these tires may be, in the order of the verdicts and then of the tires.
pub fn locate(audit: Audit, verdicts: Map<Wheel, Verdict>, tires: [Tire]) -> List<Find> {
  proved require tires.all(tire => audit.fleet.tires.get(tire.serial) == tire)
  claim every find: Find {
    result.has(find)
      == (tires.any(tire => tire.serial == find.serial)
        and verdicts.get(find.wheel) is some(verdict)
        and may_be_at(audit, find.wheel, verdict, find.serial))
  }

  var finds = List<Find>()
  for wheel, verdict in verdicts {
    invariant every find: Find {
      finds.has(find)
        == (not _rest.has(find.wheel)
          and tires.any(tire => tire.serial == find.serial)
          and verdicts.get(find.wheel) is some(done)
          and may_be_at(audit, find.wheel, done, find.serial))
    }

    finds.extend(finds_at(audit, wheel, verdict, tires))
  }

  finds
}

fn finds_at(audit: Audit, wheel: Wheel, verdict: Verdict, tires: [Tire]) -> List<Find> {
  proved require tires.all(tire => audit.fleet.tires.get(tire.serial) == tire)
  claim every find: Find {
    result.has(find)
      == (find.wheel == wheel
        and tires.any(tire => tire.serial == find.serial)
        and may_be_at(audit, wheel, verdict, find.serial))
  }

  identities = verdict.identities()
  reading = audit.reading_at(wheel)
  tires
    .filter(
      tire => identities.has(:recorded(tire.serial))
        or (reading is some(it) and audit.fleet.is_read_in_full(tire, it.serial))
    )
    .map(tire => Find { serial: tire.serial, wheel })
}

// Keeps those of these tires that can't be on any wheel. The workshop list asks this of the whole
// store after every change, so it doesn't try each tire at each wheel, as `locate` does.
pub fn on_no_wheel(audit: Audit, verdicts: Map<Wheel, Verdict>, tires: [Tire]) -> List<Tire> {
  proved require tires.all(tire => audit.fleet.tires.get(tire.serial) == tire)
  claim every tire: Tire {
    result.has(tire) == (tires.has(tire) and not may_be_on_a_wheel(audit, verdicts, tire.serial))
  }

  named = serials_named(verdicts)
  read = serials_read(audit, verdicts)
  tires.filter(tire => not named.has(tire.serial) and not is_among(read, audit.fleet, tire))
}

fn serials_named(verdicts: Map<Wheel, Verdict>) -> Set<Serial> {
  claim every serial: Serial {
    result.has(serial) == any _, verdict in verdicts { verdict.identities().has(:recorded(serial)) }
  }

  var named = Set<Serial>()
  for _, verdict in verdicts {
    invariant every serial: Serial {
      named.has(serial) == any at, done in verdicts {
        not _rest.has(at) and done.identities().has(:recorded(serial))
      }
    }

    spec before = named
    identities = verdict.identities()
    for index, identity in identities {
      invariant every serial: Serial {
        named.has(serial) == (before.has(serial) or identities[..index].has(:recorded(serial)))
      }

      if identity is :recorded(serial) { named.add(serial) }
    }
  }

  named
}

fn serials_read(audit: Audit, verdicts: Map<Wheel, Verdict>) -> Set<Pattern> {
  claim every pattern: Pattern {
    result.has(pattern) == any wheel, _ in verdicts { audit.reading_at(wheel)?.serial == pattern }
  }

  var read = Set<Pattern>()
  for wheel, _ in verdicts {
    if audit.reading_at(wheel) is some(reading) { read.add(reading.serial) }
  }

  read
}

fn is_among(read: Set<Pattern>, fleet: Fleet, tire: Tire) -> Bool {
  read.has(tire.serial)
    or (tire.read_as is some(kept) and read.has(kept) and fleet.is_read_in_full(tire, kept))
}
