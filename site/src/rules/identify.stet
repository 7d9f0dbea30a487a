// Works out which tire is on each wheel. The whole yard is weighed at once, since a tire that's
// needed to explain one wheel can't also explain another.
import ./accounts { Guess }
import ./assignment { Option }
import ./audit { Audit, Identity }
import ./fleet { Fleet }
import ./options {
  are_distinct, are_the_guesses, guess_of, free_tires, identity_of, open_sightings, rows_for,
}
import ./plausibility { Sighting, margin }
import ./pricing { is_plan, total }
import ./serial { Pattern, Serial }
import ./shortlist
import ./tire { Objection, Tire }
import ./vehicle { Wheel }

// Why a serial that was read in full can't be taken at its word.
pub type Conflict = read_twice(Wheel) | confirmed_at(Wheel) | ruled_out(Objection)

pub type Verdict =
  | confirmed(Identity)
  | suggested(Identity)
  | undecided(List<Identity>)
  | recheck(Conflict)

pub fn Verdict.identity(self) -> Identity? {
  claim every identity: Identity {
    (result == identity) == (self == :confirmed(identity) or self == :suggested(identity))
  }

  if self is :confirmed(identity) | :suggested(identity) { identity } else { none }
}

// The one identity that a verdict names, or those that it leaves the fitter to choose from.
pub fn Verdict.identities(self) -> List<Identity> {
  // The views draw this list, so nothing may drop out of a tie here either.
  claim every identity: Identity {
    result.has(identity) == (self == :confirmed(identity) or @leaves_room_for(identity))
  }

  match self {
    :confirmed(identity) | :suggested(identity) => [identity]
    :undecided(choices) => choices
    :recheck(_) => []
  }
}

// The tire that a verdict names, if the records have it at that very wheel.
pub fn Verdict.tire_in_place(self, fleet: Fleet, wheel: Wheel) -> Serial? {
  :recorded(serial) = try @identity() else return none
  if fleet.tires.get(serial)?.place == :fitted(wheel) { serial } else { none }
}

spec fn Verdict.offers(self, serial: Serial) -> Bool { @identities().has(:recorded(serial)) }

spec fn Verdict.leaves_room_for(self, identity: Identity) -> Bool {
  self == :suggested(identity) or (self is :undecided(choices) and choices.has(identity))
}

// Gives a verdict for each wheel on which a tire was found.
pub fn identify(audit: Audit) -> Map<Wheel, Verdict> {
  // Every tire that's suggested, or offered as a choice, fits what was read.
  claim every wheel, verdict in result {
    every serial: Serial {
      if verdict.offers(serial) { can_be(audit, wheel, serial) }
    }
  }

  claim names_no_tire_twice(result)

  // An identity is suggested only if every plausible account of the yard has it. Otherwise the
  // fitter gets all that those accounts have, unless he's to read the wheel again.
  spec open = open_sightings(audit)
  claim every account: List<Guess> {
    if accounts.is_plausible(account, audit, open) {
      every at, sighting in open {
        result.get(sighting.wheel) is some(verdict)
          and (verdict is :recheck(_) or verdict.leaves_room_for(account[at].identity))
      }
    }
  }

  // There's a verdict just where a tire was found, and only the fitter's word counts as confirmed.
  claim every wheel: Wheel { result.has(wheel) == (audit.reading_at(wheel) is not none) }
  claim every wheel, verdict in result {
    if audit.confirmed_identity(wheel) is some(identity) {
      verdict == :confirmed(identity)
    } else {
      verdict is not :confirmed(_) and (verdict is :recheck(_)) == is_contradicted(audit, wheel)
    }
  }

  sightings = open_sightings(audit)
  tires = free_tires(audit)
  rows = rows_for(audit, sightings, tires)
  weighed = weigh(rows, tires)
  prove every account: List<Guess> {
    if accounts.is_plausible(account, audit, sightings) {
      every row, verdict in weighed { verdict.leaves_room_for(account[row].identity) }
    }
  } by {
    plausible_accounts_are_plausible_plans(account, audit, sightings, tires, rows)
  }

  var verdicts = Map<Wheel, Verdict>()
  for wheel, _ in audit.confirmed {
    invariant every at, _ in audit.confirmed { _rest.has(at) or verdicts.has(at) }
    invariant every at, verdict in verdicts {
      verdict.identity() == audit.confirmed_identity(at) and verdict is :confirmed(_)
    }

    if audit.confirmed_identity(wheel) is some(identity) { verdicts[wheel] = :confirmed(identity) }
  }

  for row, sighting in sightings {
    invariant every at, _ in audit.confirmed { verdicts.has(at) }
    invariant every at, _ in verdicts { audit.reading_at(at) is not none }
    invariant every done in 0..row {
      verdicts.get(sightings[done].wheel) is some(verdict)
        and (verdict is :recheck(_) or identical(verdict, weighed[done]))
    }

    invariant names_no_tire_twice(verdicts)
    invariant every _, verdict in verdicts {
      every later in row..sightings.size { are_compatible(verdict, weighed[later]) }
    }

    verdicts[sighting.wheel] = if conflict(audit, sighting) is some(found) {
      :recheck(found)
    } else {
      weighed[row]
    }
  }

  verdicts
}

spec fn names_no_tire_twice(verdicts: Map<Wheel, Verdict>) -> Bool {
  every wheel, verdict in verdicts {
    every other_wheel, other in verdicts { wheel == other_wheel or are_compatible(verdict, other) }
  }
}

spec fn are_compatible(one: Verdict, other: Verdict) -> Bool {
  one.identity() is not some(:recorded(_)) or one.identity() != other.identity()
}

spec fn can_be(audit: Audit, wheel: Wheel, serial: Serial) -> Bool {
  audit.reading_at(wheel) is some(reading)
    and audit.fleet.tires.get(serial) is some(tire)
    and audit.fleet.allows(tire, reading)
}

// A whole serial was read here, and it can't be taken at its word.
spec fn is_contradicted(audit: Audit, wheel: Wheel) -> Bool {
  reading = audit.reading_at(wheel) else return false
  name = name_for(audit, reading.serial)
  reading.serial.bytes.all(serial.is_readable)
    and ((any other, finding in audit.findings {
      other != wheel and finding is :tire(rival) and name_for(audit, rival.serial) == name
    })
      or (any _, confirmed in audit.confirmed { confirmed == name })
      or (audit.fleet.tires.get(name) is some(tire) and not tire.fits(reading)))
}

// A whole serial that a tagged tire keeps stands for its tag.
spec fn name_for(audit: Audit, pattern: Pattern) -> Pattern {
  if audit.fleet.owner_of(pattern) is some(owner) { owner } else { pattern }
}

// A plan is plausible unless another beats it by more than the margin.
spec fn is_plausible(plan: [Option], rows: [List<Option>], columns: Int) -> Bool {
  is_plan(plan, rows, columns) and every other: List<Option> {
    if is_plan(other, rows, columns) { total(plan) <= total(other) + margin }
  }
}

fn weigh(rows: [List<Option>], tires: [Tire]) -> List<Verdict> {
  proved require are_distinct(tires)
  claim result.size == rows.size
  claim result.all(verdict => verdict is :suggested(_) | :undecided(_))

  claim every plan: List<Option> {
    if is_plausible(plan, rows, tires.size + rows.size) {
      every row, verdict in result { verdict.leaves_room_for(identity_of(plan[row], tires)) }
    }
  }

  claim every row, verdict in result {
    every serial: Serial {
      if verdict.offers(serial) {
        rows[row].any(option => identity_of(option, tires) == :recorded(serial))
      }
    }
  }

  claim every row, verdict in result {
    every other in 0..row { are_compatible(verdict, result[other]) }
  }

  outcome = shortlist.shortlists(rows, tires.size + rows.size, margin)
  List.filled_by(rows.size, row => judge(outcome.plan[row], outcome.shortlists[row], tires))
}

fn judge(pick: Option, shortlist: [Option], tires: [Tire]) -> Verdict {
  if shortlist.all(option => option == pick) { return :suggested(identity_of(pick, tires)) }
  :undecided(shortlist.sorted_by(option => option.cost).map(option => identity_of(option, tires)))
}

fn conflict(audit: Audit, sighting: Sighting) -> Conflict? {
  proved require audit.reading_at(sighting.wheel) == sighting.reading
  proved require audit.fleet.owner_of(sighting.reading.serial) == sighting.owner
  claim (result is not none) == is_contradicted(audit, sighting.wheel)

  serial = sighting.owner else try Serial.of(sighting.reading.serial)
  kept = audit.fleet.tires.get(serial)?.read_as
  for wheel, finding in audit.findings {
    :tire(other) = finding else continue
    is_same = other.serial == serial
      or (other.serial == kept and audit.fleet.owner_of(other.serial) == serial)
    if is_same and wheel != sighting.wheel { return :read_twice(wheel) }
  }

  if audit.wheel_confirmed_for(serial) is some(wheel) { return :confirmed_at(wheel) }
  :ruled_out(try (try audit.fleet.tires.get(serial)).objection(sighting.reading))
}

// Picks from each row the option that stands for the account's guess there.
spec fn plan_of(account: [Guess], rows: [List<Option>], tires: [Tire]) -> List<Option> {
  require account.size == rows.size

  range_list(0, rows.size)
    .map(
      row => rows[row].first_where(option => guess_of(option, tires) == account[row])
        else Option { column: 0, cost: 0 }
    )
}

// Accounts and plans pair off at the same cost, so what holds of the plans holds of the accounts.
proof fn plausible_accounts_are_plausible_plans(
  account: List<Guess>,
  audit: Audit,
  open: [Sighting],
  tires: [Tire],
  rows: [List<Option>],
) {
  require are_distinct(tires) and are_the_guesses(rows, audit, open, tires)
  require accounts.is_plausible(account, audit, open)

  spec plan = plan_of(account, rows, tires)
  claim is_plausible(plan, rows, tires.size + rows.size)
  claim every row in 0..rows.size { guess_of(plan[row], tires) == account[row] }

  prove every row in 0..rows.size {
    rows[row].has(plan[row]) and guess_of(plan[row], tires) == account[row]
  }

  prove is_plan(plan, rows, tires.size + rows.size)
  prove total(plan) == accounts.total_doubt(account)
  prove every other: List<Option> {
    if is_plan(other, rows, tires.size + rows.size) { total(plan) <= total(other) + margin }
  } by {
    spec rival = other.map(option => guess_of(option, tires))
    prove accounts.is_account(rival, audit, open)
    prove total(other) == accounts.total_doubt(rival)  // So the plan can't beat the account either.
  }
}
