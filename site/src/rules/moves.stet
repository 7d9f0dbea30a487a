// Turns identities into the stories that explain them, such as a rotation or a trailer swap.
import json { Json }
import ./audit { Audit, Identity }
import ./fleet { Fleet }
import ./identify { Verdict }
import ./serial { Serial }
import ./tire { Place, Tire }
import ./vehicle { Name, Wheel }

// An unrecorded tire comes from no place, and has no serial until it's confirmed.
pub data Move { key to: Wheel, from: Place?, serial: Serial?, is_confirmed: Bool }

pub table Kind | label: Str {
  rotation     | "Rotation"
  trailer_swap | "Trailer swap"
  truck_swap   | "Swap between trucks"
  transfer     | "Transfer"
  replacement  | "Replacement"
  recovery     | "Missing tire found"
}

pub data Story { kind: Kind, vehicles: List<Name>, moves: List<Move> }
pub Story is Json

pub fn Move.identity(self) -> Identity {
  if @from is not none and @serial is some(serial) { :recorded(serial) } else { :unrecorded }
}

pub fn Move.from_wheel(self) -> Wheel? {
  if @from is some(:fitted(wheel)) { wheel } else { none }
}

pub fn Story.is_confirmed(self) -> Bool { @moves.all(move => move.is_confirmed) }

pub fn Story.title(self) -> Text { "{@kind.label}: {@vehicles.join(" and ")}" }

// The move that a verdict implies. There's none if it's still open, or if the tire has stayed put.
pub fn move_to(audit: Audit, wheel: Wheel, verdict: Verdict) -> Move? {
  claim (result is none) == match verdict.identity() {
    none => true
    some(:unrecorded) => false
    some(:recorded(serial)) => audit.fleet.tires.get(serial)?.place == :fitted(wheel)
  }

  // Confirming the move confirms the verdict's own tire, at its own wheel.
  claim if result is some(move) {
    move.to == wheel
      and move.identity() == verdict.identity()
      and move.is_confirmed == (verdict is :confirmed(_))
      and if move.identity() is :recorded(serial) {
        move.from == audit.fleet.tires.get(serial)?.place
      }
  }

  if verdict.tire_in_place(audit.fleet, wheel) is not none { return none }
  is_confirmed = verdict is :confirmed(_)
  :recorded(serial) = try verdict.identity()
    else return Move { to: wheel, from: none, serial: audit.confirmed.get(wheel), is_confirmed }

  from = audit.fleet.tires.get(serial)?.place else panic("a verdict names tires that are on record")
  Move { to: wheel, from, serial, is_confirmed }
}

pub fn stories(audit: Audit, verdicts: Map<Wheel, Verdict>) -> List<Story> {
  // Every move is told, and nothing is told that the verdicts don't imply.
  claim every move: Move {
    is_told(move, result)
      == (audit.fleet.has_wheel(move.to)
        and verdicts.get(move.to) is some(verdict)
        and move_to(audit, move.to, verdict) == move)
  }

  var moves =
    audit.fleet.wheels().filter_map(wheel => move_to(audit, wheel, try verdicts.get(wheel)))
  var told = List<Story>()
  spec all = moves
  while not moves.is_empty() {
    invariant every move: Move { all.has(move) == (moves.has(move) or is_told(move, told)) }

    story = story_of(audit.fleet, take_chain(edit moves))
    if told.find_where(it => it.kind == story.kind and it.vehicles == story.vehicles) is some(at) {
      told[at].moves.extend(story.moves)
    } else {
      told.push(story)
    }
  }

  told
}

spec fn is_told(move: Move, told: [Story]) -> Bool { told.any(story => story.moves.has(move)) }

// Removes the first move, and all that are linked to it by one tire taking another's place.
fn take_chain(edit moves: List<Move>) -> List<Move> {
  claim is_permutation(result + moves, old moves)

  var chain: List<Move> = [moves.remove(0)]
  while moves.find_where(move => move.from_wheel() == chain[chain.size - 1].to) is some(at) {
    chain.push(moves.remove(at))
  }

  while moves.find_where(move => move.to == chain[0].from_wheel()) is some(at) {
    chain.insert(0, moves.remove(at))
  }

  chain
}

fn story_of(fleet: Fleet, chain: [Move]) -> Story {
  vehicles = fleet.vehicles.values().filter(vehicle => {
    chain.any(move => move.to.vehicle == vehicle.name or move.from_wheel()?.vehicle == vehicle.name)
  })

  kind: Kind = match chain[0].from {
    none | some(:in_store) => :replacement
    some(:missing(_)) => :recovery
    some(:fitted(_)) if vehicles.size == 1 => :rotation
    some(:fitted(start)) if start != chain[chain.size - 1].to => :transfer
    some(:fitted(_)) if vehicles.any(vehicle => vehicle.is_trailer()) => :trailer_swap
    some(:fitted(_)) => :truck_swap
  }

  Story { kind, vehicles: vehicles.map(vehicle => vehicle.name), moves: chain }
}

// Lists the tires that aren't where they should be, and that no reading is thought to be of.
pub fn unaccounted(audit: Audit, verdicts: Map<Wheel, Verdict>) -> List<Tire> {
  claim result.all(tire => audit.fleet.tires.get(tire.serial) == tire)
  claim result.all_distinct(tire => tire.serial)
  claim every serial, tire in audit.fleet.tires {
    is_absent =
      tire.place is :missing(_) or (tire.place is :fitted(wheel) and audit.findings.has(wheel))
    result.has(tire) == (is_absent and not is_accounted_for(audit, verdicts, serial))
  }

  accounted = serials_accounted_for(audit, verdicts)
  audit.fleet.tires.values()
    .filter(tire => is_sought(audit, tire) and not accounted.has(tire.serial))
}

pub spec fn is_accounted_for(audit: Audit, verdicts: Map<Wheel, Verdict>, serial: Serial) -> Bool {
  any wheel, verdict in verdicts { accounts_for(audit, wheel, verdict, serial) }
}

// The tire is named or offered at this wheel, or was read in full there and needs a recheck. This
// is narrower than `finds.may_be_at`: a whole serial that two tags keep accounts for neither, since
// at least one of them is still missing.
spec fn accounts_for(audit: Audit, wheel: Wheel, verdict: Verdict, serial: Serial) -> Bool {
  match verdict {
    :confirmed(identity) | :suggested(identity) => identity == :recorded(serial)
    :undecided(choices) => choices.has(:recorded(serial))
    :recheck(_) =>
      audit.reading_at(wheel) is some(reading) and audit.fleet.owner_of(reading.serial) == serial
  }
}

fn serials_accounted_for(audit: Audit, verdicts: Map<Wheel, Verdict>) -> Set<Text> {
  claim every serial: Serial {
    result.has(serial) == is_accounted_for(audit, verdicts, serial)
  }

  var accounted = Set<Text>()
  for wheel, verdict in verdicts {
    invariant every serial: Serial {
      accounted.has(serial)
        == any at, done in verdicts { not _rest.has(at) and accounts_for(audit, at, done, serial) }
    }

    spec before = accounted
    identities = verdict.identities()
    for index, identity in identities {
      invariant every serial: Serial {
        accounted.has(serial) == (before.has(serial) or identities[..index].has(:recorded(serial)))
      }

      if identity is :recorded(serial) { accounted.add(serial) }
    }

    if verdict is :recheck(_)
        and audit.reading_at(wheel) is some(reading)
        and audit.fleet.owner_of(reading.serial) is some(owner) {
      accounted.add(owner)
    }

    prove every serial: Serial {
      accounted.has(serial) == (before.has(serial) or accounts_for(audit, wheel, verdict, serial))
    }
  }

  accounted
}

// An audit can't miss a tire that's in the store, or on a wheel that nobody has looked at.
fn is_sought(audit: Audit, tire: Tire) -> Bool {
  match tire.place {
    :fitted(wheel) => audit.findings.has(wheel)
    :in_store => false
    :missing(_) => true
  }
}
