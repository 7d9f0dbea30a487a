// What the fitter is shown, so that he can judge an identity for himself.
import ./audit { Audit }
import ./moves { Move, Story }
import ./plausibility { Sighting }
import ./serial { Pattern }
import ./tire { Objection, Tire }

// Fewer characters than this agree with too many serials to be worth a mention.
const telling_characters = 3

pub data NearMiss { tire: Tire, objection: Objection }

// Lists the recorded tires that the rules allow at a wheel, from the most plausible.
pub fn candidates(audit: Audit, sighting: Sighting) -> List<Tire> {
  claim result.all(tire => sighting.can_be(tire))
  claim every _, tire in audit.fleet.tires { result.has(tire) == sighting.can_be(tire) }

  fitting = audit.fleet.tires.values().filter(tire => sighting.can_be(tire))
  fitting.sorted_by(tire => plausibility.doubt(audit, tire, sighting))
}

// Lists the tires that a fitter might expect to see offered, and why each isn't.
pub fn near_misses(audit: Audit, sighting: Sighting) -> List<NearMiss> {
  audit.fleet.tires.values().filter_map(tire => {
    is_here = tire.wheel() == sighting.wheel

    // If the serial is another's, then the size and the tread are beside the point.
    shared = if sighting.is_of_another(tire) {
      none
    } else {
      tire.characters_shared(sighting.reading.serial)
    }

    count = shared
      else return if is_here { NearMiss { tire, objection: :other_serial } } else { none }
    objection = try tire.objection(sighting.reading)
    is_telling = sighting.owner == tire.serial or count >= telling_characters
    if is_here or (is_telling and not is_placed(audit, tire)) {
      NearMiss { tire, objection }
    } else {
      none
    }
  })
}

// Whether what was found at the tire's own wheel could be it.
fn is_placed(audit: Audit, tire: Tire) -> Bool {
  tire.wheel() is some(wheel)
    and audit.reading_at(wheel) is some(reading)
    and audit.fleet.allows(tire, reading)
}

// A reading with no ? or * stands for a whole serial. If that isn't on record but is part of one
// that is, the fitter has probably left out a *.
pub fn looks_cut_short(audit: Audit, pattern: Pattern) -> Bool {
  serial.is_whole(pattern)
    and audit.fleet.owner_of(pattern) is none
    and audit.fleet.tires.any(
      (recorded, tire) => recorded.contains(pattern)
        or (tire.read_as is some(kept) and kept != pattern and kept.contains(pattern))
    )
}

// Beside a move, it goes without saying that the tire on record has another serial.
pub fn NearMiss.is_warning(self) -> Bool { @objection is not :other_serial }

// A slip in the reading may have hidden the tire that's really there, or may spoil its record.
fn has_warning(audit: Audit, move: Move) -> Bool {
  reading = audit.reading_at(move.to) else return false
  sighting = plausibility.sighting(audit, move.to, reading)
  looks_cut_short(audit, reading.serial)
    or near_misses(audit, sighting).any(miss => miss.is_warning())
    or (move.serial is some(named)
      and audit.fleet.tires.get(named) is some(tire)
      and plausibility.is_odd_wear(audit, tire, sighting))
}

// Lists the moves that "Confirm all moves" leaves for the fitter to look at.
pub fn left_for_a_look(audit: Audit, stories: [Story]) -> List<Move> {
  stories
    .filter(story => story.kind is :replacement)
    .flat_map(
      story => story.moves.filter(move => not move.is_confirmed and has_warning(audit, move))
    )
}
