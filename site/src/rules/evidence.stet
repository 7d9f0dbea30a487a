// What the fitter is shown, so that he can judge an identity for himself.
import ./audit { Audit }
import ./plausibility { Sighting }
import ./serial { Pattern }
import ./tire { Objection, Tire }

// Fewer characters than this agree with too many serials to be worth a mention.
const telling_characters = 3

pub data NearMiss { tire: Tire, objection: Objection }

// Lists the recorded tires that the rules allow at a wheel, from the most plausible.
pub fn candidates(audit: Audit, sighting: Sighting) -> List<Tire> {
  claim result.all(tire => sighting.can_be(tire))
  claim every _, tire in audit.fleet.tires { result.has(tire) == sighting.can_be(tire) }

  fitting = audit.fleet.tires.values().filter(tire => sighting.can_be(tire))
  fitting.sorted_by(tire => plausibility.doubt(audit, tire, sighting))
}

// Lists the tires that a fitter might expect to see offered, and why each isn't.
pub fn near_misses(audit: Audit, sighting: Sighting) -> List<NearMiss> {
  audit.fleet.tires.values().filter_map(tire => {
    is_here = tire.wheel() == sighting.wheel

    // If the serial is another's, then the size and the tread are beside the point.
    shared = if sighting.is_of_another(tire) {
      none
    } else {
      tire.characters_shared(sighting.reading.serial)
    }

    count = shared
      else return if is_here { NearMiss { tire, objection: :other_serial } } else { none }
    objection = try tire.objection(sighting.reading)
    is_telling = sighting.owner == tire.serial or count >= telling_characters
    if is_here or (is_telling and not is_placed(audit, tire)) {
      NearMiss { tire, objection }
    } else {
      none
    }
  })
}

// Whether what was found at the tire's own wheel could be it.
fn is_placed(audit: Audit, tire: Tire) -> Bool {
  tire.wheel() is some(wheel)
    and audit.reading_at(wheel) is some(reading)
    and audit.fleet.allows(tire, reading)
}

// A reading with no ? or * stands for a whole serial. If that isn't on record but is part of one
// that is, the fitter has probably left out a *.
pub fn looks_cut_short(audit: Audit, pattern: Pattern) -> Bool {
  serial.is_whole(pattern)
    and audit.fleet.owner_of(pattern) is none
    and audit.fleet.tires.any(
      (recorded, tire) => recorded.contains(pattern)
        or (tire.read_as is some(kept) and kept != pattern and kept.contains(pattern))
    )
}
