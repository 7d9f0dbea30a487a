// What the fitter is shown, so that he can judge an identity for himself.
import ./audit { Audit }
import ./plausibility { Sighting }
import ./serial
import ./tire { Objection, Tire }

// Fewer characters than this agree with too many serials to be worth a mention.
const telling_characters = 3

pub data NearMiss { tire: Tire, objection: Objection }

// Lists the recorded tires that the rules allow at a wheel, from the most plausible.
pub fn candidates(audit: Audit, sighting: Sighting) -> List<Tire> {
  claim result.all(tire => tire.fits(sighting.reading))
  claim every _, tire in audit.fleet.tires { result.has(tire) == tire.fits(sighting.reading) }

  fitting = audit.fleet.tires.values().filter(tire => tire.fits(sighting.reading))
  fitting.sorted_by(tire => plausibility.doubt(audit, tire, sighting))
}

// Lists the tires that a fitter might expect to see offered, and why each isn't.
pub fn near_misses(audit: Audit, sighting: Sighting) -> List<NearMiss> {
  pattern = sighting.reading.serial
  is_telling = serial.is_whole(pattern) or serial.readable_count(pattern) >= telling_characters
  audit.fleet.tires.values().filter_map(tire => {
    objection = try tire.objection(sighting.reading)
    is_expected = tire.wheel() == sighting.wheel
      or (is_telling and not is_placed(audit, tire) and serial.agrees(pattern, tire.serial))
    if not is_expected { return none }

    // If the serial is another's, then the size and the tread are beside the point.
    NearMiss {
      tire,
      objection: if serial.agrees(pattern, tire.serial) { objection } else { :other_serial },
    }
  })
}

// Whether what was found at the tire's own wheel could be it.
fn is_placed(audit: Audit, tire: Tire) -> Bool {
  tire.wheel() is some(wheel) and audit.reading_at(wheel) is some(reading) and tire.fits(reading)
}

// A reading with no ? or * stands for a whole serial. If that isn't on record but is part of one
// that is, the fitter has probably left out a *.
pub fn looks_cut_short(audit: Audit, pattern: Str) -> Bool {
  serial.is_whole(pattern)
    and not audit.fleet.tires.has(pattern)
    and audit.fleet.tires.any((recorded, _) => recorded.contains(pattern))
}
