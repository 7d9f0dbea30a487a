// Sets an audit out for the solver, with a row for each reading that isn't confirmed yet, and as
// its options the tires that it could be of.
import ./accounts { Guess, explains }
import ./assignment { Option }
import ./audit { Audit, Identity }
import ./plausibility { Sighting }
import ./serial { Serial }
import ./tire { Tire }

pub fn open_sightings(audit: Audit) -> List<Sighting> {
  claim result.all(sighting => audit.reading_at(sighting.wheel) == sighting.reading)
  claim result.all(sighting => not audit.confirmed.has(sighting.wheel))
  claim result.all(
    sighting => sighting == plausibility.sighting(audit, sighting.wheel, sighting.reading)
  )
  claim result.all_distinct(sighting => sighting.wheel)
  claim every wheel, finding in audit.findings {
    finding is :bare
      or audit.confirmed.has(wheel)
      or result.any(sighting => sighting.wheel == wheel)
  }

  var sightings = List<Sighting>()
  for wheel, finding in audit.findings {
    invariant sightings.all(sighting => not _rest.has(sighting.wheel))
    invariant sightings.all_distinct(sighting => sighting.wheel)

    if finding is :tire(reading) and not audit.confirmed.has(wheel) {
      sightings.push(plausibility.sighting(audit, wheel, reading))
    }
  }

  sightings
}

pub fn free_tires(audit: Audit) -> List<Tire> {
  claim are_free(result, audit)
  claim are_distinct(result)

  taken = Set.of(audit.confirmed.values())
  var tires = List<Tire>()
  for serial, tire in audit.fleet.tires {
    if not taken.has(serial) { tires.push(tire) }
  }

  tires
}

// These are just the recorded tires that aren't confirmed anywhere.
spec fn are_free(tires: [Tire], audit: Audit) -> Bool {
  tires.all(tire => audit.fleet.tires.get(tire.serial) == tire)
    and tires.all(tire => every _, serial in audit.confirmed { serial != tire.serial })
    and every serial, tire in audit.fleet.tires {
      tires.has(tire) or any _, other in audit.confirmed { other == serial }
    }
}

pub spec fn are_distinct(tires: [Tire]) -> Bool {
  every one in 0..tires.size {
    every other in 0..one { tires[one].serial != tires[other].serial }
  }
}

pub spec fn guess_of(option: Option, tires: [Tire]) -> Guess {
  Guess { identity: identity_of(option, tires), doubt: option.cost }
}

// Each row has every explanation of its reading, at that explanation's doubt, and nothing else.
pub spec fn are_the_guesses(
  rows: [List<Option>],
  audit: Audit,
  open: [Sighting],
  tires: [Tire],
) -> Bool {
  rows.size == open.size
    and (every row, options in rows {
      options.all(
        option => (option.column < tires.size or option.column == tires.size + row)
          and explains(guess_of(option, tires), audit, open, open[row])
      )
    })
    and every row, options in rows {
      every guess: Guess {
        if explains(guess, audit, open, open[row]) {
          options.any(option => guess_of(option, tires) == guess)
        }
      }
    }
}

// The first columns are the tires. After them each row has its own, for a tire that's unrecorded.
pub fn rows_for(audit: Audit, sightings: [Sighting], tires: [Tire]) -> List<List<Option>> {
  proved require are_free(tires, audit)
  claim are_the_guesses(result, audit, sightings, tires)
  claim every row, options in result {
    options.all(
      option => option.column >= tires.size or sightings[row].can_be(tires[option.column])
    )
  }

  read_in_full = Set.of(sightings.filter_map(sighting => sighting.owner))
  List.filled_by(sightings.size, row => {
    stranger = Option {
      column: tires.size + row,
      cost: plausibility.stranger_doubt(sightings[row].reading),
    }

    [stranger] + options_for(audit, sightings[row], tires, read_in_full)
  })
}

// A tire is an option wherever it fits, unless its whole serial was read at another wheel.
fn options_for(
  audit: Audit,
  sighting: Sighting,
  tires: [Tire],
  read_in_full: Set<Serial>,
) -> List<Option> {
  claim result.all(option => {
    tires.get(option.column) is some(tire)
      and sighting.can_be(tire)
      and (sighting.owner == tire.serial or not read_in_full.has(tire.serial))
      and option.cost == plausibility.doubt(audit, tire, sighting)
  })

  claim every column, tire in tires {
    if sighting.can_be(tire)
        and (sighting.owner == tire.serial or not read_in_full.has(tire.serial)) {
      result.any(option => option.column == column)
    }
  }

  var options = List<Option>()
  for column, tire in tires {
    is_read_elsewhere = read_in_full.has(tire.serial) and sighting.owner != tire.serial
    if sighting.can_be(tire) and not is_read_elsewhere {
      options.push(Option { column, cost: plausibility.doubt(audit, tire, sighting) })
    }
  }

  options
}

pub fn identity_of(option: Option, tires: [Tire]) -> Identity {
  if tires.get(option.column) is some(tire) { :recorded(tire.serial) } else { :unrecorded }
}
