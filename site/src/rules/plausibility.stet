// Scores how hard it is to believe that a reading is of a given tire. The unit is a point of doubt,
// and ten more points stand for a story that's roughly a third as likely.
import ./audit { Audit }
import ./serial { Serial }
import ./tire { Millimeters, Odometer, Reading, Tire, measuring_error }
import ./vehicle { Axle, Wheel }

// Two accounts of the yard are equally plausible if they're within this many points.
pub const margin = 15

// A misaligned axle can eat a tire, so odd wear alone never rules one out.
const most_wear_doubt = 60

// Taking a tire from a wheel that nobody has looked at supposes a second change, there.
const unchecked_doubt = 30

const unrecorded_doubt = 50

// Each character that was read makes it less likely that a stranger agrees with a record by chance.
const doubt_per_character = 15

// A whole serial settles the matter, whatever the wear says.
const whole_serial_doubt = 1000

// A tagged tire of which nothing was read agrees with every serial, so it needs more than that to
// be suggested away from its own wheel.
const unread_tire_doubt = 30

// Tires mostly move in pairs, and both are charged, so each bears about half of a swap's doubt.
pub table Journey | doubt: Size {
  stayed          | 0
  rotated         | 20
  from_store      | 40
  changed_vehicle | 40
  turned_up       | 50
}

// A tire that the fitter has found. `wear` is what its wheel has taken off since it was last seen,
// and `owner` is the tire whose whole serial was read, if that's on record.
pub data Sighting { wheel: Wheel, reading: Reading, wear: Millimeters?, owner: Serial? }

pub data Span { low: Millimeters, high: Millimeters }

pub fn sighting(audit: Audit, wheel: Wheel, reading: Reading) -> Sighting {
  // Asking a sighting is as good as asking the records, and doesn't search them for each tire.
  claim every tire: Tire { result.can_be(tire) == audit.fleet.allows(tire, reading) }

  Sighting {
    wheel,
    reading,
    wear: wear_at(audit, wheel, audit.fleet.unseen_since(wheel)),
    owner: audit.fleet.owner_of(reading.serial),
  }
}

pub fn Sighting.is_of_another(self, tire: Tire) -> Bool {
  @owner is some(owner) and owner != tire.serial
}

pub fn Sighting.can_be(self, tire: Tire) -> Bool {
  not @is_of_another(tire) and tire.fits(@reading)
}

pub fn journey(tire: Tire, to: Wheel) -> Journey {
  match tire.place {
    :fitted(from) if from == to => :stayed
    :fitted(from) if from.vehicle == to.vehicle => :rotated
    :fitted(_) => :changed_vehicle
    :in_store => :from_store
    :missing(_) => :turned_up
  }
}

pub fn usual_wear(axle: Axle, distance: Odometer) -> Millimeters {
  Millimeters.units(distance * axle.wear / 100_000)
}

fn wear_at(audit: Audit, wheel: Wheel, since: Odometer?) -> Millimeters? {
  usual_wear(
    try audit.fleet.axle_of(wheel),
    try audit.distance_for_identifying(wheel.vehicle, since),
  )
}

// Nobody knows when an unlogged move was made, so the wear lies between that of the old position
// and that of the new one. It's none if either distance is unknown.
fn expected_wear(audit: Audit, tire: Tire, sighting: Sighting) -> Span? {
  (before, after) = match tire.place {
    :fitted(from) if from.vehicle == sighting.wheel.vehicle => {
      (try wear_at(audit, from, tire.odometer), try wear_at(audit, sighting.wheel, tire.odometer))
    }
    :fitted(from) => (try wear_at(audit, from, tire.odometer), try sighting.wear)
    :in_store => (Millimeters.units(0), try sighting.wear)
    :missing(_) => return none
  }

  // Recorded work may have been done yesterday.
  Span {
    low: if tire.work_before() is none { min(before, after) } else { 0 },
    high: max(before, after),
  }
}

// The tread that the tire should have by now, if it's the one that was sighted.
pub fn expected_tread(audit: Audit, tire: Tire, sighting: Sighting) -> Span? {
  wear = try expected_wear(audit, tire, sighting)
  start: Millimeters = tire.tread_before_reading()
  Span { low: max(start - wear.high, 0), high: max(start - wear.low, 0) }
}

pub fn wear_doubt(audit: Audit, tire: Tire, sighting: Sighting) -> Size {
  expected = expected_tread(audit, tire, sighting) else return 0
  found = sighting.reading.tread
  miss = max(max(expected.low - found, found - expected.high), 0).units

  // Real wear strays from the usual rate by about a fifth, and the gauge adds its own error.
  spread = measuring_error.units + (tire.tread_before_reading() - expected.low).units / 5
  min(5 * miss * miss / (spread * spread), most_wear_doubt)
}

pub fn is_odd_wear(audit: Audit, tire: Tire, sighting: Sighting) -> Bool {
  wear_doubt(audit, tire, sighting) > margin
}

pub fn doubt(audit: Audit, tire: Tire, sighting: Sighting) -> Size {
  is_unchecked =
    tire.place is :fitted(from) and from != sighting.wheel and not audit.findings.has(from)
  journey(tire, sighting.wheel).doubt
    + wear_doubt(audit, tire, sighting)
    + tag_doubt(tire, sighting)
    + if is_unchecked { unchecked_doubt } else { 0 }
}

// All that was read counts against a stranger. For a tire that's known only by an earlier reading,
// just the characters that both share are evidence, so the rest count against it too.
fn tag_doubt(tire: Tire, sighting: Sighting) -> Size {
  kept = tire.read_as else return 0
  pattern = sighting.reading.serial
  if pattern == kept or serial.agrees(pattern, tire.serial) { return 0 }
  shared = serial.shared_count(pattern, kept) else panic("only a tire that fits is scored")
  is_far_fetched = serial.readable_count(kept) == 0 and tire.wheel() != sighting.wheel
  stranger_doubt(sighting.reading)
    - (unrecorded_doubt + doubt_per_character * shared)
    + if is_far_fetched { unread_tire_doubt } else { 0 }
}

// The doubt that a reading is of a tire that the records don't have.
pub fn stranger_doubt(reading: Reading) -> Size {
  if serial.is_whole(reading.serial) { return whole_serial_doubt }
  unrecorded_doubt + doubt_per_character * serial.readable_count(reading.serial)
}
