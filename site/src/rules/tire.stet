// A tire's record, a fitter's reading, and the rule for whether they can be the same tire.
import json { Json }
import ./serial { Pattern, Serial, is_tag, shared_count }
import ./vehicle { Wheel }

pub type Millimeters = Decimal(1)
pub type Depth = Millimeters where 0 <= it <= 40, "must be from 0 to 40 mm"
pub type Odometer = Int where 0 <= it <= 9_999_999, "must be from 0 to 9,999,999 km"
pub type TireSize = Text where 1 <= it.size <= 24, "must be 1 to 24 characters"

// Two honest measurements of the same tread can be this far apart.
pub const measuring_error: Millimeters = 0.5

pub type Place = fitted(Wheel) | in_store | missing(last_seen: Wheel)

pub table WorkKind | label: Str {
  regrooved        | "Regrooved"
  retreaded        | "Retreaded"
}

// Work that was done since the tire was last measured, and the tread that it left.
pub data Work { kind: WorkKind, tread: Depth }

// Whether work came before the open audit's measurement, or after it.
pub table Timing | label: Str {
  before         | "Before"
  after          | "After"
}

pub data NewWork { work: Work, timing: Timing }

pub data Tire {
  key serial: Serial,
  read_as: Pattern? = none,  // A tagged tire keeps what was read of its real serial.
  size: TireSize,
  place: Place,
  tread: Depth,
  odometer: Odometer? = none,  // This is what its vehicle showed when the tread was measured.
  work: Work? = none,
  // This was recorded during the open audit. It's kept apart from `work` until closing, so that the
  // fitter can change his answer and get back the record as it stood.
  new_work: List<NewWork> = [],
  // It came off as worn out on an estimate, so its tread on record is too deep to pick a spare by.
  needs_measuring: Bool = false,
  note: Text = "",
} where read_as is none or is_tag(serial)

pub Tire is Json {
  version = 2

  fn upgrade(take old: TireV1) -> Tire {
    TireV1 { serial, size, place, tread, odometer, work, note } = take old
    Tire { serial, size, place, tread, odometer, work, note }.with_reading_from_note()
  }
}

data TireV1 {
  key serial: Serial,
  size: TireSize,
  place: Place,
  tread: Depth,
  odometer: Odometer? = none,
  work: Work? = none,
  note: Text = "",
}

pub TireV1 is Json

// Older saves and spreadsheets have what was read of a tagged tire only as its note.
pub fn Tire.with_reading_from_note(self) -> Tire {
  if not is_tag(@serial) { return self }
  kept = Pattern.of(@note.strip_prefix("Serial read as ") else "") else return self
  Tire { ..self, read_as: kept, note: "" }
}

pub data Reading { serial: Pattern, size: TireSize, tread: Depth }
pub Reading is Json

pub type Objection = other_size | tread_grew | other_serial

// The yard and the records both say these of a size or a tread that can't be read.
pub const bad_size_message = "Give the size from the sidewall, such as 315/80R22.5."
pub const bad_tread_message = "Give the tread in mm, from 0 to 40, to one decimal place."

pub fn read_size(typed: Str) -> TireSize? {
  TireSize.of(typed.trim().upper_ascii().replace(" ", "").replace(",", "."))
}

// Much of the world writes 7.5 as 7,5.
pub fn read_depth(typed: Str) -> Depth? {
  Depth.of(try Millimeters.read(typed.trim().replace(",", ".")))
}

// Thousands may be set off by commas or spaces.
pub fn read_odometer(typed: Str) -> Odometer? {
  spaced = typed.trim().replace(" ", ",")
  groups = spaced.split(',').list()
  if groups[1..].any(group => group.size != 3) { return none }
  Odometer.of(try groups.join("").to_int())
}

pub fn Tire.wheel(self) -> Wheel? {
  if @place is :fitted(wheel) { wheel } else { none }
}

// The wheel that a tire is on, or that it went missing from.
pub fn Place.last_wheel(self) -> Wheel? {
  if self is :fitted(wheel) | :missing(wheel) { wheel } else { none }
}

// The last work that came before the open audit's measurement.
pub fn Tire.work_before(self) -> Work? {
  if @new_work.last_where(it => it.timing is :before) is some(it) { it.work } else { @work }
}

pub fn Tire.work_after(self) -> Work? { @new_work.last_where(it => it.timing is :after)?.work }

pub fn Tire.has_work(self) -> Bool { @work is not none or not @new_work.is_empty() }

// The record as it reads outside the open audit, with just the last work that was done.
pub fn Tire.with_work_filed(self) -> Tire {
  Tire { ..self, work: @work_after() else @work_before(), new_work: [] }
}

// The tread that the tire was wearing down from when the open audit read it. A reading is judged
// against this, so work that came after the reading is left out.
pub fn Tire.tread_before_reading(self) -> Depth { @work_before()?.tread else @tread }

// The tread that the last measurement or work of all left, with no wear taken off.
pub fn Tire.tread_after_all_work(self) -> Depth {
  @work_after()?.tread else @tread_before_reading()
}

// Counts the characters of a reading that the record bears out. It's none if the two disagree.
pub fn Tire.characters_shared(self, pattern: Pattern) -> Size? {
  if serial.agrees(pattern, @serial) { return serial.readable_count(pattern) }
  shared_count(pattern, try @read_as)
}

pub fn Tire.agrees(self, pattern: Pattern) -> Bool { @characters_shared(pattern) is not none }

// Says why a reading can't be of this tire, or none if it can.
pub fn Tire.objection(self, reading: Reading) -> Objection? {
  if reading.size != @size { return :other_size }
  if reading.tread > @tread_before_reading() + measuring_error { return :tread_grew }
  if @agrees(reading.serial) { none } else { :other_serial }
}

pub fn Tire.fits(self, reading: Reading) -> Bool {
  spec last_known = if @work_before() is some(work) { work.tread } else { @tread }
  spec is_like_kept =
    @read_as is some(kept) and serial.have_common_serial(reading.serial.bytes, kept.bytes)
  claim result
    == ((serial.agrees(reading.serial, @serial) or is_like_kept)
      and reading.size == @size
      and reading.tread - last_known <= 0.5)

  // Only work that came before the measurement excuses growth, and nothing excuses growth since
  // that work.
  claim if result and reading.tread - @tread > 0.5 {
    (@work is some(work) and reading.tread - work.tread <= 0.5)
      or @new_work.any(it => it.timing is :before and reading.tread - it.work.tread <= 0.5)
  }

  claim if result and @work_before() is some(work) { reading.tread - work.tread <= 0.5 }

  @objection(reading) is none
}
