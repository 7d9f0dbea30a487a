// A tire's record as it's typed into a form.
import ./serial { Pattern }
import ./tire { NewWork, Place, Timing, Tire, Work, WorkKind }

pub data TireForm {
  serial: Text = "",
  read_as: Text = "",
  size: Text = "",
  place: Place = :in_store,
  tread: Text = "",
  odometer: Text = "",
  work: WorkKind? = none,
  work_tread: Text = "",
  new_work: List<NewWorkForm> = [],
  needs_measuring: Bool = false,
  note: Text = "",
}

// One that has no kind records nothing.
pub data NewWorkForm { kind: WorkKind? = none, tread: Text = "", timing: Timing? = none }

pub table Mistake | message: Str {
  serial          | "A serial is 1 to 24 letters and digits."
  read_as         | "What was read of a serial has up to 24 letters and digits, with ? or * for the rest."
  size            | "Give the size from the sidewall, such as 315/80R22.5."
  tread           | "Give the tread in mm, from 0 to 40, to one decimal place."
  odometer        | "Give the odometer as a whole number of km, or leave it blank."
  work_tread      | "Give the tread that the work left, from 0 to 40 mm."
  timing          | "Say whether the work came before or after this audit's measurement."
}

pub fn TireForm.of(tire: Tire) -> TireForm {
  TireForm {
    serial: tire.serial,
    read_as: tire.read_as else "",
    size: tire.size,
    place: tire.place,
    tread: "{tire.tread}",
    odometer: tire.odometer.map(reading => "{reading}") else "",
    work: tire.work?.kind,
    work_tread: tire.work.map(work => "{work.tread}") else "",
    new_work: tire.new_work.map(it => NewWorkForm {
      kind: it.work.kind,
      tread: "{it.work.tread}",
      timing: it.timing,
    }),
    needs_measuring: tire.needs_measuring,
    note: tire.note,
  }
}

// A tire that needs measuring starts with these fields blank, so that whatever is typed in them is
// news, even if it's the same as before.
pub fn TireForm.for_correcting(tire: Tire) -> TireForm {
  form = TireForm.of(tire)
  if tire.needs_measuring {
    TireForm { ..form, tread: "", work: none, work_tread: "" }
  } else {
    form
  }
}

// Reads a form that `for_correcting` made of this record.
pub fn TireForm.read_correction(self, seen: Tire) -> Tire fails Mistake {
  if not seen.needs_measuring { return @read() }
  added_work = @new_work[seen.new_work.size..]

  // As at closing, a measurement takes in any earlier work, which would otherwise give the depth.
  if not @tread.is_blank() {
    return TireForm { ..self, new_work: added_work, needs_measuring: false }.read()
  }

  is_worked_on = @work is not none or added_work.any(it => it.kind is not none)
  tire = TireForm { ..self, tread: "{seen.tread}", needs_measuring: not is_worked_on }.read()
  Tire { ..tire, work: tire.work else seen.work }
}

pub fn TireForm.read(self) -> Tire fails Mistake {
  Tire {
    serial: serial.read_serial(@serial) else fail Mistake.serial,
    read_as: @kept_reading(),
    size: tire.read_size(@size) else fail Mistake.size,
    place: @place,
    tread: tire.read_depth(@tread) else fail Mistake.tread,
    odometer: if @odometer.is_blank() {
      none
    } else {
      tire.read_odometer(@odometer) else fail Mistake.odometer
    },
    work: read_work(@work, @work_tread),
    new_work: @new_work.filter_map(it => NewWork {
      work: try read_work(it.kind, it.tread),
      timing: it.timing else fail Mistake.timing,
    }),
    needs_measuring: @needs_measuring,
    note: @note.trim(),
  }
}

pub fn TireForm.is_tagged(self) -> Bool { serial.is_tag(serial.read_serial(@serial) else "") }

// A record that has been given its real serial has no more use for a reading of it.
fn TireForm.kept_reading(self) -> Pattern? fails Mistake {
  if not @is_tagged() or @read_as.is_blank() { return none }
  serial.read_pattern(@read_as) else fail Mistake.read_as
}

fn read_work(kind: WorkKind?, tread: Str) -> Work? fails Mistake {
  Work { kind: try kind, tread: tire.read_depth(tread) else fail Mistake.work_tread }
}
