// A tire's record as it's typed into a form.
import ./serial { Pattern }
import ./tire { Depth, NewWork, Place, Timing, Tire, Work, WorkKind }

pub data TireForm {
  serial: Text = "",
  read_as: Text = "",
  size: Text = "",
  place: Place = :in_store,
  tread: Text = "",
  odometer: Text = "",
  work: WorkKind? = none,
  work_tread: Text = "",
  new_work: List<NewWorkForm> = [],
  unmeasured: Unmeasured? = none,
  note: Text = "",
}

// One that has no kind records nothing.
pub data NewWorkForm {
  kind: WorkKind? = none,
  tread: Text = "",
  timing: Timing? = none,
  is_on_record: Bool = false,  // The tire had this work when the form was opened.
}

// What the record of a "Measure first" tire has for the fields that its form leaves blank.
pub data Unmeasured { tread: Depth, work: Work? }

pub table Mistake | message: Str {
  serial          | "A serial is 1 to 24 letters and digits."
  read_as         | "What was read of a serial has up to 24 letters and digits, with ? or * for the rest."
  size            | tire.bad_size_message
  tread           | tire.bad_tread_message
  odometer        | "Give the odometer as a whole number of km, or leave it blank."
  work_tread      | "Give the tread that the work left, from 0 to 40 mm."
  timing          | "Say whether the work came before or after this audit's measurement."
}

pub fn TireForm.of(tire: Tire) -> TireForm {
  form = TireForm {
    serial: tire.serial,
    read_as: tire.read_as else "",
    size: tire.size,
    place: tire.place,
    tread: "{tire.tread}",
    odometer: tire.odometer.map(reading => "{reading}") else "",
    work: tire.work?.kind,
    work_tread: tire.work.map(work => "{work.tread}") else "",
    new_work: tire.new_work.map(it => NewWorkForm {
      kind: it.work.kind,
      tread: "{it.work.tread}",
      timing: it.timing,
      is_on_record: true,
    }),
    note: tire.note,
  }

  if not tire.needs_measuring { return form }

  // These start blank, so that whatever is typed in them is news, even if it's the same as before.
  unmeasured = Unmeasured { tread: tire.tread, work: tire.work }
  TireForm { ..form, tread: "", work: none, work_tread: "", unmeasured }
}

pub fn TireForm.read(self) -> Tire fails Mistake {
  // A "Measure first" tire keeps its tread and its work until it's measured. As at closing, the
  // measurement then uses up all the work on record, which would otherwise give the depth.
  is_measured = @unmeasured is not none and not @tread.is_blank()
  kept = if is_measured { none } else { @unmeasured }
  new_work = @new_work.filter(it => not (is_measured and it.is_on_record))

  Tire {
    serial: serial.read_serial(@serial) else fail Mistake.serial,
    read_as: @kept_reading(),
    size: tire.read_size(@size) else fail Mistake.size,
    place: @place,
    tread: kept?.tread else tire.read_depth(@tread) else fail Mistake.tread,
    odometer: if @odometer.is_blank() {
      none
    } else {
      tire.read_odometer(@odometer) else fail Mistake.odometer
    },
    work: read_work(@work, @work_tread) else kept?.work,
    new_work: new_work.filter_map(it => NewWork {
      work: try read_work(it.kind, it.tread),
      timing: it.timing else fail Mistake.timing,
    }),
    needs_measuring: kept is not none and not @adds_work(),
    note: @note.trim(),
  }
}

// A "Measure first" tire's `work` starts blank, so any that's there is new.
fn TireForm.adds_work(self) -> Bool {
  @work is not none or @new_work.any(it => it.kind is not none and not it.is_on_record)
}

pub fn TireForm.is_tagged(self) -> Bool { serial.is_tag(serial.read_serial(@serial) else "") }

// A record that has been given its real serial has no more use for a reading of it.
fn TireForm.kept_reading(self) -> Pattern? fails Mistake {
  if not @is_tagged() or @read_as.is_blank() { return none }
  serial.read_pattern(@read_as) else fail Mistake.read_as
}

fn read_work(kind: WorkKind?, tread: Str) -> Work? fails Mistake {
  Work { kind: try kind, tread: tire.read_depth(tread) else fail Mistake.work_tread }
}
