// A tire's record as it's typed into a form.
import ./serial
import ./tire { Place, Tire, Work, WorkKind }

pub data TireForm {
  serial: Text = "",
  size: Text = "",
  place: Place = :in_store,
  tread: Text = "",
  odometer: Text = "",
  work: WorkKind? = none,
  work_tread: Text = "",
  note: Text = "",
}

pub table Mistake | message: Str {
  serial          | "A serial is 1 to 24 letters and digits."
  size            | "Give the size from the sidewall, such as 315/80R22.5."
  tread           | "Give the tread in mm, from 0 to 40, to one decimal place."
  odometer        | "Give the odometer as a whole number of km, or leave it blank."
  work_tread      | "Give the tread that the work left, from 0 to 40 mm."
}

pub fn TireForm.of(tire: Tire) -> TireForm {
  TireForm {
    serial: tire.serial,
    size: tire.size,
    place: tire.place,
    tread: "{tire.tread}",
    odometer: tire.odometer.map(reading => "{reading}") else "",
    work: tire.work?.kind,
    work_tread: tire.work.map(work => "{work.tread}") else "",
    note: tire.note,
  }
}

pub fn TireForm.read(self) -> Tire fails Mistake {
  Tire {
    serial: serial.read_serial(@serial) else fail Mistake.serial,
    size: tire.read_size(@size) else fail Mistake.size,
    place: @place,
    tread: tire.read_depth(@tread) else fail Mistake.tread,
    odometer: if @odometer.is_blank() {
      none
    } else {
      tire.read_odometer(@odometer) else fail Mistake.odometer
    },
    work: if @work is some(kind) {
      Work { kind, tread: tire.read_depth(@work_tread) else fail Mistake.work_tread }
    } else {
      none
    },
    note: @note.trim(),
  }
}
