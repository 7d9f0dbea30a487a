// The records as a spreadsheet, with a row for each wheel and then one for each tire that's off.
import csv
import unicode
import ./fleet { Fleet, Refusal }
import ./tire { Place, Tire, WorkKind }
import ./tire_form { Mistake, TireForm }
import ./vehicle { Name, Vehicle, Wheel }

const required_columns: List<Text> = ["vehicle", "axles", "position", "serial", "size", "tread_mm"]

const optional_columns: List<Text> = [
  "odometer_km", "status", "work", "work_tread_mm", "note", "serial_read_as", "measure_first",
]

const word_columns: List<Text> = ["vehicle", "serial", "note", "serial_read_as"]

pub data Problem { message: Text }

// Without the byte-order mark, Excel garbles accented letters.
const byte_order_mark = "\u{feff}"

pub fn write_records(fleet: Fleet) -> Text {
  var rows = List<List<Text>>()
  for _, vehicle in fleet.vehicles {
    for wheel in vehicle.wheels() { rows.push(row_for(fleet, wheel, fleet.tire_at(wheel))) }
  }

  for _, tire in fleet.tires {
    if tire.wheel() is none { rows.push(row_for(fleet, tire.place.last_wheel(), tire)) }
  }

  write_rows(rows)
}

pub fn write_tires(fleet: Fleet, tires: [Tire]) -> Text {
  write_rows(tires.map(tire => row_for(fleet, tire.place.last_wheel(), tire)))
}

fn write_rows(rows: [List<Text>]) -> Text {
  write_table(required_columns + optional_columns, word_columns, rows)
}

// A spreadsheet would turn a serial such as 0712E4 into a number, so the columns in `words` are
// written to stay text. A short row is filled out with empty cells.
pub fn write_table(header: [Text], words: [Text], rows: [List<Text>]) -> Text {
  formats: List<csv.ColumnFormat> =
    header.map(name => if words.has(name) { :words } else { :general })
  var writer = csv.Writer.for_people(',', formats)
  writer.write_row(header)
  for row in rows {
    writer.write_row(row + List.filled(header.size - row.size, ""))
  }

  byte_order_mark + writer.take_text()
}

fn row_for(fleet: Fleet, wheel: Wheel?, tire: read Tire?) -> List<Text> {
  position: List<Text> = if wheel is some(at) {
    [at.vehicle, fleet.vehicles.get(at.vehicle)?.axle_codes() else "", at.code()]
  } else {
    ["", "", ""]
  }

  filed = tire?.with_work_filed() else return position
  position + [
    filed.serial,
    filed.size,
    "{filed.tread}",
    filed.odometer.map(reading => "{reading}") else "",
    status_of(filed.place),
    filed.work?.kind.name else "",
    filed.work.map(work => "{work.tread}") else "",
    filed.note,
    filed.read_as else "",
    if filed.needs_measuring { "yes" } else { "" },
  ]
}

table status_of(place: Place) -> Str {
  :fitted(_)  => "fitted"
  :in_store   => "store"
  :missing(_) => "missing"
}

pub fn read_records(file: Str) -> Fleet fails Problem {
  separator = csv.guess_separator(file)
  text = csv.repair(file, separator)
  read_rows(text, separator) catch csv.ParseError(error) {
    fail Problem { message: "This isn't a CSV file that can be read: {error}" }
  }
}

fn read_rows(text: Str, separator: csv.Separator) -> Fleet {
  var reader = csv.named_reader(text, separator), fleet = Fleet()
  reader.rename_columns(name => name.trim().lower_ascii())
  if required_columns.first_where(name => not reader.names.has(name)) is some(name) {
    refuse("The first row has to name a column “{name}”.")
  }

  while reader.next() {
    add_row(edit fleet, reader) catch error {
      message = match error {
        Problem(problem) => problem.message
        Mistake(mistake) => mistake.message
        Refusal(refusal) => refusal.message()
      }

      refuse("Row {reader.row_number}: {message}")
    }
  }

  if fleet.is_empty() { refuse("The file has no records in it.") }
  fleet
}

fn refuse(message: Str) -> never { fail Problem { message } }

// Text that was pasted into a sheet often has no-break spaces, which nobody can see are different.
fn cell(row: csv.Reader, column: Str) -> Text {
  var plain = ""
  for char in csv.unescape_formula(row.get(column) else "").chars {
    plain.push_char(if unicode.category(char) is :space_separator { ' ' } else { char })
  }

  plain.trim()
}

fn add_row(edit fleet: Fleet, row: csv.Reader) {
  if not cell(row, "axles").is_empty() { add_vehicle(edit fleet, row) }
  if cell(row, "serial").is_empty() and cell(row, "tread_mm").is_empty() { return }
  form = TireForm {
    serial: cell(row, "serial"),
    read_as: cell(row, "serial_read_as"),
    size: cell(row, "size"),
    place: place_in(row),
    tread: cell(row, "tread_mm"),
    odometer: cell(row, "odometer_km"),
    work: work_in(row),
    work_tread: cell(row, "work_tread_mm"),
    note: cell(row, "note"),
  }

  needs_measuring = needs_measuring_in(row)
  tire = Tire { ..form.read(), needs_measuring }
  fleet.save_tire(
    if row.names.has("serial_read_as") { tire } else { tire.with_reading_from_note() }
  )
}

fn name_in(row: csv.Reader) -> Name {
  Name.of(cell(row, "vehicle")) else refuse("The vehicle's name is missing, or too long.")
}

fn add_vehicle(edit fleet: Fleet, row: csv.Reader) {
  axles =
    vehicle.read_axles(cell(row, "axles")) else refuse("Write the axles like S2-D4 or T2-T2-T2.")
  if axles.size > vehicle.max_axles { refuse("A vehicle has at most {vehicle.max_axles} axles.") }
  described = Vehicle { name: name_in(row), axles }
  known = fleet.vehicles.get(described.name) else return fleet.add_vehicle(described)
  if known != described {
    refuse("An earlier row gives {known.name} the axles {known.axle_codes()}.")
  }
}

fn place_in(row: csv.Reader) -> Place {
  match cell(row, "status").lower_ascii() {
    "" if cell(row, "vehicle").is_empty() => if cell(row, "position").is_empty() {
      :in_store
    } else {
      refuse("It has a position but no vehicle. Name the vehicle, or give it the status store.")
    }
    "store" => :in_store
    "" | "fitted" => :fitted(wheel_in(row))
    "missing" => :missing(wheel_in(row))
    else => refuse("The status has to be fitted, store or missing.")
  }
}

fn wheel_in(row: csv.Reader) -> Wheel {
  vehicle.read_wheel(name_in(row), cell(row, "position"))
    else refuse("Write the position like 1L or 2RO.")
}

fn work_in(row: csv.Reader) -> WorkKind? {
  kind = cell(row, "work").lower_ascii()
  if kind.is_empty() and cell(row, "work_tread_mm").is_empty() { return none }
  WorkKind.from_name(kind) else refuse("The work has to be regrooved or retreaded.")
}

fn needs_measuring_in(row: csv.Reader) -> Bool {
  match cell(row, "measure_first").lower_ascii() {
    "yes" => true
    "" | "no" => false
    else => refuse("Under measure_first, write yes or no, or leave it blank.")
  }
}
