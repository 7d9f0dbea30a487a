// Things that a fitter does and sees on the page, for the page tests to share.
import json { Json }
import test_tabs { BrowserTab, css, in_row, open_tab, wait }
import ../rules/audit { Audit }
import ../rules/helpers { usual_size }
import ../rules/workshop { Part }

// What the browser has saved

// Only a saved type is written with its version, without which it would be read as an older one.
data Slot { audit: Audit }
Slot is Json { is_saved = true }

pub fn tab_with(audit: Audit, address: Str = "/") -> BrowserTab {
  tab = open_tab(address)
  open_audit(tab, audit)
  tab
}

// Puts an audit in the sample's place, as if an earlier visit had saved it.
pub fn open_audit(tab: BrowserTab, audit: Audit) {
  save_unheard(tab, audit)
  tab.reload()
}

// Saves an audit as another tab would, in the moment before this one hears of it.
pub fn save_unheard(tab: BrowserTab, audit: Audit) {
  tab.store(:unsent, "tire-audit", json.encode(Slot { audit }), is_heard: false)
}

// Reloads the page with this as all that's saved.
pub fn open_save(tab: BrowserTab, text: Str) {
  tab.store(:unsent, "tire-audit", text)
  tab.reload()
}

pub fn saved_text(tab: BrowserTab) -> Text {
  tab.stored(:unsent, "tire-audit") else panic("something was saved")
}

pub fn saved_audit(tab: BrowserTab) -> Audit { json.decode<Slot>(saved_text(tab)).audit }

// The yard

pub fn open_vehicle(tab: BrowserTab, name: Str) { tab.click(css("[data-vehicle='{name}']")) }

// Takes a label such as "TK-14 2LO".
pub fn open_wheel(tab: BrowserTab, label: Str) {
  (name, code) = label.cut(' ')
  open_vehicle(tab, name)
  tab.click(css("[data-wheel='{code else ""}']"))
}

pub fn save_reading(tab: BrowserTab, serial: Str, tread: Str) {
  tab.type(css("#serial"), serial)
  tab.type("Tread (mm)", tread)
  tab.click("Save reading")
}

// Enters a vehicle's odometer, and a reading at one of its wheels.
pub fn read_at(tab: BrowserTab, km: Int, label: Str, serial: Str, tread: Str) {
  tab.click("Yard")
  open_wheel(tab, label)
  tab.type("Odometer now (km)", "{km}")
  tab.press_in("Odometer now (km)", "enter")
  read_wheel(tab, label, serial, tread)
}

// Enters a reading, and leaves the odometer as it is.
pub fn read_wheel(tab: BrowserTab, label: Str, serial: Str, tread: Str) {
  tab.click("Yard")
  open_wheel(tab, label)
  tab.type(css("#size"), usual_size)
  save_reading(tab, serial, tread)
  open_wheel(tab, label)
}

pub fn click_at(tab: BrowserTab, label: Str, button: Str) {
  tab.click("Yard")
  open_wheel(tab, label)
  tab.click(button)
}

pub fn wheel_statuses(tab: BrowserTab) -> List<Text> {
  tab.texts(css("[data-wheel] .status-badge"))
}

pub fn status_at(tab: BrowserTab, label: Str) -> Text {
  tab.click("Yard")
  open_wheel(tab, label)
  tab.texts(css("#inspector header .status-badge")).join("")
}

// What the diagram has on record for a wheel, such as "TK-14 2LO".
pub fn record_at(tab: BrowserTab, label: Str) -> List<Text> {
  tab.click("Yard")
  open_wheel(tab, label)
  tab.texts(css("[data-wheel][aria-pressed=true] .recorded span"))
}

// Settles all that's open in the sample, and ends on the report screen.
pub fn settle_sample(tab: BrowserTab) {
  open_wheel(tab, "TK-22 3LI")
  save_reading(tab, "GY271049", "1.0")
  tab.click("Moves")
  tab.click("Confirm FK772056 at TR-11 3L")
  tab.click("Confirm all moves")
  tab.click("Report")
}

// The report

pub const close_button = "Close audit and correct records"
pub const fit_button = "Mark as fitted"

// Closes an audit that has wheels unchecked.
pub fn close_audit(tab: BrowserTab) {
  tab.click("Report")
  tab.click(close_button)
  tab.click("Close anyway")
}

pub fn after_closing(audit: Audit) -> BrowserTab {
  tab = tab_with(audit)
  close_audit(tab)
  tab
}

// Each row of the workshop list in a section of the report, with its part's name first.
pub fn listed(tab: BrowserTab, section: Str = ".current-list") -> List<Text> {
  tab.click("Report")
  Part.all.flat_map(part => {
    cells = tab.texts(css("{section} [data-part={part.name}] td > span"))
    cells.chunks(5).map(row => "{part.label}: {row.join(" | ").replace(" | {usual_size}", "")}")
  })
}

// This is how `listed` gives the worn tire of `helpers.one_worn`.
pub const one_worn_row = "Change now: T1 1R | GY271049 | 3.0 mm | SA500001, 15.0 mm"

pub fn mark_fitted(tab: BrowserTab, label: Str) {
  tab.click("Report")
  tab.click(in_row(label, fit_button))
}

// The records

pub fn edit_record(tab: BrowserTab, serial: Str) {
  tab.click("Records")
  tab.click("Edit {serial}")
}

// Takes a place as the tire's dialog words it, such as "In the store".
pub fn move_by_hand(tab: BrowserTab, serial: Str, place: Str) {
  edit_record(tab, serial)
  tab.type("Position", place)
  tab.click("Save tire")
}

// Searches Records, and returns the cells of what it finds: serial, place, size, tread and remarks.
pub fn record_row(tab: BrowserTab, search: Str) -> List<Text> {
  tab.click("Records")
  tab.type(css("input[type=search]"), search)
  wait(1s)
  tab.texts(css("td > span"))
}

pub const steer_minimum = "Minimum tread on steer axles (mm)"

pub fn set_limit(tab: BrowserTab, field: Str, typed: Str) {
  tab.click("Records")
  tab.type(field, typed)
  tab.press_in(field, "enter")
}

// Spreadsheets

pub fn import_csv(tab: BrowserTab, text: Str) {
  tab.add_file("fleet.csv", "text/csv", text.bytes)
  tab.type(css("input[type=file]"), "fleet.csv")
}

// README.md shows these for a first audit. They're `helpers.tires_with_spares`, with no R2.
pub const example_records = """
  vehicle,axles,position,serial,size,tread_mm,odometer_km
  T1,S2-D4,1L,MX730417,315/80R22.5,9.0,100000
  T1,S2-D4,1R,GY271049,315/80R22.5,4.0,100000
  T1,S2-D4,2LO,DA100001,315/80R22.5,12.0,100000
  T1,S2-D4,2LI,DB200002,315/80R22.5,8.0,100000
  R1,T2-T2,1L,BR518206,315/80R22.5,10.0,100000
  ,,,SA500001,315/80R22.5,15.0,
  ,,,SB600002,315/80R22.5,9.0,
  """

// The example's records, with more columns that are blank for them, and then more rows.
pub fn example_with(columns: [Str], rows: [Text]) -> Text {
  lines = example_records.lines()
  header = "{lines[0]},{columns.join(",")}"
  padded = lines[1..].map(line => line + ",".repeat(columns.size))
  "{header}\n{padded.join("\n")}\n{rows.join("\n")}"
}

pub fn after_importing(text: Str) -> BrowserTab {
  tab = open_tab("/?screen=records")
  import_csv(tab, text)
  tab
}

pub fn download(tab: BrowserTab, screen: Str, button: Str) -> Text {
  for step in [screen, button] { tab.click(step) }

  tab.downloads().last()?.text() else panic("the button downloads a file")
}

// These tires' lines in an export, without their size and the blank cells at the end.
pub fn exported(tab: BrowserTab, serials: [Str]) -> List<Text> {
  lines = download(tab, "Records", "Export CSV").replace(",{usual_size}", "").lines()
  serials.flat_map(serial => lines.filter(line => line.contains(serial)).map(without_blanks))
}

fn without_blanks(line: Str) -> Text { without_blanks(line.strip_suffix(",") else return line) }
