// The ways to begin: with the sample, with a spreadsheet, or with nothing.
import icons { Icon }
import uploads
import widgets/dialog
import widgets/toasts
import ../drafts
import ../rules/fleet { Fleet }
import ../rules/sheet
import ../sample/sample
import ../screens
import ../state

pub action import_file(file: File) {
  queue if running

  name = Files.name(file)
  text = await Files.read_text(file) else return refuse(name, "Save it as CSV in UTF-8.")
  fleet = sheet.read_records(text) catch problem { return refuse(name, problem.message) }
  if not await may_replace("Replace your records with {name}?") { return }
  toasts.show(
    "Imported {fleet.vehicles.size.with_noun("vehicle", "vehicles")} and {fleet.tires.size.with_noun("tire", "tires")}.",
    kind: :success,
  )
  state.start_from(fleet)
  drafts.discard_all()
}

fn refuse(name: Str, reason: Str) {
  toasts.show("{name} wasn't imported. {reason}", kind: :error, duration: 0s)
}

pub action start_empty() {
  skip if running

  if not await may_replace("Erase your records?") { return }
  state.start_from(Fleet())
  drafts.discard_all()
  screens.open(:records)
}

pub action load_sample() {
  skip if running

  if not await may_replace("Replace your records with the sample?") { return }
  state.start_from_sample()
  drafts.discard_all()
  screens.open(:yard)
}

pub fn may_replace(question: Str) -> Bool {
  // Without a yes, all that can go is the untouched sample, or an empty fleet.
  claim if result {
    dialog.confirm returned true
      or (old state.report is none
        and (old state.audit == sample.yard
          or (old state.fleet.vehicles.is_empty() and old state.fleet.tires.is_empty())))
  }

  if not state.has_work_to_lose { return true }
  detail = "The audit in progress and the last report go too."
  await dialog.confirm(question, detail: detail, accept: "Go ahead", is_destructive: true)
}

pub view ImportButton() {
  <uploads.FileButton
    accept=".csv,text/csv"
    multiple={false}
    on.files={for file in value { import_file(file) }}
  >
    <Icon name={icons.upload}/>"Import CSV"
  </uploads.FileButton>
}

pub view SampleBanner() {
  <aside class="banner">
    <p>
      <b>"Find out where your tires went. "</b>
      "Enter what you can read at each wheel, and the page works out the swaps that nobody logged. This is a sample yard: "
      <a href="?screen=moves">"see what it found"</a>
      ", or finish checking TK-31."
    </p>
    <div class="row">
      <ImportButton/>
      <button on.click={start_empty()}>"Start my own fleet"</button>
    </div>
  </aside>
}

pub view EmptyYard() {
  <div class="empty">
    <h1>"The yard is empty"</h1>
    <p>"Import your tire records, or add a vehicle and let your first audit record its tires."</p>
    <div class="row">
      <a class="button primary" href="?screen=records">"Add vehicles"</a>
      <ImportButton/>
      <button class="ghost" on.click={load_sample()}>"Load the sample yard"</button>
    </div>
  </div>
}

pub view SheetHelp() {
  <details>
    <summary>"What an imported spreadsheet needs"</summary>
    <div class="stack">
      <p>"One row for each tire, under these headings. Export the sample to get a full example."</p>
      <pre>
        "vehicle,axles,position,serial,size,tread_mm,odometer_km\nTK-14,S2-D4,2LO,BR518206,315/80R22.5,15.5,412000"
      </pre>
      <p>
        "Axles run from the front: S steers, D drives and T trails, and the digit is its number of tires. "
        "A position is the axle's number, L or R, and for twins O (outer) or I (inner). "
        "Leave the vehicle and the position blank for a tire in the store."
      </p>
    </div>
  </details>
}
