import ../drafts
import ../rules/tire
import ../rules/vehicle { Name }
import ../state

pub view OdometerField(vehicle: Name) {
  var is_refused = false

  live typed = drafts.odometer_of(vehicle)
  live is_unsaved = drafts.is_odometer_unsaved(vehicle)
  live is_unreadable = @is_refused and @is_unsaved

  fn change(text: Text) {
    @is_refused = false
    drafts.keep_odometer(vehicle, text)
  }

  // A draft that has been put back in the field causes no change event, so this isn't run by one.
  fn save() {
    if not @is_unsaved { return }
    reading = tire.read_odometer(@typed)
    @is_refused = reading is none and not @typed.is_blank()
    if @is_refused { return }
    state.set_odometer(vehicle, reading)
    drafts.discard_odometer(vehicle)
  }

  <div class="odometer">
    <label>
      "Odometer now (km)"
      <input
        id="odometer"
        inputmode="numeric"
        autocomplete="off"
        aria-describedby="distance"
        value={@typed}
        on.input={change(value)}
        on.blur={save()}
        on.keydown.enter={save()}
      />
    </label>
    <small id="distance" role="status" class.problem={@is_unreadable}>
      if @is_unreadable {
        "Not saved. Give a whole number of km."
      } else if @is_unsaved {
        "Not saved yet."
      } else {
        {distance_note(vehicle)}
      }
    </small>
    if @is_unreadable {
      <button class="link small" on.click={drafts.discard_odometer(vehicle)}>"Discard it"</button>
    }
  </div>
}

fn distance_note(vehicle: Name) -> Text {
  last =
    state.fleet.last_odometer(vehicle) else return "No earlier reading, so wear can't be judged."
  if state.audit.distance_for_identifying(vehicle, last) is some(distance) {
    "{distance.with_commas()} km since the last record"
  } else if state.audit.entered_odometers.has(vehicle) {
    "Below the recorded {last.with_commas()} km, so wear isn't judged."
  } else {
    "Last recorded at {last.with_commas()} km"
  }
}
