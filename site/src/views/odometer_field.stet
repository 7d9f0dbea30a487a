import ../rules/tire
import ../rules/vehicle { Name }
import ../state

pub view OdometerField(vehicle: Name) {
  var typed = state.audit.odometers.get(vehicle).map(reading => reading.with_commas()) else ""
  var is_unreadable = false

  fn save() {
    reading = tire.read_odometer(@typed)
    @is_unreadable = reading is none and not @typed.is_blank()
    if not @is_unreadable { state.set_odometer(vehicle, reading) }
  }

  <div class="odometer">
    <label>
      "Odometer now (km)"
      <input
        id="odometer"
        inputmode="numeric"
        autocomplete="off"
        aria-describedby="distance"
        value={edit @typed}
        on.change={save()}
      />
    </label>
    <small id="distance" role="status" class.problem={@is_unreadable}>
      if @is_unreadable {
        "Not saved. Give a whole number of km."
      } else {
        {distance_note(vehicle)}
      }
    </small>
  </div>
}

fn distance_note(vehicle: Name) -> Text {
  last =
    state.fleet.last_odometer(vehicle) else return "No earlier reading, so wear can't be judged."
  if state.audit.distance_since(vehicle, last) is some(distance) {
    "{distance.with_commas()} km since the last record"
  } else if state.audit.odometers.has(vehicle) {
    "Below the recorded {last.with_commas()} km, so wear isn't judged."
  } else {
    "Last recorded at {last.with_commas()} km"
  }
}
