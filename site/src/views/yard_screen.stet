// The screen that the fitter carries round the yard.
import ../rules/vehicle { Vehicle, Wheel }
import ../selection
import ../state
import ./diagram { Diagram }
import ./inspector { Inspector }
import ./odometer_field { OdometerField }
import ./plan { Thumbnail }
import ./starting { EmptyYard, SampleBanner }

pub view YardScreen() {
  if state.is_sample { <SampleBanner/> }
  if selection.wheel is some(wheel) { <Yard wheel={wheel}/> } else { <EmptyYard/> }
}

view Yard(wheel: Wheel) {
  vehicle = state.fleet.vehicles.get(wheel.vehicle) else return

  <div class="yard">
    <div class="vehicles" role="group" aria-label="Vehicles">
      for other in state.fleet.vehicles.values() {
        <VehicleButton vehicle={other} is_open={other.name == vehicle.name}/>
      }
    </div>
    <section class="vehicle">
      <header class="screen-head">
        <hgroup>
          <h1>{vehicle.name}</h1>
          <p>"{vehicle.kind()}, {vehicle.axles.size.with_noun("axle", "axles")}"</p>
        </hgroup>
        <OdometerField key={vehicle.name} vehicle={vehicle.name}/>
      </header>
      <Diagram vehicle={vehicle} selected={wheel} on.select={inspect(value)}/>
    </section>
    <Inspector wheel={wheel}/>
  </div>
}

// On a phone the form is below the diagram, and so may be out of sight.
fn inspect(wheel: Wheel) {
  selection.select(wheel)
  Window.scroll_into_view("inspector")
  if state.status_at(wheel) is :unchecked { Window.focus("serial") }
}

view VehicleButton(vehicle: Vehicle, is_open: Bool) {
  live statuses = Map.of(vehicle.wheels(), wheel => (wheel, state.status_at(wheel)))
  live checked = @statuses.count((_, status) => status != :unchecked)
  live waiting = @statuses.count((_, status) => status.holds_up_closing)

  <button
    class="plain"
    data-vehicle={vehicle.name}
    aria-pressed={is_open}
    on.click={selection.select_vehicle(vehicle.name)}
  >
    <Thumbnail vehicle={vehicle} statuses={@statuses}/>
    <span>
      <b>{vehicle.name}</b>
      <small>"{@checked} of {@statuses.size} checked"</small>
      if @waiting > 0 { <small class="primary">"{@waiting} to review"</small> }
    </span>
  </button>
}
