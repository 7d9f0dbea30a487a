// The large axle diagram, on which each wheel shows its record beside what was found.
import ../drafts
import ../rules/vehicle { Vehicle, Wheel }
import ../state
import ./read_as { ReadAs }
import ./status_badge { StatusBadge }
import ./workshop_marks { WorkshopMarks }

pub view Diagram(vehicle: Vehicle, selected: Wheel?, on.select: Wheel) {
  <div class="bay">
    <div class="nose" class.trailer={vehicle.is_trailer()}>"Front"</div>
    for index, axle in vehicle.axles key index {
      <div class="axle" role="group" aria-label="Axle {index + 1}: {axle.label}">
        for spot in axle.spots() {
          wheel = Wheel { vehicle: vehicle.name, axle: index + 1, spot }
          <WheelButton wheel={wheel} is_selected={wheel == selected} on.click={on.select(wheel)}/>
        }
      </div>
    }
  </div>
}

view WheelButton(wheel: Wheel, is_selected: Bool, on.click) {
  live status = state.status_at(wheel)

  <button
    class="wheel plain"
    data-wheel={wheel.code()}
    data-spot={wheel.spot.name}
    data-status={@status.name}
    aria-pressed={is_selected}
    on.click={on.click()}
  >
    <b class="code">{wheel.code()}</b>
    <span class="recorded">
      <small>"Record"</small>
      if state.fleet.tire_at(wheel) is some(tire) {
        <span class="serial">{tire.serial}</span>
        <ReadAs tire={tire}/>
        <span>"{tire.tread} mm"</span>
      } else {
        <span>"No tire"</span>
      }
    </span>
    <span class="found">
      if state.audit.reading_at(wheel) is some(reading) {
        <small>"Found"</small>
        <span class="serial">{reading.serial}</span>
        <span>"{reading.tread} mm"</span>
      }
      if drafts.is_unsaved(wheel) { <em>"Not saved"</em> }
    </span>
    <span class="marks">
      <WorkshopMarks wheel={wheel}/>
      <StatusBadge status={@status}/>
    </span>
  </button>
}
