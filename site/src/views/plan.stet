// A small plan view of a vehicle.
import ../rules/status { Status }
import ../rules/vehicle { Vehicle, Wheel }
import ./geometry { axle_y, bay_width, label_height, length_of, wheel_length, wheel_width }

pub view Thumbnail(vehicle: Vehicle, statuses: Map<Wheel, Status>) {
  <svg class="thumbnail" viewBox="0 0 {bay_width} {length_of(vehicle)}" aria-hidden="true">
    <Plan vehicle={vehicle} statuses={statuses}/>
  </svg>
}

// A wheel that has no status is drawn in plain rubber.
pub view Plan(vehicle: Vehicle, statuses: Map<Wheel, Status>) {
  length = length_of(vehicle)

  if vehicle.is_trailer() {
    <rect class="body" x="22" y="6" width="156" height={length - 12.0} rx="6"/>
    <circle class="steel" cx="100" cy="22" r="7"/>
  }
  <rect class="steel" x="82" y="36" width="6" height={length - 50.0} rx="3"/>
  <rect class="steel" x="112" y="36" width="6" height={length - 50.0} rx="3"/>
  for axle in 1..=vehicle.axles.size {
    <rect class="steel" x="34" y={axle_y(axle) - 3.0} width="132" height="6"/>
  }
  if not vehicle.is_trailer() {
    <rect class="body" x="52" y="6" width="96" height="88" rx="16"/>
    <path class="steel" d="M62 38 66 22Q100 14 134 22L138 38Q100 30 62 38Z"/>
  }
  for wheel in vehicle.wheels() key wheel.code() {
    center = geometry.center(wheel)
    <g class="wheel" data-status={statuses.get(wheel)?.name}>
      <rect
        x={center.x - wheel_width / 2.0}
        y={center.y - wheel_length / 2.0}
        width={wheel_width}
        height={wheel_length}
        rx="7"
      />
    </g>
  }
}

// Each label has a patch of its wheel behind it, so that it can be drawn over an arrow.
pub view WheelLabels(vehicle: Vehicle, statuses: Map<Wheel, Status>) {
  for wheel in vehicle.wheels() key wheel.code() {
    center = geometry.center(wheel)
    <g class="wheel-label" data-status={statuses.get(wheel)?.name}>
      <rect
        x={center.x - wheel_width / 2.0 + 1.0}
        y={center.y - label_height / 2.0}
        width={wheel_width - 2.0}
        height={label_height}
      />
      <text x={center.x} y={center.y}>{wheel.code()}</text>
    </g>
  }
}
