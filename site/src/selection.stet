// Which wheel the fitter is looking at.
import ./rules/vehicle { Wheel }
import ./state

var chosen: Wheel? = none

// The chosen wheel can vanish, as when its vehicle is removed in another tab.
pub live wheel = if @chosen is some(it) and state.fleet.has_wheel(it) {
  some(it)
} else {
  state.wheels.first()
}

pub fn select(wheel: Wheel) { @chosen = wheel }

// Opens a vehicle at the first wheel that still needs something from the fitter.
pub fn select_vehicle(name: Str) {
  wheels = state.wheels.filter(it => it.vehicle == name)
  @chosen = wheels.first_where(it => state.status_at(it) is :unchecked | :recheck | :undecided)
    else wheels[0]
}

// The next wheel on the fitter's walk that he hasn't checked. He finishes a vehicle before he moves
// on.
pub fn next_unchecked(after: Wheel) -> Wheel? {
  at = try state.wheels.find(after)
  ahead =
    (state.wheels[at + 1..] + state.wheels[..at]).filter(it => state.status_at(it) is :unchecked)
  ahead.min_by(it => it.vehicle != after.vehicle)
}
