// Where things go in a plan view of a vehicle, which has its front at the top.
import ../rules/vehicle { Spot, Vehicle, Wheel }

pub const bay_width = 200.0
pub const wheel_width = 28.0
pub const wheel_length = 46.0

const first_axle = 62.0
const axle_spacing = 84.0

pub data Point { x: F64, y: F64 }

table across(spot: Spot) -> F64 {
  :left_outer  => 26.0
  :left        => 34.0
  :left_inner  => 58.0
  :right_inner => 142.0
  :right       => 166.0
  :right_outer => 174.0
}

pub fn axle_y(axle: Int) -> F64 { first_axle + axle_spacing * F64(axle - 1) }

pub fn center(wheel: Wheel) -> Point { Point { x: across(wheel.spot), y: axle_y(wheel.axle) } }

pub fn length_of(vehicle: Vehicle) -> F64 { axle_y(vehicle.axles.size) + 48.0 }
