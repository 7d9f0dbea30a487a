// Where things go in a plan view of a vehicle, which has its front at the top.
import ../rules/vehicle { Spot, Vehicle, Wheel }

pub const bay_width = 200.0
pub const wheel_width = 28.0
pub const wheel_length = 46.0
pub const label_height = 14.0
pub const number_radius = 11.0

const first_axle = 62.0
const axle_spacing = 84.0

pub data Point { x: F64, y: F64 }

table across(spot: Spot) -> F64 {
  :left_outer  => 26.0
  :left        => 34.0
  :left_inner  => 58.0
  :right_inner => 142.0
  :right       => 166.0
  :right_outer => 174.0
}

pub fn axle_y(axle: Int) -> F64 { first_axle + axle_spacing * F64(axle - 1) }

pub fn center(wheel: Wheel) -> Point { Point { x: across(wheel.spot), y: axle_y(wheel.axle) } }

pub fn length_of(vehicle: Vehicle) -> F64 { axle_y(vehicle.axles.size) + 48.0 }

// A curve from `start` to `end`, which heads for `first` and arrives from `second`.
pub data Curve { start: Point, first: Point, second: Point, end: Point }

// Curves bow to the left of the way they go, so the two arrows of a swap never overlap.
pub fn curve_between(from: Point, to: Point) -> Curve {
  (dx, dy) = (to.x - from.x, to.y - from.y)
  length = distance(from, to)
  bow = min(44.0 + length * 0.14, 84.0) / length
  first = Point { x: from.x + dx * 0.15 + dy * bow, y: from.y + dy * 0.15 - dx * bow }
  second = Point { x: to.x - dx * 0.15 + dy * bow, y: to.y - dy * 0.15 - dx * bow }
  Curve { start: toward(from, first, 20.0), first, second, end: toward(to, second, 30.0) }
}

pub fn straight_line(from: Point, to: Point) -> Curve {
  Curve {
    start: from,
    first: toward(from, to, 20.0),
    second: toward(from, to, 20.0),
    end: toward(to, from, 26.0),
  }
}

// The point that's this share of the way along, from 0 to 1.
pub fn Curve.at(self, share: F64) -> Point {
  rest = 1.0 - share
  (a, b) = (rest * rest * rest, 3.0 * rest * rest * share)
  (c, d) = (3.0 * rest * share * share, share * share * share)
  Point {
    x: a * @start.x + b * @first.x + c * @second.x + d * @end.x,
    y: a * @start.y + b * @first.y + c * @second.y + d * @end.y,
  }
}

// An arrow's number goes as near to its middle as it can without touching a wheel's label.
pub fn Curve.place_for_number(self, labels: [Point]) -> Point {
  for step in 0..=10 {
    for side in [-1.0, 1.0] {
      point = @at(0.5 + side * F64(step) / 20.0)
      if not labels.any(label => would_touch(point, label)) { return point }
    }
  }

  @at(0.5)
}

fn would_touch(number: Point, label: Point) -> Bool {
  (number.x - label.x).abs() < number_radius + wheel_width / 2.0
    and (number.y - label.y).abs() < number_radius + label_height / 2.0
}

// The direction in which the curve arrives, in degrees.
pub fn Curve.heading(self) -> F64 { (@end.y - @second.y).atan2(@end.x - @second.x).to_degrees() }

fn distance(a: Point, b: Point) -> F64 { (b.x - a.x).hypot(b.y - a.y) }

fn toward(from: Point, to: Point, length: F64) -> Point {
  share = length / distance(from, to)
  Point { x: from.x + (to.x - from.x) * share, y: from.y + (to.y - from.y) * share }
}
