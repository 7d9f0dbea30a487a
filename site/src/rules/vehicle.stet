// Vehicles, their axles, and the wheel positions on those.
import json { Json }

pub const max_axles = 6

// `wear` is the tread that a tire usually loses there, in tenths of a millimeter per 100,000 km.
pub table Axle | code: Str | label: Str               | is_dual: Bool | wear: Size {
  steer        | "S2"      | "Steer"                  | false         | 80
  drive_dual   | "D4"      | "Drive, twin tires"      | true          | 100
  drive_single | "D2"      | "Drive, single tires"    | false         | 100
  free_single  | "T2"      | "Trailing, single tires" | false         | 50
  free_dual    | "T4"      | "Trailing, twin tires"   | true          | 50
}

pub table Spot | code: Str | label: Str    | is_dual: Bool | is_left: Bool {
  left_outer   | "LO"      | "left outer"  | true          | true
  left_inner   | "LI"      | "left inner"  | true          | true
  left         | "L"       | "left"        | false         | true
  right        | "R"       | "right"       | false         | false
  right_inner  | "RI"      | "right inner" | true          | false
  right_outer  | "RO"      | "right outer" | true          | false
}

pub type Name = Text where 1 <= it.size <= 40, "must be 1 to 40 characters"

// Axles are numbered from the front, starting at 1.
pub data Wheel { vehicle: Name, axle: Size, spot: Spot }
pub Wheel is Json

pub data Vehicle { key name: Name, axles: List<Axle> } where 1 <= axles.size <= max_axles
pub Vehicle is Json

// The short name of a position on its vehicle, such as "2LO".
pub fn Wheel.code(self) -> Text { "{@axle}{@spot.code}" }

pub fn Wheel.label(self) -> Text { "{@vehicle} {@code()}" }

// The other wheel of an inner and outer pair.
pub fn Wheel.twin(self) -> Wheel? {
  spot: Spot = match @spot {
    :left_outer => :left_inner
    :left_inner => :left_outer
    :right_inner => :right_outer
    :right_outer => :right_inner
    :left | :right => return none
  }

  Wheel { ..self, spot }
}

pub fn Axle.spots(self) -> List<Spot> {
  claim every spot: Spot { result.has(spot) == (spot.is_dual == @is_dual) }

  Spot.all.filter(spot => spot.is_dual == @is_dual)
}

pub fn Vehicle.is_trailer(self) -> Bool {
  not @axles.any(axle => axle is :drive_dual | :drive_single)
}

pub fn Vehicle.kind(self) -> Str {
  if @is_trailer() { "Trailer" } else { "Truck" }
}

// Lists the wheels axle by axle, each from left to right.
pub fn Vehicle.wheels(self) -> List<Wheel> {
  claim every wheel: Wheel { result.has(wheel) == @has(wheel) }

  var wheels = List<Wheel>()
  for index, axle in @axles {
    spots = axle.spots()
    for at, spot in spots {
      invariant every wheel: Wheel {
        wheels.has(wheel)
          == (@has(wheel)
            and (wheel.axle <= index or (wheel.axle == index + 1 and spots[..at].has(wheel.spot))))
      }

      wheels.push(Wheel { vehicle: @name, axle: index + 1, spot })
    }
  }

  wheels
}

// Lists the wheels as a fitter meets them: down the left side, and back up the right.
pub fn Vehicle.walk(self) -> List<Wheel> {
  claim every wheel: Wheel { result.has(wheel) == @has(wheel) }

  wheels = @wheels()
  wheels.filter(wheel => wheel.spot.is_left)
    + wheels.filter(wheel => not wheel.spot.is_left).reversed()
}

pub fn Vehicle.has(self, wheel: Wheel) -> Bool {
  wheel.vehicle == @name
    and 1 <= wheel.axle <= @axles.size
    and @axles[wheel.axle - 1].is_dual == wheel.spot.is_dual
}

// The axles in a spreadsheet's shorthand, such as "S2-D4".
pub fn Vehicle.axle_codes(self) -> Text { @axles.map(axle => "{axle.code}").join("-") }

pub fn read_axles(codes: Str) -> List<Axle>? {
  var axles = List<Axle>()
  for code in codes.upper_ascii().split('-') {
    axles.push(try Axle.all.first_where(axle => axle.code == code.trim()))
  }

  axles
}

// Reads a position such as "2LO".
pub fn read_wheel(vehicle: Name, code: Str) -> Wheel? {
  tidy = code.trim().upper_ascii()
  for axle in 1..=max_axles {
    for spot in Spot.all {
      wheel = Wheel { vehicle, axle, spot }
      if wheel.code() == tidy { return wheel }
    }
  }

  none
}
