// The haulier's limits, which decide what goes on the workshop list.
import json { Json }
import ./tire { Depth, Odometer }
import ./vehicle { Axle }

pub data Limits {
  steer: Depth = 3.0,
  drive: Depth = 2.0,
  trailing: Depth = 2.0,
  twins: Depth = 4.0,
  look_ahead: Odometer = 30_000,
}

pub Limits is Json

pub table Limit | label: Str                          | unit: Str {
  steer         | "Minimum tread on steer axles"      | "mm"
  drive         | "Minimum tread on drive axles"      | "mm"
  trailing      | "Minimum tread on trailing axles"   | "mm"
  twins         | "Greatest difference between twins" | "mm"
  look_ahead    | "Look-ahead"                        | "km"
}

pub data Unreadable {}

pub fn Limits.minimum(self, axle: Axle) -> Depth {
  match axle {
    :steer => @steer
    :drive_dual | :drive_single => @drive
    :free_dual | :free_single => @trailing
  }
}

pub fn Limits.are_matched(self, one: Depth, other: Depth) -> Bool {
  (one.units - other.units).abs() <= @twins.units
}

pub fn Limits.shown(self, limit: Limit) -> Text {
  match limit {
    :steer => "{@steer}"
    :drive => "{@drive}"
    :trailing => "{@trailing}"
    :twins => "{@twins}"
    :look_ahead => @look_ahead.with_commas()
  }
}

pub fn Limits.set(edit self, limit: Limit, typed: Str) fails Unreadable {
  match limit {
    :steer => @steer = depth_in(typed)
    :drive => @drive = depth_in(typed)
    :trailing => @trailing = depth_in(typed)
    :twins => @twins = depth_in(typed)
    :look_ahead => @look_ahead = tire.read_odometer(typed) else fail Unreadable {}
  }
}

fn depth_in(typed: Str) -> Depth { tire.read_depth(typed) else fail Unreadable {} }
