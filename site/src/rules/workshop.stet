// The list for the workshop, of the tires that need changing.
import json { Json }
import ./audit { Audit }
import ./identify { Verdict }
import ./limits { Limits }
import ./mounted { Mounted }
import ./spares { Change }
import ./tire { TireSize }
import ./vehicle { Wheel }

pub table Part | label: Str {
  now          | "Change now"
  soon         | "Change soon"
  twins        | "Uneven twins"
}

pub data Twins { left: Mounted, right: Mounted }
pub Twins is Json

pub data WorkshopList { limits: Limits, now: List<Change>, soon: List<Mounted>, twins: List<Twins> }

pub WorkshopList is Json

// The sorts are stable, so equal entries stay in the order of the exported records.
pub fn draw_up(audit: Audit, verdicts: Map<Wheel, Verdict>, limits: Limits) -> WorkshopList {
  yard = mounted.in_yard(audit, verdicts)
  tires = yard.values()
  worn = tires.filter(tire => tire.is_worn_out(limits)).sorted_by(tire => tire.depth)
  WorkshopList {
    limits,
    now: spares.propose(worn, spares.in_store(audit, verdicts), yard, limits),
    soon: tires.filter(tire => tire.is_due_soon(limits)).sorted_by(tire => tire.road_left(limits)),
    twins: tires.filter_map(tire => uneven_twins(tire, yard, limits)),
  }
}

fn uneven_twins(left: Mounted, yard: Map<Wheel, Mounted>, limits: Limits) -> Twins? {
  if left.wheel.spot is not :left_outer | :right_inner { return none }
  right = try yard.get(try left.wheel.twin())
  is_uneven = left.size != right.size or not limits.are_matched(left.depth, right.depth)
  if left.is_read and right.is_read and is_uneven { Twins { left, right } } else { none }
}

pub fn WorkshopList.is_empty(self) -> Bool {
  @now.is_empty() and @soon.is_empty() and @twins.is_empty()
}

pub fn WorkshopList.tires_in(self, part: Part) -> List<Mounted> {
  match part {
    :now => @now.map(change => change.tire)
    :soon => @soon
    :twins => @twins.flat_map(pair => [pair.left, pair.right])
  }
}

// How many tires of each size have to be ordered.
pub fn WorkshopList.orders(self) -> Map<TireSize, Int> {
  var totals = Map<TireSize, Int>()
  for change in @now {
    if change.spare is none { totals.get_or_insert(change.tire.size, 0) += 1 }
  }

  totals
}
