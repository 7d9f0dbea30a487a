// The list for the workshop, of the tires that need changing.
import json { Json }
import ./audit { Audit }
import ./finds
import ./identify { Verdict }
import ./limits { Limits }
import ./mounted { Mounted }
import ./spares { Change, Proposal }
import ./tire { TireSize }
import ./vehicle { Wheel }

pub table Part | label: Str {
  now          | "Change now"
  soon         | "Change soon"
  twins        | "Uneven twins"
}

pub data Twins { left: Mounted, right: Mounted }
pub Twins is Json

pub data WorkshopList { limits: Limits, now: List<Change>, soon: List<Mounted>, twins: List<Twins> }
pub WorkshopList is Json

// The sorts are stable, so equal entries stay in the order of the exported records.
pub fn draw_up(audit: Audit, verdicts: Map<Wheel, Verdict>, limits: Limits) -> WorkshopList {
  // A wheel is "Change now" just if its depth is at or below its minimum.
  claim every wheel: Wheel {
    result.now.any(change => change.tire.wheel == wheel)
      == (audit.fleet.has_wheel(wheel)
        and audit.fleet.axle_of(wheel) is some(axle)
        and mounted.depth_at(audit, verdicts, wheel) is some(depth)
        and depth <= limits.minimum(axle).units)
  }

  // No tire that was measured as worn out stays off it, unless it has had work since.
  claim every wheel, finding in audit.findings {
    if finding is :tire(reading)
        and audit.fleet.axle_of(wheel) is some(axle)
        and reading.tread <= limits.minimum(axle)
        and every serial, tire in audit.fleet.tires {
          tire.work_after() is none
            or (tire.wheel() != wheel and audit.confirmed.get(wheel) != serial)
        } {
      result.now.any(change => change.tire.wheel == wheel)
    }
  }

  spec on_wheels = mounted.in_yard(audit, verdicts)
  claim result.limits == limits
  claim result.now.all(change => on_wheels.get(change.tire.wheel) == change.tire)
  claim result.now.all_distinct(change => change.tire.wheel)
  claim every at in 1..result.now.size {
    result.now[at - 1].tire.depth <= result.now[at].tire.depth
  }

  claim spares.has_the_best_spares(result.now, spares.in_store(audit, verdicts), on_wheels, limits)

  // Any other is "Change soon" just if the look-ahead's wear takes it to its minimum.
  claim every tire: Mounted {
    left = tire.depth.units - limits.minimum(tire.axle).units
    result.soon.has(tire)
      == (on_wheels.get(tire.wheel) == tire
        and left > 0
        and left * tire.rate.km <= limits.look_ahead * tire.rate.tenths)
  }

  claim every pair: Twins {
    result.twins.has(pair) == are_uneven(pair, on_wheels, limits)
  }

  yard = mounted.in_yard(audit, verdicts)
  worn = worn_out(yard, limits)
  now = spares.propose(worn, spares.in_store(audit, verdicts), yard, limits)
  prove every wheel: Wheel {
    now.any(change => change.tire.wheel == wheel) == worn.any(tire => tire.wheel == wheel)
  }

  WorkshopList {
    limits,
    now,
    soon: yard.values()
      .filter(tire => tire.is_due_soon(limits))
      .sorted_by(tire => tire.road_left(limits)),
    twins: uneven_twins(yard, limits),
  }
}

// No spare is proposed twice, or while it needs measuring or may have been found on a wheel.
pub proof fn every_spare_can_be_fetched(audit: Audit, limits: Limits) {
  claim if identify.identify(audit) returns verdicts
      and draw_up(audit, verdicts, limits) returns list {
    every at, change in list.now {
      if change.spare is some(spare) {
        not list.now[..at].any(earlier => earlier.spare?.serial == spare.serial)
          and audit.fleet.tires.get(spare.serial) is some(tire)
          and tire.place is :in_store
          and not tire.needs_measuring
          and audit.wheel_confirmed_for(spare.serial) is none
          and not finds.may_be_on_a_wheel(audit, verdicts, spare.serial)
      }
    }
  }

  if identify.identify(audit) returns verdicts {
    prove every wheel, serial in audit.confirmed {
      if audit.fleet.tires.has(serial) { finds.may_be_on_a_wheel(audit, verdicts, serial) }
    }
  }
}

fn worn_out(yard: Map<Wheel, Mounted>, limits: Limits) -> List<Mounted> {
  proved require every wheel, tire in yard { tire.wheel == wheel }
  claim result.all(tire => yard.get(tire.wheel) == tire)
  claim result.all_distinct(tire => tire.wheel)
  claim every at in 1..result.size { result[at - 1].depth <= result[at].depth }
  claim every wheel: Wheel {
    result.any(tire => tire.wheel == wheel)
      == (yard.get(wheel) is some(tire) and tire.is_worn_out(limits))
  }

  yard.values().filter(tire => tire.is_worn_out(limits)).sorted_by(tire => tire.depth)
}

fn uneven_twins(yard: Map<Wheel, Mounted>, limits: Limits) -> List<Twins> {
  proved require every wheel, tire in yard { tire.wheel == wheel }
  claim every pair: Twins { result.has(pair) == are_uneven(pair, yard, limits) }

  yard.values().filter_map(left => {
    if left.wheel.spot is not :left_outer | :right_inner { return none }
    right = try yard.get(try left.wheel.twin())
    is_uneven = left.size != right.size or not limits.are_matched(left.depth, right.depth)
    if left.is_read and right.is_read and is_uneven { Twins { left, right } } else { none }
  })
}

spec fn are_uneven(pair: Twins, yard: Map<Wheel, Mounted>, limits: Limits) -> Bool {
  (left, right) = (pair.left, pair.right)
  yard.get(left.wheel) == left
    and yard.get(right.wheel) == right
    and left.wheel.vehicle == right.wheel.vehicle
    and left.wheel.axle == right.wheel.axle
    and (left.wheel.spot, right.wheel.spot) is (:left_outer, :left_inner)
      | (:right_inner, :right_outer)
    and left.is_read
    and right.is_read
    and (left.size != right.size
      or (left.depth.units - right.depth.units).abs() > limits.twins.units)
}

pub fn WorkshopList.is_empty(self) -> Bool {
  @now.is_empty() and @soon.is_empty() and @twins.is_empty()
}

pub fn WorkshopList.tires_in(self, part: Part) -> List<Mounted> {
  match part {
    :now => @now.map(change => change.tire)
    :soon => @soon
    :twins => @twins.flat_map(pair => [pair.left, pair.right])
  }
}

pub fn WorkshopList.proposals(self) -> List<Proposal> {
  @now.filter_map(change => change.proposal())
}

// How many tires of each size have to be ordered.
pub fn WorkshopList.orders(self) -> Map<TireSize, Int> {
  claim every size: TireSize {
    (result.get(size) else 0)
      == @now.count(change => change.spare is none and change.tire.size == size)
  }

  var totals = Map<TireSize, Int>()
  for change in @now {
    if change.spare is none { totals.get_or_insert(change.tire.size, 0) += 1 }
  }

  totals
}
