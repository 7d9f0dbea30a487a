// Proposes a tire from the store for each wheel that needs changing now.
import json { Json }
import ./audit { Audit }
import ./finds
import ./identify { Verdict }
import ./limits { Limits }
import ./mounted { Mounted }
import ./serial { Pattern, Serial }
import ./tire { Depth, Tire, TireSize }
import ./vehicle { Wheel }

pub data Spare { serial: Serial, read_as: Pattern?, size: TireSize, depth: Depth, has_work: Bool }
pub Spare is Json

// With no spare, a tire has to be ordered.
pub data Change { tire: Mounted, spare: Spare? }
pub Change is Json

// A change that has a spare, which the workshop can fit.
pub data Proposal { worn: Mounted, spare: Spare }

pub fn Change.proposal(self) -> Proposal? { Proposal { worn: @tire, spare: try @spare } }

// Lists the store's tires that need no measuring, and that the audit can't have found on a wheel.
pub fn in_store(audit: Audit, verdicts: Map<Wheel, Verdict>) -> List<Spare> {
  claim every spare: Spare {
    result.has(spare)
      == (audit.fleet.tires.get(spare.serial) is some(tire)
        and tire.place is :in_store
        and not tire.needs_measuring
        and spare == spare_of(tire)
        and not finds.may_be_on_a_wheel(audit, verdicts, tire.serial))
  }

  ready =
    audit.fleet.tires.values().filter(tire => tire.place is :in_store and not tire.needs_measuring)
  finds.on_no_wheel(audit, verdicts, ready).map(spare_of)
}

fn spare_of(tire: Tire) -> Spare {
  spec last_work = tire.with_work_filed().work
  claim result.depth == (last_work?.tread else tire.tread)
  claim result.has_work == (last_work is not none)

  Spare {
    serial: tire.serial,
    read_as: tire.read_as,
    size: tire.size,
    depth: tire.tread_after_all_work(),
    has_work: tire.has_work(),
  }
}

pub fn propose(
  worn: [Mounted],
  store: [Spare],
  yard: Map<Wheel, Mounted>,
  limits: Limits,
) -> List<Change> {
  claim result.size == worn.size and every at, tire in worn { result[at].tire == tire }
  claim has_the_best_spares(result, store, yard, limits)

  best_first = store.sorted_by(spare => (-spare.depth.units, spare.serial))
  var changes = List<Change>(), taken = Set<Serial>()
  for at, tire in worn {
    invariant changes.size == at and every done in 0..at { changes[done].tire == worn[done] }
    invariant every serial: Serial {
      taken.has(serial) == changes.any(change => change.spare?.serial == serial)
    }

    invariant has_the_best_spares(changes, store, yard, limits)

    beside = depth_beside(tire.wheel, yard, changes, limits)
    spare =
      best_first.first_where(it => it.suits(tire, beside, limits) and not taken.has(it.serial))
    if spare is some(it) { taken.add(it.serial) }
    changes.push(Change { tire, spare })
  }

  changes
}

// Each wheel in turn has the deepest spare that's suitable, and an order only if none is.
pub spec fn has_the_best_spares(
  changes: [Change],
  store: [Spare],
  yard: Map<Wheel, Mounted>,
  limits: Limits,
) -> Bool {
  every at, change in changes {
    has_the_best_spare(change, changes[..at], store, yard, limits)
  }
}

spec fn has_the_best_spare(
  change: Change,
  earlier: [Change],
  store: [Spare],
  yard: Map<Wheel, Mounted>,
  limits: Limits,
) -> Bool {
  (if change.spare is some(spare) {
    store.has(spare) and is_suitable(spare, change.tire, earlier, yard, limits)
  })
    and every other in store {
      if is_suitable(other, change.tire, earlier, yard, limits) {
        change.spare is some(spare)
          and (spare.depth > other.depth
            or (spare.depth == other.depth and spare.serial <= other.serial))
      }
    }
}

spec fn is_suitable(
  spare: Spare,
  worn: Mounted,
  earlier: [Change],
  yard: Map<Wheel, Mounted>,
  limits: Limits,
) -> Bool {
  left = spare.depth.units - limits.minimum(worn.axle).units
  spare.size == worn.size
    and left * 100_000 > limits.look_ahead * worn.axle.wear
    and (worn.axle is not :steer or not spare.has_work)
    and not earlier.any(change => change.spare?.serial == spare.serial)
    and if worn.wheel.twin() is some(twin) and yard.get(twin) is some(neighbor) {
      if neighbor.depth > limits.minimum(neighbor.axle) {
        (spare.depth.units - neighbor.depth.units).abs() <= limits.twins.units
      } else if earlier.first_where(it => it.tire.wheel == neighbor.wheel)?.spare is some(fitting) {
        (spare.depth.units - fitting.depth.units).abs() <= limits.twins.units
      }
    }
}

// A neighbor that's coming off too counts only by the spare that has been proposed for it.
fn depth_beside(
  wheel: Wheel,
  yard: Map<Wheel, Mounted>,
  earlier: [Change],
  limits: Limits,
) -> Depth? {
  neighbor = try yard.get(try wheel.twin())
  if not neighbor.is_worn_out(limits) { return neighbor.depth }
  earlier.first_where(change => change.tire.wheel == neighbor.wheel)?.spare?.depth
}

fn Spare.suits(self, worn: Mounted, beside: Depth?, limits: Limits) -> Bool {
  @size == worn.size
    and not mounted.usual_rate(worn.axle).uses_up(@depth, worn.axle, limits)
    and not (@has_work and worn.axle is :steer)
    and (beside.map(depth => limits.are_matched(@depth, depth)) else true)
}
