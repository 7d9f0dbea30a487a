// Proposes a tire from the store for each wheel that needs changing now.
import json { Json }
import ./audit { Audit }
import ./identify { Verdict }
import ./limits { Limits }
import ./mounted { Mounted }
import ./moves
import ./serial { Pattern, Serial }
import ./tire { Depth, Tire, TireSize }
import ./vehicle { Wheel }

pub data Spare { serial: Serial, read_as: Pattern?, size: TireSize, depth: Depth, has_work: Bool }
pub Spare is Json

// With no spare, a tire has to be ordered.
pub data Change { tire: Mounted, spare: Spare? }
pub Change is Json

// Lists the store's tires that the audit can't have found on a wheel.
pub fn in_store(audit: Audit, verdicts: Map<Wheel, Verdict>) -> List<Spare> {
  in_view = moves.serials_in_view(audit, verdicts)
  read = Set.of(audit.findings.keys().filter_map(wheel => audit.reading_at(wheel)?.serial))
  audit.fleet.tires.values().filter_map(tire => {
    if tire.place is not :in_store or in_view.has(tire.serial) { return none }
    is_read = read.has(tire.serial)
      or (tire.read_as is some(kept) and read.has(kept) and audit.fleet.is_read_in_full(tire, kept))
    if is_read { none } else { spare_of(tire) }
  })
}

fn spare_of(tire: Tire) -> Spare {
  Spare {
    serial: tire.serial,
    read_as: tire.read_as,
    size: tire.size,
    depth: tire.work_after()?.tread else tire.latest_tread(),
    has_work: tire.has_work(),
  }
}

pub fn propose(
  worn: [Mounted],
  store: [Spare],
  yard: Map<Wheel, Mounted>,
  limits: Limits,
) -> List<Change> {
  claim result.size == worn.size and every at, tire in worn { result[at].tire == tire }

  best_first = store.sorted_by(spare => (-spare.depth.units, spare.serial))
  var changes = List<Change>(), taken = Set<Serial>()
  for tire in worn {
    beside = depth_beside(tire.wheel, yard, changes, limits)
    spare =
      best_first.first_where(it => it.suits(tire, beside, limits) and not taken.has(it.serial))
    if spare is some(it) { taken.add(it.serial) }
    changes.push(Change { tire, spare })
  }

  changes
}

// A neighbor that's coming off too counts only by the spare that has been proposed for it.
fn depth_beside(
  wheel: Wheel,
  yard: Map<Wheel, Mounted>,
  earlier: [Change],
  limits: Limits,
) -> Depth? {
  neighbor = try yard.get(try wheel.twin())
  if not neighbor.is_worn_out(limits) { return neighbor.depth }
  earlier.first_where(change => change.tire.wheel == neighbor.wheel)?.spare?.depth
}

fn Spare.suits(self, worn: Mounted, beside: Depth?, limits: Limits) -> Bool {
  @size == worn.size
    and not mounted.usual_rate(worn.axle).uses_up(@depth, worn.axle, limits)
    and not (@has_work and worn.axle is :steer)
    and (beside.map(depth => limits.are_matched(@depth, depth)) else true)
}
