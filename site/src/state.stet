// What the page saves, and all that follows from it.
import json { Json }
import storage
import time
import extra/undo { History }
import widgets/toasts
import ./rules/audit { Audit, Finding, Identity }
import ./rules/closing
import ./rules/fitting
import ./rules/fleet { Fleet }
import ./rules/identify
import ./rules/limits { Limit, Limits }
import ./rules/moves
import ./rules/plausibility { Sighting }
import ./rules/removal
import ./rules/report { Report }
import ./rules/spares { Proposal }
import ./rules/status { Status }
import ./rules/tire { Odometer, Tire }
import ./rules/vehicle { Name, Vehicle, Wheel }
import ./rules/workshop
import ./sample/sample

data Saved {
  audit: Audit,
  report: Report? = none,
  is_sample: Bool = false,
  limits: Limits = Limits {},
}

Saved is Json { is_saved = true }

fn Saved.set_limit(edit self, limit: Limit, typed: Str) {
  // The audit, and so each identity, stays as it is. So does the last report, with its own limits.
  claim identical(@audit, old @audit) and identical(@report, old @report)
  claim if fails { identical(self, old self) }

  @limits.set(limit, typed)
}

fn Saved.mark_fitted(edit self, proposal: Proposal) {
  // The closed report is drawn and downloaded from its own copy of the records, which stays.
  claim identical(self, Saved { ..old self, audit: @audit })
  claim if fails { identical(self, old self) }

  is_listed = @report?.workshop_list is some(list) and list.proposals().has(proposal)
  if not is_listed { fail fitting.Refusal.report_replaced }
  fitting.mark_fitted(edit @audit, proposal)
}

const first_visit = Saved { audit: sample.yard, is_sample: true }

data StillOpen {}

var history = History<Saved>.new(max_steps: 100)

// A morning in the yard mustn't be lost if the phone kills the browser, which is what :unsent is
// for.
live store =
  storage.slot("tire-audit", first_visit, area: :unsent, on.outside_change: @history.clear())

pub live audit = @store.value.audit
pub live fleet = @audit.fleet
pub live report = @store.value.report
pub live limits = @store.value.limits
pub live is_unreadable = @store.is_unreadable
pub live is_sample = @store.value.is_sample
pub live verdicts = identify.identify(@audit)
pub live wheels = @fleet.wheels()

pub live stories = moves.stories(@audit, @verdicts)
pub live unaccounted = moves.unaccounted(@audit, @verdicts)
pub live workshop_list = workshop.draw_up(@audit, @verdicts, @limits)

pub live statuses =
  Map.of(@wheels, wheel => (wheel, status.at(@audit, wheel, @verdicts.get(wheel))))

pub live open_count = @statuses.count((_, it) => it.holds_up_closing)
pub live can_close = @open_count == 0 and not @audit.findings.is_empty()

pub fn status_at(wheel: Wheel) -> Status { @statuses.get(wheel) else :unchecked }

pub live can_undo = @history.can_undo()
pub live can_redo = @history.can_redo()

// Every change goes through here, and is one step for Undo. One that fails changes nothing.
fn change<E>(make_change: pure fn(edit Saved) fails E) {
  before = @store.change(saved => {
    earlier = copy saved
    make_change(edit saved)
    earlier
  })

  if before != @store.value { @history.record(before) }
}

pub fn enter(wheel: Wheel, finding: Finding?) { change(saved => saved.audit.enter(wheel, finding)) }

pub fn set_odometer(vehicle: Name, reading: Odometer?) {
  change(saved => saved.audit.set_odometer(vehicle, reading))
}

// Confirms all of these, or none of them.
pub fn confirm(identities: [(Wheel, Identity)]) {
  change(saved => {
    for (wheel, identity) in identities { saved.audit.confirm(wheel, identity) }
  }) catch _ {
    toasts.show(
      "That no longer fits the readings and confirmations, so it wasn't confirmed.",
      kind: :error,
    )
  }
}

pub fn withdraw(wheels: [Wheel]) {
  change(saved => {
    for wheel in wheels { saved.audit.unconfirm(wheel) }
  })
}

// Returns false if the audit can't close, which another tab may just have brought about.
pub fn close(today: time.Date) -> Bool {
  change(saved => {
    if saved.audit.findings.is_empty() { fail StillOpen {} }
    closed = closing.close(saved.audit, today, saved.limits) else fail StillOpen {}
    saved.audit = Audit(closed.fleet)
    saved.report = closed
  }) catch _ {
    return false
  }

  true
}

pub fn sighting_at(wheel: Wheel) -> Sighting? {
  plausibility.sighting(@audit, wheel, try @audit.reading_at(wheel))
}

fn change_records<E>(make_change: pure fn(edit Fleet) fails E) {
  change(saved => {
    var records = copy saved.audit.fleet
    make_change(edit records)
    saved.audit.change_records(records)
  })
}

pub fn add_vehicle(vehicle: Vehicle) { change_records(records => records.add_vehicle(vehicle)) }

pub fn remove_vehicle(name: Name) {
  change(saved => removal.remove_vehicle(edit saved.audit, name))
}

pub fn save_tire(tire: Tire, replacing: Tire?) {
  change(saved => saved.audit.save_tire(tire, replacing))
}

pub fn remove_tire(tire: Tire) { change_records(records => records.remove_tire(tire)) }

pub fn mark_fitted(proposal: Proposal) {
  change(saved => saved.mark_fitted(proposal)) catch refusal {
    toasts.show("It wasn't marked as fitted. {refusal.message()}", kind: :error, duration: 15s)
  }
}

pub fn set_limit(limit: Limit, typed: Str) { change(saved => saved.set_limit(limit, typed)) }

pub live has_work_to_lose = @report is not none or (@audit != sample.yard and not @fleet.is_empty())

pub fn start_from(records: Fleet) {
  change(saved => saved = Saved { audit: Audit(records), limits: saved.limits })
}

pub fn start_from_sample() {
  change(saved => saved = Saved { ..first_visit, limits: saved.limits })
}

pub fn undo() {
  var saved = copy @store.value
  if @history.undo(edit saved) { restore(saved) }
}

pub fn redo() {
  var saved = copy @store.value
  if @history.redo(edit saved) { restore(saved) }
}

// Another tab may have saved something that this one hasn't heard of, which mustn't be undone.
fn restore(version: Saved) {
  seen = copy @store.value
  @store.change(saved => {
    if saved == seen { saved = version }
  })
}
