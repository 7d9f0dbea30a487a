// What the page saves, and all that follows from it.
import json { Json }
import storage
import ./rules/audit { Audit }
import ./rules/closing { Report, Status }
import ./rules/identify
import ./rules/vehicle { Wheel }
import ./sample/sample

data Saved { audit: Audit, report: Report? = none, is_sample: Bool = false }
Saved is Json

// A morning in the yard mustn't be lost if the phone kills the browser, which is what :unsent is
// for.
live store =
  storage.slot("tire-audit", Saved { audit: sample.yard, is_sample: true }, area: :unsent)

pub live audit = @store.value.audit
pub live fleet = @audit.fleet
pub live is_sample = @store.value.is_sample
pub live verdicts = identify.identify(@audit)
pub live wheels = @fleet.wheels()

pub live statuses =
  Map.of(@wheels, wheel => (wheel, closing.status(@audit, wheel, @verdicts.get(wheel))))

pub fn status_at(wheel: Wheel) -> Status { @statuses.get(wheel) else :unchecked }
