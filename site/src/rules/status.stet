// Where a wheel stands in the open audit.
import ./audit { Audit }
import ./identify { Verdict }
import ./vehicle { Wheel }

pub table Status | label: Str    | holds_up_closing: Bool {
  unchecked      | "Not checked" | false
  in_place       | "In place"    | false
  bare           | "No tire"     | false
  moved          | "To confirm"  | true
  confirmed      | "Confirmed"   | false
  undecided      | "Your call"   | true
  recheck        | "Recheck"     | true
}

pub fn at(audit: Audit, wheel: Wheel, verdict: Verdict?) -> Status {
  // The page asks for the fitter's word at just the wheels that stop the closing.
  claim result.holds_up_closing == (verdict is some(given) and not is_settled(audit, wheel, given))

  known = verdict else return if audit.findings.has(wheel) { :bare } else { :unchecked }
  match known {
    :undecided(_) => :undecided
    :recheck(_) => :recheck
    _ if known.tire_in_place(audit.fleet, wheel) is not none => :in_place
    :confirmed(_) => :confirmed
    :suggested(_) => :moved
  }
}

// Either the fitter confirmed the tire, or it's the one on record there and nothing rivals it.
pub spec fn is_settled(audit: Audit, wheel: Wheel, verdict: Verdict) -> Bool {
  verdict is :confirmed(_)
    or (verdict is :suggested(:recorded(serial))
      and audit.fleet.tires.get(serial)?.place == :fitted(wheel))
}
