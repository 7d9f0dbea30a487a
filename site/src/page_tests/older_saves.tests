// What earlier versions of the page saved still opens.
import json
import test_tabs { css, open_tab }
import ../rules/helpers { audit_of, fitted, wheel }
import ../rules/tire { Tire, Work }
import ./steps { open_save, record_at, saved_audit, status_at, steer_minimum, wheel_statuses }

with test_tabs

// The version before the workshop list saved this, on closing with T1 1R read at 3.0 mm.
const before_workshop_list: Str = embed "before_workshop_list.json"

// A later one saved this. T1 showed 120,000 km at closing, and 135,000 in the audit that's open.
const with_odometers: Str = embed "with_odometers.json"

test "a report from before there was a list says that it has none" {
  set_time_limit(2m)
  tab = open_tab("/?screen=report")
  open_save(tab, before_workshop_list)
  expect tab.texts(css(".closed-audit dd")) == ["1 of 14", "0", "0"]
  expect tab.has_text(css(".closed-audit"), "This report has no workshop list")
  tab.click("Records")
  expect tab.value(steer_minimum) == "3.0"
}

test "an older save kept no odometer readings, so a vehicle's is its tires' highest" {
  set_time_limit(2m)
  tab = open_tab("/")
  open_save(tab, before_workshop_list)
  expect tab.texts(css("#distance")) == ["Last recorded at 100,000 km"]
}

test "a save's kept and entered odometer readings are each read as what they were" {
  set_time_limit(2m)
  tab = open_tab("/")
  open_save(tab, with_odometers)
  expect saved_audit(tab).fleet.kept_odometers.get("R1") == 100_000
  expect tab.value("Odometer now (km)") == "135,000"
  expect tab.texts(css("#distance")) == ["15,000 km since the last record"]
}

test "an older save loses only a confirmation of tread that grew since its regroove" {
  regrooved = Tire { ..fitted("T1 1L", "A1", 9.0), work: Work { kind: :regrooved, tread: 8.8 } }
  var audit =
    audit_of([regrooved, fitted("T1 1R", "A2", 9.0)], [("T1 1L", "A2", 9.0), ("T1 1R", "A1", 9.0)])
  audit.set_odometer("T1", 101_000)
  audit.confirm(wheel("T1 1L"), :recorded("A2"))
  audit.confirm(wheel("T1 1R"), :recorded("A1"))
  tab = open_tab("/")
  open_save(tab, "\{\"audit\":{json.encode(audit).replace("8.8", "6.0")}}")
  expect wheel_statuses(tab)[..2] == ["Confirmed", "Recheck"]
  expect tab.texts(css("#distance")) == ["1,000 km since the last record"]
}

test "a tire that an older save tagged is known by the reading in its note" {
  tire = Tire { ..fitted("T1 1L", "TAG0001", 15.0), note: "Serial read as LL88*15" }
  audit = audit_of([tire], [("T1 1L", "*0315", 14.2)])
  tab = open_tab("/")
  open_save(tab, "\{\"audit\":{json.encode(audit)}}")
  expect status_at(tab, "T1 1L") == "In place"
  expect record_at(tab, "T1 1L") == ["TAG0001", "(read as LL88*15)", "15.0 mm"]
}
