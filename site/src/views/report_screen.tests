import test_tabs { BrowserTab, css, open_tab, wait }
import ../rules/helpers { audit_of, driven, fitted, one_worn, tires_with_retread }
import ../page_tests/steps {
  close_audit, close_button, listed, one_worn_row, open_vehicle, open_wheel, read_at, record_at,
  record_row, save_reading, save_unheard, saved_text, set_limit, settle_sample, steer_minimum,
  tab_with, wheel_statuses,
}

with test_tabs

fn closed_sample() -> BrowserTab {
  tab = open_tab("/")
  settle_sample(tab)
  close_audit(tab)
  tab
}

test "an audit with open wheels shows what's known, and can't close" {
  set_time_limit(2m)
  tab = open_tab("/?screen=report")
  expect tab.texts(css(".stats dd")) == ["38 of 42", "0", "2"] and tab.is_disabled(close_button)
  expect tab.texts(css(".open-audit td .serial")) == ["GY271082", "DN358436"]
  expect tab.is_visible("Missing from TK-22 3RO") and tab.is_visible("Missing from TR-08 3R")
}

test "closing with wheels unchecked asks first" {
  set_time_limit(2m)
  tab = open_tab("/")
  settle_sample(tab)
  tab.click(close_button)
  expect tab.has_text(css("dialog"), "4 unchecked wheels will stay as recorded")
  tab.click("Cancel")
  expect tab.texts(css("h1")) == ["This audit so far"]
  expect tab.texts(css(".stats dd")) == ["38 of 42", "12", "2"]
}

test "closing says which unchecked wheel will lose its tire, and then leaves it empty" {
  set_time_limit(2m)
  tires = [fitted("T1 1L", "AA1", 9.0), fitted("T1 1R", "BB2", 9.0), fitted("T1 2LO", "CC3", 9.0)]
  tab = tab_with(audit_of(tires, [("T1 1L", "BB2", 8.0)]))
  tab.click("Moves")
  tab.click("Confirm all moves")
  tab.click("Report")
  tab.click(close_button)
  expect tab.is_visible(
    "T1 1R wasn't checked, and will have no tire on record, since you confirmed BB2 at another wheel. 12 other unchecked wheels will stay as recorded."
  )
  tab.click("Close anyway")
  tab.click("Yard")
  expect tab.texts(css("[data-wheel] .recorded span"))[..5]
    == ["BB2", "8.0 mm", "No tire", "CC3", "9.0 mm"]
}

test "the report lists the tires unaccounted for, and the tags to mark" {
  set_time_limit(2m)
  tab = closed_sample()
  tab.reload()
  expect tab.texts(css(".closed-audit dd")) == ["38 of 42", "12", "2"]
  expect tab.texts(css("[aria-label='Tires unaccounted for'] td > span")) == [
    "GY271082", "Missing from TK-22 3RO", "315/80R22.5", "10.8", "",
    "DN358436", "Missing from TR-08 3R", "385/65R22.5", "6.2", "",
  ]

  expect tab.texts(css(".moved-tire small"))
    == ["Serial read as LL88*15. Mark the tire TAG0001, or give its record the full serial."]
}

test "closing corrects the records, and starts a new audit from them" {
  set_time_limit(2m)
  tab = closed_sample()
  tab.click("Yard")
  open_vehicle(tab, "TR-11")
  expect tab.texts(css(".recorded .serial"))
    == ["FK769318", "FK769342", "FK770483", "FK770497", "FK772056", "FK772051"]
  expect tab.texts(css("[data-wheel='3L'] .recorded span")) == ["FK772056", "9.6 mm"]
  expect wheel_statuses(tab).all(it => it == "Not checked")
  expect tab.texts(css("#distance")) == ["Last recorded at 136,000 km"]
  tab.click("Undo")
  expect wheel_statuses(tab)[0] == "Confirmed"
}

test "a tire that was unaccounted for can turn up in the next audit" {
  set_time_limit(2m)
  tab = closed_sample()
  tab.click("Yard")
  open_wheel(tab, "TR-05 1L")
  save_reading(tab, "*8436", "5")
  tab.click("Moves")
  expect tab.texts(css(".route")) == ["Missing from TR-08 3R → TR-05 1L"]
  tab.click("Report")
  expect tab.texts(css(".open-audit td .serial")) == ["GY271082", "PR120643"]
}

test "the corrected records and the unaccounted list can be downloaded" {
  set_time_limit(2m)
  tab = closed_sample()
  tab.click("Corrected records")
  tab.click("Unaccounted list")
  [records, lost] = tab.downloads().map(file => file.text()) else panic("two files")
  expect records.lines().size == 1 + 42 + 3
  expect records.lines().has("TR-08,T2-T2-T2,3R,CT661209,385/65R22.5,14.2,331000,fitted,,,,,")
  expect lost.lines()[1..] == [
    "TK-22,S2-D4-D4,3RO,GY271082,315/80R22.5,10.8,268500,missing,,,,,",
    "TR-08,T2-T2-T2,3R,DN358436,385/65R22.5,6.2,301000,missing,,,,,",
  ]
}

test "the report's records are those that the audit left, whatever has changed since" {
  set_time_limit(2m)
  tab = closed_sample()
  tab.click("Corrected records")
  tab.click("Records")
  tab.click("Remove TR-08")
  tab.click("Remove")
  tab.click("Report")
  tab.click("Corrected records")
  [before, after] = tab.downloads().map(file => file.text()) else panic("two files")
  expect after == before
}

test "closing with a reading half changed asks first, and then drops it" {
  set_time_limit(2m)
  tab = open_tab("/")
  open_vehicle(tab, "TK-31")
  for tread in ["14.1", "14.3", "8.8", "12"] { save_reading(tab, "", tread) }

  tab.type("Tread (mm)", "11")
  settle_sample(tab)
  tab.click(close_button)
  expect tab.is_visible(
    "Change now: TK-22 3LI (1.0 mm). Check for a slip, such as 1.2 for 12, before this goes into the records. What you've typed and not saved will be dropped."
  )
  tab.click("Close anyway")
  tab.click("Yard")
  open_wheel(tab, "TK-31 1R")
  expect tab.value("Tread (mm)") == ""
}

test "closing asks first if an odometer reading was refused, unless that's been discarded" {
  set_time_limit(2m)
  tab = tab_with(audit_of([fitted("T1 1L", "AA1", 9.0)], [("T1 1L", "AA1", 8.0)]))
  tab.type("Odometer now (km)", "120.000")
  tab.click("Report")
  tab.click(close_button)
  expect tab.has_text(css("dialog"), "typed and not saved")
  tab.click("Cancel")
  tab.click("Yard")
  tab.press_in("Odometer now (km)", "enter")
  tab.click("Discard it")
  expect tab.value("Odometer now (km)") == ""
  tab.click("Report")
  tab.click(close_button)
  expect tab.is_visible("13 unchecked wheels will stay as recorded.")
}

// Returns two tabs. The first is asking whether to close, and the second is at the yard.
fn asking_to_close() -> (BrowserTab, BrowserTab) {
  tires = [fitted("T1 1L", "AA1", 9.0), fitted("T1 1R", "BB2", 9.0)]
  first = tab_with(audit_of(tires, [("T1 1L", "AA1", 8.0)]), address: "/?screen=report")
  first.click(close_button)
  (first, open_tab("/"))
}

test "a move that another tab finds during the question stops the closing" {
  set_time_limit(2m)
  (first, second) = asking_to_close()
  save_reading(second, "BB2", "8")
  first.click("Close anyway")
  expect first.texts(css("h1")) == ["This audit so far"] and first.is_disabled(close_button)
  expect first.count(css("dialog[open]")) == 0
}

test "the question is asked again if another tab has made its words untrue" {
  set_time_limit(2m)
  (first, second) = asking_to_close()
  expect first.is_visible("13 unchecked wheels will stay as recorded.")
  save_reading(second, "BB2", "8")
  second.click("Confirm BB2 at T1 1L")
  first.click("Close anyway")
  expect first.has_text(css("dialog"), "T1 1R wasn't checked, and will have no tire on record")
  wait(1s)
  first.click("Close anyway")
  expect first.texts(css(".closed-audit dd")) == ["1 of 14", "1", "1"]
}

test "when two tabs close at once, the second doesn't replace the report with an empty one" {
  set_time_limit(2m)
  (first, second) = asking_to_close()
  second.click("Report")
  second.click(close_button)
  for tab in [second, first] { tab.click("Close anyway") }

  for tab in [first, second] {
    expect tab.texts(css(".closed-audit dd")) == ["1 of 14", "0", "0"]
    expect tab.count(css("dialog[open]")) == 0
  }
}

test "an audit that another tab has just emptied isn't closed" {
  set_time_limit(2m)
  tires = [fitted("T1 1L", "AA1", 9.0)]
  tab = tab_with(audit_of(tires, [("T1 1L", "AA1", 8.0)]), address: "/?screen=report")
  tab.click(close_button)
  save_unheard(tab, audit_of(tires, []))
  tab.click("Close anyway")
  tab.reload()
  expect tab.texts(css("h1")) == ["This audit so far"] and tab.is_disabled(close_button)
}

const check_it = "Check for a slip, such as 1.2 for 12, before this goes into the records."

test "closing names a worn tire first, and the report keeps the list and the limits" {
  set_time_limit(2m)
  tab = tab_with(one_worn())
  before = saved_text(tab)
  for step in ["Report", close_button] { tab.click(step) }

  expect tab.is_visible(
    "Change now: T1 1R (3.0 mm). {check_it} 13 unchecked wheels will stay as recorded."
  )
  tab.click("Cancel")
  expect saved_text(tab) == before and tab.is_disabled("Undo")
  close_audit(tab)
  expect record_at(tab, "T1 1R") == ["GY271049", "3.0 mm"]
  set_limit(tab, steer_minimum, "1.6")
  expect record_row(tab, "SA500001")[1] == "In the store"
  for step in ["Edit SA500001", "Remove"] { tab.click(step) }

  tab.reload()
  expect listed(tab, section: ".closed-audit") == [one_worn_row]
  expect tab.has_text(css(".closed-audit .limits"), "Minimum tread is 3.0 mm on steer axles")
  tab.click("Workshop list")
  expect tab.downloads().map(file => file.name) == ["workshop-list-2027-03-01.csv"]
  expect tab.downloads()[0].text().lines()[1..]
    == ["Change now,T1,1R,GY271049,,315/80R22.5,3.0,,3.0,,SA500001,,15.0,"]
}

test "closing asks about a worn tire even if all else is done, by the limits that are set" {
  set_time_limit(2m)
  var audit = driven(tires_with_retread(), [("T1 1L", "MX730417", 1.2), ("R1 1L", "BR518206", 2.0)])
  for at in audit.fleet.wheels() {
    if not audit.findings.has(at) { audit.enter(at, :bare) }
  }

  tab = tab_with(audit)
  for step in ["Report", close_button] { tab.click(step) }

  expect tab.is_visible("Close with tires to change now?")
  expect tab.is_visible("Change now: T1 1L (1.2 mm), R1 1L (2.0 mm). {check_it}")
  tab.click("Cancel")
  set_limit(tab, steer_minimum, "1.1")
  set_limit(tab, "Minimum tread on trailing axles (mm)", "1.9")
  for step in ["Report", close_button] { tab.click(step) }

  expect tab.has_text(css(".closed-audit .limits"), "Minimum tread is 1.1 mm on steer axles")
}

test "closing doesn't name a wheel that's only estimated, until another tab reads it" {
  set_time_limit(2m)
  var audit = driven(tires_with_retread(), [("T1 1L", "MX730417", 8.0)])
  audit.set_odometer("T1", 120_000)
  tab = tab_with(audit)
  expect listed(tab) == ["Change now: T1 1R | GY271049 | 2.4 mm estimated | SA500001, 15.0 mm"]
  tab.click(close_button)
  expect tab.is_visible("13 unchecked wheels will stay as recorded.")
  read_at(open_tab("/"), 120_000, "T1 1R", "GY271049", "2.4")
  tab.click("Close anyway")
  expect tab.has_text(css("dialog"), "Change now: T1 1R (2.4 mm).")
}
