import test_tabs { BrowserTab, css, open_tab }
import ../rules/helpers { audit_of, fitted, three_tires }
import ../rules/tire { Work }
import ../page_tests/steps {
  close_audit, edit_record, open_wheel, read_at, record_row, status_at, tab_with,
}

with test_tabs

test "recording a regroove explains tread that grew, and too shallow a one doesn't" {
  tab = open_tab("/")
  open_wheel(tab, "TK-22 3LI")
  for (depth, status) in [("5.4", "Recheck"), ("5.5", "In place")] {
    tab.click("Record work on GY271049")
    tab.type("Tread after the work (mm)", depth)
    tab.type(question, "Before")
    tab.click("Save tire")
    expect tab.texts(css("[data-wheel='3LI'] .status-badge")) == [status]
  }
}

test "a tire is added once its mistakes are mended" {
  set_time_limit(2m)
  tab = open_tab("/?screen=records")
  tab.click("Add tire")
  tab.click("Save tire")
  expect tab.texts(css("dialog [role=alert]")) == ["A serial is 1 to 24 letters and digits."]
  tab.type(css("dialog .serial"), "mx 730417")
  tab.type(css("#record-size"), "11r22.5")
  tab.type("Last measured tread (mm)", "15")
  tab.click("Save tire")
  expect tab.texts(css("dialog [role=alert]")) == ["There's already a tire with that serial."]
  tab.type(css("dialog .serial"), "zz1")
  tab.click("Save tire")
  expect record_row(tab, "ZZ1") == ["ZZ1", "In the store", "11R22.5", "15.0", ""]
  expect tab.is_visible("6 vehicles and 45 tires, kept in this browser only.")
}

test "a wheel is offered once its tire is removed, along with its vehicle's odometer" {
  set_time_limit(2m)
  tab = open_tab("/?screen=records")
  tab.click("Edit MX730417")
  tab.click("Remove")
  tab.click("Edit MX811530")
  expect tab.texts(css("dialog select option"))[..3] == ["In the store", "TK-14 1L", "None"]
  tab.type(css("dialog label:nth-child(3) select"), "TK-14 1L")
  expect tab.value("Odometer then (km)") == "412000"
  tab.click("Save tire")
  expect record_row(tab, "MX811530") == ["MX811530", "TK-14 1L", "315/80R22.5", "15.5", ""]
}

test "a dialog that's canceled changes nothing, and opens afresh" {
  tab = open_tab("/")
  open_wheel(tab, "TK-22 3LI")
  tab.click("Record work on GY271049")
  tab.type("Tread after the work (mm)", "7")
  tab.press("escape")
  tab.click("Record work on GY271049")
  expect tab.value("Tread after the work (mm)") == "" and tab.is_disabled("Undo")
}

test "a dialog that was left open can't undo what another tab has done to its record" {
  set_time_limit(2m)
  first = tab_with(
    audit_of([fitted("T1 1L", "A1", 9.0)], [("T1 1L", "A1", 5.0)]),
    address: "/?screen=records",
  )
  first.click("Edit A1")
  first.type("Note", "Cut")
  close_audit(open_tab("/"))
  for button in ["Save tire", "Remove"] {
    first.click(button)
    expect first.texts(css("td > span")) == ["A1", "T1 1L", "315/80R22.5", "5.0", ""]
    expect first.has_text(css("dialog [role=alert]"), "has changed")
      and first.value("Note") == "Cut"
  }
}

const question = "Before or after this audit's measurement?"

// The tread and the remarks that Records has for the tire that's worked on.
fn tread_and_work(tab: BrowserTab) -> List<Text> { record_row(tab, "GY271049")[3..] }

test "a regroove that came after the measurement is still on record after closing" {
  set_time_limit(2m)
  tab = tab_with(audit_of(three_tires(), []))
  read_at(tab, 110_000, "T1 1R", "GY271049", "3.0")
  edit_record(tab, "GY271049")
  tab.type("Work since it was measured", "Regrooved")
  tab.type("Tread after the work (mm)", "6.0")
  tab.click("Save tire")
  expect tab.is_visible("Say whether the work came before or after this audit's measurement.")
  tab.type(question, "After")
  tab.click("Save tire")
  tab.reload()
  close_audit(tab)
  expect tread_and_work(tab) == ["3.0", "Regrooved to 6.0 mm"]

  read_at(tab, 120_000, "T1 1R", "GY2*049", "5.2")
  expect status_at(tab, "T1 1R") == "In place"
  close_audit(tab)
  expect tread_and_work(tab) == ["5.2", ""]
}

// Answers for the work that's in the dialog of the tire that's worked on, and saves it.
fn answer(tab: BrowserTab, timing: Str) {
  tab.type(question, timing)
  tab.click("Save tire")
}

test "work excuses a reading only while it's said to have come before" {
  set_time_limit(2m)
  tab = tab_with(audit_of(three_tires(), [("T1 1R", "GY271049", 5.8)]))
  open_wheel(tab, "T1 1R")
  tab.click("Record work on GY271049")
  tab.type("Tread after the work (mm)", "6.0")
  answer(tab, "After")
  expect status_at(tab, "T1 1R") == "Recheck"
  expect tab.has_text(css(".near-miss"), "it was only regrooved after this measurement")
  for (timing, status) in [("Before", "In place"), ("After", "Recheck"), ("Before", "In place")] {
    edit_record(tab, "GY271049")
    answer(tab, timing)
    expect status_at(tab, "T1 1R") == status
  }

  close_audit(tab)
  expect tread_and_work(tab) == ["5.8", ""]
}

test "earlier work still counts beside work that came after, even if the answer was changed" {
  set_time_limit(2m)
  tab = tab_with(audit_of(three_tires(), []))
  edit_record(tab, "GY271049")
  tab.type("Work since it was measured", "Regrooved")
  tab.type("Tread after the work (mm)", "6.0")
  expect not tab.is_visible(question)
  tab.click("Save tire")
  read_at(tab, 110_000, "T1 1R", "GY271049", "5.8")
  edit_record(tab, "GY271049")
  tab.type("Further work", "Retreaded")
  tab.type("Tread after the work (mm)", "15.0")
  expect tab.is_visible(question)
  answer(tab, "Before")
  edit_record(tab, "GY271049")
  answer(tab, "After")
  expect status_at(tab, "T1 1R") == "In place"
  expect tread_and_work(tab)
    == ["4.0", "Regrooved to 6.0 mm. Retreaded to 15.0 mm after this audit's measurement"]
  close_audit(tab)
  expect tread_and_work(tab) == ["5.8", "Retreaded to 15.0 mm"]
}

test "earlier work can be removed during an audit" {
  set_time_limit(2m)
  regrooved = Tire {
    ..fitted("T1 1R", "GY271049", 4.0),
    work: Work { kind: :regrooved, tread: 6.0 },
  }

  tab = tab_with(audit_of([regrooved], [("T1 1R", "GY271049", 5.8)]))
  edit_record(tab, "GY271049")
  expect tab.has_text(css("dialog"), "Earlier work: Regrooved to 6.0 mm")
  tab.click("Remove earlier work")
  tab.click("Save tire")
  expect status_at(tab, "T1 1R") == "Recheck"
}

test "work isn't saved without the question if another tab has taken the first reading" {
  set_time_limit(2m)
  first = tab_with(audit_of(three_tires(), []))
  edit_record(first, "GY271049")
  first.type("Work since it was measured", "Regrooved")
  first.type("Tread after the work (mm)", "6.0")
  read_at(open_tab("/"), 110_000, "T1 1R", "GY271049", "3.0")
  first.click("Save tire")
  expect first.has_text(css("dialog [role=alert]"), "An audit has begun or ended")
}
