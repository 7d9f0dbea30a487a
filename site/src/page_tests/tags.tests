// Follows a tire whose serial can't be read in full from one audit to the next.
import test_tabs { BrowserTab, css }
import ../rules/helpers { audit_of, three_tires }
import ./steps {
  after_importing, click_at, close_audit, download, edit_record, example_with, import_csv, read_at,
  read_wheel, record_at, record_row, status_at, tab_with,
}

with test_tabs

// Returns a tab in which an audit has found a new tire at this wheel, and closed.
fn after_tagging(label: Str, serial: Str) -> BrowserTab {
  tab = tab_with(audit_of(three_tires(), []))
  read_at(tab, 110_000, label, serial, "15.0")
  tab.click("Confirm a new tire at {label}")
  close_audit(tab)
  tab
}

// The recorded tires that the open wheel leads with, and then its other possibilities.
fn possible_tires(tab: BrowserTab) -> List<Text> {
  if tab.is_visible("Other possibilities")
      and tab.attribute(css(".verdict details"), "open") is none {
    tab.click("Other possibilities")
  }

  tab.texts(css(".verdict .who > .serial"))
}

test "a tagged tire is in place at the next audit, even after an export and an import" {
  set_time_limit(2m)
  tab = after_tagging("T1 1L", "LL88*15")
  import_csv(tab, download(tab, "Records", "Export CSV"))
  tab.click("Go ahead")
  for serial in ["LL88*15", "*0315"] {
    read_at(tab, 120_000, "T1 1L", serial, "14.2")
    expect status_at(tab, "T1 1L") == "In place" and possible_tires(tab) == ["TAG0001"]
    tab.click("Report")
    expect tab.texts(css(".open-audit td .serial")) == ["MX730417"]
  }

  for (serial, tread) in [("LL89*", "14.2"), ("LL88*15", "15.6")] {
    read_at(tab, 120_000, "T1 1L", serial, tread)
    expect status_at(tab, "T1 1L") == "To confirm" and possible_tires(tab).is_empty()
  }
}

test "a tire of which nothing was read doesn't attract a new serial, or one that's on record" {
  set_time_limit(2m)
  tab = after_tagging("R1 1R", "")
  read_at(tab, 120_000, "T1 1L", "ZZ123456", "12.0")
  expect tab.is_visible("No tire on record is a likely match, so this looks like a replacement.")
  tab.click("Clear")
  read_at(tab, 120_000, "R1 1R", "MX730417", "8.5")
  expect status_at(tab, "R1 1R") == "To confirm" and possible_tires(tab) == ["MX730417"]
  expect tab.texts(css(".near-miss"))
    == ["Not TAG0001 (read as *). That serial is on record for another tire."]
}

test "a tagged tire keeps its tag, beside the fullest reading of its serial" {
  set_time_limit(2m)
  tab = after_tagging("T1 1L", "LL88*15")
  expect record_at(tab, "T1 1L") == ["TAG0001", "(read as LL88*15)", "15.0 mm"]
  read_at(tab, 120_000, "T1 1L", "LL880315", "14.2")
  expect status_at(tab, "T1 1L") == "In place"
  expect tab.texts(css("#inspector .read-as")) == ["(read as LL88*15)", "(read as LL88*15)"]
  close_audit(tab)
  expect record_at(tab, "T1 1L") == ["TAG0001", "(read as LL880315)", "14.2 mm"]
  read_at(tab, 130_000, "T1 1L", "LL881*", "13.4")
  expect possible_tires(tab).is_empty()
  tab.click("Moves")
  expect tab.texts(css(".gone"))
    == ["TAG0001 (read as LL880315), which was here, is unaccounted for."]
  read_at(tab, 130_000, "T1 1L", "TAG0001", "13.4")
  expect status_at(tab, "T1 1L") == "In place"
  close_audit(tab)
  expect record_row(tab, "880315")
    == ["TAG0001 (read as LL880315)", "T1 1L", "315/80R22.5", "13.4", ""]
}

test "what was read can be corrected, and goes when the record is renamed" {
  set_time_limit(2m)
  tab = after_tagging("T1 1L", "LL88*15")
  edit_record(tab, "TAG0001")
  tab.type("Serial read as", "LL89…")
  tab.click("Save tire")
  expect tab.has_text(css("dialog [role=alert]"), "What was read of a serial has up to 24")
  tab.type("Serial read as", "ll89*")
  tab.click("Save tire")
  read_at(tab, 120_000, "T1 1L", "LL891*", "14.2")
  expect status_at(tab, "T1 1L") == "In place"
  for name in ["TAG0007", "LL890315"] {
    edit_record(tab, "TAG0001")
    tab.type("Serial", name)
    expect not tab.is_visible("Serial read as")
    tab.click("Save tire")
    expect record_at(tab, "T1 1L") == [name, "15.0 mm"]
    tab.click("Undo")
  }
}

test "a tag isn't given out again after its record is renamed" {
  set_time_limit(2m)
  tab = after_tagging("T1 1L", "LL88*15")
  edit_record(tab, "TAG0001")
  tab.type("Serial", "LL880315")
  tab.click("Save tire")
  tab.reload()
  read_at(tab, 120_000, "R1 1R", "KU55*", "15.0")
  tab.click("Confirm a new tire at R1 1R")
  tab.click("Moves")
  expect tab.texts(css(".identity small")) == ["to be tagged TAG0002"]
}

// These tags all keep one serial. They've gone from R1, and it's read at T1 2RO with more tread.
fn after_reading_kept_serial(tags: [(Str, Str)]) -> BrowserTab {
  rows = tags.map(((code, tag)) => "R1,T2-T2,{code},{tag},315/80R22.5,9.0,100000,LL880315")
  tab = after_importing(example_with(["serial_read_as"], rows))
  for label in ["R1 2L", "R1 2R"] { click_at(tab, label, "No tire here") }

  read_wheel(tab, "T1 2RO", "LL880315", "15.0")
  tab
}

fn not_found_so_far(tab: BrowserTab) -> List<Text> {
  tab.click("Report")
  tab.texts(css(".open-audit td .serial"))
}

fn expect_r1_to_stay(tab: BrowserTab, finds: Str) {
  for step in ["Records", "Remove R1"] { tab.click(step) }

  expect tab.is_visible(
    "R1 can't be removed yet, since this audit may have found {finds}. Close the audit first."
  )
}

test "a serial that two tags keep accounts for neither, though either may have been found" {
  set_time_limit(2m)
  tab = after_reading_kept_serial([("2L", "TAG0001"), ("2R", "TAG0002")])
  expect tab.is_visible("No tire on record is a likely match, so this looks like a replacement.")
  expect not_found_so_far(tab) == ["TAG0001 (read as LL880315)", "TAG0002 (read as LL880315)"]
  expect_r1_to_stay(tab, "TAG0001 at T1 2RO, TAG0002 at T1 2RO")
}

test "a serial that one tag keeps accounts for it, even at a wheel that needs a recheck" {
  set_time_limit(2m)
  tab = after_reading_kept_serial([("2L", "TAG0001")])
  expect status_at(tab, "T1 2RO") == "Recheck" and not_found_so_far(tab).is_empty()
  expect_r1_to_stay(tab, "TAG0001 at T1 2RO")
}
