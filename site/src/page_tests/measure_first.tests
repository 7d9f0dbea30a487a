// The "Measure first" mark, on a tire that came off as worn out on an estimate.
import test_tabs { BrowserTab, css }
import ../rules/helpers { tires_with_spares, truck_at }
import ./steps {
  after_closing, after_importing, close_audit, download, edit_record, example_with, import_csv,
  listed, mark_fitted, move_by_hand, read_wheel, record_row,
}

with test_tabs

// MX730417 has come off with 9.0 mm on record, and 1.0 estimated.
fn after_fitting_both_spares() -> BrowserTab {
  tab = after_closing(truck_at(200_000, tires_with_spares(), [("T1 2LO", "DA100001", 4.0)]))
  for label in ["T1 1R", "T1 1L"] { mark_fitted(tab, label) }

  tab
}

// Reads R1 1L as worn out, and returns what's then proposed for each "Change now" wheel.
fn proposals(tab: BrowserTab) -> List<Text> {
  read_wheel(tab, "R1 1L", "BR518206", "1.0")
  listed(tab).filter_map(row => (try row.strip_prefix("Change now: ")).cut_last('|').1?.trim())
}

const marked: List<Text> = ["MX730417", "In the store", "315/80R22.5", "9.0", "Measure first"]

test "a tire that came off on an estimate is marked, and isn't proposed" {
  set_time_limit(2m)
  tab = after_fitting_both_spares()
  tab.reload()
  expect proposals(tab) == ["Order", "Order"]
  expect record_row(tab, "MX730417") == marked
}

test "the mark survives an export and an import" {
  set_time_limit(2m)
  tab = after_fitting_both_spares()
  import_csv(tab, download(tab, "Records", "Export CSV"))
  tab.click("Go ahead")
  expect proposals(tab) == ["Order", "Order"]
  expect record_row(tab, "MX730417") == marked and tab.count(css(".closed-audit")) == 0
}

test "saving only a note leaves the mark" {
  set_time_limit(2m)
  tab = after_fitting_both_spares()
  edit_record(tab, "MX730417")
  tab.type("Note", "Bay 2")
  tab.click("Save tire")
  expect proposals(tab) == ["Order", "Order"]
  expect record_row(tab, "MX730417") == marked[..4] + ["Measure first. Bay 2"]
}

test "a measured tread takes the mark off, even the same one" {
  set_time_limit(2m)
  tab = after_fitting_both_spares()
  cases: List<(Text, List<Text>)> = [
    ("9.0", ["Order", "MX730417, 9.0 mm"]),
    ("6.0", ["MX730417, 6.0 mm", "Order"]),
  ]

  for (tread, spares) in cases {
    edit_record(tab, "MX730417")
    expect tab.has_text(css("dialog .alert"), "Until then it keeps its 9.0 mm.")
    tab.type("Measured tread (mm)", tread)
    tab.click("Save tire")
    expect record_row(tab, "MX730417") == marked[..3] + [tread, ""] and proposals(tab) == spares
    for _ in 0..2 { tab.click("Undo") }
  }
}

test "recorded work takes the mark off" {
  set_time_limit(2m)
  tab = after_fitting_both_spares()
  expect proposals(tab) == ["Order", "Order"]
  edit_record(tab, "MX730417")
  tab.type("Work since it was measured", "Retreaded")
  tab.type("Tread after the work (mm)", "14.0")
  tab.type("Before or after this audit's measurement?", "Before")
  tab.click("Save tire")
  expect record_row(tab, "MX730417") == marked[..4] + ["Retreaded to 14.0 mm"]
  expect proposals(tab) == ["Order", "MX730417, 14.0 mm"]
}

test "a marked tire is identified at a wheel, and loses the mark when that audit closes" {
  set_time_limit(2m)
  tab = after_fitting_both_spares()
  read_wheel(tab, "R1 1R", "MX7*", "5.0")
  tab.click("Confirm MX730417 at R1 1R")
  expect record_row(tab, "MX730417") == marked
  close_audit(tab)
  expect record_row(tab, "MX730417") == ["MX730417", "R1 1R", "315/80R22.5", "5.0", ""]
}

fn with_marked_retread() -> BrowserTab {
  row = ",,,SC700003,315/80R22.5,3.0,,retreaded,16.0,Yes"
  after_importing(example_with(["work", "work_tread_mm", "measure_first"], [row]))
}

test "measuring a marked retread uses up its work, and it's then proposed as measured" {
  set_time_limit(2m)
  tab = with_marked_retread()
  expect record_row(tab, "SC700003")[4] == "Measure first. Retreaded to 16.0 mm"
  expect proposals(tab) == ["SA500001, 15.0 mm"]
  edit_record(tab, "SC700003")
  expect tab.has_text(
    css("dialog .alert"),
    "A measurement replaces its earlier work: Retreaded to 16.0 mm.",
  )
  tab.type("Measured tread (mm)", "15.5")
  tab.click("Save tire")
  expect record_row(tab, "SC700003")[3..] == ["15.5", ""]
  expect proposals(tab) == ["SC700003, 15.5 mm"]
}

test "a marked retread that's only moved keeps its tread, its work and its mark" {
  set_time_limit(2m)
  tab = with_marked_retread()
  expect proposals(tab) == ["SA500001, 15.0 mm"]
  move_by_hand(tab, "SC700003", "R1 1R")
  expect record_row(tab, "SC700003")
    == ["SC700003", "R1 1R", "315/80R22.5", "3.0", "Measure first. Retreaded to 16.0 mm"]
}
