// The owner's examples of a tire that came off on an estimate, from the fitter's side of the page.
import test_tabs { BrowserTab, css }
import ./rules/helpers { truck_at }
import ./steps { after_closing, download, edit_record, import_csv, listed, press, read_wheel }

with test_tabs

// MX730417 has come off with 9.0 mm on record, and 1.0 estimated.
fn after_both_presses() -> BrowserTab {
  tab = after_closing(truck_at(200_000, [("T1 2LO", "DA100001", 4.0)]))
  for label in ["T1 1R", "T1 1L"] { press(tab, label) }

  tab
}

fn record_of_worn(tab: BrowserTab) -> List<Text> {
  tab.click("Records")
  tab.texts(css("tr:has([aria-label='Edit MX730417']) td > span"))[1..]
}

// What's proposed for T1 2LI and for R1 1L, once that's read as worn out.
fn proposals(tab: BrowserTab) -> List<Text> {
  read_wheel(tab, "R1 1L", "BR518206", "1.0")
  listed(tab).filter_map(row => (try row.strip_prefix("Change now: ")).cut_last('|').1?.trim())
}

const marked: List<Text> = ["In the store", "315/80R22.5", "9.0", "Measure first"]

test "a tire that came off on an estimate is marked, and isn't proposed" {
  set_time_limit(2m)
  tab = after_both_presses()
  tab.reload()
  expect proposals(tab) == ["Order", "Order"]
  expect record_of_worn(tab) == marked
}

test "the mark survives an export and an import" {
  set_time_limit(2m)
  tab = after_both_presses()
  import_csv(tab, download(tab, "Records", "Export CSV"))
  tab.click("Go ahead")
  expect proposals(tab) == ["Order", "Order"]
  expect record_of_worn(tab) == marked and tab.count(css(".closed-audit")) == 0
}

test "saving only a note leaves the mark" {
  set_time_limit(2m)
  tab = after_both_presses()
  edit_record(tab, "MX730417")
  tab.type("Note", "Bay 2")
  tab.click("Save tire")
  expect proposals(tab) == ["Order", "Order"]
  expect record_of_worn(tab) == marked[..3] + ["Measure first. Bay 2"]
}
