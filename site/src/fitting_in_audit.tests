// The owner's examples of marking a spare as fitted while the next audit is open.
import test_tabs { BrowserTab, css }
import ./rules/helpers { one_worn, tires_with_spares, truck_at }
import ./steps {
  after_closing, click_at, exported, mark_fitted, open_save, read_at, read_wheel, saved_text,
  status_at,
}

with test_tabs

const pair: [Str] = ["SA500001", "GY271049"]
const unfitted: List<Text> = [",,,SA500001,15.0,,store", "T1,S2-D4,1R,GY271049,3.0,110000,fitted"]
const fitted: List<Text> = ["T1,S2-D4,1R,SA500001,15.0,110000,fitted", ",,,GY271049,3.0,,store"]

const wheel_checked = "This audit has checked T1 1R. If that was before SA500001 went on, clear the reading. If the reading is of SA500001, confirm it there."
const found_elsewhere = "This audit may have found SA500001 at R1 1R."

fn expect_refusal(tab: BrowserTab, reason: Str) {
  before = saved_text(tab)
  mark_fitted(tab, "T1 1R")
  expect saved_text(tab) == before
  expect tab.is_visible("It wasn't marked as fitted. {reason}")
  tab.reload()
  expect exported(tab, pair) == unfitted
}

fn expect_fitting(tab: BrowserTab) {
  mark_fitted(tab, "T1 1R")
  expect exported(tab, pair) == fitted
}

test "a press is refused while the audit has anything else at its wheel, until that's cleared" {
  set_time_limit(2m)
  tab = after_closing(one_worn())
  for (serial, tread) in [("", "3.0"), ("GY271049", "2.4")] {
    read_wheel(tab, "T1 1R", serial, tread)
    expect_refusal(tab, wheel_checked)
  }

  click_at(tab, "T1 1R", "No tire here")
  expect_refusal(tab, wheel_checked)
  read_wheel(tab, "T1 1R", "SB600002", "9.0")
  tab.click("Confirm SB600002 at T1 1R")
  expect_refusal(tab, wheel_checked)
  click_at(tab, "T1 1R", "Clear")
  expect_fitting(tab)
}

test "a press goes through if the spare is read in full at its wheel" {
  set_time_limit(2m)
  tab = after_closing(one_worn())
  read_wheel(tab, "T1 1R", "SA500001", "14.9")
  expect_fitting(tab)
  expect status_at(tab, "T1 1R") == "In place"
  tab.click("Report")
  expect tab.texts(css(".open-audit dd")) == ["1 of 14", "0", "0"]
}

test "a spare that's only suggested at its wheel has to be confirmed there first" {
  set_time_limit(2m)
  tab = after_closing(one_worn())
  read_wheel(tab, "T1 1R", "SA5*", "14.9")
  expect_refusal(tab, wheel_checked)
  click_at(tab, "T1 1R", "Confirm SA500001 at T1 1R")
  expect_fitting(tab)
}

test "a reading of another tire at another wheel doesn't stop a press" {
  set_time_limit(2m)
  tab = after_closing(one_worn())
  read_wheel(tab, "T1 1L", "MX730417", "8.2")
  expect_fitting(tab)
}

test "a press is refused if the audit has found the spare at another wheel, which it names" {
  set_time_limit(2m)
  tab = after_closing(one_worn())
  read_wheel(tab, "R1 1R", "SA500001", "15.0")
  tab.click("Confirm SA500001 at R1 1R")
  expect_refusal(tab, found_elsewhere)
  read_wheel(tab, "R1 1R", "SA5*", "15.0")
  expect status_at(tab, "R1 1R") == "To confirm"
  expect_refusal(tab, found_elsewhere)
}

// As a store tire, SA500001 can't have worn that much. On T1 from 120,000 km, its wear is unknown.
test "a press is refused if a new tire at another wheel would then be taken for the spare" {
  set_time_limit(2m)
  tab = after_closing(truck_at(120_000, tires_with_spares(), [("R1 1L", "BR518206", 9.9)]))
  read_at(tab, 110_000, "T1 2LO", "SA*", "8.0")
  mark_fitted(tab, "T1 1R")
  expect tab.is_visible(
    "It wasn't marked as fitted. The tire at T1 2LO would then be taken for SA500001. Confirm which tire that is first."
  )
  tab.reload()
  expect exported(tab, ["SA500001"]) == [",,,SA500001,15.0,,store"]
  click_at(tab, "T1 2LO", "Confirm a new tire at T1 2LO")
  mark_fitted(tab, "T1 1R")
  expect exported(tab, ["SA500001"]) == ["T1,S2-D4,1R,SA500001,15.0,120000,fitted"]
}

test "a press heeds a reading that another tab has just saved" {
  set_time_limit(2m)
  tab = after_closing(one_worn())
  closed = saved_text(tab)
  read_wheel(tab, "T1 1R", "", "3.0")
  with_reading = saved_text(tab)
  open_save(tab, closed)
  tab.store(:unsent, "tire-audit", with_reading, is_heard: false)
  expect_refusal(tab, wheel_checked)
}
