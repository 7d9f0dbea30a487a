// "Mark as fitted", which puts a closed report's spare on its wheel in the records.
import test_tabs { BrowserTab, css, in_row, wait }
import ../rules/audit { Audit }
import ../rules/big_yard { big_yard }
import ../rules/helpers {
  audit_of, driven, four_worn, one_worn, stored, tires_with_retread, tires_with_spares, truck_at,
  wheel,
}
import ../rules/tire { Tire }
import ./steps {
  after_closing, after_importing, click_at, close_audit, download, example_records, exported,
  fit_button, listed, mark_fitted, move_by_hand, one_worn_row, open_save, read_at, read_wheel,
  save_unheard, saved_text, status_at,
}

with test_tabs

// The wheel of each row that has the button or "Fitted", and which of those it has.
fn fittings(tab: BrowserTab) -> List<Text> {
  tab.click("Report")
  tab.texts(css("tr:has(.fitting) td:first-child, .fitting"))
}

// The spare and the worn tire of `one_worn`, and their exported lines either side of the fitting.
const pair: [Str] = ["SA500001", "GY271049"]

const pair_before: List<Text> = [
  ",,,SA500001,15.0,,store", "T1,S2-D4,1R,GY271049,3.0,110000,fitted",
]

const pair_after: List<Text> = ["T1,S2-D4,1R,SA500001,15.0,110000,fitted", ",,,GY271049,3.0,,store"]

test "marking a spare corrects the records, and the row says so, even after a reload" {
  set_time_limit(2m)
  tab = after_closing(one_worn())
  expect fittings(tab) == ["T1 1R", fit_button]
  mark_fitted(tab, "T1 1R")
  expect tab.is_focused(css(".fitting")) and fittings(tab) == ["T1 1R", "Fitted"]
  tab.reload()
  expect exported(tab, pair) == pair_after and fittings(tab) == ["T1 1R", "Fitted"]
  expect listed(tab, section: ".closed-audit") == [one_worn_row]
  tab.click("Show the workshop list as it stands now")
  expect tab.has_text(css(".current-list"), "The list is empty.")
}

test "marking a spare is one step for Undo and Redo" {
  set_time_limit(2m)
  tab = after_closing(one_worn())
  mark_fitted(tab, "T1 1R")
  tab.click("Undo")
  expect exported(tab, pair) == pair_before and fittings(tab) == ["T1 1R", fit_button]
  expect tab.count(css(".open-audit")) == 0
  tab.click("Redo")
  expect exported(tab, pair) == pair_after and fittings(tab) == ["T1 1R", "Fitted"]
}

test "the next audit finds the spare in place, with the wear that's expected" {
  set_time_limit(2m)
  tab = after_closing(one_worn())
  mark_fitted(tab, "T1 1R")
  read_at(tab, 130_000, "T1 1R", "SA5*001", "13.4")
  expect status_at(tab, "T1 1R") == "In place"
  expect tab.texts(css(".wear small")) == ["Was 15.0 mm, expected 13.4, found 13.4"]
  tab.click("Report")
  expect tab.texts(css(".open-audit dd")) == ["1 of 14", "0", "0"]
}

fn three_spares_and_an_order() -> BrowserTab {
  var audit = four_worn()
  audit.confirm(wheel("R1 1R"), :unrecorded)
  after_closing(audit)
}

fn report_as_given(tab: BrowserTab) -> List<Text> {
  ["Corrected records", "Workshop list"].map(button => download(tab, "Report", button))
    + listed(tab, section: ".closed-audit")
    + tab.texts(css(".closed-audit :is(dd, .moved-tire, .orders)"))
}

test "each spare has its own button, and marking one leaves the report as it was" {
  set_time_limit(2m)
  tab = three_spares_and_an_order()
  expect fittings(tab) == ["R1 1L", fit_button, "T1 1R", fit_button, "T1 1L", fit_button]
  before = report_as_given(tab)
  mark_fitted(tab, "R1 1L")
  expect exported(tab, ["SC700003", "BR518206"])
    == ["R1,T2-T2,1L,SC700003,3.0,110000,fitted,retreaded,16.0", ",,,BR518206,1.0,,store"]
  expect fittings(tab) == ["R1 1L", "Fitted", "T1 1R", fit_button, "T1 1L", fit_button]
  expect report_as_given(tab) == before
}

test "Fitted prints, and the button doesn't" {
  set_time_limit(2m)
  tab = three_spares_and_an_order()
  mark_fitted(tab, "T1 1R")
  expect tab.texts(css(".fitting > *")) == [fit_button, "Fitted", fit_button]
  tab.click("Print")
  wait(1s)
  tab.set_printing(true)
  expect tab.texts(css(".fitting > *")) == ["Fitted"]
}

test "a long list prints the row that was just pressed" {
  set_time_limit(2m)
  var fleet = big_yard(20, 6, 1).audit.fleet
  for tire in fleet.tires.values() {
    fleet.save_tire(Tire { ..tire, tread: 1.0 }, replacing: copy tire)
    fleet.save_tire(stored("S{tire.serial}", 15.0))
  }

  var audit = Audit(fleet)
  audit.enter(wheel("T0 1L"), :bare)
  tab = after_closing(audit)
  tab.scroll_by(css("html"), 0, 100_000)
  wait(1s)
  tab.click(in_row("T19 3RO", fit_button))
  tab.click("Print")
  wait(1s)
  tab.set_printing(true)
  expect tab.count(css(".closed-audit [data-part=now] td:first-child > span")) == 199
  expect tab.texts(css(".fitting > *")) == ["Fitted"]
}

test "a worn tire that was only estimated goes to the store with its recorded tread" {
  set_time_limit(2m)
  var audit = driven(tires_with_retread(), [("T1 1L", "MX730417", 7.4)])
  audit.set_odometer("T1", 120_000)
  tab = after_closing(audit)
  expect listed(tab, section: ".closed-audit")[0]
    == "Change now: T1 1R | GY271049 | 2.4 mm estimated | SA500001, 15.0 mm"
  mark_fitted(tab, "T1 1R")
  expect exported(tab, pair)
    == ["T1,S2-D4,1R,SA500001,15.0,120000,fitted", ",,,GY271049,4.0,,store,,,,,yes"]
}

test "with no odometer entered, a spare gets what the records had for its vehicle" {
  set_time_limit(2m)
  tab = after_closing(audit_of(tires_with_retread(), [
    ("T1 1R", "GY271049", 3.0), ("R1 1L", "BR518206", 1.0),
  ]))
  for label in ["T1 1R", "R1 1L"] { mark_fitted(tab, label) }

  expect exported(tab, ["SA500001", "SC700003"]) == [
    "T1,S2-D4,1R,SA500001,15.0,100000,fitted",
    "R1,T2-T2,1L,SC700003,3.0,100000,fitted,retreaded,16.0",
  ]
}

test "the list as it stands has no button, even beside a report that has" {
  set_time_limit(2m)
  tab = after_closing(one_worn())
  read_at(tab, 110_000, "T1 1R", "GY271049", "3.0")
  expect listed(tab) == [one_worn_row] and tab.count(css(".current-list .fitting")) == 0
  expect fittings(tab) == ["T1 1R", fit_button]
}

test "the row follows corrections by hand, and marking a spare doesn't overrule one" {
  set_time_limit(2m)
  tab = after_closing(one_worn())
  move_by_hand(tab, "GY271049", "In the store")
  move_by_hand(tab, "SA500001", "T1 1R")
  expect fittings(tab) == ["T1 1R", "Fitted"]
  move_by_hand(tab, "SA500001", "R1 2L")
  before = saved_text(tab)
  mark_fitted(tab, "T1 1R")
  expect tab.is_visible(
    "It wasn't marked as fitted. The records no longer have SA500001 in the store."
  )
  expect saved_text(tab) == before and fittings(tab) == ["T1 1R", fit_button]
}

test "a wheel that has another tire, or has gone, is given as the reason for a refusal" {
  set_time_limit(2m)
  tab = after_importing(example_records)
  read_at(tab, 110_000, "T1 1R", "GY271049", "3.0")
  close_audit(tab)
  move_by_hand(tab, "GY271049", "In the store")
  move_by_hand(tab, "SB600002", "T1 1R")
  mark_fitted(tab, "T1 1R")
  expect tab.is_visible("It wasn't marked as fitted. The records now have SB600002 at that wheel.")
  tab.reload()  // The message would cover the button.
  for step in ["Records", "Remove T1", "Remove"] { tab.click(step) }

  mark_fitted(tab, "T1 1R")
  expect tab.is_visible("It wasn't marked as fitted. The records no longer have that wheel.")
  expect exported(tab, ["SA500001"]) == [",,,SA500001,15.0,,store"]
}

test "two tabs that mark a spare before hearing of each other lose neither change" {
  set_time_limit(2m)
  tab = three_spares_and_an_order()
  closed = saved_text(tab)
  mark_fitted(tab, "T1 1R")
  pressed = saved_text(tab)
  for (label, last) in [("T1 1R", fit_button), ("T1 1L", "Fitted")] {
    open_save(tab, closed)
    tab.store(:unsent, "tire-audit", pressed, is_heard: false)
    mark_fitted(tab, label)
    expect not tab.has_text(css("body"), "It wasn't marked")
    tab.reload()
    expect fittings(tab) == ["R1 1L", fit_button, "T1 1R", "Fitted", "T1 1L", last]
  }
}

test "marking a spare does nothing to records that another tab has just replaced" {
  set_time_limit(2m)
  tab = after_closing(one_worn())
  save_unheard(tab, audit_of(tires_with_retread(), []))
  mark_fitted(tab, "T1 1R")
  expect tab.is_visible("It wasn't marked as fitted. The report has been replaced in another tab.")
  tab.reload()
  expect exported(tab, ["SA500001"]) == [",,,SA500001,15.0,,store"]
}

// While the next audit is open

const wheel_checked = "This audit has checked T1 1R. If that was before SA500001 went on, clear the reading. If the reading is of SA500001, confirm it there."
const found_elsewhere = "This audit may have found SA500001 at R1 1R."

fn expect_refusal(tab: BrowserTab, reason: Str) {
  before = saved_text(tab)
  mark_fitted(tab, "T1 1R")
  expect saved_text(tab) == before
  expect tab.is_visible("It wasn't marked as fitted. {reason}")
  tab.reload()
  expect exported(tab, pair) == pair_before
}

fn expect_fitting(tab: BrowserTab) {
  mark_fitted(tab, "T1 1R")
  expect exported(tab, pair) == pair_after
}

test "a spare is refused while the audit has anything else at its wheel, until that's cleared" {
  set_time_limit(2m)
  tab = after_closing(one_worn())
  for (serial, tread) in [("", "3.0"), ("GY271049", "2.4")] {
    read_wheel(tab, "T1 1R", serial, tread)
    expect_refusal(tab, wheel_checked)
  }

  click_at(tab, "T1 1R", "No tire here")
  expect_refusal(tab, wheel_checked)
  read_wheel(tab, "T1 1R", "SB600002", "9.0")
  tab.click("Confirm SB600002 at T1 1R")
  expect_refusal(tab, wheel_checked)
  click_at(tab, "T1 1R", "Clear")
  expect_fitting(tab)
}

test "a spare can be marked if it's read in full at its wheel" {
  set_time_limit(2m)
  tab = after_closing(one_worn())
  read_wheel(tab, "T1 1R", "SA500001", "14.9")
  expect_fitting(tab)
  expect status_at(tab, "T1 1R") == "In place"
  tab.click("Report")
  expect tab.texts(css(".open-audit dd")) == ["1 of 14", "0", "0"]
}

test "a spare that's only suggested at its wheel has to be confirmed there first" {
  set_time_limit(2m)
  tab = after_closing(one_worn())
  read_wheel(tab, "T1 1R", "SA5*", "14.9")
  expect_refusal(tab, wheel_checked)
  click_at(tab, "T1 1R", "Confirm SA500001 at T1 1R")
  expect_fitting(tab)
}

test "a reading of another tire at another wheel doesn't hold up a spare" {
  set_time_limit(2m)
  tab = after_closing(one_worn())
  read_wheel(tab, "T1 1L", "MX730417", "8.2")
  expect_fitting(tab)
}

test "a spare is refused if the audit has found it at another wheel, which it names" {
  set_time_limit(2m)
  tab = after_closing(one_worn())
  read_wheel(tab, "R1 1R", "SA500001", "15.0")
  tab.click("Confirm SA500001 at R1 1R")
  expect_refusal(tab, found_elsewhere)
  read_wheel(tab, "R1 1R", "SA5*", "15.0")
  expect status_at(tab, "R1 1R") == "To confirm"
  expect_refusal(tab, found_elsewhere)
}

// As a store tire, SA500001 can't have worn that much. On T1 from 120,000 km, its wear is unknown.
test "a spare is refused if a new tire at another wheel would then be taken for it" {
  set_time_limit(2m)
  tab = after_closing(truck_at(120_000, tires_with_spares(), [("R1 1L", "BR518206", 9.9)]))
  read_at(tab, 110_000, "T1 2LO", "SA*", "8.0")
  mark_fitted(tab, "T1 1R")
  expect tab.is_visible(
    "It wasn't marked as fitted. The tire at T1 2LO would then be taken for SA500001. Confirm which tire that is first."
  )
  tab.reload()
  expect exported(tab, ["SA500001"]) == [",,,SA500001,15.0,,store"]
  click_at(tab, "T1 2LO", "Confirm a new tire at T1 2LO")
  mark_fitted(tab, "T1 1R")
  expect exported(tab, ["SA500001"]) == ["T1,S2-D4,1R,SA500001,15.0,120000,fitted"]
}

test "marking a spare heeds a reading that another tab has just saved" {
  set_time_limit(2m)
  tab = after_closing(one_worn())
  closed = saved_text(tab)
  read_wheel(tab, "T1 1R", "", "3.0")
  with_reading = saved_text(tab)
  open_save(tab, closed)
  tab.store(:unsent, "tire-audit", with_reading, is_heard: false)
  expect_refusal(tab, wheel_checked)
}
