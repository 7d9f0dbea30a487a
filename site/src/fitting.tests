// The owner's examples of marking a spare as fitted, from the fitter's side of the page.
import test_tabs { BrowserTab, css, in_row, wait }
import ./rules/audit { Audit }
import ./rules/big_yard { big_yard }
import ./rules/helpers { audit_of, driven, four_worn, one_worn, stored, wheel, tires_with_retread }
import ./rules/tire { Tire }
import ./steps {
  after_closing, download, exported, fit_button, listed, mark_fitted, move_by_hand, one_worn_row,
  open_save, read_at, save_unheard, saved_text, status_at,
}

with test_tabs

// The wheel of each row that has the button or "Fitted", and which of those it has.
fn fittings(tab: BrowserTab) -> List<Text> {
  tab.click("Report")
  tab.texts(css("tr:has(.fitting) td:first-child, .fitting"))
}

const pair: [Str] = ["SA500001", "GY271049"]
const unfitted: List<Text> = [",,,SA500001,15.0,,store", "T1,S2-D4,1R,GY271049,3.0,110000,fitted"]
const fitted: List<Text> = ["T1,S2-D4,1R,SA500001,15.0,110000,fitted", ",,,GY271049,3.0,,store"]

test "a press corrects the records, and the row says so, even after a reload" {
  set_time_limit(2m)
  tab = after_closing(one_worn())
  expect fittings(tab) == ["T1 1R", fit_button]
  mark_fitted(tab, "T1 1R")
  expect tab.is_focused(css(".fitting")) and fittings(tab) == ["T1 1R", "Fitted"]
  tab.reload()
  expect exported(tab, pair) == fitted and fittings(tab) == ["T1 1R", "Fitted"]
  expect listed(tab, section: ".closed-audit") == [one_worn_row]
  tab.click("Show the workshop list as it stands now")
  expect tab.has_text(css(".current-list"), "The list is empty.")
}

test "a press is one step for Undo and Redo" {
  set_time_limit(2m)
  tab = after_closing(one_worn())
  mark_fitted(tab, "T1 1R")
  tab.click("Undo")
  expect exported(tab, pair) == unfitted and fittings(tab) == ["T1 1R", fit_button]
  expect tab.count(css(".open-audit")) == 0
  tab.click("Redo")
  expect exported(tab, pair) == fitted and fittings(tab) == ["T1 1R", "Fitted"]
}

test "the next audit finds the spare in place, with the wear that's expected" {
  set_time_limit(2m)
  tab = after_closing(one_worn())
  mark_fitted(tab, "T1 1R")
  read_at(tab, 130_000, "T1 1R", "SA5*001", "13.4")
  expect status_at(tab, "T1 1R") == "In place"
  expect tab.texts(css(".wear small")) == ["Was 15.0 mm, expected 13.4, found 13.4"]
  tab.click("Report")
  expect tab.texts(css(".open-audit dd")) == ["1 of 14", "0", "0"]
}

fn three_spares_and_an_order() -> BrowserTab {
  var audit = four_worn()
  audit.confirm(wheel("R1 1R"), :unrecorded)
  after_closing(audit)
}

fn report_as_given(tab: BrowserTab) -> List<Text> {
  ["Corrected records", "Workshop list"].map(button => download(tab, "Report", button))
    + listed(tab, section: ".closed-audit")
    + tab.texts(css(".closed-audit :is(dd, .moved-tire, .orders)"))
}

test "each spare has its own button, and a press leaves the report as it was" {
  set_time_limit(2m)
  tab = three_spares_and_an_order()
  expect fittings(tab) == ["R1 1L", fit_button, "T1 1R", fit_button, "T1 1L", fit_button]
  before = report_as_given(tab)
  mark_fitted(tab, "R1 1L")
  expect exported(tab, ["SC700003", "BR518206"])
    == ["R1,T2-T2,1L,SC700003,3.0,110000,fitted,retreaded,16.0", ",,,BR518206,1.0,,store"]
  expect fittings(tab) == ["R1 1L", "Fitted", "T1 1R", fit_button, "T1 1L", fit_button]
  expect report_as_given(tab) == before
}

test "Fitted prints, and the button doesn't" {
  set_time_limit(2m)
  tab = three_spares_and_an_order()
  mark_fitted(tab, "T1 1R")
  expect tab.texts(css(".fitting > *")) == [fit_button, "Fitted", fit_button]
  tab.click("Print")
  wait(1s)
  tab.set_printing(true)
  expect tab.texts(css(".fitting > *")) == ["Fitted"]
}

test "a long list prints the row that was just pressed" {
  set_time_limit(2m)
  var fleet = big_yard(20, 6, 1).audit.fleet
  for tire in fleet.tires.values() {
    fleet.save_tire(Tire { ..tire, tread: 1.0 }, replacing: copy tire)
    fleet.save_tire(stored("S{tire.serial}", 15.0))
  }

  var audit = Audit(fleet)
  audit.enter(wheel("T0 1L"), :bare)
  tab = after_closing(audit)
  tab.scroll_by(css("html"), 0, 100_000)
  wait(1s)
  tab.click(in_row("T19 3RO", fit_button))
  tab.click("Print")
  wait(1s)
  tab.set_printing(true)
  expect tab.count(css(".closed-audit [data-part=now] td:first-child > span")) == 199
  expect tab.texts(css(".fitting > *")) == ["Fitted"]
}

test "a worn tire that was only estimated goes to the store with its recorded tread" {
  set_time_limit(2m)
  var audit = driven(tires_with_retread(), [("T1 1L", "MX730417", 7.4)])
  audit.set_odometer("T1", 120_000)
  tab = after_closing(audit)
  expect listed(tab, section: ".closed-audit")[0]
    == "Change now: T1 1R | GY271049 | 2.4 mm estimated | SA500001, 15.0 mm"
  mark_fitted(tab, "T1 1R")
  expect exported(tab, pair)
    == ["T1,S2-D4,1R,SA500001,15.0,120000,fitted", ",,,GY271049,4.0,,store,,,,,yes"]
}

test "with no odometer entered, a spare gets what the records had for its vehicle" {
  set_time_limit(2m)
  tab = after_closing(audit_of(tires_with_retread(), [
    ("T1 1R", "GY271049", 3.0), ("R1 1L", "BR518206", 1.0),
  ]))
  for label in ["T1 1R", "R1 1L"] { mark_fitted(tab, label) }

  expect exported(tab, ["SA500001", "SC700003"]) == [
    "T1,S2-D4,1R,SA500001,15.0,100000,fitted",
    "R1,T2-T2,1L,SC700003,3.0,100000,fitted,retreaded,16.0",
  ]
}

test "the list as it stands has no button, even beside a report that has" {
  set_time_limit(2m)
  tab = after_closing(one_worn())
  read_at(tab, 110_000, "T1 1R", "GY271049", "3.0")
  expect listed(tab) == [one_worn_row] and tab.count(css(".current-list .fitting")) == 0
  expect fittings(tab) == ["T1 1R", fit_button]
}

test "the row follows corrections by hand, and a press doesn't overrule one" {
  set_time_limit(2m)
  tab = after_closing(one_worn())
  move_by_hand(tab, "GY271049", "In the store")
  move_by_hand(tab, "SA500001", "T1 1R")
  expect fittings(tab) == ["T1 1R", "Fitted"]
  move_by_hand(tab, "SA500001", "R1 2L")
  before = saved_text(tab)
  mark_fitted(tab, "T1 1R")
  expect tab.is_visible(
    "It wasn't marked as fitted. The records no longer have SA500001 in the store."
  )
  expect saved_text(tab) == before and fittings(tab) == ["T1 1R", fit_button]
}

test "two tabs that press before hearing of each other lose neither press" {
  set_time_limit(2m)
  tab = three_spares_and_an_order()
  closed = saved_text(tab)
  mark_fitted(tab, "T1 1R")
  pressed = saved_text(tab)
  for (label, last) in [("T1 1R", fit_button), ("T1 1L", "Fitted")] {
    open_save(tab, closed)
    tab.store(:unsent, "tire-audit", pressed, is_heard: false)
    mark_fitted(tab, label)
    expect not tab.has_text(css("body"), "It wasn't marked")
    tab.reload()
    expect fittings(tab) == ["R1 1L", fit_button, "T1 1R", "Fitted", "T1 1L", last]
  }
}

test "a press does nothing to records that another tab has just replaced" {
  set_time_limit(2m)
  tab = after_closing(one_worn())
  save_unheard(tab, audit_of(tires_with_retread(), []))
  mark_fitted(tab, "T1 1R")
  expect tab.is_visible("It wasn't marked as fitted. The report has been replaced in another tab.")
  tab.reload()
  expect exported(tab, ["SA500001"]) == [",,,SA500001,15.0,,store"]
}
