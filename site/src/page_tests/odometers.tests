// What one audit's odometer readings mean for the wear that later ones expect and estimate.
import test_tabs { BrowserTab, css }
import ../rules/helpers { tires_with_spares, truck_at }
import ./steps {
  after_closing, after_importing, close_audit, example_records, exported, listed, mark_fitted,
  open_wheel, read_at, read_wheel,
}

with test_tabs

fn list_as_it_stands(tab: BrowserTab) -> List<Text> {
  tab.reload()
  for step in ["Report", "Show the workshop list as it stands now"] { tab.click(step) }

  listed(tab)
}

// What the yard says of T1's odometer, and the marks on T1 1R.
fn in_the_yard(tab: BrowserTab) -> List<Text> {
  tab.click("Yard")
  open_wheel(tab, "T1 1R")
  tab.texts(css("#distance, [data-wheel='1R'] .mark"))
}

fn expect_worn_out(tab: BrowserTab) {
  worn = "Change now: T1 1R | GY271049 | 2.4 mm estimated | SA500001, 15.0 mm"
  expect listed(tab, section: ".closed-audit") == [worn]
  expect in_the_yard(tab) == ["Last recorded at 120,000 km", "Change now 2.4 mm estimated"]
  expect list_as_it_stands(tab) == [worn]
  expect exported(tab, ["GY271049"]) == ["T1,S2-D4,1R,GY271049,4.0,100000,fitted"]
}

test "a tire that's worn out on an estimate stays on the list, whatever later audits read" {
  set_time_limit(2m)
  tab = after_closing(truck_at(120_000, tires_with_spares(), [("T1 1L", "MX730417", 7.4)]))
  expect_worn_out(tab)
  for (label, serial, tread) in [("R1 1L", "BR518206", "9.9"), ("T1 1L", "MX730417", "7.4")] {
    read_wheel(tab, label, serial, tread)
    close_audit(tab)
    expect_worn_out(tab)
  }
}

test "closing keeps the odometer of a vehicle whose wheels weren't read, and a spare gets it" {
  set_time_limit(2m)
  tab = after_closing(truck_at(150_000, tires_with_spares(), [("R1 1L", "BR518206", 9.9)]))
  expect in_the_yard(tab) == ["Last recorded at 150,000 km", "Change now 0.0 mm estimated"]
  expect list_as_it_stands(tab)[0]
    == "Change now: T1 1R | GY271049 | 0.0 mm estimated | SA500001, 15.0 mm"
  mark_fitted(tab, "T1 1R")
  expect exported(tab, ["SA500001"]) == ["T1,S2-D4,1R,SA500001,15.0,150000,fitted"]
  expect list_as_it_stands(tab) == [
    "Change soon: T1 2LI | DB200002 | 3.0 mm estimated | 10,000 km",
    "Change soon: T1 1L | MX730417 | 5.0 mm estimated | 25,000 km",
  ]
}

test "closing keeps an odometer that has gone back, and a spare gets it" {
  set_time_limit(2m)
  tab = after_closing(truck_at(5_000, tires_with_spares(), [("T1 1R", "GY271049", 2.5)]))
  mark_fitted(tab, "T1 1R")
  expect exported(tab, ["SA500001"]) == ["T1,S2-D4,1R,SA500001,15.0,5000,fitted"]
  expect list_as_it_stands(tab).is_empty() and tab.has_text(css("main"), "The list is empty.")
}

// What the wheel's panel says of a reading with 8.0 mm at T1 2LO.
fn verdict_on(tab: BrowserTab, serial: Str) -> List<Text> {
  read_at(tab, 180_000, "T1 2LO", serial, "8.0")
  tab.texts(css(".verdict > .summary, .verdict > ul :is(.who > :first-child, .wear small)"))
}

test "a store tire may have run since its wheel was last seen, whatever other wheels were read" {
  set_time_limit(2m)
  tab = after_closing(truck_at(170_000, tires_with_spares(), [("T1 1L", "MX730417", 3.4)]))
  for serial in ["SA*", "SA5*"] {
    expect verdict_on(tab, serial) == [
      "This tire seems to have been moved here.",
      "SA500001",
      "Was 15.0 mm, expected 7.0–15.0, found 8.0",
    ]

    expect not listed(tab).any(row => row.contains("SA500001"))
  }
}

test "a store tire can't have run for longer than since its wheel was last seen" {
  set_time_limit(2m)
  tab = after_closing(truck_at(170_000, tires_with_spares(), [
    ("T1 1L", "MX730417", 3.4), ("T1 2LO", "DA100001", 5.0),
  ]))
  expect verdict_on(tab, "SA*") == [
    "No tire on record is a likely match, so this looks like a replacement.",
    "A tire that isn't on record",
  ]
}

test "the last recorded reading serves for estimating wear, but not for identifying a tire" {
  set_time_limit(2m)
  tab = after_importing(example_records)
  read_at(tab, 120_000, "T1 1L", "MX730417", "7.4")
  close_audit(tab)
  read_wheel(tab, "T1 2LO", "DA100001", "10.0")
  expect tab.texts(css(".wear small")) == ["Was 12.0 mm, distance unknown, found 10.0"]
  expect in_the_yard(tab) == ["Last recorded at 120,000 km", "Change now 2.4 mm estimated"]
  read_at(tab, 120_000, "T1 2LO", "DA100001", "10.0")
  expect tab.texts(css(".wear small")) == ["Was 12.0 mm, expected 10.0, found 10.0"]
}
