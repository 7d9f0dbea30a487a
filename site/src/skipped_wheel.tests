// The owner's examples of a store tire on a wheel that the last audit skipped.
import test_tabs { BrowserTab, css }
import ./rules/helpers { tires_with_spares, truck_at }
import ./steps { after_closing, listed, read_at }

with test_tabs

// What the wheel's panel says of a reading with 8.0 mm at T1 2LO.
fn verdict_on(tab: BrowserTab, serial: Str) -> List<Text> {
  read_at(tab, 180_000, "T1 2LO", serial, "8.0")
  tab.texts(css(".verdict > .summary, .verdict > ul :is(.who > :first-child, .wear small)"))
}

test "a store tire may have run since its wheel was last seen, whatever other wheels were read" {
  set_time_limit(2m)
  tab = after_closing(truck_at(170_000, tires_with_spares(), [("T1 1L", "MX730417", 3.4)]))
  for serial in ["SA*", "SA5*"] {
    expect verdict_on(tab, serial) == [
      "This tire seems to have been moved here.",
      "SA500001",
      "Was 15.0 mm, expected 7.0–15.0, found 8.0",
    ]

    expect not listed(tab).any(row => row.contains("SA500001"))
  }
}

test "it can't have run for longer than that" {
  set_time_limit(2m)
  tab = after_closing(truck_at(170_000, tires_with_spares(), [
    ("T1 1L", "MX730417", 3.4), ("T1 2LO", "DA100001", 5.0),
  ]))
  expect verdict_on(tab, "SA*") == [
    "No tire on record is a likely match, so this looks like a replacement.",
    "A tire that isn't on record",
  ]
}
