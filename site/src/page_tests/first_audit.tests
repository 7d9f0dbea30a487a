// The audit that README.md walks a new user through. Keep the two in step.
import test_tabs { css }
import ./steps { after_importing, close_button, example_records, listed, open_wheel, save_reading }

with test_tabs

test "a first audit finds a rotation and a replacement, and reports the tire that's gone" {
  set_time_limit(2m)
  tab = after_importing(example_records)
  tab.click("Yard")
  tab.type("Odometer now (km)", "110000")
  tab.press("enter")
  for (label, serial, tread) in [
    ("T1 1L", "GY27*", "3.2"), ("T1 1R", "MX7?0417", "8.2"), ("T1 2LO", "SA5*", "14.5"),
  ] {
    open_wheel(tab, label)
    save_reading(tab, serial, tread)
  }

  tab.click("Moves")
  expect tab.texts(css(".story h3")) == ["Rotation: T1", "Replacement: T1"]
  expect tab.texts(css(".route")) == ["T1 1R → T1 1L", "T1 1L → T1 1R", "In the store → T1 2LO"]
  expect tab.texts(css(".identity .serial")) == ["GY271049", "MX730417", "SA500001"]
  for step in ["Confirm all moves", "Report", close_button] { tab.click(step) }

  expect tab.is_visible("7 unchecked wheels will stay as recorded.")
  tab.click("Close anyway")
  expect tab.texts(css(".closed-audit dd")) == ["3 of 10", "3", "1"]
  expect tab.texts(css("[aria-label='Tires unaccounted for'] td .serial")) == ["DA100001"]
  expect listed(tab, section: ".closed-audit")
    == ["Change soon: T1 1L | GY271049 | 3.2 mm | 2,500 km"]
}
