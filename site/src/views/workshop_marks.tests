import test_tabs { BrowserTab, css }
import ../rules/helpers { driven, tires_with_retread }
import ../page_tests/steps { listed, open_vehicle, open_wheel, read_at, tab_with }

with test_tabs

fn marks(tab: BrowserTab, code: Str) -> List<Text> {
  tab.texts(css("[data-wheel='{code}'] :is(.mark, .status-badge)"))
}

test "the diagram marks each listed wheel in words, beside its status" {
  tab = tab_with(driven(tires_with_retread(), [
    ("T1 2LO", "DA100001", 11.0), ("T1 2LI", "DB200002", 2.0),
  ]))
  expect marks(tab, "1L") == ["Not checked"]
  expect marks(tab, "1R") == ["Change soon 3.2 mm estimated", "Not checked"]
  expect marks(tab, "2LO") == ["Uneven twins", "In place"]
  expect marks(tab, "2LI") == ["Change now", "Uneven twins", "In place"]
  read_at(tab, 110_000, "T1 1R", "GY271049", "3.0")
  expect marks(tab, "1R") == ["Change now", "In place"]
  open_vehicle(tab, "R1")
  expect marks(tab, "1R") == ["Not checked"]
}

fn panel_marks(tab: BrowserTab, label: Str) -> List<Text> {
  open_wheel(tab, label)
  tab.texts(css("#inspector header :is(.mark, .status-badge)"))
}

test "a wheel's own panel has the diagram's marks, beside its status" {
  set_time_limit(2m)
  tab = tab_with(driven(tires_with_retread(), [
    ("T1 2LO", "DA100001", 11.0), ("T1 2LI", "DB200002", 2.0),
  ]))
  expect panel_marks(tab, "T1 2LI") == ["Change now", "Uneven twins", "In place"]
  expect panel_marks(tab, "T1 1R") == ["Change soon 3.2 mm estimated", "Not checked"]
  expect panel_marks(tab, "T1 1L") == ["Not checked"]
  expect listed(tab)[0] == "Change now: T1 2LI | DB200002 | 2.0 mm | SA500001, 15.0 mm"
  expect not tab.has_text(css("main"), "Mark as fitted")
}
