import test_tabs { BrowserTab, css, open_tab }
import ../rules/helpers { audit_of, three_tires }
import ../page_tests/steps { close_audit, import_csv, set_limit, steer_minimum, tab_with }

with test_tabs

fn shown_limits(tab: BrowserTab) -> List<Text> {
  tab.click("Records")
  Limit.all.map(limit => tab.value("{limit.label} ({limit.unit})"))
}

fn refusals(tab: BrowserTab) -> Text { tab.texts(css(".limit .problem")).join("") }

test "a save from before there were limits opens with the usual ones" {
  tab = tab_with(audit_of(three_tires(), []))
  expect shown_limits(tab) == ["3.0", "2.0", "2.0", "4.0", "30,000"]
  expect tab.is_visible("3 vehicles and 3 tires, kept in this browser only.")
}

test "a limit that can't be read is refused, and isn't a step for Undo" {
  set_time_limit(2m)
  tab = open_tab("/")
  set_limit(tab, steer_minimum, "1,6")
  for typed in ["41", "abc", ""] {
    set_limit(tab, steer_minimum, typed)
    expect refusals(tab) == "Not saved, so it's still 1.6. Give 0 to 40 mm, to one decimal place."
  }

  tab.click("Undo")
  expect tab.value(steer_minimum) == "3.0" and refusals(tab) == "" and tab.is_disabled("Undo")
  tab.click("Redo")
  set_limit(tab, "Look-ahead (km)", "30.000")
  expect refusals(tab)
    == "Not saved, so it's still 30,000. Give a whole number of km, up to 9,999,999."
  tab.reload()
  expect shown_limits(tab) == ["1.6", "2.0", "2.0", "4.0", "30,000"]
}

test "the limits outlast a reload, closing, an import, erasing and the sample" {
  set_time_limit(2m)
  tab = tab_with(audit_of(three_tires(), [("T1 1R", "GY271049", 3.0)]))
  set_limit(tab, steer_minimum, "1.6")
  tab.reload()
  expect shown_limits(tab)[0] == "1.6"
  close_audit(tab)
  expect shown_limits(tab)[0] == "1.6"
  import_csv(tab, "vehicle,axles,position,serial,size,tread_mm\nR9,T2,,,,")
  tab.click("Go ahead")
  expect tab.is_visible("Imported 1 vehicle and 0 tires.") and shown_limits(tab)[0] == "1.6"
  for step in ["More", "Erase everything", "Go ahead"] { tab.click(step) }

  expect shown_limits(tab)[0] == "1.6"
  for step in ["More", "Load the sample yard"] { tab.click(step) }

  expect tab.texts(css("h1")) == ["TK-14"] and shown_limits(tab)[0] == "1.6"
}

test "two tabs can each set a limit, without losing the other's" {
  set_time_limit(2m)
  (first, second) = (open_tab("/?screen=records"), open_tab("/?screen=records"))
  first.type("Look-ahead (km)", "5000")
  set_limit(second, steer_minimum, "4")
  first.press_in("Look-ahead (km)", "enter")
  for tab in [first, second] {
    expect shown_limits(tab) == ["4.0", "2.0", "2.0", "4.0", "5,000"]
  }
}
