import test_tabs { css, open_tab }
import ./rules/big_yard { big_yard }
import ./page_tests/steps {
  open_save, open_vehicle, save_reading, saved_text, tab_with, wheel_statuses,
}

with test_tabs

test "each wheel shows its record beside what was found" {
  tab = open_tab("/")
  expect tab.texts(css("[data-wheel] .code")) == ["1L", "1R", "2LO", "2LI", "2RI", "2RO"]
  expect tab.texts(css("[data-wheel='2LO'] .recorded span")) == ["BR518206", "15.5 mm"]
  expect tab.texts(css("[data-wheel='2LO'] .found span")) == ["BR5*93", "9.6 mm"]
  open_vehicle(tab, "TR-11")
  expect wheel_statuses(tab)
    == ["To confirm", "To confirm", "In place", "In place", "Your call", "Your call"]
}

test "each vehicle says how far its check has got" {
  tab = open_tab("/")
  expect tab.texts(css("[data-vehicle='TK-22'] small")) == ["10 of 10 checked", "2 to review"]
  expect tab.texts(css("[data-vehicle='TK-31'] small")) == ["4 of 8 checked"]
  expect tab.count(css("[data-vehicle='TK-31'] [data-status=unchecked]")) == 4
}

test "every screen fits a phone" {
  set_time_limit(2m)
  tab = open_tab("/")
  tab.resize(360, 740)
  for screen in ["Yard", "Moves", "Report", "Records"] {
    tab.click(screen)
    expect not tab.overflows_horizontally(css("html"))
  }
}

test "random use never panics" {
  set_time_limit(4m)
  for screen in ["yard", "moves", "records"] { open_tab("/?screen={screen}").run_random_steps(40) }
}

test "a yard of 600 tires, some with no serial to go on, can be worked on" {
  set_time_limit(2m)
  tab = tab_with(big_yard(60, 5, 1).audit)
  expect tab.count(css("[data-vehicle]")) == 60
  save_reading(tab, "NEW1", "15")
  expect wheel_statuses(tab)[0] == "To confirm"
}

test "saved records that break the rules aren't used, and the page says so" {
  tab = open_tab("/")
  tab.click("No tire here")
  expect tab.count(css(".alert.danger")) == 0
  saved = saved_text(tab)
  open_save(tab, saved.replace(`"right"`, `"left"`))
  expect tab.has_text(css(".alert.danger"), "can't be read")
}
