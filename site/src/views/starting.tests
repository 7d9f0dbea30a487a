import test_tabs { css, open_tab }
import ../page_tests/steps { close_button, download, import_csv, save_reading, wheel_statuses }

with test_tabs

const one_trailer = "vehicle,axles,position,serial,size,tread_mm\nR9,T2,1L,AB12,11R22.5,9\n"

test "a spreadsheet replaces the untouched sample, and what was half typed in it" {
  tab = open_tab("/")
  tab.type(css("#serial"), "half")
  import_csv(tab, one_trailer.replace("R9", "TK-14"))
  expect tab.is_visible("Imported 1 vehicle and 1 tire.") and tab.count(css(".banner")) == 0
  expect tab.texts(css(".recorded span")) == ["AB12", "9.0 mm", "No tire"]
  expect tab.value(css("#serial")) == ""
}

test "work isn't replaced without asking, and Undo brings it back" {
  tab = open_tab("/")
  tab.click("No tire here")
  import_csv(tab, one_trailer)
  tab.click("Cancel")
  expect tab.texts(css("h1")) == ["TK-14"]
  import_csv(tab, one_trailer)
  tab.click("Go ahead")
  expect tab.texts(css("h1")) == ["R9"]
  tab.click("Undo")
  expect wheel_statuses(tab)[0] == "No tire"
}

test "erasing and loading the sample both ask before they replace work" {
  set_time_limit(2m)
  tab = open_tab("/")
  import_csv(tab, one_trailer)
  tab.click("Records")
  for choice in ["Erase everything", "Load the sample yard"] {
    tab.click("More")
    tab.click(choice)
    tab.click("Cancel")
    expect tab.is_visible("1 vehicle and 1 tire, kept in this browser only.")
  }

  tab.click("More")
  tab.click("Load the sample yard")
  tab.click("Go ahead")
  expect tab.texts(css("h1")) == ["TK-14"]
}

test "a report isn't replaced without asking, even once the fleet is empty" {
  set_time_limit(2m)
  tab = open_tab("/")
  import_csv(tab, one_trailer)
  tab.click("No tire here")
  for step in ["Report", close_button, "Close anyway", "Records"] { tab.click(step) }

  for step in ["Edit AB12", "Remove", "Remove R9", "Remove"] { tab.click(step) }

  expect tab.is_visible("0 vehicles and 0 tires, kept in this browser only.")
  import_csv(tab, one_trailer)
  expect tab.is_visible("Replace your records with fleet.csv?")
  tab.click("Cancel")
  tab.click("Report")
  expect tab.texts(css(".closed-audit td .serial")) == ["AB12"]
}

test "a spreadsheet that has a tire in two positions is refused" {
  tab = open_tab("/")
  import_csv(tab, "{one_trailer}R9,T2,1R,AB12,11R22.5,9")
  expect tab.is_visible(
    "fleet.csv wasn't imported. Row 3: There's already a tire with that serial."
  )
  expect tab.is_disabled("Undo")
}

test "a fleet with no records gets them from its first audit" {
  set_time_limit(2m)
  tab = open_tab("/")
  tab.click("Start my own fleet")
  for (screen, words) in [
    ("Yard", "The yard is empty"),
    ("Moves", "Nothing has been checked yet"),
    ("Report", "0 of 0"),
    ("Records", "No vehicles"),
  ] {
    tab.click(screen)
    expect tab.has_text(css("main"), words)
  }

  tab.click("Add vehicle")
  tab.type("Fleet number or plate", "D1")
  tab.click("Remove last axle")
  tab.click("Save vehicle")
  tab.click("Yard")
  tab.type("Size", "11r22.5")
  save_reading(tab, "AB12", "9")
  expect tab.value("Size") == "11R22.5"
  save_reading(tab, "AB13", "8")
  tab.click("Moves")
  tab.click("Confirm all moves")
  tab.click("Report")
  tab.click(close_button)
  expect download(tab, "Records", "Export CSV").lines()[1..]
    == ["D1,S2,1L,AB12,11R22.5,9.0,,fitted,,,,,", "D1,S2,1R,AB13,11R22.5,8.0,,fitted,,,,,"]
}
