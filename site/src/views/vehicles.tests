import test_tabs { css, open_tab }
import ../steps { open_vehicle }

with test_tabs

test "a vehicle is added with the axles that were chosen, under a name of its own" {
  set_time_limit(2m)
  tab = open_tab("/?screen=records")
  tab.click("Add vehicle")
  tab.click("Save vehicle")
  expect tab.is_visible("Give the vehicle a short name, such as its fleet number.")
  tab.type("Fleet number or plate", "TK-14 ")
  tab.click("Save vehicle")
  expect tab.is_visible("There's already a vehicle with that name.")
  tab.type("Fleet number or plate", "D1")
  tab.click("Tandem trailer")
  tab.click("Remove last axle")
  expect tab.is_disabled("Remove last axle")
  tab.click("Add axle")
  tab.click("Save vehicle")
  expect tab.texts(css(".fleet small")).last() == "Trailer, 6 wheels"
  tab.click("Yard")
  open_vehicle(tab, "D1")
  expect tab.texts(css("[data-wheel] .code")) == ["1LO", "1LI", "1RI", "1RO", "2L", "2R"]
}

test "removing the vehicle that's open in the yard asks first, and opens another" {
  set_time_limit(2m)
  tab = open_tab("/")
  open_vehicle(tab, "TK-22")
  tab.click("Records")
  tab.click("Remove TK-22")
  tab.click("Remove")
  expect tab.is_visible("5 vehicles and 34 tires, kept in this browser only.")
  tab.click("Yard")
  expect tab.texts(css("h1")) == ["TK-14"]
}
