import test_tabs { css, open_tab }
import ../rules/helpers { audit_of, three_tires }
import ../page_tests/steps {
  after_importing, close_audit, example_records, open_vehicle, read_wheel, record_at, save_unheard,
  saved_text, tab_with,
}

with test_tabs

test "a vehicle is added with the axles that were chosen, under a name of its own" {
  set_time_limit(2m)
  tab = open_tab("/?screen=records")
  tab.click("Add vehicle")
  tab.click("Save vehicle")
  expect tab.is_visible("Give the vehicle a short name, such as its fleet number.")
  tab.type("Fleet number or plate", "TK-14 ")
  tab.click("Save vehicle")
  expect tab.is_visible("There's already a vehicle with that name.")
  tab.type("Fleet number or plate", "D1")
  tab.click("Tandem trailer")
  tab.click("Remove last axle")
  expect tab.is_disabled("Remove last axle")
  tab.click("Add axle")
  tab.click("Save vehicle")
  expect tab.texts(css(".fleet small")).last() == "Trailer, 6 wheels"
  tab.click("Yard")
  open_vehicle(tab, "D1")
  expect tab.texts(css("[data-wheel] .code")) == ["1LO", "1LI", "1RI", "1RO", "2L", "2R"]
}

test "removing the vehicle that's open in the yard asks first, and opens another" {
  set_time_limit(2m)
  tab = open_tab("/")
  open_vehicle(tab, "TK-22")
  tab.click("Records")
  tab.click("Remove TK-22")
  tab.click("Remove")
  expect tab.is_visible("5 vehicles and 34 tires, kept in this browser only.")
  tab.click("Yard")
  expect tab.texts(css("h1")) == ["TK-14"]
}

const refusal = "R1 can't be removed yet, since this audit may have found BR518206 at T1 2LO. Close the audit first."

test "a vehicle can't be removed until the audit that found its tire on another has closed" {
  set_time_limit(2m)
  tab = tab_with(audit_of(three_tires(), [("T1 2LO", "BR5*206", 9.5)]))
  for is_confirmed in [false, true] {
    if is_confirmed {
      tab.click("Moves")
      tab.click("Confirm all moves")
    }

    tab.click("Records")
    before = saved_text(tab)
    tab.click("Remove R1")
    expect tab.is_visible(refusal) and tab.count(css("dialog[open]")) == 0
    expect saved_text(tab) == before
    tab.reload()
  }

  close_audit(tab)
  tab.click("Records")
  tab.click("Remove R1")
  tab.click("Remove")
  expect tab.is_visible("2 vehicles and 3 tires, kept in this browser only.")
  expect record_at(tab, "T1 2LO") == ["BR518206", "9.5 mm"]
}

test "a removal is refused if another tab finds the tire while the question is open" {
  set_time_limit(2m)
  tab = tab_with(audit_of(three_tires(), []), address: "/?screen=records")
  tab.click("Remove R1")
  save_unheard(tab, audit_of(three_tires(), [("T1 2LO", "BR5*206", 9.5)]))
  tab.click("Remove")
  expect tab.is_visible(refusal)
  tab.reload()
  expect tab.is_visible("3 vehicles and 3 tires, kept in this browser only.")
}

test "a refusal names five finds, and counts the rest" {
  set_time_limit(2m)
  tab = after_importing(example_records)
  for code in ["1L", "1R", "2LO", "2LI", "2RI", "2RO"] {
    read_wheel(tab, "T1 {code}", "BR518206", "9.0")
  }

  for step in ["Records", "Remove R1"] { tab.click(step) }

  expect tab.is_visible(
    "R1 can't be removed yet, since this audit may have found BR518206 at T1 1L, BR518206 at T1 1R, BR518206 at T1 2LO, BR518206 at T1 2LI, BR518206 at T1 2RI, and 1 more. Close the audit first."
  )
}
