import test_tabs { BrowserTab, css, open_tab }
import ../page_tests/steps { open_wheel, save_reading, wheel_statuses }

with test_tabs

fn offered(tab: BrowserTab) -> List<Text> { tab.texts(css(".verdict > ul .who > :first-child")) }

test "a suggestion shows its evidence, and can be confirmed and withdrawn" {
  tab = open_tab("/")
  open_wheel(tab, "TK-14 2LO")
  expect offered(tab) == ["BR518293"] and tab.texts(css(".verdict mark")).join("") == "BR593"
  expect tab.texts(css(".verdict > ul small"))
    == ["Recorded at TK-14 2RI", "Was 13.2 mm, expected 9.6, found 9.6"]
  expect tab.attribute(css(".gauge .before"), "style") == "width: 66%;"
  expect tab.attribute(css(".gauge .found"), "style") == "left: 48%;"
  expect tab.texts(css(".near-miss"))
    == ["Not BR518206. Its serial doesn't agree with the reading."]
  tab.click("Confirm BR518293 at TK-14 2LO")
  expect wheel_statuses(tab)[2] == "Confirmed"
  tab.click("Withdraw BR518293 at TK-14 2LO")
  expect wheel_statuses(tab)[2] == "To confirm"
}

test "a tie is settled by a choice, or by reading one more character" {
  tab = open_tab("/")
  open_wheel(tab, "TR-11 3L")
  expect offered(tab) == ["FK772051", "FK772056"]
  tab.click("Confirm FK772056 at TR-11 3L")
  open_wheel(tab, "TR-11 3R")
  expect offered(tab) == ["FK772051"]
  tab.click("Other possibilities")
  expect tab.is_visible("Confirmed at TR-11 3L")
  tab.click("Undo")
  save_reading(tab, "*2056", "9.7")
  expect wheel_statuses(tab)[4..] == ["To confirm", "To confirm"]
}

test "the fitter can overrule a suggestion" {
  tab = open_tab("/")
  tab.click("Other possibilities")
  tab.click("Confirm a new tire at TK-14 1L")
  expect tab.is_visible("You confirmed a new tire, to be recorded as TAG0001.")
}

test "tread that grew is explained, and nothing can be confirmed" {
  tab = open_tab("/")
  open_wheel(tab, "TK-22 3LI")
  expect tab.has_text(css(".near-miss"), "would have grown from 4.0 to 6.0 mm")
  expect offered(tab).is_empty() and tab.count(css(".candidate")) == 0
}

test "what fits is shown while a reading is typed, and a forgotten * is pointed out" {
  tab = open_tab("/")
  open_wheel(tab, "TK-31 1R")
  tab.type("Tread (mm)", "5")
  tab.type(css("#serial"), "2781")
  expect tab.is_visible("2781 is taken as a whole serial. If it's only a part, type *2781*.")
  tab.type(css("#serial"), "*2781")
  expect tab.is_visible("Not saved yet. It fits 1 tire on record.")
  expect tab.texts(css(".wear small")) == ["Was 14.2 mm, expected 12.0, found 5.0. Unusual wear"]
}

test "a long list of possibilities is cut short until it's asked for" {
  tab = open_tab("/")
  save_reading(tab, "", "9.2")
  tab.click("Other possibilities")
  expect tab.count(css("details .candidate")) == 5
  tab.click("Show 18 more")
  expect tab.count(css("details .candidate")) == 23
}

test "a double click confirms once" {
  set_time_limit(2m)
  tab = open_tab("/")
  open_wheel(tab, "TK-14 2LO")
  tab.double_click("Confirm BR518293 at TK-14 2LO")
  expect wheel_statuses(tab)[2] == "Confirmed"
}

test "the gauge's band covers the tread that a swapped tire could have" {
  tab = open_tab("/")
  open_wheel(tab, "TR-05 3L")
  expect tab.texts(css(".wear small")) == ["Was 13.2 mm, expected 11.2–11.7, found 11.4"]
  expect tab.attribute(css(".gauge .expected"), "style") == "left: 56%; width: 2.5%;"
}
