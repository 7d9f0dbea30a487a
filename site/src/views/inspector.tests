import test_tabs { BrowserTab, css, open_tab, role }
import ../rules/helpers { audit_of }
import ../page_tests/steps {
  open_audit, open_vehicle, open_wheel, save_reading, save_unheard, tab_with, wheel_statuses,
}

with test_tabs

test "saving a reading moves on round the vehicle, and outlasts a reload" {
  tab = open_tab("/")
  open_vehicle(tab, "TK-31")
  expect tab.texts(css("#inspector h2")) == ["TK-31 3RO"] and tab.value("Size") == "315/80R22.5"
  save_reading(tab, "br-63*68", "14,1")
  expect tab.texts(css("#inspector h2")) == ["TK-31 3RI"] and tab.is_focused(css("#serial"))
  expect tab.value(css("#serial")) == "" and tab.value("Tread (mm)") == ""
  expect tab.texts(css(".last-saved > *")) == ["Saved TK-31 3RO", "In place"]
  tab.reload()
  open_vehicle(tab, "TK-31")
  expect tab.texts(css("[data-wheel='3RO'] .found span")) == ["BR63*68", "14.1 mm"]
}

test "a reading is saved with each character and sign that was typed" {
  tab = open_tab("/")
  open_wheel(tab, "TK-31 1R")
  save_reading(tab, " o0-i1 ??**z9", "7,5")
  expect tab.texts(css("[data-wheel='1R'] .found span")) == ["O0I1??*Z9", "7.5 mm"]
}

test "a mistake is pointed out, and nothing is saved" {
  tab = open_tab("/")
  open_wheel(tab, "TK-31 1R")
  save_reading(tab, "MX8…", "12")
  expect tab.has_text(role(:alert), "letters and digits") and tab.is_focused(css("#serial"))
  save_reading(tab, "MX8*", "")
  expect tab.has_text(role(:alert), "Give the tread") and tab.is_focused("Tread (mm)")
  tab.type("Size", "")
  save_reading(tab, "MX8*", "12")
  expect tab.has_text(role(:alert), "Give the size") and tab.is_disabled("Undo")
}

test "a half-filled form waits at its own wheel" {
  tab = open_tab("/")
  open_wheel(tab, "TK-31 1R")
  tab.type(css("#serial"), "MX")
  tab.click("Add * for a stretch")
  open_wheel(tab, "TK-31 2R")
  expect tab.value(css("#serial")) == "" and tab.texts(css("[data-wheel='1R'] em")) == ["Not saved"]
  open_wheel(tab, "TK-31 1R")
  expect tab.value(css("#serial")) == "MX*"
  tab.click("Discard")
  expect tab.value(css("#serial")) == "" and tab.count(css("[data-wheel] em")) == 0
}

test "a half-filled form outlasts a reload" {
  tab = open_tab("/")
  open_wheel(tab, "TK-31 1R")
  tab.type(css("#serial"), "MX8*")
  tab.reload()
  open_wheel(tab, "TK-31 1R")
  expect tab.value(css("#serial")) == "MX8*"
  expect tab.texts(css("[data-wheel='1R'] em")) == ["Not saved"]
}

test "an odometer reading that's being typed outlasts Back, and can then be saved" {
  tab = open_tab("/?screen=moves")
  tab.click("Yard")
  tab.type("Odometer now (km)", "450000")
  tab.back()
  tab.click("Yard")
  expect tab.value("Odometer now (km)") == "450000"
  expect tab.texts(css("#distance")) == ["Not saved yet."]
  tab.press_in("Odometer now (km)", "enter")
  expect tab.texts(css("#distance")) == ["38,000 km since the last record"]
  expect tab.is_focused("Odometer now (km)")
}

table Field | target: Str {
  serial    | "#serial"
  tread     | "#tread"
  size      | "#size"
  odometer  | "#odometer"
}

// Some of these can be saved in some of the fields, and some in none.
table Entry | text: Str {
  number    | "12"
  pattern   | "MX*"
  mistake   | "1.2.3!"
  blank     | ""
}

type Interruption = reload | back | other_screen | other_vehicle

test "no interruption loses what was typed in any of the yard's fields" {
  set_time_limit(4m)
  tab = open_tab("/?screen=moves")
  tab.click("Yard")
  var expected = Field.all.map(field => tab.value(css(field.target)))
  for interruption in Interruption.all {
    for entry in Entry.all {
      for field in Field.all {
        tab.type(css(field.target), entry.text)
        expected[Int(field)] = entry.text
        interrupt(tab, interruption)
        expect Field.all.map(it => tab.value(css(it.target))) == expected
      }
    }
  }
}

// This ends where it began, at the first wheel.
fn interrupt(tab: BrowserTab, interruption: Interruption) {
  match interruption {
    :reload => tab.reload()
    :back => tab.back()
    :other_screen => tab.click("Moves")
    :other_vehicle => open_vehicle(tab, "TK-22")
  }

  if interruption is :back | :other_screen { tab.click("Yard") }
  if interruption is :other_vehicle { open_vehicle(tab, "TK-14") }
}

test "a wheel can be marked as bare or cleared, and each can be undone" {
  tab = open_tab("/")
  tab.click("No tire here")
  expect wheel_statuses(tab)[0] == "No tire"
  tab.click("Clear")
  expect wheel_statuses(tab)[0] == "Not checked"
  tab.click("Undo")
  tab.click("Undo")
  expect tab.value(css("#serial")) == "MX7*417" and tab.is_disabled("Undo")
  tab.click("Redo")
  expect wheel_statuses(tab)[0] == "No tire"
}

test "the odometer gives the distance, or says why it can't" {
  tab = open_tab("/")
  expect tab.texts(css("#distance")) == ["36,000 km since the last record"]
  for (typed, note) in [
    ("450000", "38,000 km since the last record"),
    ("45,0", "Not saved. Give a whole number of km."),
    ("9", "Below the recorded 412,000 km, so wear isn't judged."),
    ("", "Last recorded at 412,000 km"),
  ] {
    tab.type("Odometer now (km)", typed)
    tab.press("enter")
    expect tab.texts(css("#distance")) == [note]
  }

  tab.click("Enter the odometer")
  expect tab.is_focused("Odometer now (km)")
  tab.click("Undo")
  expect tab.value("Odometer now (km)") == "9" and tab.count(css(".reminder")) == 0
}

test "the last reading leads on to the moves" {
  tab = open_tab("/")
  open_vehicle(tab, "TK-31")
  for tread in ["14.1", "14.3", "8.8", "12"] { save_reading(tab, "", tread) }

  expect wheel_statuses(tab).all(it => it == "In place")
  tab.click("Review the moves")
  expect tab.is_visible("What happened on the road")
}

test "two tabs keep each other's readings, and Undo in one can't erase the other's" {
  (first, second) = (open_tab("/"), open_tab("/"))
  open_wheel(first, "TK-31 1R")
  open_wheel(second, "TK-31 2R")
  second.type(css("#serial"), "*26")
  save_reading(first, "*81", "12")
  second.type("Tread (mm)", "8.8")
  second.click("Save reading")
  for tab in [first, second] { expect wheel_statuses(tab)[..4].all(it => it == "In place") }

  expect first.is_disabled("Undo") and not second.is_disabled("Undo")
}

test "Undo can't erase another tab's reading that it hasn't heard of yet" {
  tab = tab_with(audit_of([], []))
  tab.click("No tire here")
  tab.click("Clear")
  save_unheard(tab, audit_of([], [("T1 1R", "A1", 8.0)]))
  tab.click("Undo")
  expect tab.is_disabled("Undo") and tab.is_disabled("Redo")
  tab.reload()
  expect tab.texts(css("[data-wheel='1R'] .found span")) == ["A1", "8.0 mm"]
}

test "nothing that's done at a wheel erases another tab's work that it hasn't heard of" {
  set_time_limit(2m)
  tab = open_tab("/")
  for button in [
    "Redo",
    "Undo",
    "Save reading",
    "No tire here",
    "Clear",
    "Confirm a new tire at T1 1L",
  ] {
    open_audit(tab, audit_of([], [("T1 1L", "N1", 8.0)]))
    for tread in ["7", "6"] { save_reading(tab, "N1", tread) }

    tab.click("Undo")
    save_unheard(tab, audit_of([], [("T1 1L", "N1", 7.0), ("T1 1R", "A1", 8.0)]))
    tab.click(button)
    tab.reload()
    expect tab.texts(css("[data-wheel='1R'] .found span")) == ["A1", "8.0 mm"]
  }
}

test "a vehicle is finished before the walk goes on to the next" {
  tab = open_tab("/")
  for label in ["TR-05 1L", "TK-14 1L"] {
    open_wheel(tab, label)
    tab.click("Clear")
  }

  open_wheel(tab, "TK-31 1R")
  var visited = List<Text>()
  for tread in ["12", "14.1", "14.3", "8.8", "9.1"] {
    save_reading(tab, "", tread)
    visited.extend(tab.texts(css("#inspector h2")))
  }

  expect visited == ["TK-31 3RO", "TK-31 3RI", "TK-31 2R", "TR-05 1L", "TK-14 1L"]
}
