// The workshop list on the report screen: what it lists and proposes, and how it prints.
import test_tabs { BrowserTab, css, wait }
import ../rules/big_yard { big_yard }
import ../rules/helpers { audit_of, driven, four_worn, one_worn, tagged, tires_with_retread, wheel }
import ../rules/tire { Reading, Tire }
import ./steps {
  after_importing, click_at, close_audit, edit_record, example_records, listed, one_worn_row,
  open_audit, open_wheel, read_at, read_wheel, save_reading, set_limit, status_at, steer_minimum,
  tab_with,
}

with test_tabs

const estimated = "Change soon: T1 1R | GY271049 | 3.2 mm estimated | 2,500 km"
const empty = "The list is empty. No tire needs changing, and no twins are uneven."

fn read(tab: BrowserTab, label: Str, serial: Str, tread: Str) {
  read_at(tab, 110_000, label, serial, tread)
}

fn regroove_after(tab: BrowserTab, serial: Str, tread: Str) {
  edit_record(tab, serial)
  tab.type("Work since it was measured", "Regrooved")
  tab.type("Tread after the work (mm)", tread)
  tab.type("Before or after this audit's measurement?", "After")
  tab.click("Save tire")
}

fn orders(tab: BrowserTab) -> List<Text> { tab.texts(css(".orders")) }

test "a steer tire goes from an estimate to being changed now, as it's read" {
  set_time_limit(2m)
  tab = tab_with(driven(tires_with_retread(), []))
  expect listed(tab) == [estimated]
  read(tab, "T1 1R", "GY271049", "3.1")
  expect listed(tab) == ["Change soon: T1 1R | GY271049 | 3.1 mm | 1,100 km"]
  read_at(tab, 109_999, "T1 1R", "GY271049", "3.1")
  expect listed(tab) == ["Change soon: T1 1R | GY271049 | 3.1 mm | 1,200 km"]
  read(tab, "T1 1R", "GY271049", "3.0")
  expect listed(tab) == [one_worn_row] and orders(tab).is_empty()
}

test "the look-ahead takes in its last km, and a deeper reading doesn't add tread" {
  set_time_limit(2m)
  tab = tab_with(driven(tires_with_retread(), [("T1 1L", "MX730417", 7.5)]))
  expect listed(tab) == [estimated, "Change soon: T1 1L | MX730417 | 7.5 mm | 30,000 km"]
  read(tab, "T1 1L", "MX730417", "7.6")
  expect listed(tab) == [estimated]
  open_audit(tab, audit_of(tires_with_retread(), [("T1 1R", "GY271049", 4.4)]))
  expect listed(tab) == ["Change soon: T1 1R | GY271049 | 4.0 mm | 12,500 km"]
}

test "uneven twins are listed until a regroove brings them within the limit" {
  set_time_limit(2m)
  tab = tab_with(driven(tires_with_retread(), [
    ("T1 2LO", "DA100001", 11.0), ("T1 2LI", "DB200002", 2.0),
  ]))
  expect listed(tab) == [
    "Change now: T1 2LI | DB200002 | 2.0 mm | SA500001, 15.0 mm",
    estimated,
    "Uneven twins: T1 2LO | DA100001 | 11.0 mm | 9.0 mm deeper than 2LI",
    "Uneven twins: T1 2LI | DB200002 | 2.0 mm | 9.0 mm shallower than 2LO",
  ]

  regroove_after(tab, "DB200002", "7.0")
  expect listed(tab) == [estimated]
  tab.click("Undo")
  regroove_after(tab, "DB200002", "6.9")
  expect listed(tab) == [
    estimated,
    "Uneven twins: T1 2LO | DA100001 | 11.0 mm | 4.1 mm deeper than 2LI",
    "Uneven twins: T1 2LI | DB200002 | 6.9 mm | 4.1 mm shallower than 2LO",
  ]
}

test "twins of different sizes are uneven, and a tire that's unsettled goes by its reading" {
  set_time_limit(2m)
  var audit = audit_of([], [("T1 2RI", "N*", 9.0)])
  audit.enter(wheel("T1 2RO"), :tire(Reading { serial: "*", size: "11R22.5", tread: 9.0 }))
  expect listed(tab_with(audit)) == [
    "Uneven twins: T1 2RI | Read as N* | 9.0 mm | Not the size of 2RO",
    "Uneven twins: T1 2RO | Read as * | 11R22.5 | 9.0 mm | Not the size of 2RI",
  ]
}

test "twins stay uneven in size and depth when a record is corrected to the size that was read" {
  set_time_limit(2m)
  tab = after_importing(example_records)
  read_wheel(tab, "T1 2LO", "DA100001", "12.0")
  open_wheel(tab, "T1 2LI")
  tab.type(css("#size"), "295/80R22.5")
  save_reading(tab, "DB200002", "7.0")
  difference = "295/80R22.5 | 7.0 mm | Not the size of 2LO. 5.0 mm shallower than 2LO"
  expect status_at(tab, "T1 2LI") == "Recheck"
  expect listed(tab).last() == "Uneven twins: T1 2LI | Read as DB200002 | {difference}"
  click_at(tab, "T1 2LI", "Correct the record of DB200002")
  tab.type(css("#record-size"), "295/80R22.5")
  tab.click("Save tire")
  expect status_at(tab, "T1 2LI") == "In place"
  expect listed(tab).last() == "Uneven twins: T1 2LI | DB200002 | {difference}"
}

test "each worn tire gets a spare or an order, and a spare that's found on a wheel is withdrawn" {
  set_time_limit(2m)
  tab = tab_with(four_worn())
  trailer: List<Text> = [
    "Change now: R1 1L | BR518206 | 1.0 mm | SC700003, 16.0 mm",
    "Change now: R1 1R | Read as ZZ900009 | 385/65R22.5 | 1.5 mm | Order",
  ]

  expect listed(tab)
    == trailer + [
      "Change now: T1 1R | GY271049 | 2.0 mm | SA500001, 15.0 mm",
      "Change now: T1 1L | MX730417 | 2.5 mm | SB600002, 9.0 mm",
    ]

  expect orders(tab) == ["To order: 1 × 385/65R22.5"]
  read(tab, "R1 2L", "SA5*001", "14.5")
  for next in ["Confirm Replacement: R1", "Withdraw Replacement: R1"] {
    expect listed(tab)[2..] == [
      "Change now: T1 1R | GY271049 | 2.0 mm | SB600002, 9.0 mm",
      "Change now: T1 1L | MX730417 | 2.5 mm | Order",
    ]

    expect orders(tab) == ["To order: 1 × 385/65R22.5, 1 × 315/80R22.5"]
    tab.click("Moves")
    tab.click(next)
  }
}

test "a moved tire is listed by its reading, and at its old wheel too, until it's confirmed" {
  set_time_limit(2m)
  tab = tab_with(driven(tires_with_retread(), [("R1 1R", "GY271049", 1.8)]))
  unsettled = "Change now: R1 1R | Read as GY271049 | 1.8 mm | SC700003, 16.0 mm"
  expect listed(tab) == [unsettled, estimated]
  for step in ["Moves", "Confirm all moves"] { tab.click(step) }

  expect listed(tab) == ["Change now: R1 1R | GY271049 | 1.8 mm | SC700003, 16.0 mm"]
  tab.click("Undo")
  regroove_after(tab, "GY271049", "6.0")
  expect listed(tab) == [unsettled] and not tab.is_visible(empty)
  for step in ["Moves", "Confirm all moves"] { tab.click(step) }

  expect listed(tab).is_empty() and tab.is_visible(empty)
}

test "the list follows the limits, through Undo and Redo" {
  set_time_limit(2m)
  tab = tab_with(one_worn())
  set_limit(tab, steer_minimum, "1.6")
  later = "Change soon: T1 1R | GY271049 | 3.0 mm | 14,000 km"
  expect listed(tab) == [later]
  tab.click("Undo")
  expect listed(tab) == [one_worn_row]
  tab.click("Redo")
  expect listed(tab) == [later]
  expect tab.texts(css(".current-list .limits")) == [
    "Minimum tread is 1.6 mm on steer axles, 2.0 on drive and 2.0 on trailing. Twins may differ by 4.0 mm. The look-ahead is 30,000 km.",
  ]
}

test "a tag has what was read beside it, whether it's coming off or going on" {
  set_time_limit(2m)
  spare = Tire { ..tagged("T1 1R", "TAG0002", "N*2", 9.0), place: :in_store }
  tab = tab_with(audit_of([tagged("T1 1L", "TAG0001", "N*1", 2.0), spare], []))
  expect listed(tab) == [
    "Change now: T1 1L | TAG0001 (read as N*1) | 2.0 mm estimated | TAG0002 (read as N*2), 9.0 mm",
  ]
}

test "the list as it stands can be downloaded" {
  set_time_limit(2m)
  tab = tab_with(four_worn())
  for step in ["Report", "Download list"] { tab.click(step) }

  expect tab.downloads().map(file => file.name) == ["workshop-list.csv"]
  expect tab.downloads()[0].text().lines().map(line => line.cut(',').0)[1..]
    == ["Change now", "Change now", "Change now", "Change now", "To order"]
}

fn printed_headings(tab: BrowserTab, button: Str) -> List<Text> {
  tab.click(button)
  wait(1s)
  tab.set_printing(true)
  headings = tab.texts(css("main :is(h2, h3, button:not(th *))"))
  tab.set_printing(false)
  headings
}

test "the list prints by itself, and a closed report prints with its own" {
  set_time_limit(2m)
  tab = tab_with(driven(tires_with_retread(), [("T1 1R", "GY271049", 3.1)]))
  tab.click("Report")
  expect printed_headings(tab, "Print list") == ["Workshop list as it stands", "Change soon"]
  close_audit(tab)
  read(tab, "T1 1R", "GY271049", "3.0")
  tab.click("Report")
  expect printed_headings(tab, "Print list") == ["Workshop list as it stands", "Change now"]
  expect printed_headings(tab, "Print") == ["Tires unaccounted for", "Workshop list", "Change soon"]
}

test "every row of a long list is printed" {
  set_time_limit(2m)
  tab = tab_with(big_yard(20, 6, 1).audit)
  set_limit(tab, "Minimum tread on drive axles (mm)", "40")
  set_limit(tab, steer_minimum, "40")
  for step in ["Report", "Print list"] { tab.click(step) }

  wait(1s)
  tab.set_printing(true)
  expect tab.count(css("[data-part=now] td:first-child > span")) == 200
}

test "after closing, the list as it stands can be had before anything is read" {
  set_time_limit(2m)
  tab = tab_with(one_worn())
  close_audit(tab)
  expect listed(tab).is_empty()
  tab.click("Show the workshop list as it stands now")
  expect listed(tab) == ["Change now: T1 1R | GY271049 | 3.0 mm estimated | SA500001, 15.0 mm"]
}
