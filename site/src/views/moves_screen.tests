import test_tabs { BrowserTab, css, open_tab }
import ../rules/helpers {
  audit_of, fitted, stored, tagged, three_tires, tires_with_spares, truck_at,
}
import ../rules/small_yard { Setup, small_yard }
import ../rules/tire { Depth, Tire }
import ../page_tests/steps { close_button, open_audit, save_unheard, saved_audit, tab_with }

with test_tabs

const swap = "[aria-label='Trailer swap: TR-05 and TR-08']"

fn progress(tab: BrowserTab) -> List<Text> { tab.texts(css(".screen-head p, nav .badge")) }

test "each story lists its moves" {
  tab = open_tab("/?screen=moves")
  expect progress(tab) == ["13", "10 moves to confirm, and 3 wheels for you to settle."]
  expect tab.texts(css(".route")) == [
    "TK-14 2RI → TK-14 2LO",
    "TK-14 2LO → TK-14 2RI",
    "TK-14 2RO → TK-14 2LI",
    "TK-14 2LI → TK-14 2RO",
    "Not on record → TK-22 3RO",
    "TR-08 1R → TR-05 3L",
    "TR-05 3L → TR-08 1R",
    "In the store → TR-08 3R",
    "TR-11 3L → TR-11 1L",
    "TR-11 3R → TR-11 1R",
  ]

  expect tab.texts(css("{swap} .identity .serial")) == ["HK915084", "PR135120"]
  expect tab.texts(css(".gone")) == [
    "GY271082, which was here, is unaccounted for.",
    "DN358436, which was here, is unaccounted for.",
  ]
}

// Whether the arrow with this number starts at one point and ends at another, to within a wheel.
fn joins(tab: BrowserTab, number: Int, from: (F64, F64), to: (F64, F64)) -> Bool {
  path = tab.attribute(css("{swap} .arrow[data-series='{number}'] .shaft"), "d") else ""
  numbers =
    path.replace("M", "").replace("C", " ").words().list().filter_map(word => word.to_float())
  (numbers[0] - from.0).hypot(numbers[1] - from.1) < 31.0
    and (numbers[6] - to.0).hypot(numbers[7] - to.1) < 31.0
}

test "an arrow runs from the wheel on record to the one where the tire was found" {
  tab = open_tab("/?screen=moves")
  first_trailer_3l = (34.0, 230.0)
  second_trailer_1r = (466.0, 62.0)
  expect tab.texts(css("{swap} .name")) == ["TR-05", "TR-08"]
  expect tab.texts(css("{swap} .wheel-label[data-status=moved]")) == ["3L", "1R"]
  expect joins(tab, 1, second_trailer_1r, first_trailer_3l)
  expect joins(tab, 2, first_trailer_3l, second_trailer_1r)
}

test "no arrow or number is drawn over a wheel's label" {
  tab = open_tab("/?screen=moves")
  tab.click("Confirm FK772056 at TR-11 3L")
  figure = "[aria-label='Rotation: TR-11'] svg"
  expect tab.count(css("{figure} .shaft")) == 4
  expect tab.texts(css("{figure} .arrow ~ * .wheel-label")) == ["1L", "1R", "2L", "2R", "3L", "3R"]
  expect tab.count(css("{figure} > :has(.wheel-label) ~ .arrow")) == 0
}

test "a story is confirmed and withdrawn as a whole" {
  tab = open_tab("/?screen=moves")
  tab.click("Confirm Rotation: TK-14")
  expect progress(tab) == ["9", "6 moves to confirm, and 3 wheels for you to settle."]
  tab.click("Withdraw Rotation: TK-14")
  expect progress(tab)[0] == "13"
}

test "confirming everything leaves the ties and the rechecks to the fitter" {
  tab = open_tab("/?screen=moves")
  tab.click("Confirm all moves")
  expect tab.texts(css(".question h3")) == ["TK-22 3LI", "TR-11 3L", "TR-11 3R"]
  expect tab.is_visible("to be tagged TAG0001")
  tab.click("Confirm FK772051 at TR-11 3R")
  expect progress(tab) == ["2", "1 move to confirm, and 1 wheel for you to settle."]
}

test "a wheel opens in the yard, and Back returns to the moves" {
  tab = open_tab("/")
  tab.click("Moves")
  tab.click("Read TK-22 3LI again")
  expect tab.texts(css("#inspector h2")) == ["TK-22 3LI"]
  tab.back()
  expect tab.is_visible("What happened on the road")
}

test "a tie offers all its tires and a new one, both here and at the wheel" {
  spares = List.filled_by(6, number => stored("S{number}", 15.0))
  tab = tab_with(audit_of(spares, [("T1 1L", "*", 14.0)]))
  for (screen, list) in [("Yard", ".verdict > ul"), ("Moves", ".question")] {
    tab.click(screen)
    tab.click("Show 2 more")
    expect tab.texts(css("{list} .who > :first-child"))
      == ["S0", "S1", "S2", "S3", "S4", "S5", "A tire that isn't on record"]
  }

  tab.click("Confirm S5 at T1 1L")
  expect tab.texts(css(".identity .serial")) == ["S5"]
}

test "a replacement that comes of a forgotten * is warned of where it's confirmed" {
  tab = tab_with(
    audit_of([fitted("T1 1L", "MX802781", 9.0)], [("T1 1L", "2781", 8.0)]),
    address: "/?screen=moves",
  )
  expect tab.texts(css(".route")) == ["Not on record → T1 1L"]
  expect tab.is_visible("2781 is taken as a whole serial. If it's only a part, type *2781*.")
}

// A serial that disagrees is no warning, since that's what most moves are known by.
test "each warning at a wheel is repeated beside its move, wherever the tire seems to be from" {
  set_time_limit(2m)
  recorded = fitted("T1 1L", "MX81", 9.0)
  slips: List<(Tire, Str, Depth)> = [
    (recorded, "81", 8.0),
    (recorded, "*81", 9.6),
    (Tire { ..recorded, size: "11R22.5" }, "*81", 8.0),
  ]

  tab = open_tab("/")
  for (tire, pattern, tread) in slips {
    for other in [stored("ZZ", 15.0), stored("A81", 15.0), fitted("T1 1R", "A81", 15.0)] {
      open_audit(tab, audit_of([tire, other], [("T1 1L", pattern, tread)]))
      tab.click("Yard")
      warnings = tab.texts(css(".verdict :is(.alert, .near-miss, .mend)"))
        .filter(it => not it.contains("serial doesn't agree"))
      tab.click("Moves")
      expect not warnings.is_empty()
      expect tab.texts(css(".move :is(.alert, .near-miss, .mend)")) == warnings

      // Only a replacement is held back by its warning.
      is_replacement = tab.texts(css(".story h3")) == ["Replacement: T1"]
      tab.click("Confirm all moves")
      expect tab.is_visible("Go on to the report") != is_replacement
    }
  }
}

test "no move is confirmed if another tab has just ruled one of them out" {
  spares = [stored("S1", 9.0), stored("S2", 9.0)]
  tab = tab_with(
    audit_of(spares, [("T1 1L", "S1", 8.0), ("T1 1R", "S2", 8.0)]),
    address: "/?screen=moves",
  )
  save_unheard(tab, audit_of(spares, [("T1 1L", "S1", 8.0), ("T1 1R", "N7", 8.0)]))
  tab.click("Confirm all moves")
  expect tab.has_text(css("body"), "so it wasn't confirmed")
  tab.reload()
  expect progress(tab) == ["2", "2 moves to confirm, and 0 wheels for you to settle."]
}

test "confirming everything leaves each replacement that has a warning to its own card" {
  set_time_limit(2m)
  found: List<(Str, Str, Depth)> = [
    ("T1 1L", "0417", 8.5), ("T1 1R", "GY27104?", 6.0), ("R1 1L", "LL88*15", 15.0),
  ]
  tab = tab_with(audit_of(three_tires(), found), address: "/?screen=moves")
  tab.click("Confirm all moves")
  expect progress(tab) == ["2", "2 moves to confirm, and 0 wheels for you to settle."]
  expect tab.is_visible("Withdraw Replacement: R1")
  expect tab.texts(css(".left-for-a-look")) == [
    "2 replacements are left for a look. “Confirm all moves” skips any that has a warning about its reading.",
  ]

  tab.click("Confirm all moves")
  expect tab.is_visible("Each move that's left has a warning, so confirm it on its own card.")
  tab.click("Report")
  expect tab.is_disabled(close_button)
  tab.click("Moves")
  tab.click("Confirm Replacement: T1")
  expect tab.count(css(".left-for-a-look")) == 0
  tab.click("Report")
  expect not tab.is_disabled(close_button)
}

test "a warning holds back just its own replacement on a card" {
  tab = tab_with(
    audit_of(three_tires(), [("T1 1L", "0417", 8.5), ("T1 1R", "LL88*15", 15.0)]),
    address: "/?screen=moves",
  )
  tab.click("Confirm all moves")
  expect progress(tab)[0] == "1" and tab.is_visible("to be tagged TAG0001")
  expect tab.has_text(css(".left-for-a-look"), "1 replacement is left for a look.")
}

test "a replacement with unusual wear is left for a look, and one with usual wear isn't" {
  tab = tab_with(
    truck_at(110_000, tires_with_spares(), [("T1 2LO", "SA500001", 4.5)]),
    address: "/?screen=moves",
  )
  tab.click("Confirm all moves")
  expect progress(tab) == ["1", "1 move to confirm, and 0 wheels for you to settle."]
  expect tab.has_text(css(".left-for-a-look"), "1 replacement is left for a look.")
  tab.click("Confirm Replacement: T1")
  expect tab.is_visible("Withdraw Replacement: T1") and tab.count(css(".left-for-a-look")) == 0

  open_audit(tab, truck_at(110_000, tires_with_spares(), [("T1 2LO", "SA500001", 14.5)]))
  tab.click("Confirm all moves")
  expect tab.is_visible("Withdraw Replacement: T1")
}

// This goes by what the cards show, so it covers any warning that's added to them.
test "confirming everything leaves just the replacements that show a warning" (setup: Setup) {
  set_time_limit(2m)
  tab = tab_with(small_yard(setup), address: "/?screen=moves")
  waiting = tab.texts(css(".route b"))
  warned =
    tab.texts(css("[aria-label^=Replacement] .move:has(.warning:not(.gone), .near-miss) .route b"))
  notice = tab.texts(css(".left-for-a-look")).join("")
  expect (notice.cut(' ').0.to_int() else 0) == warned.size
  if waiting.is_empty() { return }
  tab.click("Confirm all moves")
  confirmed = saved_audit(tab).confirmed.keys().map(wheel => wheel.label())
  expect confirmed == waiting.filter(label => not warned.has(label))
}

test "a tagged tire's move shows both readings of its serial" {
  tab = tab_with(
    audit_of([tagged("T1 1L", "TAG0001", "LL88*15", 15.0)], [("T1 1R", "*80315", 14.0)]),
    address: "/?screen=moves",
  )
  expect tab.texts(css(".identity > :is(span, small)"))
    == ["TAG0001", "(read as LL88*15)", "now read as *80315"]
}
