// Things that a fitter does on the page, for the page tests to share.
import test_tabs { BrowserTab, css }

pub fn open_vehicle(tab: BrowserTab, name: Str) { tab.click(css("[data-vehicle='{name}']")) }

// Takes a label such as "TK-14 2LO".
pub fn open_wheel(tab: BrowserTab, label: Str) {
  (name, code) = label.cut(' ')
  open_vehicle(tab, name)
  tab.click(css("[data-wheel='{code else ""}']"))
}

pub fn wheel_statuses(tab: BrowserTab) -> List<Text> {
  tab.texts(css("[data-wheel] .status-badge"))
}

pub fn save_reading(tab: BrowserTab, serial: Str, tread: Str) {
  tab.type(css("#serial"), serial)
  tab.type("Tread (mm)", tread)
  tab.click("Save reading")
}
